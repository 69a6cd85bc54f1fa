// These tests run the real main on a simulated machine.
import server/scenarios { CommandResult, run_command, start_command, write_file }
import ./comparison
import ./samples { as_lines, rtf_header }
import ./session

// For a test that changes the files, or runs several commands. They're named as in `arguments`, and
// the dictionary is the sample one.
pub fn with_files(pressed: Str, text: Str, scene: fn()) {
  files: [(Str, [u8])] = [("chords", pressed), ("dictionary", samples.entries), ("text", text)]
  scenarios.run(main, autostart: false, files: files, scene)
}

pub const arguments = "chords dictionary text"

// Runs the tool once on a stack of dictionaries, each of which is a name and its contents.
pub fn run_session(
  pressed: Str,
  stack: [(Str, [u8])],
  text: Str,
  option: Str = "",
) -> CommandResult {
  var result = CommandResult {}
  with_files(pressed, text, () => {
    for (name, contents) in stack { write_file(name, contents) }
    result = run_command("{option} chords {stack.map(file => file.0).join(" ")} text")
  })

  result
}

test "each kind of correction is shown" with scenarios {
  pressed = "-T KAPT SAT TO * TPH TO THR KAT SAT * HROG TP-PL KOE WAUL SKEU SAT TO KWRE SEUR"
  expected = """
    No.  Chords              Translation  Final text  Correction
    1    -T                  The          The
    2    KAPT                KAPT         cat         finger slip: meant KAT
    3    SAT                 sat          sat
    4    [TO] [*]                                     erased
    6    TPH TO              in to        into        wrong division
    8    THR                 there        their       wrong word
    9    KAT [SAT] [*] HROG  catalog      cat log     wrong division: meant KAT + HROG
    13   TP-PL               .            .
    14   KOE WAUL SKEU       Co wall ski  Kowalski    missing entry
    17   SAT                 sat          sat
    18   TO                  to                       extra
    19   KWRE                yes          yes
                                          ,           dropped
    20   SEUR                sir          Sir         capitals

    20 chords (4 erased or erasing), 13 final words
    11 errors in 8 corrections
      finger slip: 1
      missing entry: 1
      wrong division: 2
      wrong word: 1
      capitals: 1
      dropped: 1
      extra: 1

    No entries to suggest.

    """
  text = "The cat sat into their cat log. Kowalski sat yes, Sir"
  expect run_session(pressed, [("main", samples.entries)], text)
    == CommandResult { stdout: expected }
}

test "a suggestion shows what it fixes and damages, and where the old entry was right"
    with scenarios {
  pressed = """
    THR KAPT SAT TP-PL A KAPT SAT THR TP-PL THR HROG TP-PL
    SEUR KW-BG THR STOP TP-PL KWRE TO * THR KATS TP-PL
    """
  text = "Their cat sat. A cat sat there. Their log. Sir, their stop. Yes their cats."
  expected = """
    1. Add "KAPT": "cat"
       Fixes 2 places and damages 0. Errors go from 6 to 4.
       Fixes:
         chord 2: Their [cat] sat. A cat  ("KAPT" becomes "cat")
         chord 6: cat sat. A [cat] sat there. Their  ("KAPT" becomes "cat")

    2. Replace "THR": "their"
       Fixes 4 places and damages 1. Errors go from 6 to 3.
       Fixes:
         chord 1: [Their] cat sat. A  ("There" becomes "Their")
         chord 10: cat sat there. [Their] log. Sir,  ("There" becomes "Their")
         chord 15: log. Sir, [their] stop. Yes their  ("there" becomes "their")
         and 1 more
       Damages:
         chord 8: . A cat sat [there]. Their log.  ("there" becomes "their")
       The old entry, "there", was right in 1 passage:
         chord 8: . A cat sat [there]. Their log.
       It was part of 4 corrections:
         chord 1: [Their] cat sat. A  (was "There")
         chord 10: cat sat there. [Their] log. Sir,  (was "There")
         chord 15: log. Sir, [their] stop. Yes their  (was "there")
         chord 21: their stop. Yes [their] cats.  (was "there")

    With all of them, errors go from 6 to 1.

    """
  output = run_session(pressed, [("main", samples.entries)], text).stdout
  expect output.cut_text("Suggested entries\n\n").1 == expected
}

test "however many passages an old entry had right, all are shown" with scenarios {
  // Each use has a neighbor of its own, so that no phrase can stand in for the replacement.
  neighbors: List<Text> = ["1", "2", "3", "4", "5", "0"].flat_map(
    left => ["6", "7", "8", "9", "67", "78", "89"].map(right => "{left}{right}")
  )
  pressed = neighbors.map(number => "THR {number}").join(" ")
  text = List.filled_by(42, at => "{if at < 20 { "there" } else { "their" }} {neighbors[at]}")
  with_files(pressed, text.join(" "), () => {
    output = run_command(arguments).stdout
    right = output.cut_text("was right in 20 passages:\n").1 else panic("no replacement")
    for at, line in right.lines()[..20] { expect line.starts_with("     chord {2 * at + 1}: ") }
    expect output.count(`("there" becomes "their")`) == 3 + 20  // The first fixes, and all damage.
  })
}

test "an untranslated chord with an asterisk or the number bar is one error" with scenarios {
  pressed = "KA*R SAT TP-PL HE WAS #KRUB TP-PL"
  entries = `{"HE": "he", "SAT": "sat", "WAS": "was", "TP-PL": "{.}"}`
  text = "Carr sat. He was tired.\n"
  stdout = """
    No.  Chords  Translation  Final text  Correction
    1    KA*R    KA*R         Carr        missing entry
    2    SAT     sat          sat
    3    TP-PL   .            .
    4    HE      He           He
    5    WAS     was          was
    6    #KRUB   #KRUB        tired       missing entry
    7    TP-PL   .            .

    7 chords (0 erased or erasing), 7 final words
    2 errors in 2 corrections
      missing entry: 2

    No entries to suggest.

    """
  expect run_session(pressed, [("main.json", entries)], text) == CommandResult { stdout }
}

test "a word processor's dashes are the same as two hyphens" with scenarios {
  pressed = "HE SAT TKARB HE SAU TKARB SHE WAS TKARB"
  entries = `{"HE": "he", "SHE": "she", "SAT": "sat", "SAU": "saw", "WAS": "was", "TKARB": "--"}`
  text = "He sat—he saw – she was --\n"
  stdout = """
    No.  Chords  Translation  Final text  Correction
    1    HE      He           He
    2    SAT     sat          sat
    3    TKARB   --           --
    4    HE      he           he
    5    SAU     saw          saw
    6    TKARB   --           --
    7    SHE     she          she
    8    WAS     was          was
    9    TKARB   --           --

    9 chords (0 erased or erasing), 9 final words
    0 errors in 0 corrections

    No entries to suggest.

    """
  expect run_session(pressed, [("main.json", entries)], text) == CommandResult { stdout }
}

test "a word in capitals takes in its prefix and its suffix" with scenarios {
  pressed = "KPA*L KAR -S SAT TP-PL HE WAS KPA*L STOP -G THR TP-PL KPA*L RE WRAOEUT T TP-PL"
  entries = `{"KPA*L": "{<}", "KAR": "car", "-S": "{^s}", "SAT": "sat", "HE": "he", `
    + `"WAS": "was", "STOP": "stop", "-G": "{^ing}", "THR": "there", "RE": "{re^}", `
    + `"WRAOEUT": "write", "T": "it", "TP-PL": "{.}"}`
  text = "CARS sat. He was STOPPING there. REWRITE it.\n"
  stdout = """
    No.  Chords            Translation  Final text  Correction
    1    KPA*L KAR -S      CARS         CARS
    4    SAT               sat          sat
    5    TP-PL             .            .
    6    HE                He           He
    7    WAS               was          was
    8    KPA*L STOP -G     STOPPING     STOPPING
    11   THR               there        there
    12   TP-PL             .            .
    13   KPA*L RE WRAOEUT  REWRITE      REWRITE
    16   T                 it           it
    17   TP-PL             .            .

    17 chords (0 erased or erasing), 11 final words
    0 errors in 0 corrections

    No entries to suggest.

    """
  expect run_session(pressed, [("main.json", entries)], text) == CommandResult { stdout }
}

test "raw steno with a suffix is one error once its chord has an entry" with scenarios {
  pressed = "KA*R SAT TP-PL HE WAS KA*R TP-PL TKEUD KA*R H-F WAS KA*R THR H-F HE SAU KA*R -S TP-PL"
  entries = `{"SAT": "sat", "HE": "he", "WAS": "was", "TKEUD": "did", "THR": "there", `
    + `"SAU": "saw", "-S": "{^s}", "H-F": "{?}", "TP-PL": "{.}"}`
  text = "Carr sat. He was Carr. Did Carr? Was Carr there? He saw KA*Rs.\n"
  stdout = """
    No.  Chords   Translation  Final text  Correction
    1    KA*R     KA*R         Carr        missing entry
    2    SAT      sat          sat
    3    TP-PL    .            .
    4    HE       He           He
    5    WAS      was          was
    6    KA*R     KA*R         Carr        missing entry
    7    TP-PL    .            .
    8    TKEUD    Did          Did
    9    KA*R     KA*R         Carr        missing entry
    10   H-F      ?            ?
    11   WAS      Was          Was
    12   KA*R     KA*R         Carr        missing entry
    13   THR      there        there
    14   H-F      ?            ?
    15   HE       He           He
    16   SAU      saw          saw
    17   KA*R -S  KA*Rs        KA*Rs
    19   TP-PL    .            .

    19 chords (0 erased or erasing), 18 final words
    4 errors in 4 corrections
      missing entry: 4

    Suggested entries

    1. Add "KA*R": "Carr"
       Fixes 4 places and damages 1. Errors go from 4 to 1.
       Fixes:
         chord 1: [Carr] sat. He was  ("KA*R" becomes "Carr")
         chord 6: sat. He was [Carr]. Did Carr?  ("KA*R" becomes "Carr")
         chord 9: was Carr. Did [Carr]? Was Carr there  ("KA*R" becomes "Carr")
         and 1 more
       Damages:
         chord 17: there? He saw [KA*Rs].  ("KA*Rs" becomes "Carrs")

    """
  expect run_session(pressed, [("main.json", entries)], text) == CommandResult { stdout }
}

// Where suggestions are pasted: into the sample dictionary, or into a file on top of it.
table FirstFile | contents: [u8]                                    | separator: Str | others: Str {
  only          | samples.entries                                   | ","            | ""
  json_job      | `{"SAT": "Sath", "KAPT": "capped"}`               | ","            | "dictionary"
  rtf_job       | `{\rtf1{\*\cxs SAT}Sath{\*\cxs KAPT}capped\cxfc}` | ""             | "dictionary"
}

// Runs the tool with these entries pasted before the first dictionary's last brace.
fn report_with(entries: [Text], first: FirstFile) -> Text {
  pasted = entries.map(entry => "{first.separator}{entry}").join("")
  write_file("changed", "{first.contents.utf8_lossy().trim().trim_suffix("}")}{pasted}}")
  run_command("chords changed {first.others} text").stdout
}

fn errors_in(output: Str) -> Int {
  summary = output.cut_text("\n\n").1 else panic("no summary")
  summary.lines()[1].cut(' ').0.to_int() else panic("no error count")
}

fn errors_with(entries: [Text], first: FirstFile) -> Int { errors_in(report_with(entries, first)) }

// Saves what --entries prints, which has to be these entries, and puts it first in the stack.
fn errors_with_saved(entries: [Text], first: FirstFile) -> Int {
  write_file("first", first.contents)
  printed = run_command("--entries chords first {first.others} text")
  lines = printed.stdout.lines()
  expect printed.exit_code == 0
  expect lines[1..lines.size - 1].join("\n") == entries.join("{first.separator}\n")

  write_file("saved", printed.stdout)
  loaded = run_command("chords saved first {first.others} text")
  expect loaded.exit_code == 0 and loaded.stderr == ""
  errors_in(loaded.stdout)
}

fn expect_promises_kept(pressed: Str, text: Str, first: FirstFile = :only) {
  with_files(pressed, text, () => {
    output = report_with([], first)
    before = errors_with([], first)
    var entries = List<Text>()
    lines = output.lines()
    for at, line in lines {
      entry = line.cut_text(". Add ").1 else line.cut_text(". Replace ").1 else continue
      after = errors_with([entry], first)
      expect after < before and lines[at + 1].ends_with("Errors go from {before} to {after}.")
      entries.push(entry)
    }

    if entries.size > 1 {
      after = errors_with(entries, first)
      expect after < before and output.ends_with("errors go from {before} to {after}.\n")
    }

    expect errors_with_saved(entries, first) == errors_with(entries, first)
  })
}

test "pasting what's suggested into the dictionary gives the errors that were promised" (
  strokes: List<samples.Stroke>,
  final_words: List<samples.FinalWord>,
) with scenarios {
  // Saying it all twice makes every problem a repeated one.
  pressed = "{samples.chord_text(strokes.first_items(12))} SAT ".repeat(2)
  text = "{samples.final_text(final_words.first_items(12))} sat ".repeat(2)
  expect_promises_kept(pressed, text)
}

table CourtPhrase | pressed: Str | text: Str {
  speaker         | "STPHAO"     | "THE COURT:"
  in_sentence     | "STPHAO"     | "THE COURT"
  titled          | "PHR *EPL"   | "MR. JONES:"
  answer          | "-FRPBLGT"   | "A."
  abbreviation    | "A*EUDZ"     | "AIDS"
  corrected       | "KA*R"       | "Carr"
  left_in         | "KA*R"       | "KA*R"
  suffix          | "-S"         | ""
  suffix_in       | "KA*R -S"    | "KA*Rs"
  number_bar      | "#KRUB"      | "Yes"
  word            | "SAT"        | "Sat"
  stop            | "TP-PL"      | "."
  added_stop      | ""           | "."
  added_colon     | ""           | ":"
}

test "the promised errors hold for speakers and raw steno too" (phrases: List<CourtPhrase>)
    with scenarios {
  said = phrases.first_items(8) + phrases.first_items(6)
  expect_promises_kept(
    said.map(phrase => phrase.pressed).join(" "),
    said.map(phrase => phrase.text).join(" "),
  )
}

table MarkedPhrase | pressed: Str | text: Str {
  speaker          | "STPHAO"     | " THE COURT: "
  answer           | "-FRPBLGT"   | " A. "
  opening          | "OEP KAT"    | ` "Cat`
  closing          | "KHROEZ"     | `" `
  apostrophe       | "KAT AOE"    | " cat ' "
  domain           | "KOPL"       | ".com "
  accented         | "SOE"        | " Zoë "
  backslash        | "PWHRARB"    | `\`
  hidden           | "SAT"        | " sat "
  slip             | "KAPT"       | " cat "
  word             | "HROG"       | " Log "
  stop             | "TP-PL"      | ". "
}

test "the promised errors hold on top of a stack, in either format" (
  phrases: List<MarkedPhrase>,
  is_rtf: Bool,
) with scenarios {
  said = phrases.first_items(6) + phrases.first_items(5)
  expect_promises_kept(
    said.map(phrase => phrase.pressed).join(" "),
    said.map(phrase => phrase.text).join(""),
    if is_rtf { :rtf_job } else { :json_job },
  )
}

test "in RTF/CRE, a quote isn't promised the capital that it can't pass on" with scenarios {
  pressed = "KAT TP-PL OEP HROG THR TP-PL OEP STOP"
  text = `cat. "Log there. "Stop`
  expect_promises_kept(pressed, text, :rtf_job)
  with_files(pressed, text, () => {
    expect report_with([], :json_job).contains("damages 0. Errors go from 4 to 0.")
    expect report_with([], :rtf_job).contains("damages 0. Errors go from 4 to 2.")
  })
}

pub fn refusal(exit_code: Int, message: Str) -> CommandResult {
  CommandResult { exit_code, stderr: "stenodiff: {message}\n" }
}

test "bad input is refused, with its file's name" with scenarios {
  with_files("KAT\nKAT cat", "cat", () => {
    expect run_command(arguments) == refusal(1, "chords: line 2: cat isn't a steno chord")
    write_file("chords", "\u{feff}KAT")
    expect run_command("chords dictionary none") == refusal(2, "none: no such file or folder")
    write_file("text", [u8(0xff)])
    expect run_command(arguments) == refusal(1, "text: isn't UTF-8 text")
    write_file("dictionary", `{"KAT": 1}`)
    expect run_command(arguments)
      == refusal(1, "dictionary: isn't a Plover JSON dictionary: \"KAT\" must be a string")
    write_file("dictionary", "\{\n\"KAT\": \"cat\"\n\"SAT\": \"sat\"}")
    expect run_command(arguments).stderr.contains("isn't a Plover JSON dictionary: line 3: ")
    expect run_command("chords").exit_code == 2
    expect run_command("--help").stdout.contains("usage")
  })
}

test "entries that can't be followed get a warning" with scenarios {
  with_files("KAT S S", "cat", () => {
    write_file("dictionary", `{"KAT": "cat", "dog": "dog", "S": "{MODE:CAPS}", "T": "{*?}"}`)
    result = run_command(arguments)
    expect result.exit_code == 0
    expect result.stderr == """
      stenodiff: warning: skipped entries that aren't steno: 1, such as dog
      stenodiff: warning: ignored a command in the entry for S

      """
  })
}

test "a reader that goes away ends the tool with 141" with scenarios {
  with_files("KAT", "cat", () => {
    process = start_command(arguments)
    process.close_output()
    expect process.wait_for_exit(1m) == 141
  })
}

// Bits of markup and awkward text, to build definitions and final texts from.
table Fragment | text: Str {
  open         | `{`
  close        | `}`
  join         | "^"
  glue         | "&"
  backslash    | `\`
  equals       | "="
  space        | " "
  hyphen       | "-"
  stop         | "."
  suffix       | `{^ing}`
  upper        | `{*<}`
  letter       | "a"
  accent       | "\u{301}"
  sharp_s      | "ß"
  dotted_i     | "İ"
  escape       | "\u{1b}"
}

fn joined(fragments: [Fragment]) -> Text { fragments.map(fragment => fragment.text).join("") }

test "odd entries and texts get a report, with nothing in it that a terminal would act on" (
  cat: List<Fragment>,
  log: List<Fragment>,
  text: List<Fragment>,
  strokes: List<samples.Stroke>,
) {
  personal = samples.one_file(`{}`)
    .with_entry(chords.parse_file("KAT"), joined(cat))
    .with_entry(chords.parse_file("HROG"), joined(log))
  pressed = "KAT HROG {samples.chord_text(strokes.first_items(6))} SAT ".repeat(2)
  written = chords.parse_file(pressed)

  // A translation is refused if it has over 2,000 words more than its text.
  drafted = comparison.word_counts(session.Session(written, personal, ""), personal).translation
  said = "{joined(text.first_items(20))} SAT ".repeat(2) + "SAT ".repeat(max(drafted - 2000, 0))
  found = Analysis(written, personal, said)
  expect not report.whole(found, suggestions.advise(found)).contains("\u{1b}")
}

test "with several dictionaries, warnings name the file, and hidden entries get none"
    with scenarios {
  job = `{"KAT": "cat", "dog": "dog", "S": "{MODE:CAPS}"}`
  usual = `{"KAT": "cat{*?}", "ox": "ox", "elk": "elk", "S": "is", "T": "{*?}"}`
  expect run_session("KAT S T", [("jöb", job), ("main", usual)], "cat").stderr == """
    stenodiff: warning: skipped entries that aren't steno: 1, such as dog in jöb
    stenodiff: warning: skipped entries that aren't steno: 2, such as ox in main
    stenodiff: warning: ignored a command in the entry for S in jöb
    stenodiff: warning: ignored a command in the entry for T in main

    """
}

test "a stack needs a dictionary, and each of them has to be sound" with scenarios {
  with_files("KAT", "cat", () => {
    write_file("bad", `{"KAT": 1}`)
    expect run_command("chords text").exit_code == 2
    expect run_command("chords dictionary none text") == refusal(2, "none: no such file or folder")
    expect run_command("chords dictionary bad text")
      == refusal(1, "bad: isn't a Plover JSON dictionary: \"KAT\" must be a string")
  })
}

test "--entries prints just the suggestions, as a dictionary in JSON" with scenarios {
  pressed = "HE SAU PHR KOE WAUL SKEU TPH -T KOFRT TP-PL HE SAT TPH -T KOFRT APBD PHR KOE WAUL "
    + "SKEU SAU -T KOFRT TP-PL"
  usual = `{"HE": "he", "SAU": "saw", "PHR": "Mr.{-|}", "KOE": "co", "WAUL": "wall", `
    + `"SKEU": "ski", "TPH": "in", "-T": "the", "KORT": "court", "TP-PL": "{.}", "SAT": "sat", `
    + `"APBD": "and"}`
  text = "He saw Mr. Kowalski in the court. He sat in the court and Mr. Kowalski saw the court."
  stdout = as_lines([`{`, `"KOFRT": "court",`, `"KOE/WAUL/SKEU": "Kowalski"`, `}`])
  expect run_session(pressed, [("main.json", usual)], text, "--entries") == CommandResult { stdout }
}

test "--entries prints RTF/CRE if the first dictionary is in that" with scenarios {
  pressed = "STPHAO HE SAU -T KAF TP-PL STPHAO KWRE TP-PL STPHAO HE SAT TPH -T KAF TP-PL"
  usual = samples.rtf_file([
    `{\*\cxs HE}he`,
    `{\*\cxs SAU}saw`,
    `{\*\cxs -T}the`,
    `{\*\cxs TP-PL}{\cxp. }`,
    `{\*\cxs KWRE}yes`,
    `{\*\cxs SAT}sat`,
    `{\*\cxs TPH}in`,
  ])
  text = "THE COURT: He saw the café.\nTHE COURT: Yes.\nTHE COURT: He sat in the café.\n"
  stdout = as_lines([rtf_header, `{\*\cxs STPHAO}THE COURT:\cxfc`, `{\*\cxs KAF}caf\u233?`, `}`])
  expect run_session(pressed, [("main.rtf", usual)], text, "--entries") == CommandResult { stdout }
}

test "with nothing to suggest, --entries prints an empty dictionary, wherever it stands"
    with scenarios {
  with_files("HE SAU -T KOFRT TP-PL", "He saw the court.", () => {
    write_file("dictionary", samples.court_entries)
    expect run_command("--entries {arguments}") == CommandResult { stdout: as_lines([`{`, `}`]) }

    write_file("chords", "HE SAU -T KORT TP-PL")
    write_file("job.rtf", as_lines([`{\rtf1\ansi`, `}`]))
    expect run_command("chords job.rtf dictionary text --entries")
      == CommandResult { stdout: as_lines([rtf_header, `}`]) }
  })
}

test "--entries keeps the warnings" with scenarios {
  usual = samples.rtf_file([
    `{\*\cxs HE}he`,
    `{\*\cxs SAU}saw`,
    `{\*\cxs APBD}and`,
    `{\*\cxs TP-PL}{\cxp. }`,
  ])
  stack: [(Str, [u8])] = [("job.json", `{"XYZ": "none"}`), ("main.rtf", usual)]
  expect run_session("HE SAU 5 PERS APBD 7 PERS TP-PL", stack, "He saw 5% and 7%.", "--entries")
    == CommandResult {
      stdout: as_lines([`{`, `"PERS": "{^%}"`, `}`]),
      stderr: "stenodiff: warning: skipped entries that aren't steno: 1, such as XYZ in job.json\n",
    }
}

test "--entries prints nothing if a file is wrong or can't be read" with scenarios {
  with_files("HE SAU -T KOFRT TP-PL", "He saw the court.", () => {
    write_file("main.rtf", as_lines([`{\rtf1\ansi`, `{\*\cxs HE}he`, `{\*\cxs SAU saw`, `}`]))
    expect run_command("--entries chords main.rtf text")
      == refusal(1, "main.rtf: line 3: unbalanced braces: a \{ is never closed")
    expect run_command("--entries chords dictionary none")
      == refusal(2, "none: no such file or folder")
  })
}

test "--entries shows on standard error where a replaced entry was right, and the damage"
    with scenarios {
  pressed = "KAPT SAT KAPT STOP KAPT THR OEPB THR SEUR THR KWRE THR"
  text = "cat sat cat stop cat their own their sir their yes there"
  stderr = """
    stenodiff: before you load these entries, see what they replace or damage:

    2. Replace "THR": "their"
       Fixes 3 places and damages 1. Errors go from 6 to 4.
       Fixes:
         chord 6: sat cat stop cat [their] own their sir their  ("there" becomes "their")
         chord 8: stop cat their own [their] sir their yes there  ("there" becomes "their")
         chord 10: their own their sir [their] yes there  ("there" becomes "their")
       Damages:
         chord 12: their sir their yes [there]  ("there" becomes "their")
       The old entry, "there", was right in 1 passage:
         chord 12: their sir their yes [there]
       It was part of 3 corrections:
         chord 6: sat cat stop cat [their] own their sir their  (was "there")
         chord 8: stop cat their own [their] sir their yes there  (was "there")
         chord 10: their own their sir [their] yes there  (was "there")

    """
  stdout = as_lines([`{`, `"KAPT": "cat",`, `"THR": "their"`, `}`])
  with_files(pressed, text, () => {
    expect run_command("--entries {arguments}") == CommandResult { stdout, stderr }
    expect run_command(arguments).stderr == ""
  })
}

test "the help tells of --entries" with scenarios {
  with_files("KAT", "cat", () => { expect run_command("--help").stdout.contains("--entries") })
}

test "a stroke log that has earlier sessions is refused" with scenarios {
  pressed = "{"HE SAT TP-PL ".repeat(667)}SHE HREFT THR TP-PL\n"
  usual =
    `{"HE": "he", "SHE": "she", "SAT": "sat", "HREFT": "left", "TP-PL": "{.}", "THR": "there"}`
  message = "the word count is 2005 for the translation of chords, but 4 for text: "
    + "check that they're the same session"
  expect run_session(pressed, [("main.json", usual)], "She left there.\n", each("", "--entries"))
    == refusal(1, message)
}

// Ways to write one word, as errors are counted, with more or fewer chords and marks than that.
table OneWord | pressed: Str | text: Str {
  plain       | "KAT "       | "cat "
  mark        | "KW-BG "     | ","
  two_chords  | "KAT HROG "  | "catalog "
  erased      | "TO * KAT "  | "cat "
  raw_steno   | "KA*R "      | "KA*R "
}

test "a session is refused if one side has over twice the words, and over 2,000 more"
    with scenarios {
  word = each(OneWord.all)
  (drafted, wanted) = each((2001, 0), (3, 2004), (4003, 2001), (2001, 4003))
  with_files(word.pressed.repeat(drafted), word.text.repeat(wanted), () => {
    result = run_command(arguments)
    expect result.exit_code == 1 and result.stdout == ""
    expect result.stderr.contains(" {drafted} for the translation of chords, but {wanted} for ")
  })
}

test "a session that's just within either limit gets its report" with scenarios {
  set_time_limit(120s)
  (drafted, wanted) = each((2000, 0), (0, 2000), (3, 2003), (2001, 4002))
  with_files("KAT ".repeat(drafted), "cat ".repeat(wanted), () => {
    expect run_command(arguments).exit_code == 0
  })
}
