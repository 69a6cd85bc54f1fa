// These tests run the real main on a simulated machine.
import server/scenarios { CommandResult, run_command, start_command, write_file }
import ./samples { as_lines, rtf_header }

// For a test that changes the files, or runs several commands. They're named as in `arguments`, and
// the dictionary is the sample one.
pub fn with_files(pressed: Str, text: Str, scene: fn()) {
  files: [(Str, [u8])] = [("chords", pressed), ("dictionary", samples.entries), ("text", text)]
  scenarios.run(main, autostart: false, files: files, scene)
}

pub const arguments = "chords dictionary text"

// Runs the tool once on a stack of dictionaries, each of which is a name and its contents.
pub fn run_session(
  pressed: Str,
  stack: [(Str, [u8])],
  text: Str,
  option: Str = "",
) -> CommandResult {
  var result = CommandResult {}
  with_files(pressed, text, () => {
    for (name, contents) in stack { write_file(name, contents) }
    result = run_command("{option} chords {stack.map(file => file.0).join(" ")} text")
  })

  result
}

// Where suggestions are pasted: into the sample dictionary, or into a file on top of it.
table FirstFile | contents: [u8]                                    | separator: Str | others: Str {
  only          | samples.entries                                   | ","            | ""
  json_job      | `{"SAT": "Sath", "KAPT": "capped"}`               | ","            | "dictionary"
  rtf_job       | `{\rtf1{\*\cxs SAT}Sath{\*\cxs KAPT}capped\cxfc}` | ""             | "dictionary"
}

// Runs the tool with these entries pasted before the first dictionary's last brace.
fn report_with(entries: [Text], first: FirstFile) -> Text {
  pasted = entries.map(entry => "{first.separator}{entry}").join("")
  write_file("changed", "{first.contents.utf8_lossy().trim().trim_suffix("}")}{pasted}}")
  run_command("chords changed {first.others} text").stdout
}

fn errors_in(output: Str) -> Int {
  summary = output.cut_text("\n\n").1 else panic("no summary")
  summary.lines()[1].cut(' ').0.to_int() else panic("no error count")
}

fn errors_with(entries: [Text], first: FirstFile) -> Int { errors_in(report_with(entries, first)) }

// Saves what --entries prints, which has to be these entries, and puts it first in the stack.
fn errors_with_saved(entries: [Text], first: FirstFile) -> Int {
  write_file("first", first.contents)
  printed = run_command("--entries chords first {first.others} text")
  lines = printed.stdout.lines()
  expect printed.exit_code == 0
  expect lines[1..lines.size - 1].join("\n") == entries.join("{first.separator}\n")

  write_file("saved", printed.stdout)
  loaded = run_command("chords saved first {first.others} text")
  expect loaded.exit_code == 0 and loaded.stderr == ""
  errors_in(loaded.stdout)
}

fn expect_promises_kept(pressed: Str, text: Str, first: FirstFile = :only) {
  with_files(pressed, text, () => {
    output = report_with([], first)
    before = errors_with([], first)
    var entries = List<Text>()
    lines = output.lines()
    for at, line in lines {
      entry = line.cut_text(". Add ").1 else line.cut_text(". Replace ").1 else continue
      after = errors_with([entry], first)
      expect after < before and lines[at + 1].ends_with("Errors go from {before} to {after}.")
      entries.push(entry)
    }

    if entries.size > 1 {
      after = errors_with(entries, first)
      expect after < before and output.ends_with("errors go from {before} to {after}.\n")
    }

    expect errors_with_saved(entries, first) == errors_with(entries, first)
  })
}

test "pasting what's suggested into the dictionary gives the errors that were promised" (
  strokes: List<samples.Stroke>,
  final_words: List<samples.FinalWord>,
) with scenarios {
  // Saying it all twice makes every problem a repeated one.
  pressed = "{samples.chord_text(strokes.first_items(12))} SAT ".repeat(2)
  text = "{samples.final_text(final_words.first_items(12))} sat ".repeat(2)
  expect_promises_kept(pressed, text)
}

table CourtPhrase | pressed: Str | text: Str {
  speaker         | "STPHAO"     | "THE COURT:"
  in_sentence     | "STPHAO"     | "THE COURT"
  titled          | "PHR *EPL"   | "MR. JONES:"
  answer          | "-FRPBLGT"   | "A."
  abbreviation    | "A*EUDZ"     | "AIDS"
  corrected       | "KA*R"       | "Carr"
  left_in         | "KA*R"       | "KA*R"
  suffix          | "-S"         | ""
  suffix_in       | "KA*R -S"    | "KA*Rs"
  number_bar      | "#KRUB"      | "Yes"
  word            | "SAT"        | "Sat"
  stop            | "TP-PL"      | "."
  added_stop      | ""           | "."
  added_colon     | ""           | ":"
}

test "the promised errors hold for speakers and raw steno too" (phrases: List<CourtPhrase>)
    with scenarios {
  said = phrases.first_items(8) + phrases.first_items(6)
  expect_promises_kept(
    said.map(phrase => phrase.pressed).join(" "),
    said.map(phrase => phrase.text).join(" "),
  )
}

table MarkedPhrase | pressed: Str | text: Str {
  speaker          | "STPHAO"     | " THE COURT: "
  answer           | "-FRPBLGT"   | " A. "
  opening          | "OEP KAT"    | ` "Cat`
  closing          | "KHROEZ"     | `" `
  apostrophe       | "KAT AOE"    | " cat ' "
  domain           | "KOPL"       | ".com "
  accented         | "SOE"        | " Zoë "
  backslash        | "PWHRARB"    | `\`
  hidden           | "SAT"        | " sat "
  slip             | "KAPT"       | " cat "
  word             | "HROG"       | " Log "
  stop             | "TP-PL"      | ". "
}

test "the promised errors hold on top of a stack, in either format" (
  phrases: List<MarkedPhrase>,
  is_rtf: Bool,
) with scenarios {
  said = phrases.first_items(6) + phrases.first_items(5)
  expect_promises_kept(
    said.map(phrase => phrase.pressed).join(" "),
    said.map(phrase => phrase.text).join(""),
    if is_rtf { :rtf_job } else { :json_job },
  )
}

test "in RTF/CRE, a quote isn't promised the capital that it can't pass on" with scenarios {
  pressed = "KAT TP-PL OEP HROG THR TP-PL OEP STOP"
  text = `cat. "Log there. "Stop`
  expect_promises_kept(pressed, text, :rtf_job)
  with_files(pressed, text, () => {
    expect report_with([], :json_job).contains("damages 0. Errors go from 4 to 0.")
    expect report_with([], :rtf_job).contains("damages 0. Errors go from 4 to 2.")
  })
}

pub fn refusal(exit_code: Int, message: Str) -> CommandResult {
  CommandResult { exit_code, stderr: "stenodiff: {message}\n" }
}

test "bad input is refused, with its file's name" with scenarios {
  with_files("KAT\nKAT cat", "cat", () => {
    expect run_command(arguments) == refusal(1, "chords: line 2: cat isn't a steno chord")
    write_file("chords", "\u{feff}KAT")
    expect run_command("chords dictionary none") == refusal(2, "none: no such file or folder")
    write_file("text", [u8(0xff)])
    expect run_command(arguments) == refusal(1, "text: isn't UTF-8 text")
    write_file("dictionary", `{"KAT": 1}`)
    expect run_command(arguments)
      == refusal(1, "dictionary: isn't a Plover JSON dictionary: \"KAT\" must be a string")
    write_file("dictionary", "\{\n\"KAT\": \"cat\"\n\"SAT\": \"sat\"}")
    expect run_command(arguments).stderr.contains("isn't a Plover JSON dictionary: line 3: ")
    expect run_command("chords").exit_code == 2
    expect run_command("--help").stdout.contains("usage")
  })
}

test "entries that can't be followed get a warning" with scenarios {
  with_files("KAT S S", "cat", () => {
    write_file("dictionary", `{"KAT": "cat", "dog": "dog", "S": "{MODE:CAPS}", "T": "{*?}"}`)
    result = run_command(arguments)
    expect result.exit_code == 0
    expect result.stderr == """
      stenodiff: warning: skipped entries that aren't steno: 1, such as dog
      stenodiff: warning: ignored a command in the entry for S

      """
  })
}

test "a reader that goes away ends the tool with 141" with scenarios {
  with_files("KAT", "cat", () => {
    process = start_command(arguments)
    process.close_output()
    expect process.wait_for_exit(1m) == 141
  })
}

test "with several dictionaries, warnings name the file, and hidden entries get none"
    with scenarios {
  job = `{"KAT": "cat", "dog": "dog", "S": "{MODE:CAPS}"}`
  usual = `{"KAT": "cat{*?}", "ox": "ox", "elk": "elk", "S": "is", "T": "{*?}"}`
  expect run_session("KAT S T", [("jöb", job), ("main", usual)], "cat").stderr == """
    stenodiff: warning: skipped entries that aren't steno: 1, such as dog in jöb
    stenodiff: warning: skipped entries that aren't steno: 2, such as ox in main
    stenodiff: warning: ignored a command in the entry for S in jöb
    stenodiff: warning: ignored a command in the entry for T in main

    """
}

test "a stack needs a dictionary, and each of them has to be sound" with scenarios {
  with_files("KAT", "cat", () => {
    write_file("bad", `{"KAT": 1}`)
    expect run_command("chords text").exit_code == 2
    expect run_command("chords dictionary none text") == refusal(2, "none: no such file or folder")
    expect run_command("chords dictionary bad text")
      == refusal(1, "bad: isn't a Plover JSON dictionary: \"KAT\" must be a string")
  })
}

test "--entries prints just the suggestions, as a dictionary in JSON" with scenarios {
  pressed = "HE SAU PHR KOE WAUL SKEU TPH -T KOFRT TP-PL HE SAT TPH -T KOFRT APBD PHR KOE WAUL "
    + "SKEU SAU -T KOFRT TP-PL"
  usual = `{"HE": "he", "SAU": "saw", "PHR": "Mr.{-|}", "KOE": "co", "WAUL": "wall", `
    + `"SKEU": "ski", "TPH": "in", "-T": "the", "KORT": "court", "TP-PL": "{.}", "SAT": "sat", `
    + `"APBD": "and"}`
  text = "He saw Mr. Kowalski in the court. He sat in the court and Mr. Kowalski saw the court."
  stdout = as_lines([`{`, `"KOFRT": "court",`, `"KOE/WAUL/SKEU": "Kowalski"`, `}`])
  expect run_session(pressed, [("main.json", usual)], text, "--entries") == CommandResult { stdout }
}

test "--entries prints RTF/CRE if the first dictionary is in that" with scenarios {
  pressed = "STPHAO HE SAU -T KAF TP-PL STPHAO KWRE TP-PL STPHAO HE SAT TPH -T KAF TP-PL"
  usual = samples.rtf_file([
    `{\*\cxs HE}he`,
    `{\*\cxs SAU}saw`,
    `{\*\cxs -T}the`,
    `{\*\cxs TP-PL}{\cxp. }`,
    `{\*\cxs KWRE}yes`,
    `{\*\cxs SAT}sat`,
    `{\*\cxs TPH}in`,
  ])
  text = "THE COURT: He saw the café.\nTHE COURT: Yes.\nTHE COURT: He sat in the café.\n"
  stdout = as_lines([rtf_header, `{\*\cxs STPHAO}THE COURT:\cxfc`, `{\*\cxs KAF}caf\u233?`, `}`])
  expect run_session(pressed, [("main.rtf", usual)], text, "--entries") == CommandResult { stdout }
}

test "with nothing to suggest, --entries prints an empty dictionary, wherever it stands"
    with scenarios {
  with_files("HE SAU -T KOFRT TP-PL", "He saw the court.", () => {
    write_file("dictionary", samples.court_entries)
    expect run_command("--entries {arguments}") == CommandResult { stdout: as_lines([`{`, `}`]) }

    write_file("chords", "HE SAU -T KORT TP-PL")
    write_file("job.rtf", as_lines([`{\rtf1\ansi`, `}`]))
    expect run_command("chords job.rtf dictionary text --entries")
      == CommandResult { stdout: as_lines([rtf_header, `}`]) }
  })
}

test "--entries keeps the warnings" with scenarios {
  usual = samples.rtf_file([
    `{\*\cxs HE}he`,
    `{\*\cxs SAU}saw`,
    `{\*\cxs APBD}and`,
    `{\*\cxs TP-PL}{\cxp. }`,
  ])
  stack: [(Str, [u8])] = [("job.json", `{"XYZ": "none"}`), ("main.rtf", usual)]
  expect run_session("HE SAU 5 PERS APBD 7 PERS TP-PL", stack, "He saw 5% and 7%.", "--entries")
    == CommandResult {
      stdout: as_lines([`{`, `"PERS": "{^%}"`, `}`]),
      stderr: "stenodiff: warning: skipped entries that aren't steno: 1, such as XYZ in job.json\n",
    }
}

test "--entries prints nothing if a file is wrong or can't be read" with scenarios {
  with_files("HE SAU -T KOFRT TP-PL", "He saw the court.", () => {
    write_file("main.rtf", as_lines([`{\rtf1\ansi`, `{\*\cxs HE}he`, `{\*\cxs SAU saw`, `}`]))
    expect run_command("--entries chords main.rtf text")
      == refusal(1, "main.rtf: line 3: unbalanced braces: a \{ is never closed")
    expect run_command("--entries chords dictionary none")
      == refusal(2, "none: no such file or folder")
  })
}

test "--entries shows on standard error where a replaced entry was right, and the damage"
    with scenarios {
  pressed = "KAPT SAT KAPT STOP KAPT THR OEPB THR SEUR THR KWRE THR"
  text = "cat sat cat stop cat their own their sir their yes there"
  stderr = """
    stenodiff: before you load these entries, see what they replace or damage:

    2. Replace "THR": "their"
       Fixes 3 places and damages 1. Errors go from 6 to 4.
       Fixes:
         chord 6: sat cat stop cat [their] own their sir their  ("there" becomes "their")
         chord 8: stop cat their own [their] sir their yes there  ("there" becomes "their")
         chord 10: their own their sir [their] yes there  ("there" becomes "their")
       Damages:
         chord 12: their sir their yes [there]  ("there" becomes "their")
       The old entry, "there", was right in 1 passage:
         chord 12: their sir their yes [there]
       It was part of 3 corrections:
         chord 6: sat cat stop cat [their] own their sir their  (was "there")
         chord 8: stop cat their own [their] sir their yes there  (was "there")
         chord 10: their own their sir [their] yes there  (was "there")

    """
  stdout = as_lines([`{`, `"KAPT": "cat",`, `"THR": "their"`, `}`])
  with_files(pressed, text, () => {
    expect run_command("--entries {arguments}") == CommandResult { stdout, stderr }
    expect run_command(arguments).stderr == ""
  })
}

test "the help tells of --entries" with scenarios {
  with_files("KAT", "cat", () => { expect run_command("--help").stdout.contains("--entries") })
}

test "a stroke log that has earlier sessions is refused" with scenarios {
  pressed = "{"HE SAT TP-PL ".repeat(667)}SHE HREFT THR TP-PL\n"
  usual =
    `{"HE": "he", "SHE": "she", "SAT": "sat", "HREFT": "left", "TP-PL": "{.}", "THR": "there"}`
  message = "the word count is 2005 for the translation of chords, but 4 for text: "
    + "check that they're the same session"
  expect run_session(pressed, [("main.json", usual)], "She left there.\n", each("", "--entries"))
    == refusal(1, message)
}

// Ways to write one word, as errors are counted, with more or fewer chords and marks than that.
table OneWord | pressed: Str | text: Str {
  plain       | "KAT "       | "cat "
  mark        | "KW-BG "     | ","
  two_chords  | "KAT HROG "  | "catalog "
  erased      | "TO * KAT "  | "cat "
  raw_steno   | "KA*R "      | "KA*R "
}

test "a session is refused if one side has over twice the words, and over 2,000 more"
    with scenarios {
  word = each(OneWord.all)
  (drafted, wanted) = each((2001, 0), (3, 2004), (4003, 2001), (2001, 4003))
  with_files(word.pressed.repeat(drafted), word.text.repeat(wanted), () => {
    result = run_command(arguments)
    expect result.exit_code == 1 and result.stdout == ""
    expect result.stderr.contains(" {drafted} for the translation of chords, but {wanted} for ")
  })
}

test "a session that's just within either limit gets its report" with scenarios {
  set_time_limit(120s)
  (drafted, wanted) = each((2000, 0), (0, 2000), (3, 2003), (2001, 4002))
  with_files("KAT ".repeat(drafted), "cat ".repeat(wanted), () => {
    expect run_command(arguments).exit_code == 0
  })
}
