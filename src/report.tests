// These tests read the printed report back, as a person would, and compare it with the inputs.
import unicode
import server/scenarios { CommandResult, run_command }
import ./comparison
import ./draft { Draft }
import ./main { arguments, run_session, with_files }
import ./samples
import ./suggestions

// What stands under each heading in one line of the table.
data TableLine { number: Text, chords: Text, translation: Text, final_text: Text, correction: Text }

// A word belongs to the column that it starts in on the screen.
fn read_table(report: Str) -> List<TableLine> {
  lines = report.cut_text("\n\n").0.lines()
  starts = ["No.", "Chords", "Translation", "Final text", "Correction"].map(title => {
    lines[0].bytes.find_bytes(title) else panic("the table has every heading")
  })

  lines[1..].map(line => {
    var cells = List.filled(starts.size, List<Text>()), position = 0
    for word in line.split(' ') {
      column = starts.count(start => start <= position) - 1
      if not word.is_empty() { cells[column].push(word) }
      position += unicode.display_width(word) + 1
    }

    [number, pressed, translation, final_text, correction] = cells.map(
      cell => cell.join(" ")
    ) else {
      panic("the table has five columns")
    }

    TableLine { number, chords: pressed, translation, final_text, correction }
  })
}

fn spaced_words(texts: [Text]) -> List<Text> {
  texts.flat_map(text => text.words().map(word => copy word))
}

// Runs of chords and words that fill a cell, or are too long for one.
table ChordRun  | text: Str {
  word          | "KAT"
  other_word    | "SAT"
  undefined     | "STKPWHRAO*EUFRPBLGTSDZ"
  eraser        | "*"
  many_erasers  | "* * * * * * * * *"
  erased_inside | "KAT TKPWHR * TKPWHRAO * STOP SAT * * HROG"
  many_words    | "OFT OFT OFT OFT OFT"
  long_word     | "THAEUR -G -G -G -G -G -G -G -G -G -G -G -G -G -G -G -G -G -G -G -G"
  punctuation   | "KW-GS KWRE KW-BG KR-GS"
  silent        | "R-R"
}

table WordRun | text: Str {
  word        | "cat"
  other_word  | "sat"
  many_words  | "an ox and the elk stood by the old mill all day"
  full_cell   | "abcdefghijklmnopqrstuvwxyz"
  one_over    | "abcdefghijklmnopqrstuvwxyzé"
  long_word   | "Llanfairpwllgwyngyllgogerychwyrndrobwllllantysiliogogogoch"
  wide        | "東京地方裁判所 民事第一部 東京地方裁判所民事第一部合議係"
  accents     | "éé ééé éééé ééééé éééééé"
  punctuation | `"Yes,"`
  bracketed   | "[KAT]"
  invisible   | "abcdefghijklmnopqrstuvwxyz \u{200d}"
}

type ChordRuns = List<ChordRun> where it.size <= 6
type WordRuns = List<WordRun> where it.size <= 6

// Shows the chords as the table should, with those that are erased or erase in brackets.
fn with_brackets(pressed: [Text]) -> List<Text> {
  var shown = pressed.map(chord => "[{chord}]"), standing = List<Size>()
  for at, chord in pressed {
    if chord == "*" { _ = standing.pop() } else { standing.push(at) }
  }

  for at in standing { shown[at] = pressed[at] }
  shown
}

fn expect_table_holds(pressed: Str, text: Str) {
  found = samples.analyze(pressed, text)
  lines = read_table(whole(found, Advice { suggestions: [], errors_with_all: 0 }))
  expect spaced_words(lines.map(line => line.chords)) == with_brackets(spaced_words([pressed]))

  // A mark may be in another row than its word, so spaces are left out.
  expect lines.map(line => line.final_text).join("").replace(" ", "") == text.replace(" ", "")
  expect words.split(lines.map(line => line.final_text).join(" ")).size == words.split(text).size
  expect words.caseless(words.split(lines.map(line => line.translation).join(" ")))
    == words.caseless(found.compared.draft.words)

  var chord_count = 0
  for line in lines {
    if not line.number.is_empty() { expect line.number == "{chord_count + 1}" }
    chord_count += line.chords.words().count()
  }

  expect lines.count(line => not line.number.is_empty())
    == found.rows.count(row => not row.pressed.is_empty())
  expect lines.map(line => line.correction).filter(cell => not cell.is_empty())
    == found.rows.map(row => verdict_text(row)).filter(cell => not cell.is_empty())
}

test "the printed table has each chord and final word once, in order, under its heading" (
  chord_runs: ChordRuns,
  word_runs: WordRuns,
) {
  expect_table_holds(
    chord_runs.map(run => run.text).join(" "),
    word_runs.map(run => run.text).join(" "),
  )
}

test "the printed table reads back with every kind of cell beside every other" {
  expect_table_holds("{each(ChordRun.all).text} SAT", "{each(WordRun.all).text} sat")
}

test "the printed table reads back for any final text" (text: Text) {
  // A text is refused if it has over 2,000 words more than its chords.
  final_words = words.split(text)
  expect_table_holds("KAT{" SAT".repeat(max(final_words.size - 2001, 1))}", words.join(final_words))
}

test "damage after the last chord is reported at that chord" {
  place = Place { written: Span(2, 2), final_words: Span(2, 3), before: "", after: "", times: 1 }
  expect place_line(place, samples.load("KAT SAT", "cat sat own").0)
    == `chord 2: cat sat [own]  ("" becomes "")`
}

test "raw steno that no chord wrote isn't damaged by an entry for its chord" {
  found = samples.analyze(
    "KA*R -S SAT KA*R STOP KA*R KAT KA*R TO KA*R OEPB",
    "Carrs sat Carr stop Carr cat Carr to Carr own KA*Rs",
  )
  expect whole(found, suggestions.advise(found))
    .contains("Fixes 5 places and damages 0. Errors go from 6 to 1.")
}

// The chord and the bracketed words of each passage under a heading of one printed suggestion.
fn passages_under(heading: Str, suggestion: Str) -> List<Text> {
  lines = (suggestion.cut_text(heading).1 else return []).lines()[1..].map(line => copy line)
  end = lines.find_where(line => not line.starts_with("     chord ")) else lines.size
  lines[..end].map(line => {
    "{line.trim().cut(':').0} {(line.cut('[').1 else panic("words are quoted")).cut(']').0}"
  })
}

fn cited(pressed: Int, final_words: Span, session: Session) -> Text {
  "chord {pressed + 1} {words.join(final_words.of(session.final_words))}"
}

// Ways to use the entry for KAT, rightly or not, and to seem to.
table Use        | pressed: Str | text: Str {
  right          | "KAT"        | "cat"
  wrong          | "KAT"        | "kit"
  extra          | "KAT"        | ""
  after_erasing  | "KAPT * KAT" | "cat"
  erased         | "SAT KAT *"  | "sat"
  with_suffix    | "KAT -S"     | "cats"
  with_prefix    | "RE KAT"     | "recat"
  folded         | "KATS"       | "cats"
  in_other_entry | "KAT HROG"   | "catalog"
}

type Uses = List<Use> where it.size <= 5

test "a printed replacement quotes each use of the old entry, and each damaged place" (
  drawn: Uses,
) {
  // With this many corrections a replacement pays. Each use has a number of its own after it.
  uses = drawn + List.filled(7, Use.wrong)
  pressed = List.filled_by(uses.size, at => "{uses[at].pressed} {"1 ".repeat(at + 1)}").join("")
  text = List.filled_by(uses.size, at => "{uses[at].text} {"1".repeat(at + 1)} ").join("")
  found = samples.analyze(pressed, text)
  advice = suggestions.advise(found)
  printed = (whole(found, advice).cut_text(`Replace "KAT": "kit"`).1
    else panic("it's suggested")).cut_text("\n\n").0

  // A row uses the entry if a word that's planted in it turns up there.
  planted = found.dictionary.with_entry(chords.parse_file("KAT"), "zebra")
  var right = List<Text>(), corrected = List<Text>()
  for row in found.rows {
    written = Draft(row.written.of(found.session.written), planted, found.session.setup)
    if not words.caseless(written.words).contains("zebra") { continue }
    passage = cited(row.pressed.start, row.final_words, found.session)
    if row.verdict is :right { right.push(passage) } else { corrected.push(passage) }
  }

  expect passages_under("was right in", printed) == right
  expect passages_under("It was part of", printed) == corrected
  right_count = drawn.count(use => use.text.contains("cat") and use is not :in_other_entry)
  expect right.size == right_count
  expect passages_under("Damages:", printed) == right
  expect printed.contains("and damages {right_count}.")
}

test "the cautions are just the report's suggestions that replace an entry or damage a place" (
  drawn: Uses,
  is_name_damaged: Bool,
) {
  // KAT may be replaced, TKPWHR's entry may do damage, and TPH TO's does neither.
  uses = drawn + [Use.wrong, Use.wrong]
  pressed = List.filled_by(uses.size, at => "{uses[at].pressed} {"1 ".repeat(at + 1)}").join("")
  text = List.filled_by(uses.size, at => "{uses[at].text} {"1".repeat(at + 1)} ").join("")
  last_name = if is_name_damaged { "TKPWHR" } else { "Lee" }
  found = samples.analyze(
    "{pressed} TPH TO SAT TPH TO STOP TKPWHR OEPB TKPWHR SEUR TKPWHR KWRE TKPWHR",
    "{text} into sat into stop Lee own Lee sir Lee yes {last_name}",
  )

  advice = suggestions.advise(found)
  risky = whole(found, advice).split_text("\n\n").filter(block => {
    block.contains(". Replace ") or block.contains("\n   Damages:\n")
  })

  printed = cautions(found, advice)
  expect printed == risky.map(block => "\n{block}\n").join("")
  expect printed.contains(`Add "TKPWHR": "Lee"`) == is_name_damaged
  expect not printed.contains(`Add "TPH/TO"`)
}

// The report of a session in which the entry for KAT is wrong three times, and then used once more.
fn report_after_kits(pressed: Str, text: Str, definition: Str = "cat") -> Text {
  found = samples.analyze("KAT SAT KAT STOP KAT SEUR {pressed}", "kit sat kit stop kit sir{text}", [
    ("KAT", definition),
  ])

  report = whole(found, suggestions.advise(found))
  expect report.contains(`Replace "KAT": "kit"`)
  report
}

test "an entry that only lacked a sentence's capital isn't said to be never right" {
  expect not report_after_kits("KAT", ". Cat").contains("never right")
}

test "an old entry is said to be never right only if no final word came from it" {
  (pressed, text) = each(
    ("KAT", " kit"),
    ("KAT", ""),
    ("KAT", " cat"),
    ("KAT", ". Cat"),
    ("KAT", " CAT"),
    ("KPA KAT", " cat"),
    ("KAT -S", " cat"),
    ("KAT -G", " cats"),
    ("KAT -PBLG", " cats"),
    ("KATS", " cat"),
    ("RE KAT", " cat"),
    ("KAT WAUL", " catwall"),
    ("KAT TK-LS WAUL", " cat wall"),
  )
  expect report_after_kits(pressed, text).contains("never right")
    == not text.lower_ascii().contains("cat")
}

test "an old entry is quoted with nothing in it that a terminal would act on" {
  report = report_after_kits("", "", "cat{each("\u{1b}", "\u{7f}", "\u{9b}", "\u{202e}")}")
  expect report.char_list().all(c => c == '\n' or not c.is_unsafe_to_print())
}

test "raw steno that was left in the text is one final word in the summary" {
  steno = each("KA*R", "#KRUB", "#KR*E", "*E", "TKPWHR")
  expect summary(samples.analyze("{steno} SAT", "{steno} sat")).contains(", 2 final words\n")
  expect summary(samples.analyze(steno, "{steno} * #")).contains(", 3 final words\n")
}

// Bits of an entry or a final text. "_" stands for a dash.
table Scrap | text: Str {
  dash      | "_"
  word      | "kit"
  space     | " "
  hyphen    | "-"
  quote     | `"`
  accent    | "\u{301}"
  steno     | "KA*R"
  joined    | `{^_^}`
}

type Scraps = List<Scrap> where it.size <= 4

fn report_with_dash(dash: Str, entry: [Scrap], said: [Scrap], strokes: [samples.Stroke]) -> Text {
  [definition, phrase] = [entry, said].map(scraps => {
    scraps.map(scrap => scrap.text).join("").replace("_", dash)
  }) else panic("there are two texts")

  pressed = "SAT KAT STOP KA*R {samples.chord_text(strokes.first_items(3))} SEUR ".repeat(2)
  found = samples.analyze(pressed, "sat {phrase} stop{dash}sir ".repeat(2), [("KAT", definition)])
  whole(found, suggestions.advise(found))
}

test "how a dash is spelled never changes the report" (
  entry: Scraps,
  said: Scraps,
  strokes: List<samples.Stroke>,
) {
  typed = report_with_dash("--", entry, said, strokes)
  for dash in ["—", "–"] { expect report_with_dash(dash, entry, said, strokes) == typed }
}

test "an old entry's dash is quoted as two hyphens" {
  expect report_after_kits("", "", "cat{each("—", "–")}").contains(`The old entry, "cat--",`)
}

test "each kind of correction is shown" with scenarios {
  pressed = "-T KAPT SAT TO * TPH TO THR KAT SAT * HROG TP-PL KOE WAUL SKEU SAT TO KWRE SEUR"
  expected = """
    No.  Chords              Translation  Final text  Correction
    1    -T                  The          The
    2    KAPT                KAPT         cat         finger slip: meant KAT
    3    SAT                 sat          sat
    4    [TO] [*]                                     erased
    6    TPH TO              in to        into        wrong division
    8    THR                 there        their       wrong word
    9    KAT [SAT] [*] HROG  catalog      cat log     wrong division: meant KAT + HROG
    13   TP-PL               .            .
    14   KOE WAUL SKEU       Co wall ski  Kowalski    missing entry
    17   SAT                 sat          sat
    18   TO                  to                       extra
    19   KWRE                yes          yes
                                          ,           dropped
    20   SEUR                sir          Sir         capitals

    20 chords (4 erased or erasing), 13 final words
    11 errors in 8 corrections
      finger slip: 1
      missing entry: 1
      wrong division: 2
      wrong word: 1
      capitals: 1
      dropped: 1
      extra: 1

    No entries to suggest.

    """
  text = "The cat sat into their cat log. Kowalski sat yes, Sir"
  expect run_session(pressed, [("main", samples.entries)], text)
    == CommandResult { stdout: expected }
}

test "a long run of dropped words wraps in its own cell" with scenarios {
  pressed = "HE SAU -T KAT HROG TP-PL SHE SHE SAT TP-PL"
  entries = `{"HE": "he", "SHE": "she", "SAU": "saw", "SAT": "sat", "-T": "the", "TP-PL": "{.}", `
    + `"KAT": "cat", "HROG": "log", "KAT/HROG": "catalog"}`
  text = "He saw the cat log. She sat by an old mill on a hill all day long."
  stdout = """
    No.  Chords    Translation  Final text                  Correction
    1    HE        He           He
    2    SAU       saw          saw
    3    -T        the          the
    4    KAT HROG  catalog      cat log                     wrong division: meant KAT + HROG
    6    TP-PL     .            .
    7    SHE       She          She
    8    SHE       she                                      extra
    9    SAT       sat          sat
                                by an old mill on a hill    dropped
                                all day long
    10   TP-PL     .            .

    10 chords (0 erased or erasing), 19 final words
    13 errors in 3 corrections
      wrong division: 1
      dropped: 1
      extra: 1

    No entries to suggest.

    """
  expect run_session(pressed, [("main.json", entries)], text) == CommandResult { stdout }
}

test "a drill's entry is shown with the place elsewhere that it damages" with scenarios {
  pressed = "TPH TO TPH TO TPH TO TP-PL HE SAT TPH TO HREPB TP-PL"
  entries = `{"HE": "he", "SAT": "sat", "TP-PL": "{.}", "TPH": "in", "TO": "to", "HREPB": "listen"}`
  text = "Into into into. He sat in to listen."
  stdout = """
    No.  Chords  Translation  Final text  Correction
    1    TPH TO  In to        Into        wrong division
    3    TPH TO  in to        into        wrong division
    5    TPH TO  in to        into        wrong division
    7    TP-PL   .            .
    8    HE      He           He
    9    SAT     sat          sat
    10   TPH     in           in
    11   TO      to           to
    12   HREPB   listen       listen
    13   TP-PL   .            .

    13 chords (0 erased or erasing), 10 final words
    6 errors in 3 corrections
      wrong division: 3

    Suggested entries

    1. Add "TPH/TO": "into"
       Fixes 3 places and damages 1. Errors go from 6 to 2.
       Fixes:
         chord 1: [Into] into into. He  ("In to" becomes "Into")
         chord 3: Into [into] into. He sat  ("in to" becomes "into")
         chord 5: Into into [into]. He sat in  ("in to" becomes "into")
       Damages:
         chord 10: into. He sat [in to] listen.  ("in to" becomes "into")

    """
  expect run_session(pressed, [("main.json", entries)], text) == CommandResult { stdout }
}

test "a suggestion shows what it fixes and damages, and where the old entry was right"
    with scenarios {
  pressed = """
    THR KAPT SAT TP-PL A KAPT SAT THR TP-PL THR HROG TP-PL
    SEUR KW-BG THR STOP TP-PL KWRE TO * THR KATS TP-PL
    """
  text = "Their cat sat. A cat sat there. Their log. Sir, their stop. Yes their cats."
  expected = """
    1. Add "KAPT": "cat"
       Fixes 2 places and damages 0. Errors go from 6 to 4.
       Fixes:
         chord 2: Their [cat] sat. A cat  ("KAPT" becomes "cat")
         chord 6: cat sat. A [cat] sat there. Their  ("KAPT" becomes "cat")

    2. Replace "THR": "their"
       Fixes 4 places and damages 1. Errors go from 6 to 3.
       Fixes:
         chord 1: [Their] cat sat. A  ("There" becomes "Their")
         chord 10: cat sat there. [Their] log. Sir,  ("There" becomes "Their")
         chord 15: log. Sir, [their] stop. Yes their  ("there" becomes "their")
         and 1 more
       Damages:
         chord 8: . A cat sat [there]. Their log.  ("there" becomes "their")
       The old entry, "there", was right in 1 passage:
         chord 8: . A cat sat [there]. Their log.
       It was part of 4 corrections:
         chord 1: [Their] cat sat. A  (was "There")
         chord 10: cat sat there. [Their] log. Sir,  (was "There")
         chord 15: log. Sir, [their] stop. Yes their  (was "there")
         chord 21: their stop. Yes [their] cats.  (was "there")

    With all of them, errors go from 6 to 1.

    """
  output = run_session(pressed, [("main", samples.entries)], text).stdout
  expect output.cut_text("Suggested entries\n\n").1 == expected
}

test "however many passages an old entry had right, all are shown" with scenarios {
  // Each use has a neighbor of its own, so that no phrase can stand in for the replacement.
  neighbors: List<Text> = ["1", "2", "3", "4", "5", "0"].flat_map(
    left => ["6", "7", "8", "9", "67", "78", "89"].map(right => "{left}{right}")
  )
  pressed = neighbors.map(number => "THR {number}").join(" ")
  text = List.filled_by(42, at => "{if at < 20 { "there" } else { "their" }} {neighbors[at]}")
  with_files(pressed, text.join(" "), () => {
    output = run_command(arguments).stdout
    right = output.cut_text("was right in 20 passages:\n").1 else panic("no replacement")
    for at, line in right.lines()[..20] { expect line.starts_with("     chord {2 * at + 1}: ") }
    expect output.count(`("there" becomes "their")`) == 3 + 20  // The first fixes, and all damage.
  })
}

// Bits of markup and awkward text, to build definitions and final texts from.
table Fragment | text: Str {
  open         | `{`
  close        | `}`
  join         | "^"
  glue         | "&"
  backslash    | `\`
  equals       | "="
  space        | " "
  hyphen       | "-"
  stop         | "."
  suffix       | `{^ing}`
  upper        | `{*<}`
  letter       | "a"
  accent       | "\u{301}"
  sharp_s      | "ß"
  dotted_i     | "İ"
  escape       | "\u{1b}"
}

fn joined(fragments: [Fragment]) -> Text { fragments.map(fragment => fragment.text).join("") }

test "odd entries and texts get a report, with nothing in it that a terminal would act on" (
  cat: List<Fragment>,
  log: List<Fragment>,
  text: List<Fragment>,
  strokes: List<samples.Stroke>,
) {
  personal = samples.one_file(`{}`)
    .with_entry(chords.parse_file("KAT"), joined(cat))
    .with_entry(chords.parse_file("HROG"), joined(log))
  pressed = "KAT HROG {samples.chord_text(strokes.first_items(6))} SAT ".repeat(2)
  written = chords.parse_file(pressed)

  // A translation is refused if it has over 2,000 words more than its text.
  drafted = comparison.word_counts(Session(written, personal, ""), personal).translation
  said = "{joined(text.first_items(20))} SAT ".repeat(2) + "SAT ".repeat(max(drafted - 2000, 0))
  found = Analysis(written, personal, said)
  expect not whole(found, suggestions.advise(found)).contains("\u{1b}")
}
