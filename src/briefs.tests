import server/scenarios { CommandResult }
import ./analysis { Analysis }
import ./chords
import ./main { run_session }
import ./samples { as_lines }
import ./words

// An undefined chord, the phrase that it's for, and the part of that which it's a slip for, if any.
table Brief | chord: Str | phrase: Str    | part: Str {
  first     | "TPH-B"    | "in the"       | "in"
  last      | "KAPT"     | "the cat"      | "cat"
  middle    | "KAPT"     | "the cat sat"  | "cat"
  either    | "TOT"      | "to the"       | "to"
  marked    | "KWRER"    | "yes, sir"     | "yes"
  long      | "KWRER"    | "yes, my lady" | "yes"
  far       | "PH*BG"    | "in the"       | "in"
}

// What's around one use. "_" stands for the chord, and for the words that it's used for.
table Around    | pressed: Str | text: Str {
  nothing       | "_"          | "_"
  written_comma | "_ KW-BG"    | "_,"
  added_comma   | "_"          | "_,"
  comma_before  | "_"          | ", _"
  after_stop    | "TP-PL _"    | ". _"
  new_line      | "R-R _"      | "\n_"
  erased        | "SAT * _"    | "_"
}

// Each use comes after a number of its own, so that no longer entry repeats.
fn session_with(brief: Brief, uses: [(Around, Bool)]) -> Analysis {
  var pressed = "", text = ""
  for at, (around, is_whole) in uses {
    number = ["1", "2", "3", "4", "5", "12", "13"][at]
    said = if is_whole { brief.phrase } else { brief.part }
    first = if around is :after_stop { said[..1].upper_ascii() } else { said[..1] }
    pressed.add("{number} {around.pressed.replace("_", brief.chord)} ")
    text.add("{number} {around.text.replace("_", "{first}{said[1..]}")} ".replace(" .", "."))
  }

  samples.analyze(pressed, text)
}

// The final words and the cause of each row that has this chord.
fn rows_with(chord: Str, found: Analysis) -> List<Text> {
  found.rows.filter_map(row => {
    :corrected(finding) = row.verdict else return none
    if not row.written.of(found.session.written).has(chords.parse_file(chord)[0]) { return none }
    "{words.lower(words.join(row.final_words.of(found.session.final_words)))}|{finding.cause.name}"
  })
}

fn entries_for(chord: Str, found: Analysis) -> List<Text> {
  samples.suggested_for(found).filter(entry => entry.cut('=').0.split('/').has(chord))
}

fn expect_brief_found(brief: Brief, uses: [(Around, Bool)]) {
  found = session_with(brief, uses)
  (rows, entries) = (rows_with(brief.chord, found), entries_for(brief.chord, found))
  whole_count = uses.count(use => use.1)
  if whole_count >= 2 and 2 * whole_count > uses.size {
    expect rows.map(row => row == "{brief.phrase}|missing_entry") == uses.map(use => use.1)
    expect entries.filter(entry => not entry.contains("/")) == ["{brief.chord}={brief.phrase}"]
  } else if brief is not :far {
    expect rows.all(row => row.ends_with("|slip"))
  }
}

test "a chord stands for a phrase just if that's at least twice, and in most of its uses" (
  brief: Brief,
  drawn: List<(Around, Bool)>,
) {
  expect_brief_found(brief, drawn.first_items(7))
}

test "a brief is found beside each kind of neighbor, and with uses that lack the rest" {
  uses = [(each(Around.all), true), (each(Around.all), true)]
  expect_brief_found(each(Brief.all), uses + List.filled(each(0..3), (Around.nothing, false)))
}

test "each try of a brief's drill has the phrase once" {
  (brief, count) = (each(Brief.all), each(2..9))
  found = samples.analyze("{brief.chord} ".repeat(count), "{brief.phrase} ".repeat(count))
  expect rows_with(brief.chord, found) == List.filled(count, "{brief.phrase}|missing_entry")
  expect entries_for(brief.chord, found) == ["{brief.chord}={brief.phrase}"]
}

test "a brief leaves the other words that were dropped beside it, or that a wrong word is for" {
  (pressed, text) = each(("", "old"), ("THR", "their"), ("PH*BG", "Lee"))
  found = samples.analyze("1 TPH-B 2 TPH-B {pressed} 3", "1 in the 2 in the {text} 3")
  expect rows_with("TPH-B", found) == List.filled(2, "in the|missing_entry")
  expect entries_for("TPH-B", found) == ["TPH-B=in the"]
}

test "a chord that has an entry stays a slip" {
  found = samples.analyze("1 SAT 2 SAT 3", "1 one cat 2 one cat 3")
  expect rows_with("SAT", found) == List.filled(2, "cat|slip")
}

test "a slip takes no words that an extra chord beside it may be for" {
  found = samples.analyze("SKWR*PB TKPWHR SAT TP-PL ".repeat(3), "Q. Lee sat. ".repeat(3))
  expect rows_with("TKPWHR", found) == List.filled(3, "q.|slip")
}

test "a brief that's a key from its first word stands for the whole phrase" with scenarios {
  pressed = "HE SAT TPH-T KAR TP-PL SHE WAS TPH-T KORT TP-PL"
  text = "He sat in the car. She was in the court.\n"
  stdout = """
    No.  Chords  Translation  Final text  Correction
    1    HE      He           He
    2    SAT     sat          sat
    3    TPH-T   TPH-T        in the      missing entry
    4    KAR     car          car
    5    TP-PL   .            .
    6    SHE     She          She
    7    WAS     was          was
    8    TPH-T   TPH-T        in the      missing entry
    9    KORT    court        court
    10   TP-PL   .            .

    10 chords (0 erased or erasing), 12 final words
    4 errors in 2 corrections
      missing entry: 2

    Suggested entries

    1. Add "TPH-T": "in the"
       Fixes 2 places and damages 0. Errors go from 4 to 0.
       Fixes:
         chord 3: He sat [in the] car. She was  ("TPH-T" becomes "in the")
         chord 8: car. She was [in the] court.  ("TPH-T" becomes "in the")

    """
  expect run_session(pressed, [("main.json", samples.court_entries)], text)
    == CommandResult { stdout }
}

test "a brief has the marks inside its phrase, but no word that just half of its uses have"
    with scenarios {
  pressed = "KWRER KW-BG HE SAU KOFRT TP-PL SHE HREFT KOFRT THR TP-PL KWRER TP-PL -T KOFRT SAT "
    + "TP-PL HE WAS TPH KOFRT KW-BG SHE SED TP-PL"
  text = "Yes, sir, he saw the court. She left the court there. Yes, sir. The court sat. "
    + "He was in court, she said.\n"
  expect run_session(pressed, [("main.json", samples.court_entries)], text, "--entries")
    == CommandResult { stdout: as_lines([`{`, `"KOFRT": "court",`, `"KWRER": "yes, sir"`, `}`]) }
}
