import ./analysis { Analysis }
import ./chords
import ./samples
import ./words

// An undefined chord, the phrase that it's for, and the part of that which it's a slip for, if any.
table Brief | chord: Str | phrase: Str    | part: Str {
  first     | "TPH-B"    | "in the"       | "in"
  last      | "KAPT"     | "the cat"      | "cat"
  middle    | "KAPT"     | "the cat sat"  | "cat"
  either    | "TOT"      | "to the"       | "to"
  marked    | "KWRER"    | "yes, sir"     | "yes"
  long      | "KWRER"    | "yes, my lady" | "yes"
  far       | "PH*BG"    | "in the"       | "in"
}

// What's around one use. "_" stands for the chord, and for the words that it's used for.
table Around    | pressed: Str | text: Str {
  nothing       | "_"          | "_"
  written_comma | "_ KW-BG"    | "_,"
  added_comma   | "_"          | "_,"
  comma_before  | "_"          | ", _"
  after_stop    | "TP-PL _"    | ". _"
  new_line      | "R-R _"      | "\n_"
  erased        | "SAT * _"    | "_"
}

// Each use comes after a number of its own, so that no longer entry repeats.
fn session_with(brief: Brief, uses: [(Around, Bool)]) -> Analysis {
  var pressed = "", text = ""
  for at, (around, is_whole) in uses {
    number = ["1", "2", "3", "4", "5", "12", "13"][at]
    said = if is_whole { brief.phrase } else { brief.part }
    first = if around is :after_stop { said[..1].upper_ascii() } else { said[..1] }
    pressed.add("{number} {around.pressed.replace("_", brief.chord)} ")
    text.add("{number} {around.text.replace("_", "{first}{said[1..]}")} ".replace(" .", "."))
  }

  samples.analyze(pressed, text)
}

// The final words and the cause of each row that has this chord.
fn rows_with(chord: Str, found: Analysis) -> List<Text> {
  found.rows.filter_map(row => {
    :corrected(finding) = row.verdict else return none
    if not row.written.of(found.session.written).has(chords.parse_file(chord)[0]) { return none }
    "{words.lower(words.join(row.final_words.of(found.session.final_words)))}|{finding.cause.name}"
  })
}

fn entries_for(chord: Str, found: Analysis) -> List<Text> {
  samples.suggested_for(found).filter(entry => entry.cut('=').0.split('/').has(chord))
}

fn expect_brief_found(brief: Brief, uses: [(Around, Bool)]) {
  found = session_with(brief, uses)
  (rows, entries) = (rows_with(brief.chord, found), entries_for(brief.chord, found))
  whole_count = uses.count(use => use.1)
  if whole_count >= 2 and 2 * whole_count > uses.size {
    expect rows.map(row => row == "{brief.phrase}|missing_entry") == uses.map(use => use.1)
    expect entries.filter(entry => not entry.contains("/")) == ["{brief.chord}={brief.phrase}"]
  } else if brief is not :far {
    expect rows.all(row => row.ends_with("|slip"))
  }
}

test "a chord stands for a phrase just if that's at least twice, and in most of its uses" (
  brief: Brief,
  drawn: List<(Around, Bool)>,
) {
  expect_brief_found(brief, drawn.first_items(7))
}

test "so it does with each kind of neighbor, and with a use that lacks the rest" {
  uses = [(each(Around.all), true), (each(Around.all), true)]
  expect_brief_found(each(Brief.all), uses + List.filled(each(0..3), (Around.nothing, false)))
}

test "each try of a brief's drill has the phrase once" {
  (brief, count) = (each(Brief.all), each(2..9))
  found = samples.analyze("{brief.chord} ".repeat(count), "{brief.phrase} ".repeat(count))
  expect rows_with(brief.chord, found) == List.filled(count, "{brief.phrase}|missing_entry")
  expect entries_for(brief.chord, found) == ["{brief.chord}={brief.phrase}"]
}

test "a brief leaves the other words that were dropped beside it, or that a wrong word is for" {
  (pressed, text) = each(("", "old"), ("THR", "their"), ("PH*BG", "Lee"))
  found = samples.analyze("1 TPH-B 2 TPH-B {pressed} 3", "1 in the 2 in the {text} 3")
  expect rows_with("TPH-B", found) == List.filled(2, "in the|missing_entry")
  expect entries_for("TPH-B", found) == ["TPH-B=in the"]
}

test "a chord that has an entry stays a slip" {
  found = samples.analyze("1 SAT 2 SAT 3", "1 one cat 2 one cat 3")
  expect rows_with("SAT", found) == List.filled(2, "cat|slip")
}

test "a slip takes no words that an extra chord beside it may be for" {
  found = samples.analyze("SKWR*PB TKPWHR SAT TP-PL ".repeat(3), "Q. Lee sat. ".repeat(3))
  expect rows_with("TKPWHR", found) == List.filled(3, "q.|slip")
}
