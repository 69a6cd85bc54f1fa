import ./samples
import ./chords
import ./words

// Shows each row as its chords, its final words and its verdict.
fn aligned(pressed: Str, text: Str, more_entries: [(Str, Str)] = []) -> List<Text> {
  (practice, personal) = samples.load(pressed, text, more_entries)
  align(practice, personal, comparison.compare(practice, personal)).map(row => {
    verdict = match row.verdict {
      :right => "right"
      :erased => "erased"
      :corrected(finding) => finding.cause.name
    }

    outline = chords.outline_text(row.pressed.of(practice.pressed))
    "{outline}|{words.join(row.final_words.of(practice.final_words))}|{verdict}"
  })
}

test "erased chords have their own row, unless they're inside an outline" {
  expect aligned("* -T KAPT * KAT SAT * HROG SAT *", "the catalog") == [
    "*||erased",
    "-T|the|right",
    "KAPT/*||erased",
    "KAT/SAT/*/HROG|catalog|right",
    "SAT/*||erased",
  ]
}

test "added punctuation isn't taken for part of a missing word" {
  expect aligned("KOE WAUL SKEU SKEU SAT", "(Kowalski) sat")
    == ["|(|dropped", "KOE/WAUL/SKEU/SKEU|Kowalski|missing_entry", "|)|dropped", "SAT|sat|right"]
  expect aligned("KOE WAUL SAT", "Kowal, sat")
    == ["KOE/WAUL|Kowal|missing_entry", "|,|dropped", "SAT|sat|right"]
}

test "a dash that was added isn't a wrong division" {
  expect aligned("KAT SAT", "cat--sat") == ["KAT|cat|right", "|--|dropped", "SAT|sat|right"]
}

test "a drill is one correction for each try" {
  expect aligned("KOE WAUL SKEU KOE WAUL SKEU", "Kowalski Kowalski")
    == List.filled(2, "KOE/WAUL/SKEU|Kowalski|missing_entry")
}

test "a run with a word for each unit is one correction for each" {
  expect aligned("TKPWHR THR", "glad their")
    == ["TKPWHR|glad|missing_entry", "THR|their|wrong_word"]
  expect aligned("TKPWHR TKPWHRAO", "glad!")
    == ["TKPWHR|glad|missing_entry", "TKPWHRAO|!|missing_entry"]
}

test "every chord and word appears once, and only a row that's right says so" (
  strokes: List<samples.Stroke>,
  final_words: List<samples.FinalWord>,
) {
  (practice, personal) = samples.load(samples.chord_text(strokes), samples.final_text(final_words))
  compared = comparison.compare(practice, personal)
  var shown_chords = List<Text>(), shown_words = List<Text>()
  for row in align(practice, personal, compared) {
    drafted = row.draft_words.of(compared.draft.words).map(word => word.text)
    corrected = row.final_words.of(practice.final_words).map(word => word.text)
    expect (drafted == corrected) == (row.verdict is not :corrected(_))
    shown_chords.append(row.pressed.of(practice.pressed).map(chord => chord.text()))
    shown_words.append(corrected)
  }

  expect shown_chords.join(" ") == samples.chord_text(strokes)
  expect shown_words.join(" ") == samples.final_text(final_words)
}

test "a session that needed no proofreading has no corrections" (strokes: List<samples.Stroke>) {
  (blank, personal) = samples.load(samples.chord_text(strokes), "")
  text = words.join(comparison.compare(blank, personal).draft.words)
  rows = aligned(samples.chord_text(strokes), text)
  expect rows.all(row => row.ends_with("|right") or row.ends_with("|erased"))
}

test "another word of the final text doesn't change a spelling that was right" {
  rows = aligned("-S -S -S -S R-R -S -S KPA -S", "sseses ssS")
    + aligned("-S -S -S KA*PD -S R-R -S -S KPA -S", "Sseses ssS")
  expect rows.all(row => row.ends_with("|right"))
}

test "a slip that loses the last word of a phrase isn't a dropped word" {
  expect aligned("SAT OF KAT", "sat of the cat", [("OF", "of")])
    == ["SAT|sat|right", "OF|of the|slip", "KAT|cat|right"]
}

test "each try of a drill is beside its own words" {
  wrong: Text = "TPH/TO|into|division"
  expect aligned("TPH TO ".repeat(10), "into ".repeat(10)) == List.filled(10, wrong)
  expect aligned("TPH TO ".repeat(3), "in to into into")
    == ["TPH|in|right", "TO|to|right", wrong, wrong]
}

test "a slip is found whichever words it adds, loses or changes, and wherever it stands" {
  phrases = ["of", "the", "of the", "of all the", "all of the", "of the same", "Mr."]
  (written, meant) = (each(phrases), each(phrases))
  if written == meant { return }

  for (before, after) in [(0, 0), (0, 1), (1, 0), (2, 2)] {
    pressed = "{"SAT ".repeat(before)}TKPWHR{" SAT".repeat(after)}"
    text = "{"sat ".repeat(before)}{meant}{" sat".repeat(after)}"
    rows = aligned(pressed, text, [("TKPWHR", "\{}{written}"), ("TKPWHRA", meant)])
    expect rows.filter(row => row != "SAT|sat|right") == ["TKPWHR|{meant}|slip"]
  }
}

// A drill's chords, the words that a wrong try was meant for, and what a right one has.
table Drilled | pressed: Str | meant: Str | cause: Str | right: Str {
  joined      | "TPH/TO"     | "into"     | "division" | "in to"
  divided     | "KAT/HROG"   | "cat log"  | "division" | "catalog"
  three_parts | "KAT/A/HROG" | "catalog"  | "division" | "cat a log"
  slipped     | "KAT"        | "sat"      | "slip"     | "cat"
  came_apart  | "THA/EUR"    | "their"    | "slip"     | "THA EUR"
}

data Tries { is_right: Bool, count: TryCount }
type TryCount = Int where 1 <= it <= 15
type Drill = List<Tries> where it.size <= 4

test "a drill has one correction for each wrong try, at that try's chords, and no others" (
  drilled: Drilled,
  drill: Drill,
) {
  tries = drill.flat_map(run => List.filled(run.count, run.is_right))
  pressed = "{drilled.pressed}/".repeat(tries.size)
  text = tries.map(is_right => if is_right { drilled.right } else { drilled.meant }).join(" ")

  // This shows each chord of a row that's right as a dot.
  shown = aligned("SEUR {pressed}", "sir {text}").map(row => {
    if row.ends_with("|right") { ".".repeat(row.count("/") + 1) } else { "({row})" }
  })

  right = ".".repeat(drilled.pressed.count("/") + 1)
  wrong = "({drilled.pressed}|{drilled.meant}|{drilled.cause})"
  expect shown.join("") == ".{tries.map(is_right => if is_right { right } else { wrong }).join("")}"
}

test "a mark that a chord wrote isn't dropped because the word beside it is wrong" {
  expect aligned("STKPWHR KWRE", "A. Yes") == ["STKPWHR|A.|wrong_word", "KWRE|Yes|right"]
  expect aligned("SAT TP-PL TKPWHR", "sat, glad")
    == ["SAT|sat|right", "TP-PL|,|wrong_word", "TKPWHR|glad|missing_entry"]
}

// Where the mark on one side of a wrong word came from.
type Mark = no_mark | added | in_entry | changed

test "a mark beside a wrong word is dropped only if no chord wrote one there" {
  (left, right) = (each(Mark.all), each(Mark.all))
  name = each("Lee", "Jan de Vries")
  var definition = "ox", phrase = copy name, before = List<Text>(), after = List<Text>()
  if left is :in_entry { (definition, phrase) = ("({definition}", "({phrase}") }
  if right is :in_entry { (definition, phrase) = ("{definition})", "{phrase})") }
  if left is :added { before.push("|(|dropped") }
  if right is :added { after.push("|)|dropped") }
  if left is :changed { before.push("KW-BG|(|missing_entry") }
  if right is :changed { after.push("KW-BG|)|missing_entry") }

  expected = ["SAT|sat|right"] + before + ["TKPWHR|{phrase}|missing_entry"] + after
  pressed = expected.map(row => row.cut('|').0).join(" ")
  text = expected.map(row => row.split('|').list()[1]).join(" ")
  expect aligned(pressed, text, [("TKPWHR", definition)]) == expected
}
