import ./samples

fn errors(pressed: Str, text: Str) -> Int {
  (practice, personal) = samples.load(pressed, text)
  compare(practice, personal).errors
}

test "each word that's wrong, missing or extra is an error" {
  expect errors("-T KAT SAT TP-PL", "The cat sat.") == 0
  expect errors("-T KAT SAT TP-PL", "the cat sat.") == 0
  expect errors("-T KAPT SAT SAT", "The cat sat.") == 2
  expect errors("-T KAT HROG", "the cat log") == 2
  expect errors("-T KAT", "the Cat") == 1
  expect errors("", "the cat") == 2 and errors("OFT", "") == 2 and errors("", "") == 0
}

test "an erased chord is no error, and leaves the entry before it whole" {
  expect errors("-T KAPT * KAT", "the cat") == 0
  expect errors("KAT HROG * SAT", "cat sat") == 0
  expect errors("KAT SAT * HROG", "catalog") == 0
  expect errors("* KAT SAT TO * * *", "") == 0
}

test "an error is charged to the unit that it falls in" {
  (practice, personal) = samples.load("-T KAPT SAT OFT", "the cat sat of a")
  compared = compare(practice, personal)
  expect List.filled_by(4, unit => compared.has_error(Span(unit, unit + 1)))
    == [false, true, false, true]
}

test "a mistake that's erased changes nothing" (
  before: List<samples.Stroke>,
  mistake: samples.Stroke,
  after: List<samples.Stroke>,
  final_words: List<samples.FinalWord>,
) {
  if mistake is :eraser { return }
  text = samples.final_text(final_words)
  expect errors(samples.chord_text(before + [mistake, :eraser] + after), text)
    == errors(samples.chord_text(before + after), text)
}
