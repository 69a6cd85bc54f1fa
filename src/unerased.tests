import ./samples

test "a chord's or a word's row is found among those that weren't erased" {
  // The rows are "the", an erased one, "catalog", the dropped "old", "sat" and the extra TO.
  found = samples.analyze("-T KAPT * KAT HROG SAT TO", "the catalog old sat")
  expect found.rows.size == 6 and found.unerased.rows.size == 5
  expect [0, 1, 2, 3].map(word => found.unerased.row_of_word(word)) == [0, 1, 2, 3]
  expect found.unerased.rows_of_chords(Span(2, 3)) == Span(1, 2)
  expect found.unerased.rows_of_chords(Span(0, 5)) == Span(0, 5)
  expect found.unerased.excerpt(Span(1, 3)) == Excerpt { chords: Span(1, 3), words: Span(1, 3) }
}
