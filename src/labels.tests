// Shows what `find` returns for the text's last colon or full stop.
fn found_before(mark: Str, text: Str, find: fn(Size, [Word]) -> Span?) -> Text? {
  some_words = words.split(text)
  at = some_words.find_last_where(word => word.text == mark) else panic("the text has the mark")
  words.join((try find(at, some_words)).of(some_words))
}

test "a name is the words in capitals before a colon, with their full stops" {
  (text, name) = each(
    ("He sat. MR. JONES: Yes", "MR. JONES"),
    ("DR.: Yes", "DR."),
    ("the FBI. THE COURT: Yes", "FBI. THE COURT"),  // Only the chords can tell these apart.
    ("Mr. Jones: Yes", ""),
    ("JUROR 3: Yes", ""),
  )
  expect (found_before(":", text, capitals_before) else "") == name
}

test "a Q. or A. is a label only where it starts a speech" {
  expect found_before(".", each("A. Yes", "Who? A. Yes"), letter_before) == "A"
  expect found_before(".", each("Exhibit A. Yes", "the U.S.A. Yes", "A.M", "B. Yes"), letter_before)
    is none
}

test "a label ends with a colon or is a Q. or A., and has no speech before it" {
  expect is_label(words.split(each("Q.", "THE COURT:", "Mr. Smith:")))
  expect not is_label(words.split(each(". Q.", "A. Yes", "BY MR. SMITH: Q.", "Exhibit A.")))
}
