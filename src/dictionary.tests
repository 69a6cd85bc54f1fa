fn Dictionary.definition(self, outline: Str) -> Text? {
  @get(chords.parse_file(outline)).map(entry => entry.definition)
}

test "an outline is found however it's spelled, and its last entry wins" {
  dictionary = parse(`{"KA-T/HROG": "catalog", "#S": "first", "1": "one", "1": "last"}`)
  expect dictionary.definition("KAT/HROG") == "catalog"
  expect dictionary.definition("S#") == "last"
  expect dictionary.definition("KAT") is none
}

test "an outline that isn't steno is noted" {
  expect parse(`{"cat": "cat", "": "", "KAT": "cat"}`).invalid_outlines.value == ["cat", ""]
}

test "what isn't an object of texts is refused" {
  expect parse(each("", "[]", `{"KAT": 1}`, `{"KAT": "cat"`)) fails json.Error { .. }
}

test "an added entry wins, and leaves the first dictionary as it was" {
  dictionary = parse(`{"KAT": "cat"}`)
  changed = dictionary.with_entry(chords.parse_file("KAT"), "Kat")
  expect changed.definition("KAT") == "Kat" and dictionary.definition("KAT") == "cat"
}

test "the dictionary can choose which chords erase" {
  other = chords.parse_file("*E")[0]
  expect parse(`{}`).is_eraser(chords.asterisk) and not parse(`{}`).is_eraser(other)

  dictionary = parse(`{"*": "star", "*E": "=undo"}`)
  expect dictionary.is_eraser(other) and not dictionary.is_eraser(chords.asterisk)
}

expect parse(`{"A": "A cat{.}", "-G": "{^ing}"}`).vocabulary() == Set.of(["A", "cat", ".", "ing"])
