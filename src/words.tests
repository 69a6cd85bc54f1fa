fn texts(text: Str) -> List<Text> { split(text).map(word => word.text) }

test "each punctuation mark is a word, but hyphens and apostrophes stay in theirs" {
  expect texts("Q. Isn't it well-known?!") == ["Q", ".", "Isn't", "it", "well-known", "?", "!"]
  expect texts("I--well -- no") == ["I", "--", "well", "--", "no"]
  expect texts("naïve—café") == ["naïve", "--", "café"]
}

test "curly quotes and combining accents don't make a word different" {
  expect texts("“don’t” cafe\u{301}") == texts("\"don't\" caf\u{e9}")
}

test "control characters separate words" {
  expect texts("\u{feff}a\u{1b}b\u{a0}c\r\n") == ["a", "b", "c"]
}

test "joining keeps the spacing, on one line" {
  expect join(split("  Yes,\n\nsir (3.5%).")) == "Yes, sir (3.5%)."
}

test "no visible character is lost" (text: Text) {
  visible = normalize(text).char_list().filter(c => not is_separator(c))
  expect texts(text).join("").char_list() == visible
}

expect caseless(split("Yes, ÉMILE")) == "yes , émile"
expect letters(split("Well known")) == letters(split("well-known"))
expect with_first_letter("émile", c => unicode.upper_char(c)) == "Émile"

test "a word touches the one before it only if the text has no space there, even beside a dash" {
  expect gaps("\"I—\" -- a\n(b")
    == [:line_break, :nothing, :nothing, :nothing, :space, :space, :line_break, :nothing]
}

test "any text says of each word whether it touches" (text: Text) {
  expect gaps(text).size == split(text).size
}
