fn add_suffix(word: Str, suffix: Str, known: Set<Text>) -> Text {
  add_suffixes(word, [suffix], known)
}

test "a suffix follows the spelling rules" {
  (word, suffix, expected) = each(
    ("walk", "ed", "walked"),
    ("party", "s", "parties"),
    ("party", "'s", "party's"),
    ("day", "s", "days"),
    ("Try", "ed", "Tried"),
    ("try", "ing", "trying"),
    ("biology", "ist", "biologist"),
    ("witness", "s", "witnesses"),
    ("basic", "ly", "basically"),
    ("probable", "ly", "probably"),
    ("lie", "ing", "lying"),
    ("agree", "ed", "agreed"),
    ("see", "ing", "seeing"),
    ("argue", "ing", "arguing"),
    ("state", "ment", "statement"),
    ("stop", "ed", "stopped"),
    ("quit", "ing", "quitting"),
    ("fix", "ed", "fixed"),
    ("visit", "ed", "visited"),
    ("naïf", "ish", "naïfish"),
    ("日", "ing", "日ing"),
    ("", "s", "s"),
  )
  expect add_suffix(word, suffix, Set()) == expected
}

test "a known word settles what the rules can't" {
  known: Set<Text> = Set.of(["admitted", "being", "stomachs"])
  expect add_suffix("Admit", "ed", known) == "Admitted"
  expect add_suffix("be", "ing", known) == "being"
  expect add_suffix("stomach", "s", known) == "stomachs"
}

test "only the finished word has to be known" {
  known: Set<Text> = Set.of(["beginnings", "planer", "planners"])
  expect add_suffixes("begin", ["ing", "s"], known) == "beginnings"
  expect add_suffixes("plan", ["er", "s"], known) == "planners"
}

test "a suffix can follow any text" (word: Text) {
  expect add_suffix(word, each("s", "ing", "ed", "ly"), Set()).size >= word.size
}
