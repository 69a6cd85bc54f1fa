import ./samples

fn described(readings: [Reading]) -> List<Text> {
  readings.map(found => {
    intended = found.finding.intended.map(outline => chords.outline_text(outline))
    "{intended.join(" ")}={found.lower_words.join(" ")}"
  })
}

fn slips_of(pressed: Str, at: Size) -> List<Text> {
  (practice, personal) = samples.load(pressed, "")
  described(slips(practice.written, at, practice, personal))
}

test "chords are divided in every way that the dictionary allows" {
  (practice, personal) = samples.load("KAT HROGS", "")
  expect described(divisions(practice.written, practice, personal))
    == ["KAT/HROGS=catalogs", "KAT HROGS=cat logs"]
}

test "a slip is one or two keys that were added, missed or swapped" {
  expect slips_of(each("KAPT", "KA", "KAP", "KAFPT"), 0).has("KAT=cat")
  expect not slips_of("KAFRPT", 0).has("KAT=cat")
  expect slips_of("KAPT", 0)[0] == "KAT=cat"
}

test "a slip can be in a longer outline, a suffix or a number" {
  expect slips_of("KAT HROPG", 1).has("KAT/HROG=catalog")
  expect slips_of("STOP -BG", 1).has("STOP -G=stopping")
  expect slips_of("KAPTS", 0).has("KATS=cats")
  expect slips_of("13", 0).has("12=12")
}

test "a chord that came apart is a slip" {
  expect slips_of("ST OP", 0).has("STOP=stop")
  expect not slips_of("SAT SAT", 0).has("SAT=sat")
}

test "the same letters are found however they're divided" {
  expect same_letters("into", ["into", "the"]) == 1
  expect same_letters("wellknown", ["well", "known", "cat"]) == 2
  expect same_letters("in", ["into"]) is none
  expect same_letters("into", ["in"]) is none
}

test "any other correction is named by what the dictionary has" {
  (pressed, text, cause) = each(
    ("TKPWHR", "cat", Cause.missing_entry),
    ("KOE WAUL SKEU", "Kowalski", Cause.missing_entry),
    ("THR", "their", Cause.wrong_word),
    ("THR", "Their", Cause.wrong_word),
    ("12", "90", Cause.wrong_word),
    ("", "cat", Cause.dropped),
    ("TKPWHR", "", Cause.extra),
  )
  (practice, personal) = samples.load(pressed, text)
  parts = translation.translate(practice.written, personal)
  expect unexplained(parts, practice.final_words, personal.vocabulary()) == cause
}
