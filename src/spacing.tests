import ./samples

// Returns the definitions that are proposed for TKPWHR alone.
fn proposed(pressed: Str, text: Str) -> List<Text> {
  samples.proposed(pressed, text).filter_map(entry => copy try entry.strip_prefix("TKPWHR="))
}

test "the start of the text counts as a space, and its end has no say" {
  expect proposed("TKPWHR 1 TKPWHR 2", "/1/2") == [`{/^}`]
  expect proposed("1 TKPWHR 2 TKPWHR", "1/2/") == [`{^/^}`]
}

test "a place where the chords stand for something else has no say" {
  (pressed, text) = each(
    ("TKPWHR STOP", "percent stop"),
    ("TKPWHR STOP", "stop"),
    ("TKPWHR STOP", "$ stop"),
    ("TKPWHR * STOP", "% stop"),
    ("STOP", "% stop"),
  )
  expect proposed("1 TKPWHR SAT 2 TKPWHR KAT {pressed}", "1% sat 2% cat {text}") == [`{^%}`]
}

test "nor has the same mark beside it, if that's another chord's or could be either's" {
  opening = each("KW-GS", "KW-GSZ", "PHAERBG", "")
  expect proposed("KAT TKPWHR SAT STOP TKPWHR {opening} KWRE TKPWHR TO", `cat" sat stop" "yes" to`)
    == [`{^~|"}`]
}

test "a name between two quotes doesn't mix them up" {
  name = each("Lee", "Jan de Vries")
  text = `"cat" sat "stop" to "_"`.replace("_", name)
  pressed = "( KAT ) SAT ( STOP ) TO ( {each("PH*BG", "PH*BG TKOPBL")} )"
  expect proposed(pressed.replace("(", "TKPWHR").replace(")", "PHAERBG"), text) == [`{~|"^}`]
  expect proposed(pressed.replace("(", "PHAERBG").replace(")", "TKPWHR"), text) == [`{^~|"}`]
}

test "a quote that the table has only dealt to the chord counts if no other place is surer" {
  // The name was missed, so the table has the closing chord beside the opening quote.
  (pressed, text) = ("STPHAOFRPB PHAERBG TKPWHR SKWRAOLGTS SAT", `Q. "Lee" #sat`)
  expect proposed("KAT TKPWHR TO STOP TKPWHR TPH {pressed}", `cat" to stop" in ` + text)
    .has(`{^~|"}`)

  twice = "STPHAOFRPB PHAERBG TKPWHR SKWRAOLGTS SAT ".repeat(2)
  expect proposed(twice, `ox, "Lee" #sat `.repeat(2)).has(`{~|"^}`)
}

test "mistakes on both sides of a quotation don't give one quote the other's joins" {
  // The opening chord is as far into these mistakes as the closing quote is.
  pressed = "TKPWHR KAT PHAERBG TO PH*BG TKOPBL SKWRAOLGTS TKPWHR PHAERBG SAT"
  expect proposed("TKPWHR STOP PHAERBG {pressed}", `"stop" "cat" to Lee "ox" sat`) == [`{~|"^}`]
}

test "one chord for both quotes gets no join, though a closing one is only beside a name" {
  pressed = "TKPWHR KAT SAT TKPWHR STOP TO TKPWHR PH*BG TKOPBL TKPWHR SAT"
  expect proposed(pressed, `"cat sat "stop to "Lee" sat`) == [`"`]
}

test "a single quote is a mark, and not a word" {
  expect proposed("KAT TP-PL TKPWHR SAT KW-BG TKPWHR", "cat.' Sat,'") == [`{^~|'}`]
  expect proposed("KAT TKPWHR PHAERBG SAT TKPWHR PHAERBGS", "cat.' sat.'") == [`{.}`]
}

test "a dash and a longer entry get no joins" {
  expect proposed("KAT TKPWHR SAT TKPWHR STOP", "cat—sat--stop") == ["--"]
  expect proposed("KAT TKPWHR SAT TKPWHR STOP", "cat/a/sat/a/stop") == ["a", "/a", "a/", "/a/"]
  expect proposed("KAT TKPWHR SAT TKPWHR STOP", "cat%) sat%) stop") == ["%)"]
}
