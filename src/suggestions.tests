import ./samples

// Shows each suggestion as its entry, and the places that it fixes and damages.
fn suggested(pressed: Str, text: Str) -> List<Text> {
  advise(samples.analyze(pressed, text)).suggestions.map(suggestion => {
    Trial { entry, fixed, damaged, .. } = suggestion.trial
    outline = chords.outline_text(entry.outline)
    "{outline}={entry.definition} +{trial.count(fixed)} -{trial.count(damaged)}"
  })
}

test "a repeated slip, missing word or division gets an entry" {
  expect suggested("-T KAPT SAT -T KAPT SAT", "the cat sat the cat sat") == ["KAPT=cat +2 -0"]
  expect suggested("KOE WAUL SKEU SAT TP-PL KOE WAUL SKEU", "Kowalski sat. Kowalski")
    == ["KOE/WAUL/SKEU=Kowalski +2 -0"]
  expect suggested("TPH TO A KAT SAT TPH TO -T", "into a cat sat into the") == ["TPH/TO=into +2 -0"]
}

test "an entry that damages as much as it fixes isn't suggested" {
  pressed = "THR KAT SAT THR HROG SEUR THR A STOP THR"
  expect suggested(pressed, "their cat sat their log sir there a stop there").is_empty()
  expect suggested(pressed, "their cat sat their log sir their a stop there") == ["THR=their +3 -1"]
}

test "a phrase that does no damage is better than a replacement that does" {
  expect suggested(
    "THR OEPB KAT SAT THR A SEUR THR OEPB",
    "their own cat sat there a sir their own",
  ) == ["THR/OEPB=their own +2 -0"]
}

test "part of a name isn't suggested beside the whole" {
  expect suggested("KOE WAUL SKEU SAT A KOE WAUL SKEU", "Jan de Vries sat a Jan de Vries")
    == ["KOE/WAUL/SKEU=Jan de Vries +2 -0"]
}

test "a replacement comes with every row that uses the entry, even with a suffix" {
  found = samples.analyze(
    "KAT SAT KAT A KAT TO KAT TPH KAT SEUR KATS KWRE KAT -S OEPB KAT",
    "kit sat kit a kit to kit in kit sir cats yes cats own cat",
  )
  [suggestion] = advise(found).suggestions else panic("there's one suggestion")
  expect suggestion.replaced
    == Replaced { definition: "cat", right_rows: [10, 12, 14], corrected_rows: [0, 2, 4, 6, 8] }
}
