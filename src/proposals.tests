import ./samples { proposed }

test "no entry is proposed unless its problem repeats" {
  expect proposed("-T KAPT SAT", "the cat sat").is_empty()
  expect proposed("-T KAPT SAT A KAPT", "the cat sat a log").is_empty()
  expect proposed("-T KAPT SAT A KAPT", "the cat sat a cat") == ["KAPT=cat"]
}

test "a neighbor that repeats too makes a phrase" {
  expect proposed("THR OEPB KAT SAT TPH THR OEPB", "their own cat sat in their own")
    == ["THR=their", "THR/OEPB=their own"]
  expect proposed("KWRE SEUR KAT KWRE SEUR", "yes, sir cat yes, sir").has("KWRE/SEUR=yes, sir")
}

test "a repeat is found inside a larger correction" {
  expect proposed("KOE SKEU SAT A KOE SKEU TKPWHR", "Koski sat a Koski objected")
    .has("KOE/SKEU=Koski")
}
