import ./samples { proposed }

test "a problem has to repeat" {
  expect proposed("-T KAPT SAT", "the cat sat").is_empty()
  expect proposed("-T KAPT SAT A KAPT", "the cat sat a log").is_empty()
  expect proposed("-T KAPT SAT A KAPT", "the cat sat a cat") == ["KAPT=cat"]
}

test "a neighbor that repeats too makes a phrase" {
  expect proposed("THR OEPB KAT SAT TPH THR OEPB", "their own cat sat in their own")
    == ["THR=their", "THR/OEPB=their own"]
  expect proposed("KWRE SEUR KAT KWRE SEUR", "yes, sir cat yes, sir").has("KWRE/SEUR=yes, sir")
}

test "a repeat is found inside a larger correction" {
  expect proposed("KOE SKEU SAT A KOE SKEU TKPWHR", "Koski sat a Koski objected")
    .has("KOE/SKEU=Koski")
}

test "a capital that may only start a sentence is tried both ways" {
  expect proposed("KAPT SAT TP-PL KAPT", "Cat sat. Cat") == ["KAPT=cat", "KAPT=Cat"]
  expect proposed("HRAOE SAT TP-PL HRAOE", "Lee sat. Lee") == ["HRAOE=Lee"]
  expect proposed("EU SAT TP-PL EU STOP A", "I sat. I stop i") == ["EU=I"]
}

test "a word with a later capital, or a letter with a full stop, is only tried as it was written" {
  expect proposed("TKPWHR SAT TP-PL TKPWHR", "THE COURT sat. THE COURT") == ["TKPWHR=THE COURT"]
  expect proposed("TKPWHR SAT TP-PL TKPWHR", "CataLog sat. CataLog") == ["TKPWHR=CataLog"]
  expect proposed("TKPWHR TP-PL KAT TKPWHR TP-PL", "A. Cat A.")
    == ["TKPWHR=A", `TKPWHR/TP-PL=A{.}`, "TKPWHR/TP-PL=A."]
}
