import server/scenarios { CommandResult }
import ./main { run_session }
import ./samples { proposed }

test "no entry is proposed unless its problem repeats" {
  expect proposed("-T KAPT SAT", "the cat sat").is_empty()
  expect proposed("-T KAPT SAT A KAPT", "the cat sat a log").is_empty()
  expect proposed("-T KAPT SAT A KAPT", "the cat sat a cat") == ["KAPT=cat"]
}

test "a neighbor that repeats too makes a phrase" {
  expect proposed("THR OEPB KAT SAT TPH THR OEPB", "their own cat sat in their own")
    == ["THR=their", "THR/OEPB=their own"]
  expect proposed("KWRE SEUR KAT KWRE SEUR", "yes, sir cat yes, sir").has("KWRE/SEUR=yes, sir")
}

test "a repeat is found inside a larger correction" {
  expect proposed("KOE SKEU SAT A KOE SKEU TKPWHR", "Koski sat a Koski objected")
    .has("KOE/SKEU=Koski")
}

test "a capital that may only start a sentence is tried both ways" {
  expect proposed("KAPT SAT TP-PL KAPT", "Cat sat. Cat") == ["KAPT=cat", "KAPT=Cat"]
  expect proposed("HRAOE SAT TP-PL HRAOE", "Lee sat. Lee") == ["HRAOE=Lee"]
  expect proposed("EU SAT TP-PL EU STOP A", "I sat. I stop i") == ["EU=I"]
}

test "a word with a later capital, or a letter with a full stop, is only tried as it was written" {
  expect proposed("TKPWHR SAT TP-PL TKPWHR", "THE COURT sat. THE COURT") == ["TKPWHR=THE COURT"]
  expect proposed("TKPWHR SAT TP-PL TKPWHR", "CataLog sat. CataLog") == ["TKPWHR=CataLog"]
  expect proposed("TKPWHR TP-PL KAT TKPWHR TP-PL", "A. Cat A.")
    == ["TKPWHR=A", `TKPWHR/TP-PL=A{.}`, "TKPWHR/TP-PL=A."]
}

test "an entry keeps the capitals of an abbreviation" with scenarios {
  pressed = "A*EUDZ WAS THR TP-PL HE SAT TP-PL A*EUDZ WAS TP-PL"
  entries =
    `{"WAS": "was", "THR": "there", "TP-PL": "{.}", "HE": "he", "SAT": "sat", ` + `"AEUDZ": "aids"}`
  text = "AIDS was there. He sat. AIDS was.\n"
  stdout = """
    No.  Chords  Translation  Final text  Correction
    1    A*EUDZ  A*EUDZ       AIDS        finger slip: meant AEUDZ
    2    WAS     was          was
    3    THR     there        there
    4    TP-PL   .            .
    5    HE      He           He
    6    SAT     sat          sat
    7    TP-PL   .            .
    8    A*EUDZ  A*EUDZ       AIDS        finger slip: meant AEUDZ
    9    WAS     was          was
    10   TP-PL   .            .

    10 chords (0 erased or erasing), 10 final words
    2 errors in 2 corrections
      finger slip: 2

    Suggested entries

    1. Add "A*EUDZ": "AIDS"
       Fixes 2 places and damages 0. Errors go from 2 to 0.
       Fixes:
         chord 1: [AIDS] was there. He  ("A*EUDZ" becomes "AIDS")
         chord 8: . He sat. [AIDS] was.  ("A*EUDZ" becomes "AIDS")

    """
  expect run_session(pressed, [("main.json", entries)], text) == CommandResult { stdout }
}

test "an entry drops the capital of an A that starts a sentence" with scenarios {
  pressed = "AEUF KAR SAT TP-PL AEUF HRAUR WAS THR TP-PL"
  entries = `{"AEU": "a", "KAR": "car", "SAT": "sat", "TP-PL": "{.}", "HRAUR": "lawyer", `
    + `"WAS": "was", "THR": "there"}`
  text = "A car sat. A lawyer was there.\n"
  stdout = """
    No.  Chords  Translation  Final text  Correction
    1    AEUF    AEUF         A           finger slip: meant AEU
    2    KAR     car          car
    3    SAT     sat          sat
    4    TP-PL   .            .
    5    AEUF    AEUF         A           finger slip: meant AEU
    6    HRAUR   lawyer       lawyer
    7    WAS     was          was
    8    THR     there        there
    9    TP-PL   .            .

    9 chords (0 erased or erasing), 9 final words
    2 errors in 2 corrections
      finger slip: 2

    Suggested entries

    1. Add "AEUF": "a"
       Fixes 2 places and damages 0. Errors go from 2 to 0.
       Fixes:
         chord 1: [A] car sat. A  ("AEUF" becomes "A")
         chord 5: A car sat. [A] lawyer was there.  ("AEUF" becomes "A")

    """
  expect run_session(pressed, [("main.json", entries)], text) == CommandResult { stdout }
}
