// One input for each exception in finding a label's chords.
import ./samples { scored, suggested }

test "a speaker's chord is told apart from an untranslated word beside it" {
  expect scored(
    "TKPWHR HRAOE SAT TP-PL HRAOE TKPWHR KWRE",
    "THE COURT: Lee sat. Lee THE COURT: Yes",
  ) == [`TKPWHR=THE COURT:{-|} +2 -0`]
}

test "a speaker's chords that were dealt to a mark before the name are still the speaker's" {
  pressed = "SAT STPHAO SKWRAO TKPWOE 1 STOP STPHAO SKWRAO TKPWOE THR"
  expect suggested(pressed, "sat -- JONES: 1 stop. JONES: There")
    == [`STPHAO/SKWRAO/TKPWOE=JONES:{-|}`]
}

test "a speaker's chord is found after a full stop that was matched with the name's by chance" {
  pressed = "SAT TP-PL STPHAO KHR-PB KWRE STOP TP-PL STPHAO KHR-PB KWRE"
  expect suggested(pressed, "sat. DR.: Yes stop? DR.: Yes", [("KHR-PB", `{:}{-|}`)])
    == ["STPHAO=DR."]
}

test "a new-line chord before a speaker's doesn't cost the entry its colon" {
  expect suggested("SAT R-R STPHAO KWRE R-R STPHAO SAT", "sat\nJONES: Yes\nJONES: Sat")
    == [`STPHAO=JONES:{-|}`]
}

test "a slip for the colon's chord isn't taken for part of a speaker's" {
  pressed = "STPHAO KHR-FPB KWRE TP-PL STPHAO KHR-FPB SAT"
  expect suggested(pressed, "JONES: Yes. JONES: Sat", [("KHR-PB", `{:}{-|}`)])
    == ["STPHAO=JONES", `KHR-FPB={:}`]
}

test "a title's chord before a wrong speaker's goes in the entry" {
  pressed = "PHR STPHAO KWRE TP-PL PHR STPHAO SAT"
  more = [("PHR", "MR."), ("STPHAO", `SMITH:{-|}`)]
  expect suggested(pressed, "MR. JONES: Yes. MR. JONES: Sat", more) == [`PHR/STPHAO=MR. JONES:{-|}`]
}

test "a chord before a wrong speaker's stays out of the entry if it may be for other words" {
  pressed = "KWRE TKPWHR STPHAO 1 SAT TKOPBL STPHAO 2"
  text = "yes Jan de Vries MR. JONES: 1 sat Lee Chang MR. JONES: 2"
  expect suggested(pressed, text, [("STPHAO", `SMITH:{-|}`)]) == [`STPHAO=MR. JONES:{-|}`]
}
