import ./chords
import ./samples { scored }

test "a repeated slip, missing word or division gets an entry" {
  expect scored("-T KAPT SAT -T KAPT SAT", "the cat sat the cat sat") == ["KAPT=cat +2 -0"]
  expect scored("KOE WAUL SKEU SAT TP-PL KOE WAUL SKEU", "Kowalski sat. Kowalski")
    == ["KOE/WAUL/SKEU=Kowalski +2 -0"]
  expect scored("TPH TO A KAT SAT TPH TO -T", "into a cat sat into the") == ["TPH/TO=into +2 -0"]
}

test "an entry that damages as much as it fixes isn't suggested" {
  pressed = "THR KAT SAT THR HROG SEUR THR A STOP THR"
  expect scored(pressed, "their cat sat their log sir there a stop there").is_empty()
  expect scored(pressed, "their cat sat their log sir their a stop there") == ["THR=their +3 -1"]
}

test "a phrase that does no damage is better than a replacement that does" {
  expect scored("THR OEPB KAT SAT THR A SEUR THR OEPB", "their own cat sat there a sir their own")
    == ["THR/OEPB=their own +2 -0"]
}

test "part of a name isn't suggested beside the whole" {
  expect scored("KOE WAUL SKEU SAT A KOE WAUL SKEU", "Jan de Vries sat a Jan de Vries")
    == ["KOE/WAUL/SKEU=Jan de Vries +2 -0"]
}

test "a replacement comes with every row that uses the entry, even with a suffix" {
  found = samples.analyze(
    "KAT SAT KAT A KAT TO KAT TPH KAT SEUR KATS KWRE KAT -S OEPB KAT",
    "kit sat kit a kit to kit in kit sir cats yes cats own cat",
  )
  [suggestion] = advise(found).suggestions else panic("there's one suggestion")
  expect suggestion.replaced
    == Replaced { definition: "cat", right_rows: [10, 12, 14], corrected_rows: [0, 2, 4, 6, 8] }
}

// Choosing among n entries does this n times, so it mustn't copy them all for each one that it
// adds.
test "many entries are tried together in little time" {
  set_time_limit(20s)
  trials = List.filled_by(60_000, at => {
    outline = chords.parse_file("{at}".bytes.map(digit => "{Char(digit)}").join("/"))
    entry = trial.NewEntry { outline, definition: "ox" }
    Trial { entry, errors: 0, fixed: [], damaged: [], keeps_line_breaks: true }
  })

  expect errors_with(samples.analyze("5 9 9 9 9", "ox"), trials) == 0
}

test "of two entries that only take a line break away together, the second is left out" {
  // TPH/TO would stop TO/WAUL from being used, but only once KOE/TPH no longer takes its TPH.
  pressed =
    "TPH TO SAT TPH TO KWRE TPH TO STOP SKEU KOE 1 SKEU KOE 2 SKEU KOE 3 SKEU KOE TPH TO WAUL"
  text = "into sat into yes into stop Lee 1 Lee 2 Lee 3 ski coin to wall"
  found = samples.analyze(pressed, text, [("KOE/TPH", "coin"), ("TO/WAUL", `to{#Return}wall`)])
  trials = [("TPH TO", "into"), ("SKEU KOE", "Lee")].map(((outline, definition)) => {
    trial.run(trial.NewEntry { outline: chords.parse_file(outline), definition }, found)
  })

  expect trials.all(tried => tried.keeps_line_breaks)
  expect drop_line_losers(found, trials) == trials[..1]
}
