import server/scenarios { CommandResult }
import ./main { run_session }
import ./samples { as_lines, suggested }

// What an undefined chord is for, and its entry with no stop or brackets around it.
table Meaning | chord: Str     | text: Str        | bare: Str {
  title       | "PH*BG"        | "Mr."            | "Mr"
  letters     | "PH*BG"        | "U.S."           | "U.S"
  known_word  | "PH*BG"        | "Cat."           | "cat"
  slip        | "KAPT"         | "cat."           | "cat"
  two_chords  | "PH*BG/TKOPBL" | "Ph.D."          | "Ph.D"
  note        | "PH*BG"        | "(Off the air.)" | "Off the air"
  slip_note   | "KAPT"         | "(a cat left.)"  | "a cat left"
  brackets    | "PH*BG"        | "[sic]"          | "sic"
}

// What comes before and after one use, for which "_" stands.
table Beside     | pressed: Str    | text: Str {
  nothing        | "_"             | "_"
  word           | "SAT _ STOP"    | "sat _ stop"
  written_stop   | "TP-PL 5 _"     | ". 5 _"
  written_comma  | "_ KW-BG"       | "_,"
  added_comma    | "_"             | "_,"
  own_line       | "R-R _ R-R"     | "\n_\n"
  undefined_name | "_ SKWR*PB"     | "_ Lee"
  divided_name   | "_ KOE WAUL"    | "_ Kowal"
  after_name     | "KOE WAUL _"    | "Kowal _"
  name_below     | "_ R-R SKWR*PB" | "_\nLee"
  wrong_speaker  | "_ STKPWHR"     | "_\nLee:"
}

// Each use is between numbers of its own. Returns the entries, but those for what's beside it.
fn entries_with(meaning: Meaning, uses: [Beside], last: (Str, Str) = ("", "")) -> List<Text> {
  var pressed = "", text = ""
  for at, beside in uses {
    number = ["1", "2", "3", "4", "12"][at]
    pressed.add("{number} {beside.pressed.replace("_", meaning.chord)} {number} OEPB ")
    text.add("{number} {beside.text.replace("_", meaning.text)} {number} own ")
  }

  suggested("{pressed} {last.0}", "{text} {last.1}")
    .filter(entry => not entry.contains("Lee") and not entry.contains("Kowal"))
}

test "a stop or brackets that every use has go in the entry, whatever is beside them" {
  meaning = each(Meaning.all)
  expect entries_with(meaning, [:nothing, each(Beside.all)]) == ["{meaning.chord}={meaning.text}"]
}

test "a stop or brackets go in the entry, however many uses have them" (
  meaning: Meaning,
  drawn: List<Beside>,
) {
  entries = entries_with(meaning, [Beside.nothing, Beside.word] + drawn.first_items(3))
  expect entries.has("{meaning.chord}={meaning.text}")
}

test "a stop or brackets stay out if one use lacks them, or another chord wrote one" {
  meaning = each(Meaning.all)
  has_own_stop = each(false, true) and meaning.text.contains(".")
  last = if has_own_stop {
    ("{meaning.chord} TP-PL", meaning.text)
  } else {
    (meaning.chord, meaning.bare)
  }

  entries = entries_with(meaning, [:nothing, :word], (last.0, last.1))
  expect entries
      .filter(entry => entry.starts_with("{meaning.chord}="))
      .map(entry => entry.lower_ascii())
    == ["{meaning.chord}={meaning.bare}".lower_ascii()]
}

test "a stop gives a capital only if that leaves fewer errors" {
  expect suggested("PH*BG SAT PH*BG 1", "Inc. Sat Inc. 1") == [`PH*BG=Inc{.}`]
  expect suggested("PH*BG SAT PH*BG STOP", "Inc. Sat Inc. stop") == ["PH*BG=Inc."]
}

test "a stop stays with an undefined chord of its own" {
  expect suggested("PH*BG TKOPBL 1 PH*BG TKOPBL 2", "Lee. 1 Lee. 2") == ["PH*BG=Lee", `TKOPBL={.}`]
}

test "a word that follows several abbreviations doesn't get their stops" {
  expect suggested(
    "PH*BG SAT 1 PH*BG SAT 2 TKOPBL SAT 3 TKOPBL SAT",
    "Mr. sat 1 Mr. sat 2 Dr. sat 3 Dr. sat",
  ) == ["PH*BG=Mr.", "TKOPBL=Dr."]
}

test "a chord for a mark keeps its joins, and doesn't take the stop after it" {
  expect suggested("1 KR-GSZ 2 SAT 3 KR-GSZ 4", `1". 2 sat 3". 4`).has(`KR-GSZ={^~|"}`)
}

test "an abbreviation keeps its last full stop, and a note keeps its brackets" with scenarios {
  (pressed, text, entries) = each(
    (
      "PHR SPH SAT TP-PL PHR SKWROEPBS HREFT TP-PL",
      "Mr. Smith sat. Mr. Jones left.\n",
      `"PHR": "Mr."`,
    ),
    (
      "TKR SPH HREFT -T AOUS KORT TP-PL TKR SKWROEPBS SAU AOUS KAR -S TP-PL HE SAU TKR SPH THR "
        + "TP-PL SHE SED TKR SKWROEPBS SAT TP-PL",
      "Dr. Smith left the U.S. court. Dr. Jones saw U.S. cars. He saw Dr. Smith there. "
        + "She said Dr. Jones sat.\n",
      "\"TKR\": \"Dr.\",\n\"AOUS\": \"U.S.\"",
    ),
    (
      "HE SAT TP-PL TKOFRD SPH SAT TP-PL TKOFRD",
      "He sat.\n(Discussion off the record.)\nSmith sat.\n(Discussion off the record.)\n",
      `"TKOFRD": "(Discussion off the record.)"`,
    ),
  )
  expect run_session(pressed, [("main.json", samples.court_entries)], text, "--entries")
    == CommandResult { stdout: as_lines([`{`, entries, `}`]) }
}

test "a note on a line of its own gets its brackets, and neither line break" with scenarios {
  pressed =
    "STKPWHR WHO SAT H-F R-R TKOFRD -FRPBLGTS HE SAT TP-PL R-R TKOFRD STKPWHR WAS SHE THR H-F"
  text = "Q. Who sat?\n(Discussion off the record.)\nA. He sat.\n"
    + "(Discussion off the record.)\nQ. Was she there?"
  expect run_session(pressed, [("main.json", samples.court_entries)], text, "--entries")
    == CommandResult { stdout: as_lines([`{`, `"TKOFRD": "(Discussion off the record.)"`, `}`]) }
}

test "an abbreviation that always ends a sentence gets the stop that gives a capital"
    with scenarios {
  pressed = "HE SAU KRO EUPBG SHE SAT TP-PL -T KORT SAU SPH EUPBG HE WAS THR TP-PL"
  text = "He saw Crow Inc. She sat. The court saw Smith Inc. He was there."
  stack: [(Str, [u8])] = [("job.json", `{"KRO": "Crow"}`), ("main.json", samples.court_entries)]
  expect run_session(pressed, stack, text, "--entries")
    == CommandResult { stdout: as_lines([`{`, `"EUPBG": "Inc{.}"`, `}`]) }
}
