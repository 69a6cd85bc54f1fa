import server/scenarios { CommandResult }
import ./main { run_session }
import ./samples

fn draft_of(written: Str) -> Draft {
  setup = Setup { known: Set.of(["restopping"]) }  // A long word doubles only if it's listed.
  Draft(chords.parse_file(written), samples.personal(), setup)
}

// Shows each unit as its number of chords and its words.
fn units_of(written: Str) -> Text {
  draft = draft_of(written)
  draft.units.map(unit => "{unit.chords.size()}:{words.join(unit.words.of(draft.words))}").join("|")
}

test "chords are written as Plover writes them" {
  (written, expected) = each(
    ("-T KAT SAT TP-PL KWRE KW-BG SEUR", "the cat sat. Yes, sir"),
    ("RE STOP -G KATS", "restopping cats"),
    ("KPA KAT KPA*L OFT SEUR KA*PD", "Cat OF the Sir"),
    ("KAT TP-PL A* PW* KAT TK-LS SAT", "cat. ab catsat"),
    ("KAT TP-PL KW-GS KWRE KR-GS SAT", `cat. "Yes" sat`),
    ("12 1-9 KAT TKPWHR", "1219 cat TKPWHR"),
    ("KAT R-R SAT STKPWHR KWRE", "cat sat Q. Yes"),
    ("KAT PHROLG SAT", "cat sat"),
    ("-G KA*PD", "Ing"),
  )
  expect words.join(draft_of(written).words) == expected
}

test "a word in capitals ends at a space, a dash or a mark, and starts no earlier than its chord" {
  (definitions, expected) = each(
    (`{<}well{^-^}known cat`, "WELL-KNOWN cat"),
    (`{<}{&a}{&b}cat`, "AB cat"),
    (`{<}{Mc^}{-|}donald cat`, "MCDONALD cat"),
    (`{<}{~|"^}cat{^s}`, `"CATS`),
    (`{<}U.S.{^'s}`, "U.S.'S"),
    (`{<}stop{^ing the}cat`, "STOPPING the cat"),
    (`{<}of the cat{^s}`, "OF the cats"),
    (`{<}cat{^s}{#Return}sat`, "CATS sat"),
    (`{<}cat{^s}{^/^}log{^s}`, "CATS/logs"),
    (`{<}cat{^--^}log`, "CAT -- log"),
    (`{<}cat{^-^}{^-^}log`, "CAT -- log"),
    (`{<}cat--log{^s}`, "CAT -- logs"),
    (`{re^}{<}stop{^s}`, "reSTOPS"),
    (`stop{^ing}{<}{^s}`, "stoppingS"),
  )
  written = chords.parse_file("S")
  personal = samples.one_file(`{}`).with_entry(written, definitions)
  expect words.join(Draft(written, personal, Setup {}).words) == expected
}

test "a word in capitals is spelled as it is in small letters, and the next word is unchanged" {
  stem = each("stop", "party", "state", "box", "lie", "basic", "admit", "visit", "café", "McCoy")
  personal = samples.personal([("KAT", stem), ("-D", `{^ed}`), ("HREU", `{^ly}`), ("AES", `{^'s}`)])
  setup = Setup { known: Set.of(["admitted", "readmittedly"]) }
  for prefixes in ["", "RE", "RE RE", "SAT TK-LS"] {
    for word in ["KAT", "KATS", "KATD", "KA*R"] {
      for suffixes in ["", "-S", "-G", "-D", "HREU", "AES", "-G -S", "-D HREU"] {
        pressed = "{prefixes} {word} {suffixes}"
        small = words.join(Draft(chords.parse_file(pressed), personal, setup).words)
        capitals = Draft(chords.parse_file("KPA*L {pressed} RE STOP -S"), personal, setup)
        expect words.join(capitals.words) == "{unicode.upper(small)} restops"
      }
    }
  }
}

test "a unit is the fewest chords that write whole words" {
  expect units_of("RE STOP -G OFT TP-PL") == "3:restopping|1:of the|1:."
  expect units_of("KPA KAT HROG R-R SEUR KA*PD KPA") == "3:Catalog|3:Sir|1:"
  expect units_of("RE #KRUB KA* -S -S") == "2:re#KRUB|3:KA*ss"
  expect units_of("") == ""
}

test "a session can start with a capital" {
  written = chords.parse_file("KAT SAT")
  draft = Draft(written, samples.personal(), Setup { starts_capitalized: true })
  expect words.join(draft.words) == "Cat sat"
}

test "the units hold each chord and word once, and no word is cut" (strokes: List<samples.Stroke>) {
  draft = draft_of(samples.chord_text(strokes))
  var chord_end = 0, word_end = 0
  for unit in draft.units {
    expect unit.chords.start == chord_end and unit.words.start == word_end
    expect draft.translations_in(unit.chords).sum(part => part.chords.size()) == unit.chords.size()
    chord_end = unit.chords.end
    word_end = unit.words.end
  }

  expect chord_end == strokes.size and word_end == draft.words.size
  expect words.caseless(words.split(words.join(draft.words))) == words.caseless(draft.words)
}

test "a word in capitals takes in its prefix and its suffix" with scenarios {
  pressed = "KPA*L KAR -S SAT TP-PL HE WAS KPA*L STOP -G THR TP-PL KPA*L RE WRAOEUT T TP-PL"
  entries = `{"KPA*L": "{<}", "KAR": "car", "-S": "{^s}", "SAT": "sat", "HE": "he", `
    + `"WAS": "was", "STOP": "stop", "-G": "{^ing}", "THR": "there", "RE": "{re^}", `
    + `"WRAOEUT": "write", "T": "it", "TP-PL": "{.}"}`
  text = "CARS sat. He was STOPPING there. REWRITE it.\n"
  stdout = """
    No.  Chords            Translation  Final text  Correction
    1    KPA*L KAR -S      CARS         CARS
    4    SAT               sat          sat
    5    TP-PL             .            .
    6    HE                He           He
    7    WAS               was          was
    8    KPA*L STOP -G     STOPPING     STOPPING
    11   THR               there        there
    12   TP-PL             .            .
    13   KPA*L RE WRAOEUT  REWRITE      REWRITE
    16   T                 it           it
    17   TP-PL             .            .

    17 chords (0 erased or erasing), 11 final words
    0 errors in 0 corrections

    No entries to suggest.

    """
  expect run_session(pressed, [("main.json", entries)], text) == CommandResult { stdout }
}
