import server/scenarios { CommandResult }
import ./main { run_session }
import ./samples

fn respelled(text: Str) -> Text? { parse(text).map(chord => chord.text()) }

test "a chord in its usual spelling reads back" {
  text = each("KAT", "-G", "S-S", "TP-PL", "*", "*E", "1-9", "#", "#-Z", "50", key_letters[1..])
  expect respelled(text) == text
}

test "other spellings name the same keys" {
  expect respelled("#S") == "1" and respelled("S#") == "1" and respelled("#1") == "1"
  expect respelled("S-") == "S" and respelled("-E") == "E" and respelled("KA-T") == "KAT"
  expect respelled("TPPL") == "TP-PL" and respelled("19") == "1-9"
  expect parse("*") == asterisk
  expect parse("T") != parse("-T")
}

test "what isn't in steno order isn't a chord" {
  expect parse(each("", "-", "kat", "CAT", "TAK", "-A", "S--T", "AT-S", "ZZ", "21", "S T")) is none
}

test "every chord reads back" (bits: u32) {
  chord = Chord { keys: bits % ((1 << key_count) - 1) + 1 }
  expect parse(chord.text()) == chord
}

test "a file's chords are separated by spaces, slashes or lines" {
  expect outline_text(parse_file("-T KAT/HROG/\r\n\n\t*\n")) == "-T/KAT/HROG/*"
  expect parse_file("").is_empty()
  expect parse_file("KAT\nKAT cat") fails InvalidChord { line_number: 2, text: "cat" }
}

test "Plover's log is read too" {
  log = """
    2027-01-08 10:00:00,000 Stroke(KAT : ['K-', 'A-', '-T'])
    2027-01-08 10:00:00,001 Translation(('KAT',) : "cat")
    2027-01-08 10:00:01,000 *Stroke(* : ['*'])
    2027-01-08 10:00:01,001 *Translation(('KAT',) : "cat")
    """
  expect outline_text(parse_file(log)) == "KAT/*"
}

expect parse_outline("KAT//HROG") is none
expect outline_text(suffix_keys) == "-Z/-D/-S/-G"
expect parse_file("1-9 1K #").map(chord => chord.digits() else "none") == ["19", "none", "none"]

test "a session is read from Plover's log, with an erased chord and one that came apart"
    with scenarios {
  pressed = """
    2027-01-09 10:00:00,120 Stroke(HE : ['H-', '-E'])
    2027-01-09 10:00:00,121 Translation(('HE',) : "he")
    2027-01-09 10:00:01,120 Stroke(SAU : ['S-', 'A-', '-U'])
    2027-01-09 10:00:01,121 Translation(('SAU',) : "saw")
    2027-01-09 10:00:02,120 Stroke(KAR : ['K-', 'A-', '-R'])
    2027-01-09 10:00:02,121 Translation(('KAR',) : "car")
    2027-01-09 10:00:03,120 Stroke(* : ['*'])
    2027-01-09 10:00:04,120 Stroke(-T : ['-T'])
    2027-01-09 10:00:04,121 Translation(('-T',) : "the")
    2027-01-09 10:00:05,120 Stroke(KO : ['K-', 'O-'])
    2027-01-09 10:00:06,120 Stroke(-RT : ['-R', '-T'])
    2027-01-09 10:00:07,120 Stroke(TP-PL : ['T-', 'P-', '-P', '-L'])
    2027-01-09 10:00:07,121 Translation(('TP-PL',) : "\{.}")

    """
  text = "He saw the court."
  stdout = """
    No.  Chords     Translation  Final text  Correction
    1    HE         He           He
    2    SAU        saw          saw
    3    [KAR] [*]                           erased
    5    -T         the          the
    6    KO -RT     KO -RT       court       finger slip: meant KORT
    8    TP-PL      .            .

    8 chords (2 erased or erasing), 5 final words
    2 errors in 1 correction
      finger slip: 1

    No entries to suggest.

    """
  expect run_session(pressed, [("main.json", samples.court_entries)], text)
    == CommandResult { stdout }
}
