fn respelled(text: Str) -> Text? { parse(text).map(chord => chord.text()) }

test "a chord in its usual spelling reads back" {
  text = each("KAT", "-G", "S-S", "TP-PL", "*", "*E", "1-9", "#", "#-Z", "50", key_letters[1..])
  expect respelled(text) == text
}

test "other spellings name the same keys" {
  expect respelled("#S") == "1" and respelled("S#") == "1" and respelled("#1") == "1"
  expect respelled("S-") == "S" and respelled("-E") == "E" and respelled("KA-T") == "KAT"
  expect respelled("TPPL") == "TP-PL" and respelled("19") == "1-9"
  expect parse("*") == asterisk
  expect parse("T") != parse("-T")
}

test "what isn't in steno order isn't a chord" {
  expect parse(each("", "-", "kat", "CAT", "TAK", "-A", "S--T", "AT-S", "ZZ", "21", "S T")) is none
}

test "every chord reads back" (bits: u32) {
  chord = Chord { keys: bits % ((1 << key_count) - 1) + 1 }
  expect parse(chord.text()) == chord
}

test "a file's chords are separated by spaces, slashes or lines" {
  expect outline_text(parse_file("-T KAT/HROG/\r\n\n\t*\n")) == "-T/KAT/HROG/*"
  expect parse_file("").is_empty()
  expect parse_file("KAT\nKAT cat") fails InvalidChord { line_number: 2, text: "cat" }
}

test "Plover's log is read too" {
  log = """
    2027-01-08 10:00:00,000 Stroke(KAT : ['K-', 'A-', '-T'])
    2027-01-08 10:00:00,001 Translation(('KAT',) : "cat")
    2027-01-08 10:00:01,000 *Stroke(* : ['*'])
    2027-01-08 10:00:01,001 *Translation(('KAT',) : "cat")
    """
  expect outline_text(parse_file(log)) == "KAT/*"
}

expect parse_outline("KAT//HROG") is none
expect outline_text(suffix_keys) == "-Z/-D/-S/-G"
expect parse_file("1-9 1K #").map(chord => chord.digits() else "none") == ["19", "none", "none"]
