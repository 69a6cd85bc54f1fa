// Chords on the English steno keyboard, and the files that list them.
import ./words

const key_letters = "#STKPWHRAO*EUFRPBLGTSDZ"  // In steno order.
const key_digits = " 12 3 4 50   6 7 8 9   "   // What each key writes with the number bar.
const first_vowel = 8
const first_right_key = 13

const key_count = 23

// The keys that were pressed together. Bit n stands for the nth key in steno order.
pub type Chord { keys: u32 }

// The chords of one dictionary entry.
pub type Outline = List<Chord>

pub const asterisk = Chord { keys: 1 << 10 }

// -Z, -D, -S and -G, which can be pressed along with a word's last chord to add their suffix.
pub const suffix_keys = [
  Chord { keys: 1 << 22 },
  Chord { keys: 1 << 21 },
  Chord { keys: 1 << 20 },
  Chord { keys: 1 << 18 },
]

pub data InvalidChord { line_number: Int, text: Text }

fn Chord.has_key(self, key: Int) -> Bool { ((@keys >> key) & 1) == 1 }

// Returns none unless this chord has all of the other's keys, and more.
pub fn Chord.without(self, other: Chord) -> Chord? {
  if (@keys & other.keys) != other.keys or self == other { return none }
  Chord { keys: @keys & ~other.keys }
}

// Returns the chord that these are two halves of, or none if they share a key.
pub fn Chord.merged_with(self, other: Chord) -> Chord? {
  if (@keys & other.keys) == 0 { Chord { keys: @keys | other.keys } } else { none }
}

// Returns the chords that differ from this one by one key, and then those that differ by two.
pub fn Chord.neighbors(self) -> List<Chord> {
  var changes = List.filled_by(key_count, key => u32(1) << key)
  for first in 0..key_count {
    for second in 0..first { changes.push(changes[first] | changes[second]) }
  }

  changes.filter(change => change != @keys).map(change => Chord { keys: @keys ^ change })
}

// Reads a chord such as "KAT", "-G" or "1-9". Returns none if its keys aren't in steno order.
pub fn parse(text: Str) -> Chord? {
  var keys: u32 = 0, next_key = 1, has_hyphen = false
  for letter in text.bytes {
    if letter == '#' {
      keys |= 1
    } else if letter == '-' {
      if has_hyphen or next_key > first_right_key { return none }
      has_hyphen = true
      next_key = max(next_key, first_right_key - 2)  // Some programs write "-E" and "-U".
    } else {
      names = if letter.is_digit() { key_digits } else { key_letters }
      key = next_key + (try names.bytes[next_key..].find(letter))
      keys |= (u32(1) << key) | (if letter.is_digit() { 1 } else { 0 })
      next_key = key + 1
    }
  }

  if keys == 0 { none } else { Chord { keys } }
}

// Returns the chord's usual spelling, which `parse` reads back.
pub fn Chord.text(self) -> Text {
  claim words.is_unbroken(result)

  var text = "", has_middle = false, has_digit = false
  for key in 1..key_count {
    invariant words.is_unbroken(text) and (has_middle or text.count_of('-') == 0)

    if not @has_key(key) { continue }
    if key >= first_right_key and not has_middle { text.add("-") }
    if key >= first_vowel { has_middle = true }

    is_digit = @has_key(0) and key_digits[key] != ' '
    if is_digit { has_digit = true }
    text.add((if is_digit { key_digits } else { key_letters })[key..key + 1])
  }

  if @has_key(0) and not has_digit { "#{text}" } else { text }
}

// Returns the digits that the chord writes, if it has only number keys.
pub fn Chord.digits(self) -> Text? {
  if not @has_key(0) { return none }
  digits = @text().replace("-", "")
  if digits.bytes.all(byte => byte.is_digit()) { digits } else { none }
}

pub fn parse_outline(text: Str) -> Outline? {
  var outline = Outline()
  for part in text.split('/') { outline.push(try parse(part)) }
  outline
}

pub fn outline_text(outline: [Chord]) -> Text { outline.map(chord => chord.text()).join("/") }

// Returns the part of a line that lists chords. That's all of it, unless it's from Plover's log.
fn chord_field(line: Str) -> Str {
  if line.contains("Translation(") { return "" }
  (_, some(stroke)) = line.cut_text("Stroke(") else return line
  stroke.cut(' ').0
}

// Reads chords that are separated by spaces, slashes or line breaks.
pub fn parse_file(text: Str) -> List<Chord> {
  var chords = List<Chord>()
  for index, line in text.lines() {
    for word in chord_field(line).words() {
      for part in word.split('/') {
        if part.is_empty() { continue }
        chords.push(parse(part) else fail InvalidChord { line_number: index + 1, text: part })
      }
    }
  }

  chords
}
