// English spelling rules for adding a suffix to a word.
import ./words

const max_choices = 16  // Every spelling of a word with four suffixes.

fn is_vowel(letter: u8) -> Bool { letter is 'a' | 'e' | 'i' | 'o' | 'u' }
fn is_consonant(letter: u8) -> Bool { letter.is_letter() and not is_vowel(letter) }

fn syllable_count(word: Str) -> Int {
  word.replace("qu", "q").bytes
    .chunks_by(letter => is_vowel(letter))
    .list()
    .count(run => is_vowel(run[0]))
}

// Whether the word ends as "stop" and "admit" do, so that its last letter may double.
fn has_short_ending(word: Str) -> Bool {
  [.., third_last, second_last, last] = word.bytes else return false
  (is_consonant(third_last) or word.bytes[..word.size - 2].ends_with("qu"))
    and is_vowel(second_last)
    and is_consonant(last)
    and last is not 'h' | 'w' | 'x' | 'y'
}

// A suffix replaces this many letters at the end of its word with this text.
data Ending { dropped: Size, text: Text, doubles: Bool = false }

// `word` is in lower case.
fn ending_by_rule(word: Str, suffix: Str) -> Ending? {
  [.., second_last, last] = word.bytes else return none
  first = try suffix.bytes.first()
  if not first.is_letter() { return none }
  starts_with_vowel = is_vowel(first) or suffix == "y"

  if last == 'y' and is_consonant(second_last) {
    if suffix == "s" { return Ending { dropped: 1, text: "ies" } }
    if suffix == "ist" { return Ending { dropped: 1, text: suffix } }
    if first is not 'i' | 'y' { return Ending { dropped: 1, text: "i{suffix}" } }
  }

  if suffix == "s" and ["s", "x", "z", "sh", "ch"].any(end => word.ends_with(end)) {
    return Ending { dropped: 0, text: "es" }
  }

  if suffix == "ly" and word.ends_with("ic") { return Ending { dropped: 0, text: "ally" } }
  if suffix == "ly" and word.ends_with("ble") { return Ending { dropped: 2, text: suffix } }
  if suffix == "ing" and word.ends_with("ie") { return Ending { dropped: 2, text: "ying" } }

  is_silent = is_consonant(second_last) or second_last == 'u'
  if last == 'e' and (first == 'e' or (is_silent and starts_with_vowel)) {
    return Ending { dropped: 1, text: suffix }
  }

  if starts_with_vowel and has_short_ending(word) {
    return Ending { dropped: 0, text: "{Char(last)}{suffix}", doubles: true }
  }

  none
}

// Returns the ways to spell a word with a suffix, the likelier first.
fn spellings(word: Str, suffix: Str) -> List<Text> {
  plain = "{word}{suffix}"
  lower = word.lower_ascii()
  ending = ending_by_rule(lower, suffix) else return [plain]
  ruled = "{word[..word.size - ending.dropped]}{ending.text}"
  if ending.doubles and syllable_count(lower) > 1 { [plain, ruled] } else { [ruled, plain] }
}

// No rule tells "admitted" from "visited", so steno software asks a word list. `known` stands in
// for that list, and is in lower case. It may have "beginnings" without "beginning", so it's only
// asked about the finished word.
pub fn add_suffixes(word: Str, suffixes: [Text], known: Set<Text>) -> Text {
  var choices: List<Text> = [word]
  for suffix in suffixes {
    choices = choices.flat_map(choice => spellings(choice, suffix))
    choices.truncate(max_choices)
  }

  choices.first_where(choice => known.has(words.lower(choice))) else choices[0]
}
