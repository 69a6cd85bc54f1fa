// Splits text into words. The translation and the final text both go through here, so that they
// agree on what a word is.
import unicode

// A word, or one punctuation mark. It's attached if no space comes before it.
pub data Word { text: Text, is_attached: Bool }

// Whether the text has only visible ASCII, and too few hyphens for a dash.
pub spec fn is_unbroken(text: [u8]) -> Bool {
  (every byte in text { '!' <= byte <= '~' }) and text.count_of('-') <= 1
}

pub fn with_typed_dashes(text: Str) -> Text { text.replace("—", "--").replace("–", "--") }

// Removes the differences that a word processor adds: curly quotes, long dashes, and how accents
// are encoded.
pub fn unify(text: Str) -> Text {
  claim if is_unbroken(text) { result == text }

  if text.is_ascii() { return text }
  composed = with_typed_dashes(unicode.nfc(text))
  composed.replace("‘", "'").replace("’", "'").replace("“", "\"").replace("”", "\"")
}

// A dash, which transcripts type as two hyphens, also gets spaces so that it's a word of its own.
pub fn normalize(text: Str) -> Text {
  claim if is_unbroken(text) { result == text }

  unify(text).replace("--", " -- ")
}

pub fn is_word_char(c: Char) -> Bool {
  c is 'a'..='z' | 'A'..='Z' | '0'..='9' | '\'' | '-'
    or (Int(c) >= 128 and not is_separator(c) and not unicode.is_punctuation_or_symbol(c))
}

// Control characters count as spaces, so none of them reaches the terminal.
fn is_separator(c: Char) -> Bool { c.is_space() or c.is_unsafe_to_print() or c == '\u{feff}' }

// A carriage return and a line feed together are one line break.
pub fn count_line_breaks(text: Str) -> Int {
  ends = text.bytes.count(byte => byte is '\r' | '\n')
  if ends < 2 { ends } else { ends - text.count("\r\n") }
}

// Appends the words of `text`. `is_attached` says whether it continues the text before it.
pub fn add_words(edit words: List<Word>, text: Str, is_attached: Bool) {
  claim words.size >= (old words).size and (not text.is_empty() or words.size == (old words).size)
  claim if is_unbroken(text) and (old words).is_empty() {
    are_attached(words) and spelling(words) == text.bytes
  }

  var follows_text = is_attached, is_in_word = false
  for c in text.chars {
    invariant if is_unbroken(text) and (old words).is_empty() {
      are_attached(words)
        and spelling(words) + _rest.bytes == text.bytes
        and (words.is_empty() or follows_text)
        and (not is_in_word or not words.is_empty())
    }

    if not is_separator(c) {
      if not (is_in_word and is_word_char(c)) {
        words.push(Word { text: "", is_attached: follows_text })
      }

      words[words.size - 1].text.push_char(c)
    }

    follows_text = not is_separator(c)
    is_in_word = is_word_char(c)
  }
}

pub fn split(text: Str) -> List<Word> {
  claim if is_unbroken(text) { are_attached(result) and spelling(result) == text.bytes }

  var words = List<Word>()
  add_words(edit words, normalize(text), false)
  words
}

// What divides a word from the one before it. The text's first word starts a line.
pub type Gap = nothing | space | line_break

// Returns the gap before each word. Unlike `is_attached`, this leaves out the spaces that a dash is
// given.
pub fn gaps(text: Str) -> List<Gap> {
  unified = unify(text)
  var found = List<Gap>(), rest = unified[..]
  for at, word in split(text) {
    (space, after_space) = unicode.split_prefix_where(rest, c => is_separator(c))
    starts_line = at == 0 or count_line_breaks(space) > 0
    found.push(if starts_line { :line_break } else if space.is_empty() { :nothing } else { :space })
    rest = after_space[word.text.size..]
  }

  found
}

// Whether no space divides these words.
pub spec fn are_attached(words: [Word]) -> Bool {
  every at in 1..words.size { words[at].is_attached }
}

// The words' text, without the spaces between them.
pub spec fn spelling(words: [Word]) -> [u8] { words.flat_map(word => word.text.bytes) }

// The text without its spaces, and without the braces and backslashes that markup adds.
pub spec fn bare(text: [u8]) -> [u8] { text.filter(byte => byte is not ' ' | '{' | '}' | '\\') }

// Returns the words as they were written, on one line.
pub fn join(words: [Word]) -> Text {
  claim bare(result) == bare(spelling(words))
  claim if are_attached(words) { result.bytes == spelling(words) }

  var text = ""
  for at, word in words {
    invariant bare(text) == bare(spelling(words[..at]))

    if at > 0 and not word.is_attached { text.add(" ") }
    text.add(word.text)
  }

  text
}

pub fn starts_with(words: [Word], prefix: [Word]) -> Bool {
  if prefix.size > words.size { return false }
  for at, word in prefix {
    if word.text != words[at].text { return false }
  }

  true
}

pub fn lower(text: Str) -> Text {
  if text.is_ascii() { text.lower_ascii() } else { unicode.lower(text) }
}

// Returns a key that two runs of words share if they differ only in capitals.
pub fn caseless(words: [Word]) -> Text { words.map(word => lower(word.text)).join(" ") }

pub fn is_dash(text: Str) -> Bool { text.bytes.all(byte => byte == '-') }

pub fn Word.is_punctuation(self) -> Bool {
  is_dash(@text) or not @text.char_list().any(c => is_word_char(c))
}

pub fn Word.is_capitalized(self) -> Bool {
  @text.bytes.decode_char(0) is some((first, _)) and unicode.is_upper(first)
}

// An apostrophe that's in no word is a single quote.
pub fn Word.is_mark(self) -> Bool { @is_punctuation() or @text == "'" }

// A hyphen only divides letters, but a dash is kept.
pub fn without_hyphens(text: Str) -> Text {
  if is_dash(text) { text } else { text.replace("-", "") }
}

// Returns a key that two runs of words share if they're the same letters, however they're divided.
pub fn letters(words: [Word]) -> Text {
  words.map(word => without_hyphens(lower(word.text))).join("")
}

pub fn with_first_letter(text: Str, change: fn(Char) -> Char) -> Text {
  (first, size) = text.bytes.decode_char(0) else return ""
  "{change(first)}{text[size..]}"
}
