// Recognizes and spells labels, from words alone. A label is the words that go into a speaker's
// entry, such as "THE COURT:", or the "A." that starts an answer.
import unicode
import ./markup { capitalize_next }
import ./span { Span }
import ./words { Word }

pub fn is_lettered(label: [Word]) -> Bool { words.join(label) is "Q." | "A." }

// Whether these words end as a label does.
pub fn ends_label(some_words: [Word]) -> Bool {
  match some_words {
    [.., _, last] if last.text == ":" => true
    [.., before, _, _] if not before.is_punctuation() => false
    else => is_lettered(some_words.last_items(2))
  }
}

// Returns the last word in this part that comes straight after a label.
pub fn last_speech(part: Span, some_words: [Word]) -> Size? {
  for at in reverse part.start..part.end {
    if not some_words[at].is_attached and ends_label(some_words[..at]) { return at }
  }

  none
}

// Whether these words are one label, and nothing more.
pub fn is_label(some_words: [Word]) -> Bool {
  ends_label(some_words)
    and not some_words[0].is_punctuation()
    and last_speech(Span(0, some_words.size), some_words) is none
}

// Whether the definition spells some of the final words, with or without a capital for the next.
pub spec fn spells_label(definition: [u8], final_words: [Word]) -> Bool {
  any label: Span {
    label.end <= final_words.size and spells(definition, final_words[label.start..label.end])
  }
}

spec fn spells(definition: [u8], label: [Word]) -> Bool {
  markup.spells(definition, label)
    or (definition.ends_with(capitalize_next)
      and markup.spells(definition[..definition.size - capitalize_next.size], label))
}

pub fn definition_for(label: [Word]) -> Text {
  claim spells(result, label)

  text = markup.definition_for(label, ends_sentence: is_lettered(label))
  if text.ends_with(":") { "{text}{capitalize_next}" } else { text }
}

pub fn is_in_capitals(word: Word) -> Bool {
  letters = word.text.char_list()
  letters.any(c => unicode.is_upper(c)) and not letters.any(c => unicode.is_lower(c))
}

// Returns the words in capitals before this colon, with the full stops among them.
pub fn capitals_before(colon: Size, some_words: [Word]) -> Span? {
  last = try some_words[..colon].find_last_where(word => word.text != ".")
  if not is_in_capitals(some_words[last]) { return none }

  other = some_words[..last].find_last_where(word => not is_in_capitals(word) and word.text != ".")
  var start = if other is some(at) { at + 1 } else { 0 }
  while some_words[start].text == "." { start += 1 }
  Span(start, colon)
}

// Returns the letter before this full stop, if they're a "Q." or "A." that starts a speech. Those
// in "Exhibit A." and "U.S.A." don't.
pub fn letter_before(stop: Size, some_words: [Word]) -> Span? {
  if stop == 0 or not is_lettered(some_words[stop - 1..stop + 1]) { return none }

  letter = Span(stop - 1, stop)
  starts_speech = some_words[..letter.start].last_items(1).all(word => word.is_punctuation())
  is_abbreviation = [letter.start, stop + 1].any(at => some_words.get(at)?.is_attached == true)
  if starts_speech and not is_abbreviation { letter } else { none }
}
