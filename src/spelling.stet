// Spells the entries that would write an excerpt's final words.
import unicode
import ./analysis { Analysis }
import ./break_markup
import ./break_writing
import ./excerpt { Excerpt }
import ./labels
import ./line_breaks { LineBreaks }
import ./markup
import ./meanings { Meanings }
import ./spacing
import ./span { Span }
import ./trial { NewEntry }
import ./words { Word }
import ./wrong_speakers

// Whether `small` is this word with a small first letter, and the word has no other capital.
spec fn is_small_form(small: Text, word: Text) -> Bool {
  word.bytes.decode_char(0) is some((first, size))
    and small.bytes == "{unicode.lower_char(first)}".bytes + word.bytes[size..]
    and every letter in word.chars.remaining()[1..] { not unicode.is_upper(letter) }
}

spec fn spells(definition: [u8], phrase: [Word]) -> Bool {
  markup.spells(definition, phrase)
    or (phrase.size == 1
      and phrase[0].is_mark()
      and markup.spells_with_joins(definition, phrase[0]))
    or (phrase.size > 0 and any small: Word {
      is_small_form(small.text, phrase[0].text) and markup.spells(definition, [small] + phrase[1..])
    })
}

spec fn spells_some(definition: [u8], final_words: [Word]) -> Bool {
  labels.spells_label(definition, final_words) or any phrase: Span {
    phrase.end <= final_words.size and spells(definition, final_words[phrase.start..phrase.end])
  }
}

// Whether the entry spells some words just as the final text does, but for a small first letter and
// for its line breaks.
pub spec fn spells_final_words(entry: NewEntry, final_words: [Word]) -> Bool {
  any plain: Text {
    spells_some(plain, final_words) and break_writing.adds_breaks(entry.definition, plain)
  }
}

// Whether the first of these words has its capitals wherever it stands, as "I", "AIDS" and "A." do.
fn keeps_capitals(final_words: [Word]) -> Bool {
  first = final_words[0].text
  letters = first.char_list()
  has_stop = final_words.get(1) == Word { text: ".", is_attached: true }
  first == "I"
    or first.starts_with("I'")
    or letters[1..].any(letter => unicode.is_upper(letter))
    or (letters.size == 1 and has_stop)
}

// A capital may be there only because a sentence starts. So if the word is also known in lower
// case, that spelling comes first, unless the entry can't be given a capital from before.
fn spellings(
  phrase: Span,
  final_words: [Word],
  known: Set<Text>,
  needs_capital: Bool,
  ends_sentence: Bool,
) -> List<Text> {
  proved require not phrase.is_empty()
  claim phrase.end <= final_words.size
  claim every definition in result { spells(definition, final_words[phrase.start..phrase.end]) }

  as_written = markup.definition_for(phrase.of(final_words), ends_sentence)

  first = final_words[phrase.start]
  may_be_lower = not needs_capital and first.is_capitalized() and known.has(words.lower(first.text))
  if not may_be_lower or keeps_capitals(final_words[phrase.start..]) { return [as_written] }

  small = Word { ..first, text: words.with_first_letter(first.text, c => unicode.lower_char(c)) }
  [markup.definition_for([small] + phrase.of(final_words)[1..], ends_sentence), as_written]
}

pub type Speller {
  pub readonly found: read Analysis,
  line_breaks: read LineBreaks,
  meanings: read Meanings,
  known: Set<Text>,  // The words of the dictionary and of the final text.
}

pub fn Speller.new(found: Analysis, line_breaks: LineBreaks, meanings: Meanings) -> Speller {
  var known = found.dictionary.vocabulary()
  for word in found.session.final_words { known.add(word.text) }
  Speller { found, line_breaks, meanings, known }
}

// Returns the definitions that write these words with no joins of their own.
fn Speller.plain_definitions(self, excerpt: Excerpt) -> List<Text> {
  require not excerpt.words.is_empty()
  claim every definition in result { spells_some(definition, @found.session.final_words) }

  (phrase, final_words) = (excerpt.words, @found.session.final_words[..])
  needs_capital = @line_breaks.within(excerpt)
    .any(one => one.next_word == phrase.start and break_markup.takes_capital(one.markup))

  // A meaning's stop may be an abbreviation's, so both kinds are tried, and plain text wins a tie.
  if final_words[phrase.end - 1].text == "."
      and @meanings.has(excerpt.chords.of(@found.session.written)) {
    return spellings(phrase, final_words, @known, needs_capital, ends_sentence: false)
      + spellings(phrase, final_words, @known, needs_capital, ends_sentence: true)
  }

  ends_sentence = final_words.get(phrase.end) is some(next) and next.is_capitalized()
  spellings(phrase, final_words, @known, needs_capital, ends_sentence)
}

fn Speller.definitions(self, excerpt: Excerpt) -> List<Text> {
  claim every definition in result { spells_some(definition, @found.session.final_words) }

  phrase = excerpt.words.of(@found.session.final_words)
  if spacing.is_lone_mark(phrase) {
    joins = spacing.joins(phrase[0].text, excerpt.chords.of(@found.session.written), @found)
    if markup.definition_with_joins(phrase[0], joins) is some(definition) { return [definition] }
  }

  if wrong_speakers.keeps_capital(excerpt, @found) { return [labels.definition_for(phrase)] }
  @plain_definitions(excerpt)
}

// Returns the entry for these chords, with the line breaks that they wrote.
fn Speller.entry(self, excerpt: Excerpt, definition: Text) -> NewEntry {
  claim break_writing.adds_breaks(result.definition, definition)

  breaks = @line_breaks.within(excerpt)
  NewEntry {
    outline: copy excerpt.chords.of(@found.session.written),
    definition: break_writing.insert(definition, excerpt.words, @found.session.final_words, breaks),
  }
}

// Returns the entries to try for an excerpt. If two do equally well, the first is the better.
pub fn Speller.entries(self, excerpt: Excerpt) -> List<NewEntry> {
  claim every entry in result { spells_final_words(entry, @found.session.final_words) }

  @definitions(excerpt).map(definition => @entry(excerpt, definition))
}

// Returns the entry for a speaker's chords and label.
pub fn Speller.speaker_entry(self, speaker: Excerpt) -> NewEntry {
  claim spells_final_words(result, @found.session.final_words)

  @entry(speaker, labels.definition_for(speaker.words.of(@found.session.final_words)))
}
