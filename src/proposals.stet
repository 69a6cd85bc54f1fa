// Entries that might mend a repeated problem. These are only guesses, which a trial has to confirm.
import unicode
import ./analysis { Analysis }
import ./break_markup
import ./break_writing
import ./chords { Chord, Outline }
import ./excerpt { Excerpt }
import ./labels
import ./line_breaks { LineBreaks }
import ./markup
import ./meanings { Meanings }
import ./repeats
import ./spacing
import ./span { Span }
import ./speakers { Speakers }
import ./trial { NewEntry }
import ./words { Word }
import ./wrong_speakers

// Enough for a correction and a neighbor on each side, as "their own" or "Yes, sir" need.
const max_rows = 3

// What an outline's words were taken from. All of the entries for a speaker or a meaning stand for
// the same thing, so half of one, or one with the wrong capitals or stop, fixes as many places as
// the best. Only the errors can choose among those.
pub table Basis | is_chosen_by_errors: Bool {
  speaker       | true  // It was taken for a speaker's in some place.
  meaning       | true  // It's undefined, and all of its uses show what it stands for.
  corrections   | false
}

pub type Proposed {
  pub readonly entries: List<NewEntry>,
  speakers: Set<Outline>,
  meanings: Meanings,
}

pub fn Proposed.basis(self, outline: [Chord]) -> Basis {
  if @speakers.has(outline) { return :speaker }
  if @meanings.has(outline) { :meaning } else { :corrections }
}

type Index {
  found: read Analysis,
  line_breaks: LineBreaks,
  known: Set<Text>,  // The words of the dictionary and of the final text.
}

fn Index.new(found: Analysis) -> Index {
  var known = found.dictionary.vocabulary()
  for word in found.session.final_words { known.add(word.text) }
  line_breaks = LineBreaks(found)
  Index { found, line_breaks, known }
}

// Returns the definition with its joins, if these chords are for one mark that needs any.
fn Index.joined_mark(self, outline: [Chord], mark: Word) -> Text? {
  claim if result is some(definition) { markup.spells_with_joins(definition, mark) }

  markup.definition_with_joins(mark, spacing.joins(mark.text, outline, @found))
}

// Whether `small` is this word with a small first letter, and the word has no other capital.
spec fn is_small_form(small: Text, word: Text) -> Bool {
  word.bytes.decode_char(0) is some((first, size))
    and small.bytes == "{unicode.lower_char(first)}".bytes + word.bytes[size..]
    and every letter in word.chars.remaining()[1..] { not unicode.is_upper(letter) }
}

spec fn spells(definition: [u8], phrase: [Word]) -> Bool {
  markup.spells(definition, phrase)
    or (phrase.size == 1
      and phrase[0].is_mark()
      and markup.spells_with_joins(definition, phrase[0]))
    or (phrase.size > 0 and any small: Word {
      is_small_form(small.text, phrase[0].text) and markup.spells(definition, [small] + phrase[1..])
    })
}

spec fn spells_some(definition: [u8], final_words: [Word]) -> Bool {
  labels.spells_label(definition, final_words) or any phrase: Span {
    phrase.end <= final_words.size and spells(definition, final_words[phrase.start..phrase.end])
  }
}

// Whether the entry spells some words just as the final text does, but for a small first letter and
// for its line breaks.
pub spec fn spells_final_words(entry: NewEntry, final_words: [Word]) -> Bool {
  any plain: Text {
    spells_some(plain, final_words) and break_writing.adds_breaks(entry.definition, plain)
  }
}

// Whether the first of these words has its capitals wherever it stands, as "I", "AIDS" and "A." do.
fn keeps_capitals(final_words: [Word]) -> Bool {
  first = final_words[0].text
  letters = first.char_list()
  has_stop = final_words.get(1) == Word { text: ".", is_attached: true }
  first == "I"
    or first.starts_with("I'")
    or letters[1..].any(letter => unicode.is_upper(letter))
    or (letters.size == 1 and has_stop)
}

// A capital may be there only because a sentence starts. So if the word is also known in lower
// case, that spelling comes first, unless the entry can't be given a capital from before.
fn definitions(
  phrase: Span,
  final_words: [Word],
  known: Set<Text>,
  needs_capital: Bool,
  ends_sentence: Bool,
) -> List<Text> {
  proved require not phrase.is_empty()
  claim phrase.end <= final_words.size
  claim every definition in result { spells(definition, final_words[phrase.start..phrase.end]) }

  as_written = markup.definition_for(phrase.of(final_words), ends_sentence)

  first = final_words[phrase.start]
  may_be_lower = not needs_capital and first.is_capitalized() and known.has(words.lower(first.text))
  if not may_be_lower or keeps_capitals(final_words[phrase.start..]) { return [as_written] }

  small = Word { ..first, text: words.with_first_letter(first.text, c => unicode.lower_char(c)) }
  [markup.definition_for([small] + phrase.of(final_words)[1..], ends_sentence), as_written]
}

// Returns the entry for these chords, with the line breaks that they wrote.
fn Index.entry(self, excerpt: Excerpt, definition: Text) -> NewEntry {
  claim break_writing.adds_breaks(result.definition, definition)

  breaks = @line_breaks.within(excerpt)
  NewEntry {
    outline: copy excerpt.chords.of(@found.session.written),
    definition: break_writing.insert(definition, excerpt.words, @found.session.final_words, breaks),
  }
}

// Returns the definitions to try for these chords, if their problem is a repeated one. A mark's
// joins come from all of its places, so they're only worked out at the first.
fn Index.definitions_for(
  self,
  excerpt: Excerpt,
  meanings: Meanings,
  edit marks_done: Set<(Outline, Text)>,
) -> List<Text> {
  require not excerpt.words.is_empty()
  claim every definition in result { spells_some(definition, @found.session.final_words) }

  (outline, final_words) =
    (excerpt.chords.of(@found.session.written), @found.session.final_words[..])
  if not repeats.is_repeated(excerpt, @found) { return [] }

  if excerpt.words.of(final_words) is [mark] and mark.is_mark() and not words.is_dash(mark.text) {
    if not marks_done.add((copy outline, mark.text)) { return [] }
    if @joined_mark(outline, mark) is some(definition) { return [definition] }
  }

  if wrong_speakers.keeps_capital(excerpt, @found) {
    return [labels.definition_for(excerpt.words.of(final_words))]
  }

  needs_capital = @line_breaks.within(excerpt)
    .any(one => one.next_word == excerpt.words.start and break_markup.takes_capital(one.markup))
  ends_sentence = final_words.get(excerpt.words.end) is some(next) and next.is_capitalized()
  if not (meanings.has(outline) and final_words[excerpt.words.end - 1].text == ".") {
    return definitions(excerpt.words, final_words, @known, needs_capital, ends_sentence)
  }

  // It may be an abbreviation's stop, so plain text wins a tie.
  definitions(excerpt.words, final_words, @known, needs_capital, ends_sentence: false)
    + definitions(excerpt.words, final_words, @known, needs_capital, ends_sentence: true)
}

// Returns each entry once. Those that are made from fewer rows come first.
pub fn propose(found: Analysis) -> Proposed {
  claim every entry in result.entries { spells_final_words(entry, found.session.final_words) }

  index = Index(found)
  speakers = Speakers(found, index.line_breaks)
  for_speakers = speakers.outlines(found)
  meanings = Meanings(found, index.line_breaks, left_out: for_speakers)
  var entries = Set<NewEntry>(), marks_done = Set<(Outline, Text)>()
  for size in 1..max_rows + 1 {
    invariant every entry in entries { spells_final_words(entry, found.session.final_words) }

    for end in size..found.unerased.rows.size + 1 {
      invariant every entry in entries { spells_final_words(entry, found.session.final_words) }

      rows = Span(end - size, end)
      if not found.unerased.has_correction(rows) { continue }

      // A speaker's entry takes the place of all others for the same rows.
      if speakers.first_in(rows) is some(speaker) {
        label = speaker.words.of(found.session.final_words)
        entries.add(index.entry(speaker, labels.definition_for(label)))
        continue
      }

      excerpts = index.line_breaks.divide(found.unerased.excerpt(rows))
      if size > 1 and excerpts.size > 1 { continue }  // Fewer rows have given each part.
      for part in excerpts {
        invariant every entry in entries { spells_final_words(entry, found.session.final_words) }

        excerpt = meanings.fit(part, found) else continue
        if wrong_speakers.takes_in_speech(rows, excerpt.words, found) { continue }
        for definition in index.definitions_for(excerpt, meanings, edit marks_done) {
          invariant every entry in entries { spells_final_words(entry, found.session.final_words) }

          entries.add(index.entry(excerpt, definition))
        }
      }
    }
  }

  Proposed { entries: entries.keys(), speakers: for_speakers, meanings }
}
