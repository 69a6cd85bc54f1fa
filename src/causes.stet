// Why some chords didn't write the words that the proofreader wanted.
import ./chords { Chord, Outline }
import ./dictionary { Dictionary }
import ./draft
import ./session { Session }
import ./span { Span }
import ./translation { Translation }
import ./words { Word }

// The searches grow quickly with the number of chords, and no real word needs more than these.
const max_divided_chords = 8
const max_slipped_chords = 24

pub table Cause | label: Str {
  hidden_entry  | "hidden entry"
  slip          | "finger slip"
  missing_entry | "missing entry"
  division      | "wrong division"
  wrong_word    | "wrong word"
  capitals      | "capitals"
  dropped       | "dropped"
  extra         | "extra"
}

// `intended` lists the entries that would have written the final words, if they're known.
// `file_name` is that of the dictionary with the hidden entry.
pub data Finding { cause: Cause, intended: List<Outline> = [], file_name: Text? = none }

// What some chords write if they're taken another way.
pub data Reading { finding: Finding, lower_words: List<Text> }

fn reading(
  cause: Cause,
  take translations: List<Translation>,
  written: [Chord],
  session: Session,
  dictionary: Dictionary,
) -> Reading? {
  proved require translation.cover(translations, written.size)

  if translation.has_undefined(translations) { return none }
  other = draft.from_translations(translations, written, dictionary, session.setup)
  if other.words.is_empty() { return none }

  intended = other.translations.map(part => copy part.chords.of(written))
  Reading {
    finding: Finding { cause, intended },
    lower_words: other.words.map(word => words.lower(word.text)),
  }
}

// Translates each part of the chords on its own. Bit n of `cuts` ends a part after chord n.
fn divide(written: [Chord], cuts: Int, dictionary: Dictionary) -> List<Translation>? {
  claim if result is some(found) { translation.cover(found, written.size) }

  var parts = List<Translation>(), start = 0
  for at in 0..written.size {
    invariant translation.cover(parts, start) and start <= at and (at < written.size or start == at)

    if at + 1 < written.size and ((cuts >> at) & 1) == 0 { continue }
    part = Span(start, at + 1)
    source = try translation.whole_source(part.of(written), dictionary)
    parts.push(Translation { chords: part, source })
    start = at + 1
  }

  parts
}

// Returns each way to divide these chords among the dictionary's entries.
pub fn divisions(written: [Chord], session: Session, dictionary: Dictionary) -> List<Reading> {
  var readings = List<Reading>()
  if not (2 <= written.size <= max_divided_chords) { return readings }
  for cuts in 0..1 << (written.size - 1) {
    parts = divide(written, cuts, dictionary) else continue
    readings.push(reading(:division, parts, written, session, dictionary) else continue)
  }

  readings
}

// Any extra word near such a chord could be explained away as a slip for it.
fn is_silent(chord: Chord, dictionary: Dictionary) -> Bool {
  entry = dictionary.get([chord]) else return false
  not entry.actions.any(action => action is :write(piece) and not piece.text.is_blank())
}

// Returns what these chords write if the one at `at` was up to two keys off, or was the first half
// of a chord that came apart. The likeliest slips come first.
pub fn slips(
  written: [Chord],
  at: Size,
  session: Session,
  dictionary: Dictionary,
) -> List<Reading> {
  require at < written.size

  if written.size > max_slipped_chords { return [] }
  var repairs = written[at].neighbors()
    .filter(
      chord => translation.may_translate(chord, dictionary) and not is_silent(chord, dictionary)
    )
    .map(chord => written[..at] + [chord] + written[at + 1..])
  if written.get(at + 1) is some(next) and written[at].merged_with(next) is some(whole) {
    repairs.push(written[..at] + [whole] + written[at + 2..])
  }

  repairs.filter_map(repaired => {
    reading(:slip, translation.translate(repaired, dictionary), repaired, session, dictionary)
  })
}

// Returns how many of the final words spell these letters, counting from the first.
pub fn same_letters(letters: Str, lower_words: [Text]) -> Size? {
  var rest = letters
  for at, word in lower_words {
    rest = try rest.strip_prefix(words.without_hyphens(word))
    if rest.is_empty() { return at + 1 }
  }

  none
}

// Names the cause of a correction that no slip or division explains.
pub fn unexplained(parts: [Translation], corrected: [Word], vocabulary: Set<Text>) -> Cause {
  if parts.is_empty() { return :dropped }
  if corrected.is_empty() { return :extra }

  is_writable = corrected.all(word => {
    vocabulary.has(word.text)
      or vocabulary.has(words.lower(word.text))
      or word.text.bytes.all(byte => byte.is_digit())
  })

  if translation.has_undefined(parts) or not is_writable { :missing_entry } else { :wrong_word }
}
