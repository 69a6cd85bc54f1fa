// Guesses which words and marks an undefined chord stands for, from all of its uses. An entry for
// fewer of them would fix as many places, so a trial can't tell.
import unicode
import ./analysis { Analysis }
import ./briefs
import ./chords { Chord, Outline }
import ./excerpt { Excerpt }
import ./labels
import ./line_breaks { LineBreaks }
import ./span { Span }
import ./translation
import ./words { Word }

// Where corrections touch, an unexplained chord's words may have been dealt to its neighbors.
const max_rows_off = 2

// Returns the use with this phrase for its words, if they're in its rows or near them. Of
// several, it takes the ones that are nearest to where the chords stand in their rows.
fn find_phrase(phrase: [Text], chords: Span, found: Analysis) -> Excerpt? {
  (rows, own_rows) = (found.unerased.rows[..], found.unerased.rows_of_chords(chords))
  var first = own_rows.start, last = own_rows.end - 1
  is_first = rows[first].written.start == chords.start
  likeliest = if is_first {
    rows[first].final_words.start
  } else {
    rows[last].final_words.end - phrase.size
  }

  if rows[first].is_unexplained() {
    for _ in 0..max_rows_off {
      if rows.get(first - 1)?.verdict is some(:corrected(_)) { first -= 1 }
      if rows.get(last + 1)?.verdict is some(:corrected(_)) { last += 1 }
    }
  }

  var starts = List<Size>()
  for start in rows[first].final_words.start..rows[last].final_words.end + 1 - phrase.size {
    if found.session.lower_words[start..].starts_with(phrase) { starts.push(start) }
  }

  start = try starts.min_by(at => (at - likeliest).abs())
  Excerpt { chords, words: Span(start, start + phrase.size) }
}

// Returns the uses that have the longest phrase that most of them do. The phrases to try are those
// of `alone`, which has the uses that are a row of their own.
fn usual_excerpts(alone: [Excerpt], uses: [Span], found: Analysis) -> List<Excerpt> {
  phrases = Set.of(alone.map(excerpt => copy excerpt.words.of(found.session.lower_words))).keys()
  for phrase in phrases.sorted_by(phrase => -phrase.size) {
    excerpts = uses.filter_map(chords => find_phrase(phrase, chords, found))
    if briefs.is_usual(excerpts.size, uses.size) { return excerpts }
  }

  []
}

type Side = before | after

// Who wrote the mark that's on one side of a use.
type Source = nobody | perhaps_nobody | another_chord

fn source_of(side: Side, excerpt: Excerpt, found: Analysis) -> Source {
  draft = found.compared.draft
  edge = if side is :before { excerpt.chords.start } else { excerpt.chords.end }
  drafted = draft.units_in(Span(0, edge)).last()?.words.end else 0
  (mark, written) = if side is :before {
    (excerpt.words.start - 1, drafted - 1)
  } else {
    (excerpt.words.end, drafted)
  }

  row = found.unerased.rows[found.unerased.row_of_word(mark)]
  if row.verdict is :right
      or draft.words.get(written)?.text == found.session.final_words[mark].text {
    return :another_chord
  }

  is_own = row.written.start < excerpt.chords.end and excerpt.chords.start < row.written.end
  if row.written.is_empty() or is_own { :nobody } else { :perhaps_nobody }
}

// Whether no chord wrote this mark in any place. If the table always sets another chord beside it,
// it was meant for that one.
fn is_unwritten(side: Side, excerpts: [Excerpt], found: Analysis) -> Bool {
  sources = excerpts.map(excerpt => source_of(side, excerpt, found))
  sources.has(:nobody) and not sources.has(:another_chord)
}

// "Q." and "A." are left to the speakers.
fn has_stop(phrase: Span, final_words: [Word]) -> Bool {
  final_words.get(phrase.end) == Word { text: ".", is_attached: true }
    and not labels.is_lettered(final_words[phrase.start..phrase.end + 1])
}

fn has_brackets(phrase: Span, final_words: [Word]) -> Bool {
  [before, after] = [phrase.start - 1, phrase.end].map(at => {
    final_words.get(at)?.text.char_list().first().map(c => unicode.category(c))
  }) else panic("a phrase has two sides")

  before is some(:open_punctuation) and after is some(:close_punctuation)
}

// Takes in each full stop, and each pair of brackets, that all of the places have.
fn with_marks(take excerpts: List<Excerpt>, found: Analysis) -> List<Excerpt> {
  final_words = found.session.final_words[..]
  loop {
    is_stop = excerpts.all(excerpt => has_stop(excerpt.words, final_words))
    is_enclosed = excerpts.all(excerpt => has_brackets(excerpt.words, final_words))
      and is_unwritten(:before, excerpts, found)
    if not (is_stop or is_enclosed) or not is_unwritten(:after, excerpts, found) { return excerpts }

    for edit excerpt in excerpts {
      excerpt.words =
        Span(excerpt.words.start - if is_enclosed { 1 } else { 0 }, excerpt.words.end + 1)
    }
  }
}

// Returns the uses that an outline's entry has to be made from, each with all that it stands for.
// Returns none if its uses show no more than the table does.
fn guess_meaning(alone: [Excerpt], uses: [Span], found: Analysis) -> List<Excerpt>? {
  usual = usual_excerpts(alone, uses, found)
  is_brief = usual.first() is some(first)
    and first.chords.size() == 1
    and first.words.size() > 1
    and not labels.is_lettered(first.words.of(found.session.final_words))

  by_chords = Map.of(alone + usual, excerpt => (excerpt.chords, excerpt))
  excerpts = uses.filter_map(chords => copy try by_chords.get(chords))
  marked = if excerpts.size == uses.size { with_marks(excerpts, found) } else { excerpts }
  if not is_brief {
    return if marked == excerpts { none } else { marked }
  }

  usual_chords = Set.of(usual.map(excerpt => excerpt.chords))
  marked.filter(excerpt => usual_chords.has(excerpt.chords))
}

fn is_undefined(chords: Span, found: Analysis) -> Bool {
  translation.has_undefined(found.compared.draft.translations_in(chords))
}

// Returns each row that has an undefined chord and a word, unless a new-line chord divides it.
fn undefined_rows(found: Analysis, line_breaks: LineBreaks) -> List<Excerpt> {
  var excerpts = List<Excerpt>()
  for at in 0..found.unerased.rows.size {
    [only] = line_breaks.divide(found.unerased.excerpt(Span(at, at + 1))) else continue
    if not is_undefined(only.chords, found) { continue }
    if only.words.of(found.session.final_words).any(word => not word.is_mark()) {
      excerpts.push(only)
    }
  }

  excerpts
}

// The undefined outlines that stand for a phrase, or for a stop or brackets too, and their uses.
pub type Meanings {
  by_outline: Map<Outline, List<Excerpt>> = Map(),
  by_word: Map<Int, Excerpt> = Map(),  // The same uses, by each of their final words.
}

pub fn Meanings.new(found: Analysis, line_breaks: LineBreaks, left_out: Set<Outline>) -> Meanings {
  var meanings = Meanings {}
  by_outline = undefined_rows(found, line_breaks)
    .group_by(excerpt => copy excerpt.chords.of(found.session.written))
  for outline, alone in by_outline {
    if left_out.has(outline) { continue }
    uses = found.concordance.uses(outline).filter(chords => is_undefined(chords, found))
    meanings.add(outline, guess_meaning(alone, uses, found) else continue)
  }

  meanings
}

fn Meanings.add(edit self, outline: [Chord], take uses: List<Excerpt>) {
  for use in uses {
    for at in use.words.start..use.words.end { @by_word[at] = use }
  }

  @by_outline[outline] = uses
}

pub fn Meanings.has(self, outline: [Chord]) -> Bool { @by_outline.has(outline) }

// Returns what to make an entry from in place of this excerpt, if anything. An outline with a
// meaning gets all of its words. Other chords get none of them, unless they take in that whole use.
pub fn Meanings.fit(self, excerpt: Excerpt, found: Analysis) -> Excerpt? {
  if @by_outline.get(excerpt.chords.of(found.session.written)) is some(uses) {
    return copy try uses.first_where(use => use.chords == excerpt.chords)
  }

  for at in excerpt.words.start..excerpt.words.end {
    use = @by_word.get(at) else continue
    if not excerpt.holds(use) { return none }
  }

  excerpt
}
