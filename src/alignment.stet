// Sets every chord that was pressed beside the final words, and classifies each correction.
import ./causes { Finding }
import ./chords { Chord }
import ./comparison { Comparison }
import ./dictionary { Dictionary }
import ./pairing { Pair }
import ./session { Session }
import ./span { Span }
import ./words { Word }

pub type Verdict = right | erased | corrected(Finding)

pub data Row {
  pressed: Span,  // It includes any chords that were erased between the row's first and last.
  written: Span,
  draft_words: Span,
  final_words: Span,
  verdict: Verdict,
}

// Whether each row starts where the one before it ends, from the first chord and word to the last.
fn covers(rows: [Row], pressed: [Chord], final_words: [Word]) -> Bool {
  claim if result { rows.flat_map(row => row.pressed.of(pressed)) == pressed }
  claim if result {
    rows.flat_map(row => row.final_words.of(final_words)) == final_words
  }

  var chord_end: Size = 0, word_end: Size = 0
  for at, row in rows {
    invariant rows[..at].flat_map(done => done.pressed.of(pressed)) == pressed[..chord_end]
    invariant rows[..at].flat_map(done => done.final_words.of(final_words))
      == final_words[..word_end]

    if row.pressed.start != chord_end or row.final_words.start != word_end { return false }
    chord_end = row.pressed.end
    word_end = row.final_words.end
    if chord_end > pressed.size or word_end > final_words.size { return false }
  }

  chord_end == pressed.size and word_end == final_words.size
}

// Whether the items are the same run, `times` times over.
fn repeats<T: Equal>(items: [T], times: Size) -> Bool {
  period = items.size / times
  items.size % times == 0 and items[period..] == items[..items.size - period]
}

// Divides an unexplained run evenly if it's a drill of one phrase, or has a word for each unit.
fn divide_evenly(pair: Pair, session: Session, compared: Comparison) -> List<Pair> {
  (unit_count, word_count) = (pair.units.size(), pair.words.size())
  if unit_count == 0 or word_count == 0 { return [pair] }

  written = compared.draft.joined(pair.units).chords.of(session.written)
  corrected = pair.words.of(session.lower_words)
  for count in reverse 2..min(unit_count, word_count) + 1 {
    is_drill = unit_count % count == 0 and repeats(written, count) and repeats(corrected, count)
    if is_drill or unit_count == word_count {
      return List.filled_by(count, at => {
        Pair { ..pair, units: pair.units.part(at, count), words: pair.words.part(at, count) }
      })
    }
  }

  [pair]
}

// Divides an unexplained run into separate corrections. Punctuation that the proofreader added at
// either end is one of its own, so that it isn't taken for part of a word.
fn divide(pair: Pair, session: Session, compared: Comparison) -> List<Pair> {
  corrected = pair.words.of(session.final_words)
  if pair.units.is_empty() { return [pair] }

  // An undefined chord for each word may well have been meant for the punctuation too.
  parts = compared.draft.translations_in(compared.draft.joined(pair.units).chords)
  if parts.size == corrected.size and parts.all(part => part.source is :undefined) {
    return divide_evenly(pair, session, compared)
  }

  first = corrected.find_where(word => not word.is_punctuation()) else return [pair]
  last = corrected.find_last_where(word => not word.is_punctuation()) else first
  inner = Span(pair.words.start + first, pair.words.start + last + 1)
  before = Pair {
    ..pair,
    units: span.at(pair.units.start),
    words: Span(pair.words.start, inner.start),
  }

  after = Pair { ..pair, units: span.at(pair.units.end), words: Span(inner.end, pair.words.end) }
  divided = [before] + divide_evenly(Pair { ..pair, words: inner }, session, compared) + [after]
  divided.filter(part => not (part.units.is_empty() and part.words.is_empty()))
}

// Returns a row with nothing in it, where these rows end.
fn empty_row_after(rows: [Row]) -> Row {
  last = rows.last() else {
    start = span.at(0)
    return Row {
      pressed: start,
      written: start,
      draft_words: start,
      final_words: start,
      verdict: :erased,
    }
  }

  Row {
    pressed: span.at(last.pressed.end),
    written: span.at(last.written.end),
    draft_words: span.at(last.draft_words.end),
    final_words: span.at(last.final_words.end),
    verdict: :erased,
  }
}

// Adds a row for any chords that were erased between the last row and this position.
fn add_erased(edit rows: List<Row>, end: Size) {
  row = empty_row_after(rows)
  if row.pressed.start < end {
    rows.push(Row { ..row, pressed: Span(row.pressed.start, end) })
  }
}

fn add_pair(
  edit rows: List<Row>,
  pair: Pair,
  session: Session,
  compared: Comparison,
  vocabulary: Set<Text>,
) {
  var row = Row { ..empty_row_after(rows), final_words: pair.words }
  if not pair.units.is_empty() {
    whole = compared.draft.joined(pair.units)
    row.written = whole.chords
    row.draft_words = whole.words
    row.pressed = session.pressed_span(whole.chords)
    add_erased(edit rows, row.pressed.start)
  }

  row.verdict = match pair.fit {
    :right => :right
    :explained(finding) => :corrected(finding)
    :unexplained => {
      parts = compared.draft.translations_in(row.written)
      cause = causes.unexplained(parts, pair.words.of(session.final_words), vocabulary)
      :corrected(Finding { cause })
    }
  }

  rows.push(row)
}

pub fn align(session: Session, dictionary: Dictionary, compared: Comparison) -> List<Row> {
  proved require compared.is_of(session)

  // Every chord and every final word appears once, in order.
  claim result.flat_map(row => row.pressed.of(session.pressed)) == session.pressed
  claim result.flat_map(row => row.final_words.of(session.final_words)) == session.final_words

  vocabulary = dictionary.vocabulary()
  var rows = List<Row>()
  for pair in pairing.pair_up(session, dictionary, compared) {
    parts: List<Pair> = if pair.fit is :unexplained {
      divide(pair, session, compared)
    } else {
      [pair]
    }

    for part in parts { add_pair(edit rows, part, session, compared, vocabulary) }
  }

  add_erased(edit rows, session.pressed.size)
  if not covers(rows, session.pressed, session.final_words) {
    panic("the alignment lost or repeated a chord or a word")
  }

  rows
}
