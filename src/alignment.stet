// Sets every chord that was pressed beside the final words, and classifies each correction.
must only panic explicitly

part proofs/alignment

import ./briefs
import ./causes { Finding }
import ./comparison { Comparison }
import ./dictionary { Dictionary }
import ./draft { Draft }
import ./pairing { Pair }
import ./session { Session }
import ./span { Span }
import ./words { Word }

pub type Verdict = right | erased | corrected(Finding)

pub data Row {
  pressed: Span,  // It includes any chords that were erased between the row's first and last.
  written: Span,
  draft_words: Span,
  final_words: Span,
  verdict: Verdict,
}

pub fn Row.has_cause(self, cause: causes.Cause) -> Bool {
  @verdict is :corrected(finding) and finding.cause == cause
}

pub fn Row.is_unexplained(self) -> Bool {
  @verdict is :corrected(finding)
    and finding.cause is :missing_entry | :wrong_word | :dropped | :extra
}

// Whether each row starts where the one before it ends, in all four columns, up to these positions.
pub spec fn cover(
  rows: [Row],
  pressed: Int,
  written: Int,
  draft_words: Int,
  final_words: Int,
) -> Bool {
  span.tile(rows.map(row => row.pressed), 0, pressed)
    and span.tile(rows.map(row => row.written), 0, written)
    and span.tile(rows.map(row => row.draft_words), 0, draft_words)
    and span.tile(rows.map(row => row.final_words), 0, final_words)
}

// Whether the chords that a row translates were pressed within it.
pub spec fn Row.holds_its_chords(self, session: Session) -> Bool {
  @written.end <= session.standing.size and every at in @written.start..@written.end {
    @pressed.start <= session.standing[at] < @pressed.end
  }
}

// Whether the items are the same run, `times` times over.
fn repeats<T: Equal>(items: [T], times: Size) -> Bool {
  require times > 0

  period = items.size / times
  items.size % times == 0 and items[period..] == items[..items.size - period]
}

// Divides an unexplained run evenly if it's a drill of one phrase, or has a word for each unit.
fn divide_evenly(pair: Pair, session: Session, compared: Comparison) -> List<Pair> {
  proved require is_within(pair, session, compared)
  claim pairing.cover(result, pair.units, pair.words)

  (unit_count, word_count) = (pair.units.size(), pair.words.size())
  if unit_count == 0 or word_count == 0 { return [pair] }

  written = compared.draft.joined(pair.units).chords.of(session.written)
  corrected = pair.words.of(session.lower_words)
  for count in reverse 2..min(unit_count, word_count) + 1 {
    is_drill = unit_count % count == 0 and repeats(written, count) and repeats(corrected, count)
    if is_drill or unit_count == word_count {
      return List.filled_by(count, at => {
        Pair { ..pair, units: pair.units.part(at, count), words: pair.words.part(at, count) }
      })
    }
  }

  [pair]
}

fn are_marks(some_words: [Word]) -> Bool {
  not some_words.is_empty() and some_words.all(word => word.is_punctuation())
}

// Returns the run without the marks that the proofreader added or changed at its ends, and without
// the chords for those that were changed. A mark that a word's own entry wrote stays with it.
fn without_outer_marks(pair: Pair, session: Session, compared: Comparison) -> Pair {
  proved require is_within(pair, session, compared)
  claim pair.units.start <= result.units.start and result.units.end <= pair.units.end
  claim pair.words.start <= result.words.start and result.words.end <= pair.words.end

  corrected = pair.words.of(session.final_words)
  first = corrected.find_where(word => not word.is_punctuation()) else return pair
  last = corrected.find_last_where(word => not word.is_punctuation()) else first
  (marks_before, marks_after) = (corrected[..first], corrected[last + 1..])

  drafted =
    pair.units.of(compared.draft.units).map(unit => copy unit.words.of(compared.draft.words))
  var start = 0, end = drafted.size
  while start < min(marks_before.size, end) and are_marks(drafted[start]) { start += 1 }
  while end > max(drafted.size - marks_after.size, start) and are_marks(drafted[end - 1]) {
    end -= 1
  }

  (opening, closing) = (drafted[start..end].first()?.first(), drafted[start..end].last()?.last())
  first_kept = marks_before.find_last_where(mark => opening?.text == mark.text) else first
  kept_after = marks_after.find_where(mark => closing?.text == mark.text).map(at => at + 1) else 0
  Pair {
    ..pair,
    units: Span(pair.units.start + start, pair.units.start + end),
    words: Span(pair.words.start + first_kept, pair.words.start + last + 1 + kept_after),
  }
}

// Divides an unexplained run into separate corrections. Punctuation that the proofreader added or
// changed at either end is one of its own, so that it isn't taken for part of a word.
fn divide(pair: Pair, session: Session, compared: Comparison) -> List<Pair> {
  proved require is_within(pair, session, compared)
  claim pairing.cover(result, pair.units, pair.words)

  corrected = pair.words.of(session.final_words)
  if pair.units.is_empty() { return [pair] }

  // An undefined chord for each word may well have been meant for the punctuation too.
  parts = compared.draft.translations_in(compared.draft.joined(pair.units).chords)
  if parts.size == corrected.size and parts.all(part => part.source is :undefined) {
    return divide_evenly(pair, session, compared)
  }

  inner = without_outer_marks(pair, session, compared)
  before = Pair {
    ..pair,
    units: Span(pair.units.start, inner.units.start),
    words: Span(pair.words.start, inner.words.start),
  }

  after = Pair {
    ..pair,
    units: Span(inner.units.end, pair.units.end),
    words: Span(inner.words.end, pair.words.end),
  }

  var divided = divide_evenly(inner, session, compared)
  if not (before.units.is_empty() and before.words.is_empty()) { divided.insert(0, before) }
  if not (after.units.is_empty() and after.words.is_empty()) { divided.push(after) }
  divided
}

// Returns a row with nothing in it, where these rows end.
fn empty_row_after(rows: [Row]) -> Row {
  last = rows.last() else {
    start = span.at(0)
    return Row {
      pressed: start,
      written: start,
      draft_words: start,
      final_words: start,
      verdict: :erased,
    }
  }

  Row {
    pressed: span.at(last.pressed.end),
    written: span.at(last.written.end),
    draft_words: span.at(last.draft_words.end),
    final_words: span.at(last.final_words.end),
    verdict: :erased,
  }
}

// Adds a row for any chords that were erased between the last row and this position.
fn add_erased(edit rows: List<Row>, end: Size) {
  row = empty_row_after(rows)
  if row.pressed.start < end {
    rows.push(Row { ..row, pressed: Span(row.pressed.start, end) })
  }
}

fn add_pair(
  edit rows: List<Row>,
  pair: Pair,
  session: Session,
  compared: Comparison,
  vocabulary: Set<Text>,
) {
  proved require is_within(pair, session, compared)
    and reach(rows, pair.units.start, pair.words.start, session, compared.draft)
  claim reach(rows, pair.units.end, pair.words.end, session, compared.draft)

  proof span.tiles_are_in_order(
    compared.draft.units.map(unit => unit.chords),
    0,
    session.written.size,
  )
  var row = Row { ..empty_row_after(rows), final_words: pair.words }
  if not pair.units.is_empty() {
    whole = compared.draft.joined(pair.units)
    row.written = whole.chords
    row.draft_words = whole.words
    row.pressed = session.pressed_span(whole.chords)
    add_erased(edit rows, row.pressed.start)
  }

  row.verdict = match pair.fit {
    :right => :right
    :explained(finding) => :corrected(finding)
    :unexplained => {
      parts = compared.draft.translations_in(row.written)
      cause = causes.unexplained(parts, pair.words.of(session.final_words), vocabulary)
      :corrected(Finding { cause })
    }
  }

  rows.push(row)
}

pub fn align(session: Session, dictionary: Dictionary, compared: Comparison) -> List<Row> {
  proved require compared.is_of(session)

  // Every chord and every final word appears once, in order.
  claim result.flat_map(row => row.pressed.of(session.pressed)) == session.pressed
  claim result.flat_map(row => row.final_words.of(session.final_words)) == session.final_words
  claim cover(
    result, session.pressed.size, session.written.size, compared.draft.words.size,
    session.final_words.size,
  )
  claim every row in result { row.holds_its_chords(session) }

  vocabulary = dictionary.vocabulary()
  var rows = List<Row>()
  pairs = briefs.widen(pairing.pair_up(session, dictionary, compared), session, compared.draft)
  proof are_within(pairs, Span(0, compared.draft.units.size), Span(0, session.final_words.size))
  for at, pair in pairs {
    invariant reach_pair(rows, pairs, at, 0, 0, session, compared.draft)

    if pair.units.is_empty() and pair.words.is_empty() { continue }
    parts: List<Pair> = if pair.fit is :unexplained {
      divide(pair, session, compared)
    } else {
      [pair]
    }

    proof are_within(parts, pair.units, pair.words)
    for index, part in parts {
      invariant reach_pair(
        rows, parts, index, pair.units.start, pair.words.start, session, compared.draft,
      )

      add_pair(edit rows, part, session, compared, vocabulary)
    }
  }

  add_erased(edit rows, session.pressed.size)
  prove cover(
    rows, session.pressed.size, session.written.size, compared.draft.words.size,
    session.final_words.size,
  )
  proof hold_all(rows, session)
  rows
}
