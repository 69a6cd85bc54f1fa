// Finds the places where some chords stand for a mark, and which neighbors it touches there.
import ./analysis { Analysis }
import ./chords { Chord }
import ./markup { Joins }
import ./span { Span }
import ./words { Word }

// Where a mark is in the final text. It isn't sure if the chords could as well be for another.
data FoundMark { at: Size, is_sure: Bool }

// Within a run of unexplained rows, the table only guesses which chords go with which words. This
// looks for the one mark that the chords could write with no more words added or removed, and
// otherwise takes the table's guess.
fn find_in_run(mark: Str, chords: Span, run: Span, guess: Size?, found: Analysis) -> FoundMark? {
  excerpt = found.unerased.excerpt(run)
  Span { start, end } = excerpt.words
  units = found.compared.draft.units_in(excerpt.chords)
  units_before = units.count(unit => unit.chords.end <= chords.start)
  units_after = units.count(unit => unit.chords.start >= chords.end)

  marks = List
    .filled_by(end - start, offset => Size(start + offset))
    .filter(at => found.session.final_words[at].text == mark)
  fitting = marks.filter(at => {
    (at - start - units_before).sign() * (end - at - 1 - units_after).sign() >= 0
  })

  at = if fitting is [only] { only } else { try guess }
  is_at_edge = (units_before == 0 and at == start) or (units_after == 0 and at == end - 1)
  FoundMark {
    at,
    is_sure: marks.size == 1 or units.size == end - start or (is_at_edge and fitting.size == 1),
  }
}

// Returns none unless these chords stand for the mark.
fn find_mark(mark: Str, chords: Span, found: Analysis) -> FoundMark? {
  parts = found.compared.draft.translations_in(chords)
  is_whole = parts.first()?.chords.start == chords.start and parts.last()?.chords.end == chords.end
  if not is_whole { return none }

  (rows, own_rows) = (found.unerased.rows[..], found.unerased.rows_of_chords(chords))
  beside = found.unerased.excerpt(own_rows).words
  is_beside = beside.of(found.session.final_words) is [only] and only.text == mark
  in_table: Size? = if is_beside { beside.start } else { none }
  if not own_rows.of(rows).any(row => row.is_unexplained()) {
    return FoundMark { at: try in_table, is_sure: true }
  }

  var start = own_rows.start, end = own_rows.end
  while start > 0 and rows[start - 1].is_unexplained() { start -= 1 }
  while end < rows.size and rows[end].is_unexplained() { end += 1 }
  find_in_run(mark, chords, Span(start, end), in_table, found)
}

// Only an entry that's one mark gets joins, and a dash gets none.
pub fn is_lone_mark(phrase: [Word]) -> Bool {
  phrase is [mark] and mark.is_mark() and not words.is_dash(mark.text)
}

// Returns the joins that the mark has in the places where these chords stand for it.
pub fn joins(mark: Str, outline: [Chord], found: Analysis) -> Joins {
  (final_words, gaps) = (found.session.final_words[..], found.session.gaps[..])
  var possible =
    found.concordance.uses(outline).filter_map(chords => find_mark(mark, chords, found))
  if possible.any(one => one.is_sure) { possible.retain(one => one.is_sure) }

  positions = possible.map(one => one.at)
  before_words =
    positions.filter(at => final_words.get(at + 1) is some(next) and not next.is_mark())
  Joins {
    before: not positions.is_empty() and positions.all(at => gaps[at] is :nothing),
    after: not before_words.is_empty() and before_words.all(at => gaps[at + 1] is :nothing),
  }
}
