// All that the program finds out about a session.
import ./alignment { Row }
import ./chords { Chord, Outline }
import ./comparison { Checkpoint, Comparison, WordCounts }
import ./concordance { Concordance }
import ./dictionary { Dictionary }
import ./session { Session }
import ./span
import ./unerased { Unerased }
import ./words

// One side may have twice the other's words, or else this many more.
const max_extra_words = 2000

// The chords and the final text can hardly be of the same session.
pub data Mismatch { counts: WordCounts }

pub type Analysis {
  pub readonly session: Session,
  pub readonly dictionary: Dictionary,
  pub readonly compared: Comparison,
  pub readonly rows: List<Row>,
  pub readonly unerased: Unerased,
  pub readonly concordance: Concordance,
  pub readonly cuts: List<Checkpoint>,  // The comparison's checkpoints that agree with the rows.
}
  claim identical(@compared, comparison.compare(@session, @dictionary))
  claim @compared.is_of(@session)
  claim alignment.cover(
    @rows, @session.pressed.size, @session.written.size, @compared.draft.words.size,
    @session.final_words.size,
  )
  claim every point: Checkpoint {
    @cuts.has(point) == (@compared.checkpoints.has(point) and any row in @rows { fits(point, row) })
  }
  claim comparison.is_in_order(@cuts)
  claim @compared.checkpoints.last() is some(end)
    and not (far_exceeds(end.draft_items, end.final_items)
      or far_exceeds(end.final_items, end.draft_items))

// Whether one count of words is too far above the other for both to be of the same session.
spec fn far_exceeds(count: Int, other: Int) -> Bool { count > 2 * other and count - other > 2000 }

// Whether the point is where this row starts or ends, or is inside it. In a drill, the shortest
// list of edits may set one try's chords beside another's words, and its points then fit no row.
fn fits(point: Checkpoint, row: Row) -> Bool {
  has_words = row.final_words.start <= point.final_words <= row.final_words.end
  if row.written.is_empty() { return point.chords == row.written.start and has_words }
  if point.chords == row.written.start { return point.final_words == row.final_words.start }
  if point.chords == row.written.end { return point.final_words == row.final_words.end }
  row.written.start < point.chords < row.written.end and has_words
}

spec fn are_in_order(rows: [Row]) -> Bool {
  every j, later in rows {
    every i in 0..j {
      rows[i].written.end <= later.written.start
        and rows[i].final_words.end <= later.final_words.start
    }
  }
}

fn fits_any(point: Checkpoint, rows: [Row]) -> Bool {
  proved require are_in_order(rows)
  claim result == any row in rows { fits(point, row) }

  at = rows.partition_point(row => {
    row.written.end < point.chords or row.final_words.end < point.final_words
  })

  rows.get(at) is some(row) and fits(point, row)
}

fn check_sizes(counts: WordCounts) {
  claim fails
    == (far_exceeds(counts.translation, counts.final_text)
      or far_exceeds(counts.final_text, counts.translation))

  fewer = min(counts.translation, counts.final_text)
  extra = max(counts.translation, counts.final_text) - fewer
  if extra > max(fewer, max_extra_words) { fail Mismatch { counts } }
}

pub fn Analysis.new(take pressed: List<Chord>, take personal: Dictionary, text: Str) -> Analysis {
  claim if succeeds {
    result.session.pressed == old pressed and result.session.final_words == words.split(text)
  }

  practice = Session(pressed, personal, text)
  check_sizes(comparison.word_counts(practice, personal))
  compared = comparison.compare(practice, personal)
  rows = alignment.align(practice, personal, compared)
  proof span.tiles_are_in_order(rows.map(row => row.written), 0, practice.written.size)
  proof span.tiles_are_in_order(rows.map(row => row.final_words), 0, practice.final_words.size)
  cuts = compared.checkpoints.filter(point => fits_any(point, rows))
  (unerased, concordance) = (Unerased(rows), Concordance(practice.written))
  Analysis { session: practice, dictionary: personal, compared, rows, unerased, concordance, cuts }
}

// Returns the entries that the session uses whose commands the translation had to leave out.
pub fn Analysis.unsupported_outlines(self) -> List<Outline> {
  used = Set.of(@compared.draft.translations.flat_map(part => part.outlines(@session.written)))
  used.keys().filter(outline => {
    @dictionary.get(outline) is some(entry) and entry.actions.has(:unsupported)
  })
}
