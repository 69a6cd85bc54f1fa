// The rows of the alignment that weren't erased, which is all that an entry can be made from. Rows
// that only had erased chords between them are neighbors here.
import ./alignment { Row }
import ./excerpt { Excerpt }
import ./span { Span }

// Its methods take and return positions in its own `rows`.
pub type Unerased {
  pub readonly rows: List<Row>,
  chord_rows: List<Size>,  // For each written chord. It's asked too often for a search.
}

pub fn Unerased.new(all_rows: [Row]) -> Unerased {
  rows = all_rows.filter(row => row.verdict is not :erased)
  var chord_rows = List<Size>()
  for at, row in rows { chord_rows.grow_by(row.written.size(), at) }
  Unerased { rows, chord_rows }
}

pub fn Unerased.row_of_word(self, final_word: Size) -> Size {
  @rows.partition_point(row => row.final_words.end <= final_word)
}

// Returns the rows from the first of these written chords to the last.
pub fn Unerased.rows_of_chords(self, chords: Span) -> Span {
  require not chords.is_empty()

  Span(@chord_rows[chords.start], @chord_rows[chords.end - 1] + 1)
}

// Returns all of the chords and final words in these rows.
pub fn Unerased.excerpt(self, rows: Span) -> Excerpt {
  require not rows.is_empty()

  (first, last) = (@rows[rows.start], @rows[rows.end - 1])
  Excerpt {
    chords: Span(first.written.start, last.written.end),
    words: Span(first.final_words.start, last.final_words.end),
  }
}

pub fn Unerased.has_correction(self, rows: Span) -> Bool {
  rows.of(@rows).any(row => row.verdict is :corrected(_))
}
