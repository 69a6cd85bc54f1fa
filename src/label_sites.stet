// Finds the chords that were meant for a label. Its words are seldom one row of the table:
// undefined chords are dealt out among them, and its full stops match others by chance.
import ./analysis { Analysis }
import ./span { Span }
import ./wrong_speakers

// Where the table has a label.
pub type Site {
  pub readonly label: Span,  // Its final words.
  pub readonly rows: Span,   // The unerased rows that may have its chords.
  wrong_speaker: Span?,      // The chords among those that wrote another label.
}

// A run of undefined chords may have been dealt out, one to each word and punctuation mark. This
// says whether this row and the one before it could come from one such run.
fn continues_run(row: Size, found: Analysis) -> Bool {
  row > 0 and found.unerased.rows[row - 1..row + 1].all(side => side.has_cause(:missing_entry))
}

// The label's first chords may have been dealt to marks that the proofreader added before it, such
// as the dash of "sat -- JONES:".
fn first_row(label: Span, found: Analysis) -> Size {
  var first = found.unerased.row_of_word(label.start)
  while continues_run(first, found) {
    before = found.unerased.rows[first - 1].final_words.of(found.session.final_words)
    if not before.all(word => word.is_punctuation()) { break }
    first -= 1
  }

  first
}

// If the full stop of "DR." was matched with the one that ends the speech before, the label's own
// chords are left over after it.
fn last_row(label: Span, found: Analysis) -> Size {
  (rows, last) = (found.unerased.rows[..], found.unerased.row_of_word(label.end - 1))
  has_left_over = rows[last].verdict is :right and rows.get(last + 1)?.has_cause(:extra) == true
  if has_left_over { last + 1 } else { last }
}

pub fn Site.new(label: Span, found: Analysis) -> Site {
  own_rows = Span(first_row(label, found), last_row(label, found) + 1)
  rows = wrong_speakers.with_left_over(own_rows, found)
  Site { label, rows, wrong_speaker: wrong_speakers.find(rows, found) }
}

// Returns every chord in its rows.
pub fn Site.chords(self, found: Analysis) -> Span { found.unerased.excerpt(@rows).chords }

// How many words, other than marks, share the label's chords on each side of it.
data Neighbors { before: Size, after: Size }

// Returns none if the rows have no chords.
fn Site.neighbors(self, found: Analysis) -> Neighbors? {
  final_words = found.session.final_words[..]
  with_chords = @rows.of(found.unerased.rows).filter(row => not row.written.is_empty())
  start = min((try with_chords.first()).final_words.start, @label.start)
  end = max((try with_chords.last()).final_words.end, @label.end)
  Neighbors {
    before: final_words[start..@label.start].count(word => not word.is_punctuation()),
    after: final_words[@label.end..end].count(word => not word.is_punctuation()),
  }
}

// A wrong speaker ends the label. The chords before it are the label's too, as one for "MR." is,
// unless there's another word that they could be for.
fn chords_up_to(wrong_speaker: Span, chords: Span, neighbors: Neighbors) -> Span {
  if neighbors.before > 0 { wrong_speaker } else { Span(chords.start, wrong_speaker.end) }
}

// In "THE COURT: Lee", the label's chords are only known if each neighbor can have one unit, and
// just one is left for the label.
fn chords_between(neighbors: Neighbors, chords: Span, found: Analysis) -> Span? {
  if neighbors.before + neighbors.after == 0 { return chords }
  units = found.compared.draft.units_in(chords)
  if units.size != neighbors.before + 1 + neighbors.after { return none }
  units[neighbors.before].chords
}

// Leaves out any chords for a new line, or for the mark that ends the speech before.
fn from_first_word(chords: Span, found: Analysis) -> Span? {
  first = try found.compared.draft.translations_in(chords)
    .first_where(part => part.writes_word(found.session.written, found.dictionary))
  Span(first.chords.start, chords.end)
}

// Returns the chords that were meant for just the label, if they can be told from the others.
pub fn Site.own_chords(self, found: Analysis) -> Span? {
  neighbors = try @neighbors(found)
  chords = match @wrong_speaker {
    some(wrong_speaker) => chords_up_to(wrong_speaker, @chords(found), neighbors)
    none => try chords_between(neighbors, @chords(found), found)
  }

  from_first_word(chords, found)
}

// Whether the colon or full stop that ends the label has a chord of its own, which keeps it out of
// the speaker's entry.
pub fn Site.has_chord_for_mark(self, found: Analysis) -> Bool {
  mark = @label.end - 1
  at = found.unerased.row_of_word(mark)
  row = found.unerased.rows[at]
  drafted = row.draft_words.of(found.compared.draft.words)
  is_written = drafted.any(word => word.text == found.session.final_words[mark].text)
  match @wrong_speaker {
    // The colon of "MR. SMITH:" is the wrong speaker's own, so only a later chord's counts.
    some(chords) => is_written and chords.end <= row.written.start and row.verdict is :right
    none => is_written or @is_mark_mistyped(at, found)
  }
}

// Whether the mark's row has chords that are no part of the name's, as a slip for the colon has.
fn Site.is_mark_mistyped(self, mark_row: Size, found: Analysis) -> Bool {
  (name, row) = (Span(@label.start, @label.end - 1), found.unerased.rows[mark_row])
  row.final_words.start == name.end
    and not row.written.is_empty()
    and not continues_run(mark_row, found)
    and Site(name, found).own_chords(found) is not none
}
