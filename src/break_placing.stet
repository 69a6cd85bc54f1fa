// Guesses where a line break belongs among the final words, when the words around it were
// corrected. A position is the index of the final word that comes after the break.
import ./analysis { Analysis }
import ./session { Session }
import ./span { Span }

// What the proofreader changed around a break: how many old words went on each side of it, and the
// final words that came in their place.
data Change { old_before: Size, old_after: Size, words: Span }

// Words that are still at the start or the end of the row stay on their own side of the break.
fn Change.new(before: [Text], after: [Text], row_words: Span, session: Session) -> Change {
  wanted = row_words.of(session.lower_words)
  same_before = before.common_prefix(wanted).size
  same_after = after.common_suffix(wanted[same_before..]).size
  Change {
    old_before: before.size - same_before,
    old_after: after.size - same_after,
    words: Span(row_words.start + same_before, row_words.end - same_after),
  }
}

// The positions from `first` to `last`, both included.
data Choices { first: Size, last: Size }

// A word was more likely corrected than moved to another line. So each side whose words were
// changed keeps a final word, if there are enough for that.
fn Change.choices(self) -> Choices {
  (left, right) = (min(@old_before, 1), min(@old_after, 1))
  if left + right > @words.size() { return Choices { first: @words.start, last: @words.end } }
  Choices { first: @words.start + left, last: @words.end - right }
}

// Returns where the break goes if the final text's lines don't say.
fn Change.likeliest(self, choices: Choices) -> Size {
  match (@old_before, @old_after) {
    // Words that were only added start the new line.
    (0, 0) => @words.start
    // New words go on the side that lost its old ones. If the row has none, the words that were
    // dropped on the far side of the break may be those.
    (_, 0) => if @words.is_empty() { choices.last } else { @words.end }
    (0, _) => if @words.is_empty() { choices.first } else { @words.start }
    // The first line stays as long as it was, if that leaves a word for the second.
    else => min(@words.start + @old_before, max(@words.end - 1, @words.start))
  }
}

// Returns a row's final words, with any that have no chords on either side of it.
fn with_dropped_words(row: Size, found: Analysis) -> Span {
  rows = found.unerased.rows[..]
  previous = rows[..row].last_where(other => not other.written.is_empty())
  next = rows[row + 1..].first_where(other => not other.written.is_empty())
  Span(
    previous?.final_words.end else 0,
    next?.final_words.start else found.session.final_words.size,
  )
}

// Takes a line of the final text if there is one. Failing that, it takes a position that doesn't
// part a mark from the word that it touches, and then the nearest to the likeliest.
fn best_of(choices: Choices, likeliest: Size, is_inside_row: Bool, session: Session) -> Size {
  positions = List.filled_by(choices.last - choices.first + 1, at => Size(choices.first + at))
  positions.min_by(at => {
    // The text may be wrapped anywhere, so its line has to follow a mark to move an outer break.
    follows_mark = at > 0 and session.final_words[at - 1].is_mark()
    gap = session.gaps.get(at)
    is_line = gap is some(:line_break) and (is_inside_row or follows_mark or at == likeliest)
    (not is_line, gap is some(:nothing), (at - likeliest).abs())
  }) else panic("there's at least one position")
}

// Places a break that has these old words, in small letters, on its two sides in an unerased row.
pub fn position(before: [Text], after: [Text], row: Size, found: Analysis) -> Size {
  change = Change(before, after, found.unerased.rows[row].final_words, found.session)
  var choices = change.choices()

  // The table can't tell whether dropped words came before or after a break at a row's edge.
  if before.is_empty() { choices.first = with_dropped_words(row, found).start }
  if after.is_empty() { choices.last = with_dropped_words(row, found).end }

  is_inside_row = not before.is_empty() and not after.is_empty()
  best_of(choices, change.likeliest(choices), is_inside_row, found.session)
}
