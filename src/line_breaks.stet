// Where the line breaks that the chords wrote stand among the final words, so that a suggested
// entry can keep them there.
import ./alignment { Row }
import ./analysis { Analysis }
import ./break_markup { Contents, LineBreak }
import ./excerpt { Excerpt }
import ./markup
import ./session { Session }
import ./span { Span }
import ./translation { Translation }

data Placed {
  chords: Span,
  is_alone: Bool,  // Those chords write no word or mark.
  at: Size,        // How many final words come before it.
  markup: break_markup.Markup,
}

pub type LineBreaks { placed: List<Placed> }

fn contents_of(part: Translation, found: Analysis) -> Contents {
  outlines = part.outlines(found.session.written)
  if outlines.is_empty() {
    return break_markup.read(found.session.written[part.chords.start].text())
  }

  var definition = ""
  for outline in outlines {
    entry =
      found.dictionary.get(outline) else panic("a translation's entries are in its dictionary")
    markup.append(edit definition, entry.definition)
  }

  break_markup.read(definition)
}

// Returns how many final words come before a break that has these old words on its two sides.
// `reach` is the row's final words, with any that were dropped beside them.
fn position(before: [Text], after: [Text], row: Row, reach: Span, session: Session) -> Size {
  wanted = row.final_words.of(session.lower_words)
  same_before = before.common_prefix(wanted).size
  same_after = after.common_suffix(wanted[same_before..]).size
  (start, end) = (row.final_words.start + same_before, row.final_words.end - same_after)

  // Old words that were changed keep a final word on their side, if there are enough.
  (left, right) = (min(before.size - same_before, 1), min(after.size - same_after, 1))
  has_room = left + right <= end - start
  (low, high) = if has_room { (start + left, end - right) } else { (start, end) }
  first = if before.is_empty() { reach.start } else { low }
  last = if after.is_empty() { reach.end } else { high }
  likeliest = if not has_room {
    if left > right { last } else { first }
  } else {
    if left > right { high } else { min(row.final_words.start + before.size, high) }
  }

  is_inside = not before.is_empty() and not after.is_empty()
  best = List.filled_by(last - first + 1, offset => Size(first + offset)).min_by(at => {
    // The text may be wrapped anywhere, so its line has to follow a mark to move an outer break.
    follows_mark = at > 0 and session.final_words[at - 1].is_mark()
    is_line =
      session.gaps.get(at) is some(:line_break) and (is_inside or follows_mark or at == likeliest)
    (not is_line, session.gaps.get(at) is some(:nothing), (at - likeliest).abs())
  })

  best else panic("there's at least one position")
}

fn placed_in(at: Size, found: Analysis) -> List<Placed> {
  (rows, final_words) = (found.unerased.rows[..], found.session.final_words[..])
  row = rows[at]
  reach = Span(
    rows[..at].last_where(other => not other.written.is_empty())?.final_words.end else 0,
    rows[at + 1..].first_where(other => not other.written.is_empty())?.final_words.start
      else final_words.size,
  )

  parts = found.compared.draft.translations_in(row.written)
  contents = parts.map(part => contents_of(part, found))
  old_words = contents.flat_map(one => one.lower_words)
  var placed = List<Placed>(), count = 0
  for index, one in contents {
    for line_break in one.line_breaks {
      cut = count + line_break.at
      word = position(old_words[..cut], old_words[cut..], row, reach, found.session)
      placed.push(Placed {
        chords: parts[index].chords,
        is_alone: one.lower_words.is_empty(),
        at: word,
        markup: line_break.before(final_words.get(word)),
      })
    }

    count += one.lower_words.size
  }

  placed
}

pub fn LineBreaks.new(found: Analysis) -> LineBreaks {
  starts = Set.of(found.compared.draft.line_breaks.map(chords => chords.start))
  var placed = List<Placed>()
  for at, row in found.unerased.rows {
    parts = found.compared.draft.translations_in(row.written)
    if not parts.any(part => starts.has(part.chords.start)) { continue }
    for one in placed_in(at, found) {
      placed.push(Placed { ..one, at: max(one.at, placed.last()?.at else 0) })
    }
  }

  LineBreaks { placed }
}

// Returns the positions in `placed` of the breaks that these chords wrote.
fn LineBreaks.written_by(self, chords: Span) -> Span {
  Span(
    @placed.partition_point(one => one.chords.start < chords.start),
    @placed.partition_point(one => one.chords.start < chords.end),
  )
}

// Leaves out the words that are beyond a break which other chords wrote.
fn LineBreaks.trimmed(self, chords: Span, phrase: Span) -> Excerpt? {
  own = @written_by(chords)
  start = max(phrase.start, @placed.get(own.start - 1)?.at else 0)
  end = min(phrase.end, @placed.get(own.end)?.at else phrase.end)
  if chords.is_empty() or start >= end { none } else { Excerpt { chords, words: Span(start, end) } }
}

// Returns the parts of an excerpt that could each be an entry. A chord that only starts a line is
// in none of them.
pub fn LineBreaks.divide(self, whole: Excerpt) -> List<Excerpt> {
  var runs = List<Span>(), start = whole.chords.start
  for one in @written_by(whole.chords).of(@placed) {
    if not one.is_alone or one.chords.start < start { continue }
    runs.push(Span(start, one.chords.start))
    start = one.chords.end
  }

  runs.push(Span(start, whole.chords.end))
  runs.filter_map(chords => @trimmed(chords, whole.words))
}

// Returns the breaks that an entry for this excerpt has to write, and where among its words.
pub fn LineBreaks.within(self, part: Excerpt) -> List<break_markup.Insertion> {
  @written_by(part.chords).of(@placed).map(one => {
    at = one.at.clamp(part.words.start, part.words.end) - part.words.start
    break_markup.Insertion { at, markup: one.markup }
  })
}
