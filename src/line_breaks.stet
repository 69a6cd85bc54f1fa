// Where the line breaks that the chords wrote stand among the final words, so that a suggested
// entry can keep them there.
import ./alignment { Row }
import ./analysis { Analysis }
import ./break_markup { Item, Markup }
import ./excerpt { Excerpt }
import ./markup
import ./session { Session }
import ./span { Span }
import ./translation { Translation }

pub data LineBreak {
  chords: Span,     // Those that wrote it.
  is_alone: Bool,   // They write no word or mark.
  next_word: Size,  // The final word that it comes before.
  markup: Markup,
}

// All that the session has, in order.
pub type LineBreaks { all: List<LineBreak> }

fn contents_of(part: Translation, found: Analysis) -> List<Item> {
  outlines = part.outlines(found.session.written)
  if outlines.is_empty() {
    return break_markup.read(found.session.written[part.chords.start].text())
  }

  var definition = ""
  for outline in outlines {
    entry =
      found.dictionary.get(outline) else panic("a translation's entries are in its dictionary")
    markup.append(edit definition, entry.definition)
  }

  break_markup.read(definition)
}

// Returns how many final words come before a break that has these old words on its two sides.
// `reach` is the row's final words, with any that were dropped beside them.
fn position(before: [Text], after: [Text], row: Row, reach: Span, session: Session) -> Size {
  wanted = row.final_words.of(session.lower_words)
  same_before = before.common_prefix(wanted).size
  same_after = after.common_suffix(wanted[same_before..]).size
  (start, end) = (row.final_words.start + same_before, row.final_words.end - same_after)

  // Old words that were changed keep a final word on their side, if there are enough.
  (left, right) = (min(before.size - same_before, 1), min(after.size - same_after, 1))
  has_room = left + right <= end - start
  (low, high) = if has_room { (start + left, end - right) } else { (start, end) }
  first = if before.is_empty() { reach.start } else { low }
  last = if after.is_empty() { reach.end } else { high }
  likeliest = if not has_room {
    if left > right { last } else { first }
  } else {
    if left > right { high } else { min(row.final_words.start + before.size, high) }
  }

  is_inside = not before.is_empty() and not after.is_empty()
  best = List.filled_by(last - first + 1, offset => Size(first + offset)).min_by(at => {
    // The text may be wrapped anywhere, so its line has to follow a mark to move an outer break.
    follows_mark = at > 0 and session.final_words[at - 1].is_mark()
    is_line =
      session.gaps.get(at) is some(:line_break) and (is_inside or follows_mark or at == likeliest)
    (not is_line, session.gaps.get(at) is some(:nothing), (at - likeliest).abs())
  })

  best else panic("there's at least one position")
}

fn breaks_in_row(at: Size, found: Analysis) -> List<LineBreak> {
  (rows, final_words) = (found.unerased.rows[..], found.session.final_words[..])
  row = rows[at]
  reach = Span(
    rows[..at].last_where(other => not other.written.is_empty())?.final_words.end else 0,
    rows[at + 1..].first_where(other => not other.written.is_empty())?.final_words.start
      else final_words.size,
  )

  parts = found.compared.draft.translations_in(row.written)
  contents = parts.map(part => contents_of(part, found))
  old_words = contents.flat_map(items => break_markup.words_in(items))
  var breaks = List<LineBreak>(), passed = 0
  for index, items in contents {
    for item in items {
      match item {
        :word(_) => passed += 1
        :line_break(old_markup) => {
          next_word = position(old_words[..passed], old_words[passed..], row, reach, found.session)
          breaks.push(LineBreak {
            chords: parts[index].chords,
            is_alone: not items.any(other => other is :word(_)),
            next_word,
            markup: break_markup.suited_to(old_markup, final_words.get(next_word)),
          })
        }
      }
    }
  }

  breaks
}

pub fn LineBreaks.new(found: Analysis) -> LineBreaks {
  starts = Set.of(found.compared.draft.line_breaks.map(chords => chords.start))
  var all = List<LineBreak>()
  for at, row in found.unerased.rows {
    parts = found.compared.draft.translations_in(row.written)
    if not parts.any(part => starts.has(part.chords.start)) { continue }
    for one in breaks_in_row(at, found) {
      // Rows may share the words that were dropped between them, but their breaks stay in order.
      all.push(LineBreak { ..one, next_word: max(one.next_word, all.last()?.next_word else 0) })
    }
  }

  LineBreaks { all }
}

// Returns the positions in `all` of the breaks that these chords wrote.
fn LineBreaks.range_for(self, chords: Span) -> Span {
  Span(
    @all.partition_point(one => one.chords.start < chords.start),
    @all.partition_point(one => one.chords.start < chords.end),
  )
}

// Leaves out the words that are beyond a break which other chords wrote.
fn LineBreaks.trimmed(self, chords: Span, phrase: Span) -> Excerpt? {
  own = @range_for(chords)
  start = max(phrase.start, @all.get(own.start - 1)?.next_word else 0)
  end = min(phrase.end, @all.get(own.end)?.next_word else phrase.end)
  if chords.is_empty() or start >= end { none } else { Excerpt { chords, words: Span(start, end) } }
}

// Returns the parts of an excerpt that could each be an entry. A chord that only starts a line is
// in none of them.
pub fn LineBreaks.divide(self, excerpt: Excerpt) -> List<Excerpt> {
  var runs = List<Span>(), start = excerpt.chords.start
  for one in @range_for(excerpt.chords).of(@all) {
    if not one.is_alone or one.chords.start < start { continue }
    runs.push(Span(start, one.chords.start))
    start = one.chords.end
  }

  runs.push(Span(start, excerpt.chords.end))
  runs.filter_map(chords => @trimmed(chords, excerpt.words))
}

// Returns the breaks that an entry for this excerpt has to write, each among or beside its words.
pub fn LineBreaks.within(self, excerpt: Excerpt) -> List<LineBreak> {
  @range_for(excerpt.chords).of(@all).map(one => {
    LineBreak { ..one, next_word: one.next_word.clamp(excerpt.words.start, excerpt.words.end) }
  })
}
