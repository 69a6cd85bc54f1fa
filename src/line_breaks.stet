// Where the line breaks that the chords wrote stand among the final words, so that a suggested
// entry can keep them there.
import ./analysis { Analysis }
import ./break_markup { Item, Markup }
import ./break_placing
import ./excerpt { Excerpt }
import ./markup
import ./span { Span }
import ./translation { Translation }

pub data LineBreak {
  chords: Span,     // Those that wrote it.
  is_alone: Bool,   // They write no word or mark.
  next_word: Size,  // The final word that it comes before.
  markup: Markup,
}

// All that the session has, in order.
pub type LineBreaks { all: List<LineBreak> }

fn contents_of(part: Translation, found: Analysis) -> List<Item> {
  outlines = part.outlines(found.session.written)
  if outlines.is_empty() {
    return break_markup.read(found.session.written[part.chords.start].text())
  }

  var definition = ""
  for outline in outlines {
    entry =
      found.dictionary.get(outline) else panic("a translation's entries are in its dictionary")
    markup.append(edit definition, entry.definition)
  }

  break_markup.read(definition)
}

fn breaks_in_row(row: Size, found: Analysis) -> List<LineBreak> {
  parts = found.compared.draft.translations_in(found.unerased.rows[row].written)
  contents = parts.map(part => contents_of(part, found))
  old_words = contents.flat_map(items => break_markup.words_in(items))
  var breaks = List<LineBreak>(), passed = 0
  for index, items in contents {
    for item in items {
      match item {
        :word(_) => passed += 1
        :line_break(old_markup) => {
          next_word = break_placing.position(old_words[..passed], old_words[passed..], row, found)
          breaks.push(LineBreak {
            chords: parts[index].chords,
            is_alone: not items.any(other => other is :word(_)),
            next_word,
            markup: break_markup.suited_to(old_markup, found.session.final_words.get(next_word)),
          })
        }
      }
    }
  }

  breaks
}

pub fn LineBreaks.new(found: Analysis) -> LineBreaks {
  starts = Set.of(found.compared.draft.line_breaks.map(chords => chords.start))
  var all = List<LineBreak>()
  for at, row in found.unerased.rows {
    parts = found.compared.draft.translations_in(row.written)
    if not parts.any(part => starts.has(part.chords.start)) { continue }
    for one in breaks_in_row(at, found) {
      // Each break is placed by itself, so it could land before the one that came first.
      all.push(LineBreak { ..one, next_word: max(one.next_word, all.last()?.next_word else 0) })
    }
  }

  LineBreaks { all }
}

// Returns the positions in `all` of the breaks that these chords wrote.
fn LineBreaks.range_for(self, chords: Span) -> Span {
  Span(
    @all.partition_point(one => one.chords.start < chords.start),
    @all.partition_point(one => one.chords.start < chords.end),
  )
}

// Leaves out the words that are beyond a break which other chords wrote.
fn LineBreaks.trimmed(self, chords: Span, phrase: Span) -> Excerpt? {
  own = @range_for(chords)
  start = max(phrase.start, @all.get(own.start - 1)?.next_word else 0)
  end = min(phrase.end, @all.get(own.end)?.next_word else phrase.end)
  if chords.is_empty() or start >= end { none } else { Excerpt { chords, words: Span(start, end) } }
}

// Returns the parts of an excerpt that could each be an entry. A chord that only starts a line is
// in none of them.
pub fn LineBreaks.divide(self, excerpt: Excerpt) -> List<Excerpt> {
  var runs = List<Span>(), start = excerpt.chords.start
  for one in @range_for(excerpt.chords).of(@all) {
    if not one.is_alone or one.chords.start < start { continue }
    runs.push(Span(start, one.chords.start))
    start = one.chords.end
  }

  runs.push(Span(start, excerpt.chords.end))
  runs.filter_map(chords => @trimmed(chords, excerpt.words))
}

// Returns the breaks that an entry for this excerpt has to write, each among or beside its words.
pub fn LineBreaks.within(self, excerpt: Excerpt) -> List<LineBreak> {
  @range_for(excerpt.chords).of(@all).map(one => {
    LineBreak { ..one, next_word: one.next_word.clamp(excerpt.words.start, excerpt.words.end) }
  })
}
