// A part of the session that's translated in two ways, without an entry and with it.
import ./analysis { Analysis }
import ./comparison { Comparison }
import ./span { Span }
import ./words { Word }

pub data Passage { written: Span, final_words: Span, old_words: Span, new_words: Span }

// Whether its chords start and end between units in both translations, and write just its words.
pub spec fn Passage.is_whole(self, found: Analysis, after: Comparison) -> Bool {
  has_edge(found.compared, @written.start, @old_words.start)
    and has_edge(found.compared, @written.end, @old_words.end)
    and has_edge(after, @written.start, @new_words.start)
    and has_edge(after, @written.end, @new_words.end)
}

spec fn has_edge(compared: Comparison, chords: Int, draft_words: Int) -> Bool {
  any point in compared.checkpoints { point.chords == chords and point.draft_words == draft_words }
}

// The raw steno that counts as one word in either translation.
fn steno_in(found: Analysis, after: Comparison) -> Set<Text> {
  found.session.steno.union(found.compared.draft.steno).union(after.draft.steno)
}

// How many more errors the entry gives it, when it's counted by itself.
pub fn Passage.added_errors(self, found: Analysis, after: Comparison) -> Int {
  steno = steno_in(found, after)
  comparison.errors_in(@new_words.of(after.draft.words), @final_words, steno, found.session)
    - comparison.errors_in(
      @old_words.of(found.compared.draft.words),
      @final_words,
      steno,
      found.session,
    )
}

// Returns how many words come before this chord, if a unit ends there.
fn words_before(chords: Size, compared: Comparison) -> Size? {
  claim if result is some(count) { has_edge(compared, chords, count) }

  at = compared.checkpoints.partition_point(point => point.chords < chords)
  point = try compared.checkpoints.get(at)
  if point.chords == chords { point.draft_words } else { none }
}

// Words that were dropped after a try may belong to it or to the next. Returns its final words,
// with as many of the `dropped` ones as suit what it now writes.
fn with_dropped(
  final_words: Span,
  dropped: Size,
  new_words: [Word],
  steno: Set<Text>,
  found: Analysis,
) -> Span {
  choices = List.filled_by(min(dropped, new_words.size) + 1, extra => {
    Span(final_words.start, final_words.end + extra)
  })

  choices.min_by(choice => {
    comparison.errors_in(new_words, choice, steno, found.session)
  }) else panic("one choice is to take none")
}

// Divides a passage wherever a row of the alignment ends, unless the new translation runs on there.
// In a drill, that gives its tries. The passage has to start and end at points that fit the rows.
pub fn Passage.tries(self, found: Analysis, after: Comparison) -> List<Passage> {
  proved require @is_whole(found, after)
  claim every part in result {
    part.is_whole(found, after)
      and @written.start <= part.written.start
      and part.written.end <= @written.end
  }

  first = found.rows.partition_point(row => row.written.end <= @written.start)
  end = found.rows.partition_point(row => row.written.start < @written.end)
  rows = found.rows[first..max(first, end)].filter(row => not row.written.is_empty())

  steno = steno_in(found, after)
  var parts = List<Passage>(), rest = self
  for at in 1..rows.size {
    (row, next) = (rows[at - 1], rows[at])
    old_end = words_before(row.written.end, found.compared) else panic("a row has whole units")
    new_end = words_before(row.written.end, after) else continue
    new_words = Span(rest.new_words.start, new_end)
    final_words = with_dropped(
      Span(rest.final_words.start, row.final_words.end),
      next.final_words.start - row.final_words.end,
      new_words.of(after.draft.words),
      steno,
      found,
    )

    parts.push(Passage {
      written: Span(rest.written.start, row.written.end),
      final_words,
      old_words: Span(rest.old_words.start, old_end),
      new_words,
    })

    rest = Passage {
      written: Span(row.written.end, @written.end),
      final_words: Span(final_words.end, @final_words.end),
      old_words: Span(old_end, @old_words.end),
      new_words: Span(new_end, @new_words.end),
    }
  }

  parts.push(rest)
  parts
}
