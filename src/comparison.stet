// Translates a session with a dictionary, and counts the errors against its final text.
part proofs/comparison

import ./chords { Chord }
import ./dictionary { Dictionary }
import ./distance
import ./draft { Draft, Unit }
import ./edits
import ./raw_steno
import ./session { Session }
import ./span { Span }
import ./words { Word }

// A point on the shortest path of edits: how many written chords, draft words, final words and
// errors come before it. Its items are its words as errors are counted.
pub data Checkpoint {
  chords: Size = 0,
  draft_words: Size = 0,
  final_words: Size = 0,
  draft_items: Size = 0,
  final_items: Size = 0,
  errors: Size = 0,
}

// How many more words of the final text than of the draft come before it.
pub fn Checkpoint.lead(self) -> Int { @final_items - @draft_items }

// Whether this is the same checkpoint as `later`, or comes before it in the chords or the text.
pub spec fn Checkpoint.is_up_to(self, later: Checkpoint) -> Bool {
  (self == later or @chords < later.chords or @final_words < later.final_words)
    and @chords <= later.chords
    and @draft_words <= later.draft_words
    and @final_words <= later.final_words
}

pub spec fn is_in_order(points: [Checkpoint]) -> Bool {
  every j in 0..points.size {
    every i in 0..j { points[i].is_up_to(points[j]) }
  }
}

pub type Comparison {
  pub readonly draft: Draft,
  pub readonly errors: Size,
  // One at the start, one as each unit ends, and one after any final words that are left over.
  pub readonly checkpoints: List<Checkpoint>,
}
  claim @checkpoints.size == @draft.units.size + 2 and @checkpoints[0] == Checkpoint {}
  claim is_in_order(@checkpoints)
  claim @checkpoints.last() is some(end)
    and end.errors == @errors
    and end.chords == @draft.chord_count
    and end.draft_words == @draft.words.size

// Whether this reaches the session's last chord and its last word.
pub spec fn Comparison.is_of(self, session: Session) -> Bool {
  @draft.chord_count == session.written.size
    and @checkpoints.last() is some(end)
    and end.final_words == session.final_words.size
}

// The words as errors are counted: each item has one word's text, or all of a chord's raw steno.
pub spec fn items(some_words: [Word], runs: [Span]) -> [[Text]] {
  runs.map(
    run => some_words[min(run.start, some_words.size)..min(run.end, some_words.size)].map(
      word => word.text
    )
  )
}

// Whether the first `count` runs end at this word.
pub spec fn ends_run(runs: [Span], count: Int, word: Int) -> Bool {
  0 <= count <= runs.size and word == if count == 0 { 0 } else { runs[count - 1].end }
}

pub spec fn has_fewest_edits(
  start: Checkpoint,
  end: Checkpoint,
  source: [[Text]],
  target: [[Text]],
) -> Bool {
  start.draft_items <= end.draft_items <= source.size
    and start.final_items <= end.final_items <= target.size
    and end.errors - start.errors == distance.between(
      source[start.draft_items..end.draft_items],
      target[start.final_items..end.final_items],
    )
}

// Some words as errors are counted: in runs, each of which is a word or a chord's raw steno.
data Counted { runs: List<Span>, numbers: List<Size> }

fn Counted.new(
  some_words: [Word],
  steno: Set<Text>,
  session: Session,
  edit steno_numbers: Map<List<Text>, Size>,
) -> Counted {
  proved require are_distinct(steno_numbers, session)
  claim are_distinct(steno_numbers, session)
  claim every texts, number in old steno_numbers { steno_numbers.get(texts) == number }
  claim result.runs == raw_steno.group(some_words, steno)
  claim divide(result.runs, some_words.size) and result.numbers.size == result.runs.size
  claim every at, run in result.runs {
    is_numbered(some_words, run, result.numbers[at], session, steno_numbers)
  }

  runs = raw_steno.group(some_words, steno)
  var numbers = List<Size>()
  for at, run in runs {
    invariant are_distinct(steno_numbers, session) and numbers.size == at
    invariant every done in 0..at {
      is_numbered(some_words, runs[done], numbers[done], session, steno_numbers)
    }

    if run.size() == 1 {
      numbers.push(session.number(some_words[run.start]))
    } else {
      unused = session.final_words.size + 1 + steno_numbers.size
      numbers.push(steno_numbers.get_or_insert(run.of(some_words).map(word => word.text), unused))
    }
  }

  Counted { runs, numbers }
}

fn Checkpoint.pass(edit self, step: edits.Edit, drafted: Counted, corrected: Counted) {
  if step is not :insert {
    @draft_words = drafted.runs[@draft_items].end
    @draft_items += 1
  }

  if step is not :delete {
    @final_words = corrected.runs[@final_items].end
    @final_items += 1
  }

  if step is not :keep { @errors += 1 }
}

// Follows the steps through the units.
fn checkpoints_along(
  steps: [edits.Edit],
  translated: Draft,
  drafted: Counted,
  corrected: Counted,
) -> List<Checkpoint> {
  claim result.size == translated.units.size + 2 and result[0] == Checkpoint {}
  claim result[result.size - 1].chords == translated.chord_count
  claim every at, unit in translated.units { ends_unit(result[at + 1], unit) }
  claim is_after(result[result.size - 1], steps, steps.size, drafted, corrected)
  claim every j in 0..result.size {
    every i in 0..=j {
      are_in_order(result[i], result[j], steps, drafted, corrected)
    }
  }

  var point = Checkpoint {}, next = 0
  var checkpoints: List<Checkpoint> = [point]
  spec var positions: List<Int> = [0]
  for index, unit in translated.units {
    invariant checkpoints.size == index + 1 and checkpoints[0] == Checkpoint {}
    invariant point.chords == if index == 0 { 0 } else { translated.units[index - 1].chords.end }
    invariant is_after(point, steps, next, drafted, corrected)
    invariant lead_to(checkpoints, positions, point.chords, next, steps, drafted, corrected)

    while point.draft_words < unit.words.end {
      point.pass(steps[next], drafted, corrected)
      next += 1
    }

    point.chords = unit.chords.end
    checkpoints.push(point)
    spec positions = positions + [next]
  }

  for at in next..steps.size {
    invariant is_after(point, steps, at, drafted, corrected)

    point.pass(steps[at], drafted, corrected)
  }

  checkpoints.push(point)
  spec positions = positions + [steps.size]
  checkpoints
}

// How many words the translation and the final text have, as errors are counted.
pub data WordCounts { translation: Size, final_text: Size }

// This takes little time, however far apart the two are.
pub fn word_counts(session: Session, dictionary: Dictionary) -> WordCounts {
  translated = Draft(session.written, dictionary, session.setup)
  steno = session.steno.union(translated.steno)
  WordCounts {
    translation: raw_steno.group(translated.words, steno).size,
    final_text: raw_steno.group(session.final_words, steno).size,
  }
}

pub fn compare(session: Session, dictionary: Dictionary) -> Comparison {
  claim identical(result.draft, Draft(session.written, dictionary, session.setup))
  claim result.is_of(session)
  claim result.checkpoints.last() is some(end)
    and if word_counts(session, dictionary) returns counts {
      end.draft_items == counts.translation and end.final_items == counts.final_text
    }

  // The errors are the fewest edits that turn the translation into the final text.
  spec all_steno = session.steno.union(result.draft.steno)
  spec draft_runs = raw_steno.group(result.draft.words, all_steno)
  spec final_runs = raw_steno.group(session.final_words, all_steno)
  spec source = items(result.draft.words, draft_runs)
  spec target = items(session.final_words, final_runs)
  claim result.errors == distance.between(source, target)

  // So are the errors between any two checkpoints, for the words between them.
  claim every point in result.checkpoints {
    ends_run(draft_runs, point.draft_items, point.draft_words)
      and ends_run(final_runs, point.final_items, point.final_words)
  }

  claim every j in 0..result.checkpoints.size {
    every i in 0..j {
      has_fewest_edits(result.checkpoints[i], result.checkpoints[j], source, target)
    }
  }

  translated = Draft(session.written, dictionary, session.setup)

  // Raw steno that was left in the final text stays one word if its chord is given an entry.
  steno = session.steno.union(translated.steno)
  var steno_numbers = Map<List<Text>, Size>()
  drafted = Counted(translated.words, steno, session, edit steno_numbers)
  corrected = Counted(session.final_words, steno, session, edit steno_numbers)
  steps = edits.shortest(drafted.numbers, corrected.numbers)
  checkpoints = checkpoints_along(steps, translated, drafted, corrected)

  proof edits.passes_every_item(steps, drafted.numbers, corrected.numbers)
  proof numbers_stand_for_items(
    translated.words, session.final_words, drafted, corrected, session, steno_numbers,
  )
  proof only_the_end_repeats(checkpoints, translated)
  proof path_is_shortest(
    checkpoints, steps, drafted, corrected, translated.words, session.final_words,
  )
  Comparison { draft: translated, errors: checkpoints[checkpoints.size - 1].errors, checkpoints }
}

// Counts the errors against just some of the final words. Each text in `steno` counts as one word.
pub fn errors_in(drafted: [Word], final_words: Span, steno: Set<Text>, session: Session) -> Size {
  require final_words.end <= session.final_words.size

  spec wanted = final_words.of(session.final_words)
  spec source_items = items(drafted, raw_steno.group(drafted, steno))
  spec target_items = items(wanted, raw_steno.group(wanted, steno))
  claim result == distance.between(source_items, target_items)

  corrected = final_words.of(session.final_words)
  var steno_numbers = Map<List<Text>, Size>()
  source = Counted(drafted, steno, session, edit steno_numbers)
  target = Counted(corrected, steno, session, edit steno_numbers)
  steps = edits.shortest(source.numbers, target.numbers)

  proof numbers_stand_for_items(drafted, corrected, source, target, session, steno_numbers)
  proof distance.same_if_numbered(source_items, target_items, source.numbers, target.numbers)
  steps.count(step => step is not :keep)
}

// Whether an edit falls in these units of the draft, or just before them.
pub fn Comparison.has_error(self, units: Span) -> Bool {
  require units.end < @checkpoints.size

  @checkpoints[units.end].errors > @checkpoints[units.start].errors
}

// Whichever keys are in a chord, its raw steno is never cut where errors are counted: a run that
// starts with its first word goes on at least to its last. `more` is a translation's own raw steno.
pub proof fn raw_steno_is_one_item(
  session: Session,
  chord: Chord,
  more: Set<Text>,
  some_words: [Word],
  start: Int,
  end: Int,
) {
  require session.written.has(chord), 0 <= start < end <= some_words.size

  spec keys = words.split(chord.text())

  require keys.size == end - start,
    some_words[start].text == keys[0].text,
    some_words[start + 1..end] == keys[1..]

  claim every run in raw_steno.group(some_words, session.steno.union(more)) {
    run.start != start or run.end >= end
  }

  if keys.size > 1 {
    prove some_words[start..end] == [some_words[start]] + keys[1..]
      and keys == [keys[0]] + keys[1..]
    prove words.spelling(some_words[start..end]) == chord.text().bytes
    prove raw_steno.spell_one(some_words, start, end, session.steno.union(more))
  }
}
