// Translates a session with a dictionary, and counts the errors against its final text.
part proofs/comparison

import ./dictionary { Dictionary }
import ./distance
import ./draft { Draft }
import ./edits
import ./raw_steno
import ./session { Session }
import ./span { Span }
import ./words { Word }

// A point on the shortest path of edits: how many written chords, draft words, final words and
// errors come before it.
pub data Checkpoint { chords: Size, draft_words: Size, final_words: Size, errors: Size }

pub type Comparison {
  pub readonly draft: Draft,
  pub readonly errors: Size,
  // One at the start, one as each unit ends, and one after any final words that are left over.
  pub readonly checkpoints: List<Checkpoint>,
}

// The words as errors are counted: each item has one word's text, or all of a chord's raw steno.
pub spec fn items(some_words: [Word], runs: [Span]) -> [[Text]] {
  runs.map(
    run => some_words[min(run.start, some_words.size)..min(run.end, some_words.size)].map(
      word => word.text
    )
  )
}

// Some words as errors are counted: in runs, each of which is a word or a chord's raw steno.
data Counted { runs: List<Span>, numbers: List<Size>, passed: Size = 0 }

fn Counted.new(
  some_words: [Word],
  steno: Set<Text>,
  session: Session,
  edit steno_numbers: Map<List<Text>, Size>,
) -> Counted {
  proved require are_distinct(steno_numbers, session)
  claim are_distinct(steno_numbers, session)
  claim every texts, number in old steno_numbers { steno_numbers.get(texts) == number }
  claim result.passed == 0 and result.runs == raw_steno.group(some_words, steno)
  claim result.numbers.size == result.runs.size
  claim every at, run in result.runs {
    is_numbered(some_words, run, result.numbers[at], session, steno_numbers)
  }

  runs = raw_steno.group(some_words, steno)
  var numbers = List<Size>()
  for at, run in runs {
    invariant are_distinct(steno_numbers, session) and numbers.size == at
    invariant every texts, number in old steno_numbers { steno_numbers.get(texts) == number }
    invariant every done in 0..at {
      is_numbered(some_words, runs[done], numbers[done], session, steno_numbers)
    }

    if run.size() == 1 {
      numbers.push(session.number(some_words[run.start]))
    } else {
      unused = session.final_words.size + 1 + steno_numbers.size
      numbers.push(steno_numbers.get_or_insert(run.of(some_words).map(word => word.text), unused))
    }
  }

  Counted { runs, numbers }
}

// Returns where the next run ends.
fn Counted.pass(edit self) -> Size {
  @passed += 1
  @runs[@passed - 1].end
}

fn Checkpoint.pass(edit self, step: edits.Edit, edit drafted: Counted, edit corrected: Counted) {
  if step is not :insert { @draft_words = drafted.pass() }
  if step is not :delete { @final_words = corrected.pass() }
  if step is not :keep { @errors += 1 }
}

pub fn compare(session: Session, dictionary: Dictionary) -> Comparison {
  claim identical(result.draft, Draft(session.written, dictionary, session.setup))

  // The errors are the fewest edits that turn the translation into the final text.
  spec all_steno = session.steno.union(result.draft.steno)
  claim result.errors == distance.between(
    items(result.draft.words, raw_steno.group(result.draft.words, all_steno)),
    items(session.final_words, raw_steno.group(session.final_words, all_steno)),
  )

  translated = Draft(session.written, dictionary, session.setup)

  // Raw steno that was left in the final text stays one word if its chord is given an entry.
  steno = session.steno.union(translated.steno)
  var steno_numbers = Map<List<Text>, Size>()
  var drafted = Counted(translated.words, steno, session, edit steno_numbers)
  var corrected = Counted(session.final_words, steno, session, edit steno_numbers)
  steps = edits.shortest(drafted.numbers, corrected.numbers)
  proof numbers_stand_for_items(translated.words, drafted, corrected, session, steno_numbers)
  proof distance.same_if_numbered(
    items(translated.words, drafted.runs),
    items(session.final_words, corrected.runs),
    drafted.numbers,
    corrected.numbers,
  )

  var point = Checkpoint { chords: 0, draft_words: 0, final_words: 0, errors: 0 }, next = 0
  var checkpoints: List<Checkpoint> = [point]
  for unit in translated.units {
    invariant 0 <= next <= steps.size and point.errors == edits.error_count(steps[..next])

    while point.draft_words < unit.words.end {
      invariant 0 <= next <= steps.size and point.errors == edits.error_count(steps[..next])

      point.pass(steps[next], edit drafted, edit corrected)
      next += 1
    }

    point.chords = unit.chords.end
    checkpoints.push(point)
  }

  for at in next..steps.size {
    invariant point.errors == edits.error_count(steps[..at])

    point.pass(steps[at], edit drafted, edit corrected)
  }

  checkpoints.push(point)
  Comparison { draft: translated, errors: point.errors, checkpoints }
}

// Whether an edit falls in these units of the draft, or just before them.
pub fn Comparison.has_error(self, units: Span) -> Bool {
  @checkpoints[units.end].errors > @checkpoints[units.start].errors
}
