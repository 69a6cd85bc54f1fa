// Translates a session with a dictionary, and counts the errors against its final text.
import ./dictionary { Dictionary }
import ./draft { Draft }
import ./edits
import ./raw_steno
import ./session { Session }
import ./span { Span }
import ./words { Word }

// A point on the shortest path of edits: how many written chords, draft words, final words and
// errors come before it.
pub data Checkpoint { chords: Size, draft_words: Size, final_words: Size, errors: Size }

pub type Comparison {
  pub readonly draft: Draft,
  pub readonly errors: Size,
  // One at the start, one as each unit ends, and one after any final words that are left over.
  pub readonly checkpoints: List<Checkpoint>,
}

// Some words as errors are counted: in runs, each of which is a word or a chord's raw steno.
data Counted { runs: List<Span>, numbers: List<Size>, passed: Size = 0 }

fn Counted.new(
  some_words: [Word],
  steno: Set<Text>,
  session: Session,
  edit steno_numbers: Map<Text, Size>,
) -> Counted {
  runs = raw_steno.group(some_words, steno)
  numbers = runs.map(run => {
    if run.size() == 1 { return session.number(some_words[run.start]) }
    unused = session.final_words.size + 1 + steno_numbers.size
    steno_numbers.get_or_insert(words.join(run.of(some_words)), unused)
  })

  Counted { runs, numbers }
}

// Returns where the next run ends.
fn Counted.pass(edit self) -> Size {
  @passed += 1
  @runs[@passed - 1].end
}

fn Checkpoint.pass(edit self, step: edits.Edit, edit drafted: Counted, edit corrected: Counted) {
  if step is not :insert { @draft_words = drafted.pass() }
  if step is not :delete { @final_words = corrected.pass() }
  if step is not :keep { @errors += 1 }
}

pub fn compare(session: Session, dictionary: Dictionary) -> Comparison {
  translated = Draft(session.written, dictionary, session.setup)

  // Raw steno that was left in the final text stays one word if its chord is given an entry.
  steno = session.steno.union(translated.steno)
  var steno_numbers = Map<Text, Size>()
  var drafted = Counted(translated.words, steno, session, edit steno_numbers)
  var corrected = Counted(session.final_words, steno, session, edit steno_numbers)
  steps = edits.shortest(drafted.numbers, corrected.numbers)

  var point = Checkpoint { chords: 0, draft_words: 0, final_words: 0, errors: 0 }, next = 0
  var checkpoints: List<Checkpoint> = [point]
  for unit in translated.units {
    while point.draft_words < unit.words.end {
      point.pass(steps[next], edit drafted, edit corrected)
      next += 1
    }

    point.chords = unit.chords.end
    checkpoints.push(point)
  }

  for step in steps[next..] { point.pass(step, edit drafted, edit corrected) }
  checkpoints.push(point)
  Comparison { draft: translated, errors: point.errors, checkpoints }
}

// Whether an edit falls in these units of the draft, or just before them.
pub fn Comparison.has_error(self, units: Span) -> Bool {
  @checkpoints[units.end].errors > @checkpoints[units.start].errors
}
