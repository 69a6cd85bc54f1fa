// Translates a session with a dictionary, and counts the errors against its final text.
import ./dictionary { Dictionary }
import ./draft { Draft }
import ./edits
import ./session { Session }
import ./span { Span }

// A point on the shortest path of edits: how many written chords, draft words, final words and
// errors come before it.
pub data Checkpoint { chords: Size, draft_words: Size, final_words: Size, errors: Size }

pub type Comparison {
  pub readonly draft: Draft,
  pub readonly errors: Size,
  // One at the start, one as each unit ends, and one after any final words that are left over.
  pub readonly checkpoints: List<Checkpoint>,
}

fn Checkpoint.pass(edit self, step: edits.Edit) {
  if step is not :insert { @draft_words += 1 }
  if step is not :delete { @final_words += 1 }
  if step is not :keep { @errors += 1 }
}

pub fn compare(session: Session, dictionary: Dictionary) -> Comparison {
  translated = Draft(session.written, dictionary, session.setup)
  steps = edits.shortest(session.numbered(translated.words), session.numbered(session.final_words))

  var point = Checkpoint { chords: 0, draft_words: 0, final_words: 0, errors: 0 }, next = 0
  var checkpoints: List<Checkpoint> = [point]
  for unit in translated.units {
    while point.draft_words < unit.words.end {
      point.pass(steps[next])
      next += 1
    }

    point.chords = unit.chords.end
    checkpoints.push(point)
  }

  for step in steps[next..] { point.pass(step) }
  checkpoints.push(point)
  Comparison { draft: translated, errors: point.errors, checkpoints }
}

// Whether an edit falls in these units of the draft, or just before them.
pub fn Comparison.has_error(self, units: Span) -> Bool {
  @checkpoints[units.end].errors > @checkpoints[units.start].errors
}
