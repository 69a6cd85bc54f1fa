// Translates the whole session again with one more entry, to see what it fixes and damages.
part proofs/trial

import ./chords { Outline }
import ./comparison { Checkpoint, Comparison }
import ./dictionary { Dictionary }
import ./raw_steno
import ./session { Session }
import ./span { Span }
import ./words { Word }

pub data NewEntry { outline: Outline, definition: Text }

// A passage that the entry makes better or worse. `times` is more than 1 where the entry is used
// several times in a row.
pub data Place { written: Span, final_words: Span, before: Text, after: Text, times: Size }

pub data Trial {
  entry: NewEntry,
  errors: Size,  // In the whole session, with the entry.
  fixed: List<Place>,
  damaged: List<Place>,
}

pub fn count(places: [Place]) -> Int { places.sum(place => place.times) }

// The same point of the session, in the comparisons without and with the entry.
data Meeting { before: Checkpoint, after: Checkpoint }

// The terms of the claims. A passage lies between two points that are on both paths of edits.

spec fn is_meeting(point: Meeting, before: [Checkpoint], after: [Checkpoint]) -> Bool {
  before.has(point.before)
    and after.has(point.after)
    and point.before.chords == point.after.chords
    and point.before.final_words == point.after.final_words
}

spec fn precedes(start: Meeting, end: Meeting) -> Bool {
  start != end and start.before.is_up_to(end.before)
}

spec fn added_errors(start: Meeting, end: Meeting) -> Int {
  (end.after.errors - start.after.errors) - (end.before.errors - start.before.errors)
}

spec fn times_in(some_words: [Word], start: Int, end: Int, text: Text) -> Int {
  if 0 <= start <= end <= some_words.size {
    some_words[start..end].count(word => word.text == text)
  } else {
    0
  }
}

// Whether the final text wants a word here that the old translation had, and the new one lacks.
spec fn loses_word(
  start: Meeting,
  end: Meeting,
  session: Session,
  before: Comparison,
  after: Comparison,
) -> Bool {
  any text: Text {
    times_in(after.draft.words, start.after.draft_words, end.after.draft_words, text) < min(
      times_in(before.draft.words, start.before.draft_words, end.before.draft_words, text),
      times_in(session.final_words, start.before.final_words, end.before.final_words, text),
    )
  }
}

spec fn is_at(place: Place, start: Meeting, end: Meeting) -> Bool {
  place.written.start == start.before.chords
    and place.written.end == end.before.chords
    and place.final_words.start == start.before.final_words
    and place.times >= 1
}

// Whether every passage with more errors has a damaged place in it, and every smallest passage that
// loses a word is one.
pub spec fn lists_damage(
  damaged: [Place],
  session: Session,
  before: Comparison,
  after: Comparison,
) -> Bool {
  every start: Meeting {
    every end: Meeting {
      if is_meeting(start, before.checkpoints, after.checkpoints)
          and is_meeting(end, before.checkpoints, after.checkpoints)
          and precedes(start, end) {
        is_smallest = every point: Meeting {
          not (is_meeting(point, before.checkpoints, after.checkpoints)
            and precedes(start, point)
            and precedes(point, end))
        }

        (added_errors(start, end) <= 0 or any place in damaged {
          start.before.chords <= place.written.start
            and place.written.end <= end.before.chords
            and place.times >= 1
        })
          and (not (is_smallest and loses_word(start, end, session, before, after))
            or any place in damaged { is_at(place, start, end) })
      }
    }
  }
}

// Whether each of these places is a passage with fewer errors.
pub spec fn are_fixed(fixed: [Place], before: Comparison, after: Comparison) -> Bool {
  every place in fixed {
    any start: Meeting {
      any end: Meeting {
        is_meeting(start, before.checkpoints, after.checkpoints)
          and is_meeting(end, before.checkpoints, after.checkpoints)
          and is_at(place, start, end)
          and added_errors(start, end) < 0
      }
    }
  }
}

// Both paths of edits are shortest ones, so between two points where they meet, their errors differ
// only if the translation does. That keeps a different choice among ties from looking like damage.
fn meetings(before: [Checkpoint], after: [Checkpoint]) -> List<Meeting> {
  proved require is_in_order(before) and is_in_order(after)
  claim are_all_meetings(result, before, after)

  var found = List<Meeting>(), i = 0, j = 0
  while i < before.size and j < after.size {
    invariant every point in found {
      is_meeting(point, before, after) and (i == before.size or point.before.is_up_to(before[i]))
    }

    invariant every a, first in before {
      every b, second in after {
        if (a < i or b < j)
            and first.chords == second.chords
            and first.final_words == second.final_words {
          found.has(Meeting { before: first, after: second })
        }
      }
    }

    old_position = (before[i].chords, before[i].final_words)
    new_position = (after[j].chords, after[j].final_words)
    if old_position == new_position { found.push(Meeting { before: before[i], after: after[j] }) }
    if old_position < new_position { i += 1 } else { j += 1 }
  }

  found
}

fn drafted(compared: Comparison, start: Checkpoint, end: Checkpoint) -> [Word] {
  compared.draft.words[start.draft_words..end.draft_words]
}

// Counts the words at the end that are right in both translations. The paths may meet a little
// after a change, and those words are no part of it. The last keys of raw steno aren't such a word.
fn unchanged_ending(before: [Word], after: [Word], corrected: [Word], steno: Set<Text>) -> Size {
  var size = 0
  while size < min(min(before.size, after.size), corrected.size) {
    text = corrected[corrected.size - 1 - size].text
    if before[before.size - 1 - size].text != text or after[after.size - 1 - size].text != text {
      break
    }

    size += 1
  }

  raw_steno.group(before, steno)
    .filter(run => run.start >= before.size - size)
    .sum(run => run.size())
}

fn tally(some_words: [Word]) -> Map<Text, Int> {
  claim every text: Text {
    (result.get(text) else 0) == some_words.count(word => word.text == text)
  }

  var counts = Map<Text, Int>()
  for word in some_words { counts.increment(word.text) }
  counts
}

// A passage may hold a fix and damage together, as when the paths don't meet within a drill. Its
// errors then needn't rise, but it loses a word that it had right, or gets its first wrong one.
fn hides_damage(before: [Word], after: [Word], corrected: [Word], uses: Size) -> Bool {
  claim result or every text: Text {
    after.count(word => word.text == text)
      >= min(before.count(word => word.text == text), corrected.count(word => word.text == text))
  }

  (had, has, wanted) = (tally(before), tally(after), tally(corrected))
  is_word_lost =
    had.any((text, times) => (has.get(text) else 0) < min(times, wanted.get(text) else 0))
  had_wrong_word = had.any((text, times) => times > (wanted.get(text) else 0))
  has_wrong_word = has.any((text, times) => times > (wanted.get(text) else 0))
  is_word_lost or (uses > 1 and has_wrong_word and not had_wrong_word)
}

fn place_between(
  start: Meeting,
  end: Meeting,
  uses: Size,
  session: Session,
  before: Comparison,
  after: Comparison,
) -> Place {
  claim is_at(result, start, end)

  old_words = drafted(before, start.before, end.before)
  new_words = drafted(after, start.after, end.after)
  corrected = Span(start.before.final_words, end.before.final_words)
  unchanged =
    unchanged_ending(old_words, new_words, corrected.of(session.final_words), before.draft.steno)
  Place {
    written: Span(start.before.chords, end.before.chords),
    final_words: Span(corrected.start, corrected.end - unchanged),
    before: words.join(old_words[..old_words.size - unchanged]),
    after: words.join(new_words[..new_words.size - unchanged]),
    times: max(uses, 1),
  }
}

// Compares the session's translations without and with the entry.
fn judge(entry: NewEntry, session: Session, before: Comparison, after: Comparison) -> Trial {
  claim result.entry == entry and result.errors == after.errors
  claim lists_damage(result.damaged, session, before, after)
  claim are_fixed(result.fixed, before, after)

  points = meetings(before.checkpoints, after.checkpoints)
  var fixed = List<Place>(), damaged = List<Place>()
  for at in 1..points.size {
    // This covers longer passages too, since errors can't rise over several and not in any one.
    invariant every done in 1..at {
      is_listed_if_damaged(points[done - 1], points[done], damaged, session, before, after)
    }

    (start, end) = (points[at - 1], points[at])
    change = (end.after.errors - start.after.errors) - (end.before.errors - start.before.errors)
    old_words = drafted(before, start.before, end.before)
    new_words = drafted(after, start.after, end.after)
    if change == 0 and old_words == new_words { continue }

    written = Span(start.before.chords, end.before.chords)
    uses = after.draft.count_uses(entry.outline, written, session.written)
    place = place_between(start, end, uses, session, before, after)
    corrected = session.final_words[start.before.final_words..end.before.final_words]

    // A side effect, such as the next word's capital, counts as a place only if it does harm.
    if change < 0 and uses > 0 { fixed.push(place) }
    if change > 0 {
      damaged.push(place)
    } else if hides_damage(old_words, new_words, corrected, uses) {
      damaged.push(Place { ..place, times: 1 })
    }
  }

  proof neighbors_suffice(points, damaged, session, before, after)
  Trial { entry, errors: after.errors, fixed, damaged }
}

// `before` is the session's comparison with `dictionary`.
pub fn run(entry: NewEntry, session: Session, dictionary: Dictionary, before: Comparison) -> Trial {
  spec after = comparison.compare(session, dictionary.with_entry(entry.outline, entry.definition))
  claim result.entry == entry and result.errors == after.errors
  claim lists_damage(result.damaged, session, before, after)
  claim are_fixed(result.fixed, before, after)

  changed = dictionary.with_entry(entry.outline, entry.definition)
  judge(entry, session, before, comparison.compare(session, changed))
}
