// Translates the whole session again with one more entry, to see what it fixes and damages.
part proofs/trial

import ./analysis { Analysis }
import ./chords { Outline }
import ./comparison { Checkpoint, Comparison, is_in_order }
import ./draft
import ./passages { Passage }
import ./raw_steno
import ./span { Span }
import ./words { Word }

pub data NewEntry { outline: Outline, definition: Text }

// A passage that the entry makes better or worse. `times` is more than 1 where the entry is used
// several times in a row.
pub data Place { written: Span, final_words: Span, before: Text, after: Text, times: Size }

pub data Trial {
  entry: NewEntry,
  errors: Size,  // In the whole session, with the entry.
  fixed: List<Place>,
  damaged: List<Place>,
  keeps_line_breaks: Bool,
}

pub fn count(places: [Place]) -> Int { places.sum(place => place.times) }

// The same point of the session, in the comparisons without and with the entry.
data Meeting { before: Checkpoint, after: Checkpoint }

// The terms of the claims. Passages end at points that fit the rows and are on both paths of edits.

spec fn is_meeting(point: Meeting, before: [Checkpoint], after: [Checkpoint]) -> Bool {
  before.has(point.before)
    and after.has(point.after)
    and point.before.chords == point.after.chords
    and point.before.final_words == point.after.final_words
}

spec fn precedes(start: Meeting, end: Meeting) -> Bool {
  start != end and start.before.is_up_to(end.before)
}

spec fn added_errors(start: Meeting, end: Meeting) -> Int {
  (end.after.errors - start.after.errors) - (end.before.errors - start.before.errors)
}

spec fn times_in(some_words: [Word], part: Span, text: Text) -> Int {
  if part.end > some_words.size { return 0 }
  some_words[part.start..part.end].count(word => word.text == text)
}

// Whether the final text wants a word here that the old translation had, and the new one lacks.
spec fn loses_word(passage: Passage, found: Analysis, after: Comparison) -> Bool {
  any text: Text {
    times_in(after.draft.words, passage.new_words, text) < min(
      times_in(found.compared.draft.words, passage.old_words, text),
      times_in(found.session.final_words, passage.final_words, text),
    )
  }
}

spec fn lies_between(passage: Passage, start: Meeting, end: Meeting) -> Bool {
  passage.written.start == start.before.chords
    and passage.written.end == end.before.chords
    and passage.final_words.start == start.before.final_words
    and passage.final_words.end == end.before.final_words
    and passage.old_words.start == start.before.draft_words
    and passage.old_words.end == end.before.draft_words
    and passage.new_words.start == start.after.draft_words
    and passage.new_words.end == end.after.draft_words
}

spec fn is_at(place: Place, passage: Passage) -> Bool {
  place.written == passage.written
    and place.final_words.start == passage.final_words.start
    and place.final_words.end <= passage.final_words.end
    and place.times >= 1
}

spec fn has_place_in(places: [Place], start: Int, end: Int) -> Bool {
  any place in places {
    start <= place.written.start and place.written.end <= end and place.times >= 1
  }
}

spec fn loses_word_between(
  start: Meeting,
  end: Meeting,
  found: Analysis,
  after: Comparison,
) -> Bool {
  any passage: Passage {
    lies_between(passage, start, end) and loses_word(passage, found, after)
  }
}

spec fn is_smallest(start: Meeting, end: Meeting, found: Analysis, after: Comparison) -> Bool {
  every point: Meeting {
    not (is_meeting(point, found.cuts, after.checkpoints)
      and precedes(start, point)
      and precedes(point, end))
  }
}

// Whether this is a passage with more errors, or a smallest one that loses a word.
spec fn is_harmed(start: Meeting, end: Meeting, found: Analysis, after: Comparison) -> Bool {
  is_meeting(start, found.cuts, after.checkpoints)
    and is_meeting(end, found.cuts, after.checkpoints)
    and precedes(start, end)
    and (added_errors(start, end) > 0
      or (is_smallest(start, end, found, after) and loses_word_between(start, end, found, after)))
}

pub spec fn lists_damage(damaged: [Place], found: Analysis, after: Comparison) -> Bool {
  every start: Meeting {
    every end: Meeting {
      if is_harmed(start, end, found, after) {
        has_place_in(damaged, start.before.chords, end.before.chords)
      }
    }
  }
}

// Whether this has fewer errors with the entry, along the two paths or when it's counted by itself.
spec fn is_mended(passage: Passage, found: Analysis, after: Comparison) -> Bool {
  (any start: Meeting {
    any end: Meeting {
      is_meeting(start, found.cuts, after.checkpoints)
        and is_meeting(end, found.cuts, after.checkpoints)
        and lies_between(passage, start, end)
        and added_errors(start, end) < 0
    }
  })
    or (passage.is_whole(found, after)
      and passage.added_errors(found, after) returns _
      and passage.added_errors(found, after) < 0)
}

pub spec fn are_fixed(fixed: [Place], found: Analysis, after: Comparison) -> Bool {
  every place in fixed {
    any passage: Passage { is_at(place, passage) and is_mended(passage, found, after) }
  }
}

// Both paths of edits are shortest ones, so between two points where they meet, their errors differ
// only if the translation does. That keeps a different choice among ties from looking like damage.
fn meetings(before: [Checkpoint], after: [Checkpoint]) -> List<Meeting> {
  proved require is_in_order(before) and is_in_order(after)
  claim are_all_meetings(result, before, after)

  var found = List<Meeting>(), i = 0, j = 0
  while i < before.size and j < after.size {
    invariant every point in found {
      is_meeting(point, before, after) and (i == before.size or point.before.is_up_to(before[i]))
    }

    invariant every a, first in before {
      every b, second in after {
        if (a < i or b < j)
            and first.chords == second.chords
            and first.final_words == second.final_words {
          found.has(Meeting { before: first, after: second })
        }
      }
    }

    old_position = (before[i].chords, before[i].final_words)
    new_position = (after[j].chords, after[j].final_words)
    if old_position == new_position { found.push(Meeting { before: before[i], after: after[j] }) }
    if old_position < new_position { i += 1 } else { j += 1 }
  }

  found
}

// Counts the words at the end that are right in both translations. The paths may meet a little
// after a change, and those words are no part of it. The last keys of raw steno aren't such a word.
fn unchanged_ending(before: [Word], after: [Word], corrected: [Word], steno: Set<Text>) -> Size {
  var size = 0
  while size < min(min(before.size, after.size), corrected.size) {
    text = corrected[corrected.size - 1 - size].text
    if before[before.size - 1 - size].text != text or after[after.size - 1 - size].text != text {
      break
    }

    size += 1
  }

  raw_steno.group(before, steno)
    .filter(run => run.start >= before.size - size)
    .sum(run => run.size())
}

fn tally(some_words: [Word]) -> Map<Text, Int> {
  claim every text: Text {
    (result.get(text) else 0) == some_words.count(word => word.text == text)
  }

  var counts = Map<Text, Int>()
  for word in some_words { counts.increment(word.text) }
  counts
}

// A passage may hold a fix and damage together. Its errors then needn't rise, but it may lose a
// word that it had right.
fn is_word_lost(passage: Passage, found: Analysis, after: Comparison) -> Bool {
  claim result or not loses_word(passage, found, after)

  had = tally(passage.old_words.of(found.compared.draft.words))
  has = tally(passage.new_words.of(after.draft.words))
  wanted = tally(passage.final_words.of(found.session.final_words))
  had.any((text, times) => (has.get(text) else 0) < min(times, wanted.get(text) else 0))
}

fn place_at(passage: Passage, times: Size, found: Analysis, after: Comparison) -> Place {
  claim times == 0 or is_at(result, passage)

  old_words = passage.old_words.of(found.compared.draft.words)
  new_words = passage.new_words.of(after.draft.words)
  corrected = passage.final_words.of(found.session.final_words)
  unchanged = unchanged_ending(old_words, new_words, corrected, found.compared.draft.steno)
  Place {
    written: passage.written,
    final_words: Span(passage.final_words.start, passage.final_words.end - unchanged),
    before: words.join(old_words[..old_words.size - unchanged]),
    after: words.join(new_words[..new_words.size - unchanged]),
    times,
  }
}

// Whether this only adds to the earlier trial: damage in the passage, and places that are fixed.
spec fn Trial.follows(
  self,
  earlier: Trial,
  passage: Passage,
  found: Analysis,
  after: Comparison,
) -> Bool {
  @entry == earlier.entry
    and @errors == earlier.errors
    and earlier.damaged.is_prefix_of(@damaged)
    and (@damaged.size == earlier.damaged.size
      or has_place_in(@damaged, passage.written.start, passage.written.end))
    and (are_fixed(@fixed, found, after) or not are_fixed(earlier.fixed, found, after))
}

// Lists a passage whose errors the entry changes by `change`. It counts once for each use of the
// entry, but not more often than its errors change.
fn Trial.add(edit self, passage: Passage, change: Int, found: Analysis, after: Comparison) {
  proved require change >= 0 or is_mended(passage, found, after)
  claim @follows(old self, passage, found, after)
  claim (change <= 0 and not loses_word(passage, found, after))
    or @damaged.size > (old @damaged).size

  uses = after.draft.count_uses(@entry.outline, passage.written, found.session.written)
  place = place_at(passage, max(min(uses, change.abs()), 1), found, after)

  // A side effect, such as the next word's capital, counts as a place only if it does harm.
  if change < 0 and uses > 0 { @fixed.push(place) }
  if change > 0 {
    @damaged.push(place)
  } else if is_word_lost(passage, found, after) {
    @damaged.push(Place { ..place, times: 1 })
  }
}

// The paths needn't meet within a drill, so each of its tries is judged by itself.
fn Trial.add_tries(edit self, drill: Passage, change: Int, found: Analysis, after: Comparison) {
  proved require drill.is_whole(found, after)
  claim @follows(old self, drill, found, after)
  claim (change <= 0 and not loses_word(drill, found, after)) or @damaged.size > (old @damaged).size

  listed = @damaged.size
  for one in drill.tries(found, after) { @add(one, one.added_errors(found, after), found, after) }

  if @damaged.size == listed and (change > 0 or is_word_lost(drill, found, after)) {
    @damaged.push(place_at(drill, 1, found, after))
  }
}

// Compares the session's translations without and with the entry.
fn judge(entry: NewEntry, found: Analysis, after: Comparison) -> Trial {
  claim result.entry == entry and result.errors == after.errors
  claim lists_damage(result.damaged, found, after) and are_fixed(result.fixed, found, after)
  claim if result.keeps_line_breaks {
    draft.are_kept(found.compared.draft.line_breaks, after.draft.line_breaks)
  }

  points = meetings(found.cuts, after.checkpoints)
  keeps_line_breaks = after.draft.keeps_line_breaks(found.compared.draft)
  var tried = Trial { entry, errors: after.errors, fixed: [], damaged: [], keeps_line_breaks }
  for at in 1..points.size {
    // This covers longer passages too, since errors can't rise over several and not in any one.
    invariant every done in 1..at {
      is_listed_if_damaged(points[done - 1], points[done], tried.damaged, found, after)
    }

    (start, end) = (points[at - 1], points[at])
    change = (end.after.errors - start.after.errors) - (end.before.errors - start.before.errors)
    passage = Passage {
      written: Span(start.before.chords, end.before.chords),
      final_words: Span(start.before.final_words, end.before.final_words),
      old_words: Span(start.before.draft_words, end.before.draft_words),
      new_words: Span(start.after.draft_words, end.after.draft_words),
    }

    old_words = passage.old_words.of(found.compared.draft.words)
    if change == 0 and old_words == passage.new_words.of(after.draft.words) { continue }

    if after.draft.count_uses(entry.outline, passage.written, found.session.written) > 1 {
      tried.add_tries(passage, change, found, after)
    } else {
      tried.add(passage, change, found, after)
    }
  }

  proof neighbors_suffice(points, tried.damaged, found, after)
  tried
}

pub fn run(entry: NewEntry, found: Analysis) -> Trial {
  spec after =
    comparison.compare(found.session, found.dictionary.with_pasted(entry.outline, entry.definition))
  claim result.entry == entry and result.errors == after.errors
  claim lists_damage(result.damaged, found, after) and are_fixed(result.fixed, found, after)
  claim if result.keeps_line_breaks {
    draft.are_kept(found.compared.draft.line_breaks, after.draft.line_breaks)
  }

  changed = found.dictionary.with_pasted(entry.outline, entry.definition)
  judge(entry, found, comparison.compare(found.session, changed))
}
