// Translates the whole session again with one more entry, to see what it fixes and damages.
import ./chords { Outline }
import ./comparison { Checkpoint, Comparison }
import ./dictionary { Dictionary }
import ./raw_steno
import ./session { Session }
import ./span { Span }
import ./words { Word }

pub data NewEntry { outline: Outline, definition: Text }

// A passage that the entry makes better or worse. `times` is more than 1 where the entry is used
// several times in a row.
pub data Place { written: Span, final_words: Span, before: Text, after: Text, times: Size }

pub data Trial {
  entry: NewEntry,
  errors: Size,  // In the whole session, with the entry.
  fixed: List<Place>,
  damaged: List<Place>,
}

pub fn count(places: [Place]) -> Int { places.sum(place => place.times) }

// The same point of the session, in the comparisons without and with the entry.
data Meeting { before: Checkpoint, after: Checkpoint }

// Both paths of edits are shortest ones, so between two points where they meet, their errors differ
// only if the translation does. That keeps a different choice among ties from looking like damage.
fn meetings(before: [Checkpoint], after: [Checkpoint]) -> List<Meeting> {
  var found = List<Meeting>(), i = 0, j = 0
  while i < before.size and j < after.size {
    old_position = (before[i].chords, before[i].final_words)
    new_position = (after[j].chords, after[j].final_words)
    if old_position == new_position { found.push(Meeting { before: before[i], after: after[j] }) }
    if old_position < new_position { i += 1 } else { j += 1 }
  }

  found
}

fn drafted(compared: Comparison, start: Checkpoint, end: Checkpoint) -> [Word] {
  compared.draft.words[start.draft_words..end.draft_words]
}

// Counts the words at the end that are right in both translations. The paths may meet a little
// after a change, and those words are no part of it. The last keys of raw steno aren't such a word.
fn unchanged_ending(before: [Word], after: [Word], corrected: [Word], steno: Set<Text>) -> Size {
  var size = 0
  while size < min(min(before.size, after.size), corrected.size) {
    text = corrected[corrected.size - 1 - size].text
    if before[before.size - 1 - size].text != text or after[after.size - 1 - size].text != text {
      break
    }

    size += 1
  }

  raw_steno.group(before, steno)
    .filter(run => run.start >= before.size - size)
    .sum(run => run.size())
}

fn tally(some_words: [Word]) -> Map<Text, Int> {
  var counts = Map<Text, Int>()
  for word in some_words { counts.increment(word.text) }
  counts
}

// A passage may hold a fix and damage together, as when the paths don't meet within a drill. Its
// errors then needn't rise, but it loses a word that it had right, or gets its first wrong one.
fn hides_damage(before: [Word], after: [Word], corrected: [Word], uses: Size) -> Bool {
  (had, has, wanted) = (tally(before), tally(after), tally(corrected))
  loses_word =
    had.any((text, times) => (has.get(text) else 0) < min(times, wanted.get(text) else 0))
  had_wrong_word = had.any((text, times) => times > (wanted.get(text) else 0))
  has_wrong_word = has.any((text, times) => times > (wanted.get(text) else 0))
  loses_word or (uses > 1 and has_wrong_word and not had_wrong_word)
}

// `before` is the session's comparison with `dictionary`.
pub fn run(entry: NewEntry, session: Session, dictionary: Dictionary, before: Comparison) -> Trial {
  claim result.entry == entry
  claim result.errors
    == comparison.compare(session, dictionary.with_entry(entry.outline, entry.definition)).errors

  after = comparison.compare(session, dictionary.with_entry(entry.outline, entry.definition))
  points = meetings(before.checkpoints, after.checkpoints)
  var fixed = List<Place>(), damaged = List<Place>()
  for at in 1..points.size {
    (start, end) = (points[at - 1], points[at])
    change = (end.after.errors - start.after.errors) - (end.before.errors - start.before.errors)
    old_words = drafted(before, start.before, end.before)
    new_words = drafted(after, start.after, end.after)
    if change == 0 and old_words == new_words { continue }

    written = Span(start.before.chords, end.before.chords)
    uses = after.draft.count_uses(entry.outline, written, session.written)
    corrected = Span(start.before.final_words, end.before.final_words)
    unchanged =
      unchanged_ending(old_words, new_words, corrected.of(session.final_words), before.draft.steno)
    place = Place {
      written,
      final_words: Span(corrected.start, corrected.end - unchanged),
      before: words.join(old_words[..old_words.size - unchanged]),
      after: words.join(new_words[..new_words.size - unchanged]),
      times: max(uses, 1),
    }

    // A side effect, such as the next word's capital, counts as a place only if it does harm.
    if change < 0 and uses > 0 { fixed.push(place) }
    if change > 0 {
      damaged.push(place)
    } else if hides_damage(old_words, new_words, corrected.of(session.final_words), uses) {
      damaged.push(Place { ..place, times: 1 })
    }
  }

  Trial { entry, errors: after.errors, fixed, damaged }
}
