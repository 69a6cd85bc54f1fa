// Why looking between neighboring meetings misses no damage. None of this is compiled.
part of trial

spec fn are_all_meetings(points: [Meeting], before: [Checkpoint], after: [Checkpoint]) -> Bool {
  is_in_order(before)
    and is_in_order(after)
    and (every point: Meeting { points.has(point) == is_meeting(point, before, after) })
    and every j in 0..points.size {
      every i in 0..j { points[i].before.is_up_to(points[j].before) }
    }
}

spec fn is_listed_if_damaged(
  start: Meeting,
  end: Meeting,
  damaged: [Place],
  found: Analysis,
  after: Comparison,
) -> Bool {
  (added_errors(start, end) <= 0 and not loses_word_between(start, end, found, after))
    or has_place_in(damaged, start.before.chords, end.before.chords)
}

spec fn are_listed(
  points: [Meeting],
  damaged: [Place],
  found: Analysis,
  after: Comparison,
) -> Bool {
  every at in 1..points.size {
    is_listed_if_damaged(points[at - 1], points[at], damaged, found, after)
  }
}

// A point of one path meets the other path at most once.
proof fn same_meeting(first: Meeting, second: Meeting, before: [Checkpoint], after: [Checkpoint]) {
  require is_in_order(after), is_meeting(first, before, after), is_meeting(second, before, after)
  claim first.before != second.before or first == second
}

// Errors can't rise over several passages and not in any one of them.
proof fn rise_is_listed(
  points: [Meeting],
  i: Int,
  j: Int,
  damaged: [Place],
  found: Analysis,
  after: Comparison,
) {
  require are_all_meetings(points, found.cuts, after.checkpoints), 0 <= i <= j < points.size
  require are_listed(points, damaged, found, after)
  decreases j
  claim added_errors(points[i], points[j]) <= 0
    or has_place_in(damaged, points[i].before.chords, points[j].before.chords)

  if i < j { rise_is_listed(points, i, j - 1, damaged, found, after) }
}

proof fn harm_is_listed(
  points: [Meeting],
  i: Int,
  j: Int,
  damaged: [Place],
  found: Analysis,
  after: Comparison,
) {
  require are_all_meetings(points, found.cuts, after.checkpoints)
  require 0 <= i < points.size, 0 <= j < points.size
  require are_listed(points, damaged, found, after)
  claim if is_harmed(points[i], points[j], found, after) {
    has_place_in(damaged, points[i].before.chords, points[j].before.chords)
  }

  if is_harmed(points[i], points[j], found, after) {
    same_meeting(points[i], points[j], found.cuts, after.checkpoints)
    rise_is_listed(points, i, j, damaged, found, after)

    // A smallest passage lies between neighbors.
    prove added_errors(points[i], points[j]) > 0
      or every k in i..j { points[k] == points[i] or points[k] == points[j] }
  }
}

proof fn neighbors_suffice(
  points: [Meeting],
  damaged: [Place],
  found: Analysis,
  after: Comparison,
) {
  require are_all_meetings(points, found.cuts, after.checkpoints)
  require are_listed(points, damaged, found, after)
  claim lists_damage(damaged, found, after)

  prove every j, end in points {
    every i, start in points {
      if is_harmed(start, end, found, after) {
        has_place_in(damaged, start.before.chords, end.before.chords)
      }
    }
  } by {
    harm_is_listed(points, i, j, damaged, found, after)
  }
}
