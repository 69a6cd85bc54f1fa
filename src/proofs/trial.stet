// Why looking between neighboring meetings misses no damage. None of this is compiled.
part of trial

spec fn is_in_order(points: [Checkpoint]) -> Bool {
  every j in 0..points.size {
    every i in 0..j { points[i].is_up_to(points[j]) }
  }
}

spec fn are_all_meetings(points: [Meeting], before: [Checkpoint], after: [Checkpoint]) -> Bool {
  is_in_order(before)
    and is_in_order(after)
    and (every point: Meeting { points.has(point) == is_meeting(point, before, after) })
    and every j in 0..points.size {
      every i in 0..j { points[i].before.is_up_to(points[j].before) }
    }
}

spec fn is_listed_if_damaged(
  start: Meeting,
  end: Meeting,
  damaged: [Place],
  session: Session,
  before: Comparison,
  after: Comparison,
) -> Bool {
  (added_errors(start, end) <= 0 and not loses_word(start, end, session, before, after))
    or any place in damaged { is_at(place, start, end) }
}

// A point of one path meets the other path at most once.
proof fn same_meeting(first: Meeting, second: Meeting, before: [Checkpoint], after: [Checkpoint]) {
  require is_in_order(after), is_meeting(first, before, after), is_meeting(second, before, after)
  claim first.before != second.before or first == second

  prove every i, one in after {
    every j, other in after {
      one == other or one.chords != other.chords or one.final_words != other.final_words
    }
  } by {
    cases i < j
  }
}

// Errors can't rise over several passages without rising in one of them.
proof fn rise_is_listed(
  points: [Meeting],
  damaged: [Place],
  session: Session,
  before: Comparison,
  after: Comparison,
  i: Int,
  j: Int,
) {
  require are_all_meetings(points, before.checkpoints, after.checkpoints), 0 <= i <= j < points.size
  require every at in 1..points.size {
    is_listed_if_damaged(points[at - 1], points[at], damaged, session, before, after)
  }

  decreases j
  claim added_errors(points[i], points[j]) <= 0 or any place in damaged {
    points[i].before.chords <= place.written.start
      and place.written.end <= points[j].before.chords
      and place.times >= 1
  }

  if i < j {
    rise_is_listed(points, damaged, session, before, after, i, j - 1)
    prove is_listed_if_damaged(points[j - 1], points[j], damaged, session, before, after)
  }
}

// A meeting may be found twice, but two with none between them are still neighbors in the list.
proof fn are_neighbors(points: [Meeting], i: Int, j: Int) {
  require 0 <= i < j < points.size
  require every at in i..=j { points[at] == points[i] or points[at] == points[j] }
  decreases j - i
  claim any at in 1..points.size { points[at - 1] == points[i] and points[at] == points[j] }

  if points[i + 1] != points[j] { are_neighbors(points, i + 1, j) }
}

proof fn neighbors_suffice(
  points: [Meeting],
  damaged: [Place],
  session: Session,
  before: Comparison,
  after: Comparison,
) {
  require are_all_meetings(points, before.checkpoints, after.checkpoints)
  require every at in 1..points.size {
    is_listed_if_damaged(points[at - 1], points[at], damaged, session, before, after)
  }

  claim lists_damage(damaged, session, before, after)

  prove every j, end in points {
    every i, start in points {
      if precedes(start, end) {
        i < j
          and (added_errors(start, end) <= 0 or any place in damaged {
            start.before.chords <= place.written.start
              and place.written.end <= end.before.chords
              and place.times >= 1
          })
      }
    }
  } by {
    same_meeting(start, end, before.checkpoints, after.checkpoints)
    prove i < j
    rise_is_listed(points, damaged, session, before, after, i, j)
  }

  prove every j, end in points {
    every i, start in points {
      if precedes(start, end)
          and every point in points { not (precedes(start, point) and precedes(point, end)) } {
        is_listed_if_damaged(start, end, damaged, session, before, after)
      }
    }
  } by {
    prove i < j
    are_neighbors(points, i, j)
  }
}
