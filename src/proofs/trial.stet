// Why looking between neighboring meetings misses no damage. None of this is compiled.
part of trial

spec fn is_in_order(points: [Checkpoint]) -> Bool {
  every j in 0..points.size {
    every i in 0..j { points[i].is_up_to(points[j]) }
  }
}

spec fn are_all_meetings(points: [Meeting], before: [Checkpoint], after: [Checkpoint]) -> Bool {
  is_in_order(before)
    and is_in_order(after)
    and (every point: Meeting { points.has(point) == is_meeting(point, before, after) })
    and every j in 0..points.size {
      every i in 0..j { points[i].before.is_up_to(points[j].before) }
    }
}

spec fn is_listed_if_damaged(
  start: Meeting,
  end: Meeting,
  damaged: [Place],
  session: Session,
  before: Comparison,
  after: Comparison,
) -> Bool {
  (added_errors(start, end) <= 0 and not loses_word(start, end, session, before, after))
    or any place in damaged { is_at(place, start, end) }
}

// A point of one path meets the other path at most once.
proof fn same_meeting(first: Meeting, second: Meeting, before: [Checkpoint], after: [Checkpoint]) {
  require is_in_order(after), is_meeting(first, before, after), is_meeting(second, before, after)
  claim first.before != second.before or first == second
}

proof fn neighbors_suffice(
  points: [Meeting],
  damaged: [Place],
  session: Session,
  before: Comparison,
  after: Comparison,
) {
  require are_all_meetings(points, before.checkpoints, after.checkpoints)
  require every at in 1..points.size {
    is_listed_if_damaged(points[at - 1], points[at], damaged, session, before, after)
  }

  claim lists_damage(damaged, session, before, after)

  prove every j, end in points {
    every i, start in points {
      if precedes(start, end) {
        i < j
          and (added_errors(start, end) <= 0 or any place in damaged {
            start.before.chords <= place.written.start
              and place.written.end <= end.before.chords
              and place.times >= 1
          })
      }
    }
  } by {
    same_meeting(start, end, before.checkpoints, after.checkpoints)
  }

  prove every j, end in points {
    every i, start in points {
      if precedes(start, end)
          and every point in points { not (precedes(start, point) and precedes(point, end)) } {
        is_listed_if_damaged(start, end, damaged, session, before, after)
      }
    }
  } by {
    prove i < j
  }
}
