// The shortest list of edits that turns one list into another (Levenshtein's distance).
//
// Suggestions are judged by counting these, so the list has to be the shortest however long it is,
// which the diff library doesn't promise. The search runs from both ends, one edit at a time, and
// divides the problem where they meet. Its time grows with the square of the number of edits, and
// its memory with the size of the lists.

pub type Edit = keep | replace | delete | insert

const unreached = -2  // One more step from here is still before the start.

// How far a search gets with a given number of edits. Diagonal k holds the points (i, i + k), where
// the first i items of the source have become the first i + k of the target.
type Front {
  source: [Int],
  target: [Int],
  edit_count: Int,
  furthest: List<Int>,  // The greatest i on each diagonal, with a spare one on either side.
}

fn Front.new(source: [Int], target: [Int]) -> Front {
  furthest = List.filled(source.size + target.size + 3, unreached)
  var front = Front { source, target, edit_count: 0, furthest }
  front.slide(0, 0)
  front
}

fn Front.lowest(self) -> Int { max(-@edit_count, -@source.size) }
fn Front.highest(self) -> Int { min(@edit_count, @target.size) }
fn Front.reach(self, diagonal: Int) -> Int { @furthest[diagonal + @source.size + 1] }

// Follows a diagonal for as long as the items are equal.
fn Front.slide(edit self, diagonal: Int, from: Int) {
  end = min(@source.size, @target.size - diagonal)
  var at = min(from, end)
  while at < end and @source[at] == @target[at + diagonal] { at += 1 }
  @furthest[diagonal + @source.size + 1] = at
}

fn Front.advance(edit self) {
  @edit_count += 1
  var below = unreached
  for diagonal in @lowest()..@highest() + 1 {
    here = @reach(diagonal)
    @slide(diagonal, max(below, max(here, @reach(diagonal + 1)) + 1))
    below = here
  }
}

// Returns the forward search's furthest point on a diagonal where the two searches have met.
fn meeting_point(forward: Front, backward: Front) -> (Int, Int)? {
  last = forward.target.size - forward.source.size
  low = max(forward.lowest(), last - backward.highest())
  high = min(forward.highest(), last - backward.lowest())
  for diagonal in low..high + 1 {
    at = forward.reach(diagonal)
    if at + backward.reach(last - diagonal) >= forward.source.size { return (at, at + diagonal) }
  }

  none
}

// Returns a point on a shortest path that has half of its edits on each side.
fn middle(source: [Int], target: [Int]) -> (Int, Int) {
  (reversed_source, reversed_target) = (source.reversed(), target.reversed())
  var forward = Front(source, target), backward = Front(reversed_source, reversed_target)
  loop {
    if meeting_point(forward, backward) is some(point) { return point }
    if forward.edit_count == backward.edit_count { forward.advance() } else { backward.advance() }
  }
}

fn add_edits(edit edits: List<Edit>, whole_source: [Int], whole_target: [Int]) {
  var same = 0
  while same < min(whole_source.size, whole_target.size)
      and whole_source[same] == whole_target[same] {
    same += 1
  }

  edits.grow_by(same, :keep)
  (source, target) = (whole_source[same..], whole_target[same..])
  if source.is_empty() or target.is_empty() {
    edits.grow_by(source.size, :delete)
    edits.grow_by(target.size, :insert)
    return
  }

  // With one edit left, dividing wouldn't make the problem smaller.
  if source[1..] == target[1..] {
    edits.push(:replace)
    edits.grow_by(source.size - 1, :keep)
  } else if source[1..] == target {
    edits.push(:delete)
    edits.grow_by(target.size, :keep)
  } else if source == target[1..] {
    edits.push(:insert)
    edits.grow_by(source.size, :keep)
  } else {
    (i, j) = middle(source, target)
    add_edits(edit edits, source[..i], target[..j])
    add_edits(edit edits, source[i..], target[j..])
  }
}

pub fn shortest(source: [Int], target: [Int]) -> List<Edit> {
  var edits = List<Edit>()
  add_edits(edit edits, source, target)
  edits
}
