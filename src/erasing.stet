// The chord that erases a mistake.

// The rule: an eraser takes back the latest chord that still stands, if there is one.
pub spec fn standing_after(is_eraser: [Bool]) -> [Int] {
  last = is_eraser.last() else return []
  before = standing_after(is_eraser[..is_eraser.size - 1])
  if not last { return before + [is_eraser.size - 1] }
  if before.size == 0 { before } else { before[..before.size - 1] }
}

// Given whether each chord of a session is an eraser, returns the positions of those that stand.
pub fn standing(is_eraser: [Bool]) -> List<Int> {
  claim result == standing_after(is_eraser)

  // No eraser is translated, and no chord is translated twice or out of order.
  claim every at in result { 0 <= at < is_eraser.size and not is_eraser[at] }
  claim every i in 1..result.size { result[i - 1] < result[i] }

  // No more chords are lost than there are erasers.
  claim result.size >= is_eraser.size - 2 * is_eraser.count(erases => erases)

  var positions = List<Int>()
  for at, erases in is_eraser {
    if erases { _ = positions.pop() } else { positions.push(at) }
  }

  positions
}

fn standing_in(keys: Str) -> List<Int> { standing(keys.bytes.map(key => key == '*')) }

expect standing_in("ab*c") == [0, 3]
expect standing_in("abc**d") == [0, 5]
expect standing_in("*a***b") == [5]
