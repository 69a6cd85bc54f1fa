import random

// The textbook's table.
fn plain_distance(source: [Int], target: [Int]) -> Int {
  var row = List.filled_by(target.size + 1, j => Int(j))
  for i, item in source {
    var next: List<Int> = [i + 1]
    for j, other in target {
      next.push(min(row[j] + (if item == other { 0 } else { 1 }), min(row[j + 1], next[j]) + 1))
    }

    row = next
  }

  row[target.size]
}

fn check(source: [Int], target: [Int]) {
  edits = shortest(source, target)
  var i = 0, j = 0
  for step in edits {
    if step is :keep | :replace { expect (source[i] == target[j]) == (step is :keep) }
    if step is not :insert { i += 1 }
    if step is not :delete { j += 1 }
  }

  expect (i, j) == (source.size, target.size)
  expect edits.count(step => step is not :keep) == plain_distance(source, target)
}

// Numbers from 1 up stand for every list of zeros and ones.
fn bits(number: Int) -> List<Int> { number.to_radix(2, 1).bytes[1..].map(digit => Int(digit)) }

test "every pair of short lists gets a shortest list of edits" {
  for source in 1..128 {
    for target in 1..128 { check(bits(source), bits(target)) }
  }
}

test "so do longer ones, of very different sizes too" (seed: u64) {
  var rng = random.new(seed)
  kinds = rng.below(8) + 2
  source = List.filled_by(rng.below(150), _ => rng.below(kinds))
  check(source, List.filled_by(rng.below(150), _ => rng.below(kinds)))
  check(source, source.filter(_ => rng.below(10) > 0))
}
