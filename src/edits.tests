import random
import ./samples

fn check(source: [Size], target: [Size]) {
  edits = shortest(source, target)
  var i = 0, j = 0
  for step in edits {
    if step is :keep | :replace { expect (source[i] == target[j]) == (step is :keep) }
    if step is not :insert { i += 1 }
    if step is not :delete { j += 1 }
  }

  expect (i, j) == (source.size, target.size)
  expect edits.count(step => step is not :keep) == samples.plain_distance(source, target)
}

// Numbers from 1 up stand for every list of zeros and ones.
fn bits(number: Int) -> List<Size> { number.to_radix(2, 1).bytes[1..].map(digit => Size(digit)) }

test "every pair of short lists gets a shortest list of edits" {
  for source in 1..128 {
    for target in 1..128 { check(bits(source), bits(target)) }
  }
}

test "long lists get a shortest list of edits, even if their sizes are far apart" (seed: u64) {
  var rng = random.new(seed)
  kinds = rng.below(8) + 2
  source = List.filled_by(rng.below(150), _ => Size(rng.below(kinds)))
  check(source, List.filled_by(rng.below(150), _ => Size(rng.below(kinds))))
  check(source, source.filter(_ => rng.below(10) > 0))
}

test "lists of many blocks get a shortest list of edits, even far from the diagonal" {
  var rng = random.new(u64(each(0..40)))
  source = List.filled_by(700, _ => Size(rng.below(50)))
  var target = source.filter(_ => rng.below(20) > 0)
  moved = target.split_off(target.size - rng.below(300))
  at = rng.below(target.size)
  check(source, target[..at] + moved + target[at..])
  check(target[..at] + moved + target[at..], source)
}
