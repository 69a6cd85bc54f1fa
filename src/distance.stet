// What "the fewest edits" means, for the claims of other modules. None of this is compiled.

// The textbook's definition (Levenshtein's distance): the last items are paired, or one is left
// out.
pub spec fn between<T: Exact>(source: [T], target: [T]) -> Int {
  decreases source.size + target.size
  claim result >= source.size - target.size and result >= target.size - source.size
  claim result <= max(source.size, target.size)

  if source.size == 0 or target.size == 0 { return source.size + target.size }
  (i, j) = (source.size - 1, target.size - 1)
  paired = between(source[..i], target[..j]) + if source[i] == target[j] { 0 } else { 1 }
  min(paired, min(between(source[..i], target), between(source, target[..j])) + 1)
}

// The definition, as the textbook's table has it.
pub proof fn table_step<T: Exact>(source: [T], target: [T], i: Int, j: Int) {
  require 0 <= i < source.size, 0 <= j < target.size
  claim between(source[..i + 1], target[..j + 1]) == min(
    between(source[..i], target[..j]) + if source[i] == target[j] { 0 } else { 1 },
    min(between(source[..i], target[..j + 1]), between(source[..i + 1], target[..j])) + 1,
  )
}

pub proof fn none_if_equal<T: Exact>(items: [T]) { claim between(items, items) == 0 }

pub proof fn from_one_item<T: Exact>(item: T, target: [T]) {
  require target.size > 0
  claim between([item], target) == target.size - if target.has(item) { 1 } else { 0 }

  if target.size > 1 { from_one_item(item, target[..target.size - 1]) }
}

// Editing two parts on their own is one way to edit the whole.
pub proof fn joined<T: Exact>(a: [T], b: [T], more_a: [T], more_b: [T]) {
  decreases more_a.size + more_b.size
  claim between(a + more_a, b + more_b) <= between(a, b) + between(more_a, more_b)

  (i, j) = (more_a.size - 1, more_b.size - 1)
  if i >= 0 { joined(a, b, more_a[..i], more_b) }

  if j >= 0 { joined(a, b, more_a, more_b[..j]) }

  if i >= 0 and j >= 0 { joined(a, b, more_a[..i], more_b[..j]) }
}

// Where some shortest path leaves the first `row` items of the source.
pub spec fn crossing<T: Exact>(source: [T], target: [T], row: Int) -> Int {
  require 0 <= row <= source.size
  decreases source.size + target.size
  claim 0 <= result <= target.size

  if row == source.size or target.size == 0 { return target.size }
  (i, j) = (source.size - 1, target.size - 1)
  whole = between(source, target)
  if whole == between(source[..i], target) + 1 { return crossing(source[..i], target, row) }
  if whole == between(source, target[..j]) + 1 { return crossing(source, target[..j], row) }
  crossing(source[..i], target[..j], row)
}

pub proof fn divided<T: Exact>(source: [T], target: [T], row: Int) {
  require 0 <= row <= source.size
  decreases source.size + target.size

  spec column = crossing(source, target, row)
  claim between(source[..row], target[..column]) + between(source[row..], target[column..])
    <= between(source, target)

  if row < source.size and target.size > 0 {
    (i, j) = (source.size - 1, target.size - 1)
    whole = between(source, target)
    if whole == between(source[..i], target) + 1 {
      divided(source[..i], target, row)
    } else if whole == between(source, target[..j]) + 1 {
      divided(source, target[..j], row)
    } else {
      divided(source[..i], target[..j], row)
    }
  }
}

proof fn reversing_adds_none<T: Exact>(source: [T], target: [T]) {
  decreases source.size + target.size
  claim between(source.reversed(), target.reversed()) <= between(source, target)

  if source.size > 0 and target.size > 0 {
    (i, j) = (source.size - 1, target.size - 1)
    prove source.reversed() == [source[i]] + source[..i].reversed()
    prove target.reversed() == [target[j]] + target[..j].reversed()
    reversing_adds_none(source[..i], target[..j])
    reversing_adds_none(source[..i], target)
    reversing_adds_none(source, target[..j])
    joined([source[i]], [target[j]], source[..i].reversed(), target[..j].reversed())
    joined([source[i]], [], source[..i].reversed(), target.reversed())
    joined([], [target[j]], source.reversed(), target[..j].reversed())
  }
}

pub proof fn same_from_either_end<T: Exact>(source: [T], target: [T]) {
  claim between(source.reversed(), target.reversed()) == between(source, target)

  reversing_adds_none(source.reversed(), target.reversed())
}

// Only which items are equal matters, so they can be numbered first.
pub proof fn same_if_numbered<T: Exact, N: Exact>(
  source: [T],
  target: [T],
  source_numbers: [N],
  target_numbers: [N],
) {
  require source_numbers.size == source.size, target_numbers.size == target.size
  require every i in 0..source.size {
    every j in 0..target.size {
      (source[i] == target[j]) == (source_numbers[i] == target_numbers[j])
    }
  }

  decreases source.size + target.size
  claim between(source, target) == between(source_numbers, target_numbers)

  if source.size > 0 and target.size > 0 {
    (i, j) = (source.size - 1, target.size - 1)
    same_if_numbered(source[..i], target[..j], source_numbers[..i], target_numbers[..j])
    same_if_numbered(source[..i], target, source_numbers[..i], target_numbers)
    same_if_numbered(source, target[..j], source_numbers, target_numbers[..j])
  }
}

// If two lists differ in just one item, that's one edit. No other proof calls this. Together with
// `comparison.raw_steno_is_one_item`, it backs the rule that an untranslated chord that stands for
// one word is one error.
pub proof fn one_item_differs<T: Exact>(before: [T], item: T, other: T, after: [T]) {
  require item != other
  claim between(before + [item] + after, before + [other] + after) == 1

  none_if_equal(before)
}
