// Why the list of edits is a shortest one. None of this is compiled.
part of edits

// One block of rows: the bits give just what the textbook's table would.

spec fn are_steps(steps: [i8]) -> Bool {
  every step in steps { -1 <= step <= 1 }
}

spec fn is_clear(masks: [u64]) -> Bool {
  every mask in masks { mask == 0 }
}

spec fn slope(slopes: Slopes, row: Int) -> Int {
  (if has_bit(slopes.rises, row) { 1 } else { 0 })
    - (if has_bit(slopes.falls, row) { 1 } else { 0 })
}

// The textbook's rule for one cell, in terms of how much it exceeds its three neighbors.
spec fn follows_rule(down: Slopes, equal: u64, step: i8, next: Column, row: Int) -> Bool {
  above = if row == 0 { Int(step) } else { slope(next.across, row - 1) }
  diagonal = min(if has_bit(equal, row) { 0 } else { 1 }, min(slope(down, row), above) + 1)
  slope(next.across, row) == diagonal - slope(down, row)
    and slope(next.down, row) == diagonal - above
}

// The table of a block whose top row has these steps, and whose corner is 0.
spec fn cell(steps: [i8], block: [Size], target: [Size], row: Int, column: Int) -> Int {
  require 0 <= row <= block.size, 0 <= column <= steps.size, steps.size == target.size
  decreases row + column

  if row == 0 { return steps[..column].sum() }
  if column == 0 { return row }
  paired = cell(steps, block, target, row - 1, column - 1)
    + if block[row - 1] == target[column - 1] { 0 } else { 1 }
  above = cell(steps, block, target, row - 1, column)
  min(paired, min(above, cell(steps, block, target, row, column - 1)) + 1)
}

spec fn step_below(steps: [i8], block: [Size], target: [Size], column: Int) -> Int {
  require 0 <= column < steps.size, steps.size == target.size

  cell(steps, block, target, block.size, column + 1)
    - cell(steps, block, target, block.size, column)
}

spec fn is_column(down: Slopes, steps: [i8], block: [Size], target: [Size], column: Int) -> Bool {
  require 0 <= column <= steps.size, steps.size == target.size

  every row in 0..block.size {
    slope(down, row)
      == cell(steps, block, target, row + 1, column) - cell(steps, block, target, row, column)
  }
}

// Whether each item's mask has the rows that hold it.
spec fn marks(masks: [u64], block: [Size]) -> Bool {
  every item in 0..masks.size {
    (masks[item] == 0 or block.has(item)) and every row in 0..64 {
      has_bit(masks[item], row) == (row < block.size and block[row] == item)
    }
  }
}

proof fn one_more_mark(before: [u64], after: [u64], block: [Size], row: Int) {
  require 0 <= row < block.size <= 64, block[row] < before.size, marks(before, block[..row])
  require after == before.with_item_at(block[row], before[block[row]] | (u64(1) << row))
  claim marks(after, block[..row + 1])

  set_bit_if(before[block[row]], row, true)
}

proof fn first_column(steps: [i8], block: [Size], target: [Size]) {
  require block.size <= 64, steps.size == target.size
  claim is_column(Slopes { rises: u64.max_value(), falls: 0 }, steps, block, target, 0)

  prove every row in 0..64 { has_bit(u64.max_value(), row) and not has_bit(0, row) } by bits
}

proof fn column_follows(
  down: Slopes,
  equal: u64,
  next: Column,
  steps: [i8],
  block: [Size],
  target: [Size],
  column: Int,
) {
  require 1 <= block.size <= 64, 0 <= column < steps.size, steps.size == target.size
  require is_column(down, steps, block, target, column)
  require every row in 0..block.size { has_bit(equal, row) == (block[row] == target[column]) }
  require every row in 0..64 { follows_rule(down, equal, steps[column], next, row) }
  claim is_column(next.down, steps, block, target, column + 1)
  claim slope(next.across, block.size - 1) == step_below(steps, block, target, column)

  prove steps[..column + 1].sum() == steps[..column].sum() + steps[column]
  prove every row in 0..block.size {
    slope(next.across, row)
        == cell(steps, block, target, row + 1, column + 1)
          - cell(steps, block, target, row + 1, column)
      and slope(next.down, row)
        == cell(steps, block, target, row + 1, column + 1)
          - cell(steps, block, target, row, column + 1)
  } by {
    prove follows_rule(down, equal, steps[column], next, row)
    prove slope(down, row)
      == cell(steps, block, target, row + 1, column) - cell(steps, block, target, row, column)
  }
}
