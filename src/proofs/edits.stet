// Why the list of edits is a shortest one. None of this is compiled.
part of edits

// One block of rows: the bits give just what the textbook's table would.

spec fn are_steps(steps: [i8]) -> Bool {
  every step in steps { -1 <= step <= 1 }
}

spec fn is_clear(masks: [u64]) -> Bool {
  every mask in masks { mask == 0 }
}

spec fn slope(slopes: Slopes, row: Int) -> Int {
  (if has_bit(slopes.rises, row) { 1 } else { 0 })
    - (if has_bit(slopes.falls, row) { 1 } else { 0 })
}

// The textbook's rule for one cell, in terms of how much it exceeds its three neighbors.
spec fn follows_rule(down: Slopes, equal: u64, step: i8, next: Column, row: Int) -> Bool {
  above = if row == 0 { Int(step) } else { slope(next.across, row - 1) }
  diagonal = min(if has_bit(equal, row) { 0 } else { 1 }, min(slope(down, row), above) + 1)
  slope(next.across, row) == diagonal - slope(down, row)
    and slope(next.down, row) == diagonal - above
}

// The table of a block whose top row has these steps, and whose corner is 0.
spec fn cell(steps: [i8], block: [Size], target: [Size], row: Int, column: Int) -> Int {
  require 0 <= row <= block.size, 0 <= column <= steps.size, steps.size == target.size
  decreases row + column

  if row == 0 { return steps[..column].sum() }
  if column == 0 { return row }
  paired = cell(steps, block, target, row - 1, column - 1)
    + if block[row - 1] == target[column - 1] { 0 } else { 1 }
  above = cell(steps, block, target, row - 1, column)
  min(paired, min(above, cell(steps, block, target, row, column - 1)) + 1)
}

spec fn step_below(steps: [i8], block: [Size], target: [Size], column: Int) -> Int {
  require 0 <= column < steps.size, steps.size == target.size

  cell(steps, block, target, block.size, column + 1)
    - cell(steps, block, target, block.size, column)
}

spec fn is_column(down: Slopes, steps: [i8], block: [Size], target: [Size], column: Int) -> Bool {
  require 0 <= column <= steps.size, steps.size == target.size

  every row in 0..block.size {
    slope(down, row)
      == cell(steps, block, target, row + 1, column) - cell(steps, block, target, row, column)
  }
}

// Whether each item's mask has the rows that hold it.
spec fn marks(masks: [u64], block: [Size]) -> Bool {
  every item in 0..masks.size {
    (masks[item] == 0 or block.has(item)) and every row in 0..64 {
      has_bit(masks[item], row) == (row < block.size and block[row] == item)
    }
  }
}

proof fn first_column(steps: [i8], block: [Size], target: [Size]) {
  require block.size <= 64, steps.size == target.size
  claim is_column(Slopes { rises: u64.max_value(), falls: 0 }, steps, block, target, 0)
}

proof fn column_follows(
  down: Slopes,
  equal: u64,
  next: Column,
  steps: [i8],
  block: [Size],
  target: [Size],
  column: Int,
) {
  require 1 <= block.size <= 64, 0 <= column < steps.size, steps.size == target.size
  require is_column(down, steps, block, target, column)
  require every row in 0..block.size { has_bit(equal, row) == (block[row] == target[column]) }
  require every row in 0..64 { follows_rule(down, equal, steps[column], next, row) }
  claim is_column(next.down, steps, block, target, column + 1)
  claim slope(next.across, block.size - 1) == step_below(steps, block, target, column)

  prove every row in 0..block.size {
    slope(next.across, row)
        == cell(steps, block, target, row + 1, column + 1)
          - cell(steps, block, target, row + 1, column)
      and slope(next.down, row)
        == cell(steps, block, target, row + 1, column + 1)
          - cell(steps, block, target, row, column + 1)
  }
}

// The band: no count is too low, and none is too high on a path that's short enough for the band.

spec fn fits(
  source: [Size],
  target: [Size],
  band: Band,
  row: Int,
  column: Int,
  count: Int,
) -> Bool {
  require 0 <= row <= source.size, 0 <= column <= target.size

  fewest = distance.between(source[..row], target[..column])
  still_due = (band.low + band.high - (column - row)).abs()
  count == fewest or (count > fewest and fewest + still_due > band.high - band.low + 1)
}

spec fn is_row(source: [Size], target: [Size], band: Band, row: Int, steps: [i8]) -> Bool {
  0 <= row <= source.size
    and steps.size == target.size
    and are_steps(steps)
    and (every column in 0..steps.size { column < row + band.high or steps[column] == 1 })
    and every column in 0..=steps.size {
      fits(source, target, band, row, column, row + steps[..column].sum())
    }
}

// Left of the band, each row just adds one.
proof fn fits_below(
  source: [Size],
  target: [Size],
  band: Band,
  top: Int,
  rows: Int,
  column: Int,
  count: Int,
) {
  require 0 <= top, 0 <= rows, top + rows <= source.size, 0 <= column <= target.size
  require column == 0 or column <= top + band.low, fits(source, target, band, top, column, count)
  require column > 0 or count == top
  claim fits(source, target, band, top + rows, column, count + rows)
}

proof fn cell_fits(
  source: [Size],
  target: [Size],
  band: Band,
  top: Int,
  size: Int,
  left: Int,
  right: Int,
  steps: [i8],
  row: Int,
  column: Int,
) {
  require is_row(source, target, band, top, steps), 0 <= row <= size, top + size <= source.size
  require left == max(top + band.low, 0), 0 <= column <= right - left, right <= target.size
  decreases row + column

  spec (window, block, items) = (steps[left..right], source[top..top + size], target[left..right])
  spec corner = top + steps[..left].sum()
  claim fits(
    source,
    target,
    band,
    top + row,
    left + column,
    corner + cell(window, block, items, row, column),
  )

  if row == 0 {} else if column == 0 {
    fits_below(source, target, band, top, row, left, corner)
  } else {
    cell_fits(source, target, band, top, size, left, right, steps, row - 1, column - 1)
    cell_fits(source, target, band, top, size, left, right, steps, row - 1, column)
    cell_fits(source, target, band, top, size, left, right, steps, row, column - 1)
  }
}

proof fn next_row(
  source: [Size],
  target: [Size],
  band: Band,
  top: Int,
  size: Int,
  left: Int,
  right: Int,
  above: [i8],
  steps: [i8],
) {
  require is_row(source, target, band, top, above), 1 <= size, top + size <= source.size
  require left == max(top + band.low, 0), right == min(top + size + band.high, target.size)
  require left <= right, steps.size == above.size, are_steps(steps)

  spec (window, block, items) = (above[left..right], source[top..top + size], target[left..right])

  require every column in 0..steps.size { left <= column < right or steps[column] == above[column] }
  require every column in 0..right - left {
    steps[left..right][column] == step_below(window, block, items, column)
  }

  claim is_row(source, target, band, top + size, steps)

  bottom = top + size
  prove every column in 0..=left {
    fits(source, target, band, bottom, column, bottom + steps[..column].sum())
  } by {
    fits_below(source, target, band, top, size, column, top + above[..column].sum())
  }

  prove every column in left..=right {
    size + steps[..column].sum()
      == above[..left].sum() + cell(window, block, items, size, column - left)
  }

  prove every column in left..=right {
    fits(source, target, band, bottom, column, bottom + steps[..column].sum())
  } by {
    cell_fits(source, target, band, top, size, left, right, above, size, column - left)
  }
}

// The middle row: the cheapest crossing is on a shortest path, if the band can hold its edits.

spec fn edits_via(source: [Size], target: [Size], row: Int, column: Int) -> Int {
  require 0 <= row <= source.size, 0 <= column <= target.size

  distance.between(source[..row], target[..column])
    + distance.between(source[row..], target[column..])
}

proof fn from_the_end(source: [Size], target: [Size], column: Int) {
  require 0 <= column <= target.size
  claim distance.between(
    source.reversed()[..source.size],
    target.reversed()[..target.size - column],
  ) == distance.between(source, target[column..])

  distance.same_from_either_end(source, target[column..])
}

proof fn halves_meet(
  source: [Size],
  target: [Size],
  band: Band,
  row: Int,
  before: [Int],
  after: [Int],
  column: Int,
) {
  require 0 <= row <= source.size, 0 <= column <= target.size
  require before.size == target.size + 1, after.size == target.size + 1
  require band.low + band.high == target.size - source.size
  require every at in 0..before.size { fits(source[..row], target, band, row, at, before[at]) }
  require every at in 0..after.size {
    fits(
      source[row..].reversed(),
      target.reversed(),
      band,
      source.size - row,
      target.size - at,
      after[at],
    )
  }

  require every at in 0..before.size { before[column] + after[column] <= before[at] + after[at] }
  require before[column] + after[column] <= band.high - band.low + 1
  claim edits_via(source, target, row, column) == distance.between(source, target)

  distance.joined(source[..row], target[..column], source[row..], target[column..])

  // The second half was counted backward.
  from_the_end(source[row..], target, column)
  prove edits_via(source, target, row, column) <= before[column] + after[column]

  best = distance.crossing(source, target, row)
  distance.divided(source, target, row)
  from_the_end(source[row..], target, best)
  prove fits(source[..row], target, band, row, best, before[best])
}

// The edits themselves.

proof fn all_alike(edits: [Edit], kind: Edit, source: [Size], target: [Size]) {
  require every step in edits { step == kind }
  require source.size == if kind is :insert { 0 } else { edits.size }
  require target.size == if kind is :delete { 0 } else { edits.size }
  require kind is not :keep or source == target
  claim turns(edits, source, target)
  claim error_count(edits) == if kind is :keep { 0 } else { edits.size }

  if edits.size > 0 {
    all_alike(
      edits[..edits.size - 1],
      kind,
      source[..max(source.size - 1, 0)],
      target[..max(target.size - 1, 0)],
    )
  }
}

proof fn among_inserts(edits: [Edit], at: Int, source: [Size], target: [Size]) {
  require source.size == 1, 0 <= at < edits.size, edits.size == target.size
  require every other in 0..edits.size { other == at or edits[other] is :insert }
  require edits[at] is :replace or (edits[at] is :keep and source[0] == target[at])
  claim turns(edits, source, target)
  claim error_count(edits) == edits.size - if edits[at] is :keep { 1 } else { 0 }

  last = edits.size - 1
  if at == last {
    all_alike(edits[..last], :insert, source[..0], target[..last])
  } else {
    among_inserts(edits[..last], at, source[..1], target[..last])
  }
}

proof fn in_two_parts(
  edits: [Edit],
  source: [Size],
  target: [Size],
  at: Int,
  row: Int,
  column: Int,
) {
  require 0 <= at <= edits.size, 0 <= row <= source.size, 0 <= column <= target.size
  require turns(edits[..at], source[..row], target[..column])
  require turns(edits[at..], source[row..], target[column..])
  claim turns(edits, source, target)

  if at < edits.size {
    last = edits.size - 1
    i = if edits[last] is :insert { source.size } else { source.size - 1 }
    j = if edits[last] is :delete { target.size } else { target.size - 1 }
    in_two_parts(edits[..last], source[..i], target[..j], at, row, column)
  }
}

pub proof fn passes_every_item(edits: [Edit], source: [Size], target: [Size]) {
  require turns(edits, source, target)
  claim source_count(edits) == source.size and target_count(edits) == target.size

  if edits.last() is some(last) {
    i = if last is :insert { source.size } else { source.size - 1 }
    j = if last is :delete { target.size } else { target.size - 1 }
    passes_every_item(edits[..edits.size - 1], source[..i], target[..j])
  }
}

proof fn starts_to_turn(edits: [Edit], source: [Size], target: [Size], end: Int) {
  require turns(edits, source, target), 0 <= end <= edits.size

  spec (i, j) = (source_count(edits[..end]), target_count(edits[..end]))
  claim i <= source.size and j <= target.size and turns(edits[..end], source[..i], target[..j])

  passes_every_item(edits, source, target)
  if end < edits.size {
    last = edits[edits.size - 1]
    rows = if last is :insert { source.size } else { source.size - 1 }
    columns = if last is :delete { target.size } else { target.size - 1 }
    starts_to_turn(edits[..edits.size - 1], source[..rows], target[..columns], end)
  }
}

// No list of edits is shorter than the distance, from any point of it to its end.
proof fn none_is_shorter(edits: [Edit], source: [Size], target: [Size], start: Int) {
  require turns(edits, source, target), 0 <= start <= edits.size

  spec (i, j) = (source_count(edits[..start]), target_count(edits[..start]))
  claim i <= source.size and j <= target.size
  claim distance.between(source[i..], target[j..])
    <= error_count(edits) - error_count(edits[..start])

  passes_every_item(edits, source, target)
  if start < edits.size {
    last = edits[edits.size - 1]
    rows = if last is :insert { source.size } else { source.size - 1 }
    columns = if last is :delete { target.size } else { target.size - 1 }
    none_is_shorter(edits[..edits.size - 1], source[..rows], target[..columns], start)
  }
}

// Each part of a shortest list is a shortest list too.
pub proof fn part_is_shortest(edits: [Edit], source: [Size], target: [Size], start: Int, end: Int) {
  require turns(edits, source, target), error_count(edits) == distance.between(source, target)
  require 0 <= start <= end <= edits.size

  spec (top, bottom) = (source_count(edits[..start]), source_count(edits[..end]))
  spec (left, right) = (target_count(edits[..start]), target_count(edits[..end]))
  claim top <= bottom <= source.size and left <= right <= target.size
  claim error_count(edits[..end]) - error_count(edits[..start])
    == distance.between(source[top..bottom], target[left..right])

  starts_to_turn(edits, source, target, start)
  none_is_shorter(edits[..start], source[..top], target[..left], 0)
  none_is_shorter(edits[..end], source[..bottom], target[..right], start)
  none_is_shorter(edits, source, target, end)
  distance.joined(source[..top], target[..left], source[top..bottom], target[left..right])
  distance.joined(source[..bottom], target[..right], source[bottom..], target[right..])
}
