// The shortest list of edits that turns one list into another (Levenshtein's distance).
//
// Suggestions are judged by counting these, so the list has to be the shortest however long it is,
// which the diff library doesn't promise. This finds where a shortest path crosses the middle of
// the source, and does the same for each half (Hirschberg, 1975). It works on 64 rows of the table
// at once (Myers, 1999), and only near its diagonal (Ukkonen, 1985). So its time grows with the
// size of the lists times the number of edits, and its memory with their size alone.
part proofs/edits

import ./distance

pub type Edit = keep | replace | delete | insert

// Whether these edits turn the source into the target.
pub spec fn turns(edits: [Edit], source: [Size], target: [Size]) -> Bool {
  last = edits.last() else return source.size == 0 and target.size == 0
  i = if last is :insert { source.size } else { source.size - 1 }
  j = if last is :delete { target.size } else { target.size - 1 }
  i >= 0
    and j >= 0
    and (last is not :keep or source[i] == target[j])
    and turns(edits[..edits.size - 1], source[..i], target[..j])
}

pub spec fn error_count(edits: [Edit]) -> Int { edits.count(step => step is not :keep) }

// How many items of the source, and of the target, these edits pass.
pub spec fn source_count(edits: [Edit]) -> Int { edits.count(step => step is not :insert) }
pub spec fn target_count(edits: [Edit]) -> Int { edits.count(step => step is not :delete) }

const block_size = 64

// The diagonals of the table, as a column less its row, that a path may use.
data Band { low: Int, high: Int }

// Returns the band that holds every path of at most `budget` edits. It's the same from either end.
fn band_for(source: [Size], target: [Size], budget: Int) -> Band {
  claim result.low <= 0 <= result.high and result.low + result.high == target.size - source.size
  claim result.high - result.low + 1 >= budget

  difference = target.size - source.size
  spare = max(budget - difference.abs(), 0) / 2
  Band { low: min(difference, 0) - spare, high: max(difference, 0) + spare }
}

// Each bit says whether one of 64 cells is one more, or one less, than its neighbor.
data Slopes { rises: u64, falls: u64 }

inline fn Slopes.at(self, row: Int) -> i8 { i8((@rises >> row) & 1) - i8((@falls >> row) & 1) }

// A column of the table, compared with the cells above its own and with those to their left.
data Column { down: Slopes, across: Slopes }

// Returns the column after one with these slopes. `equal` has a bit for each row whose item is the
// column's, and `step` is how much the cell above the column exceeds the one to its left.
inline fn next_column(down: Slopes, equal: u64, step: i8) -> Column {
  proved require down.rises & down.falls == 0 and -1 <= step <= 1
  claim result.down.rises & result.down.falls == 0
  claim every row in 0..64 { follows_rule(down, equal, step, result, row) } by bits

  carried_gain: u64 = if step > 0 { 1 } else { 0 }
  carried_loss: u64 = if step < 0 { 1 } else { 0 }
  matches = equal | carried_loss
  vertical = equal | down.falls
  horizontal = (((matches & down.rises) +% down.rises) ^ down.rises) | matches

  gains = down.falls | ~(horizontal | down.rises)
  losses = down.rises & horizontal
  gains_above = (gains <<% 1) | carried_gain
  rises = (losses <<% 1) | carried_loss | ~(vertical | gains_above)
  Column {
    down: Slopes { rises, falls: gains_above & vertical },
    across: Slopes { rises: gains, falls: losses },
  }
}

// `steps` holds how much each cell of a row exceeds the one to its left: -1, 0 or 1. This moves it
// down past the rows of `block`. `masks` has a slot for each item, and is all zeros between calls.
fn descend(edit steps: [i8], block: [Size], target: [Size], edit masks: [u64]) {
  require 1 <= block.size <= block_size and steps.size == target.size
  proved require are_steps(steps) and is_clear(masks)
  claim are_steps(steps) and is_clear(masks)
  claim every column in 0..steps.size {
    steps[column] == step_below(old steps, block, target, column)
  }

  for row, item in block {
    invariant marks(masks, block[..row])

    masks[item] |= u64(1) << row
  }

  last_row = block.size - 1
  var down = Slopes { rises: u64.max_value(), falls: 0 }
  proof first_column(old steps, block, target)
  for column, item in target {
    // The bits stand for this column of the textbook's table.
    invariant down.rises & down.falls == 0 and is_column(down, old steps, block, target, column)

    next = next_column(down, masks[item], steps[column])
    proof column_follows(down, masks[item], next, old steps, block, target, column)
    steps[column] = next.across.at(last_row)
    down = next.down
  }

  for row, item in block {
    invariant every other in 0..masks.size { masks[other] == 0 or block[row..].has(other) }

    masks[item] = 0
  }
}

// Returns the edits from all of `source` to each prefix of `target`. A count may be too high if its
// shortest path leaves the band, but it's never too low.
fn distances(source: [Size], target: [Size], band: Band, edit masks: [u64]) -> List<Int> {
  proved require is_clear(masks) and band.low <= 0 <= band.high
  claim is_clear(masks) and result.size == target.size + 1
  claim every column in 0..result.size {
    fits(source, target, band, source.size, column, result[column])
  }

  var steps = List.filled(target.size, i8(1)), top = 0
  while top < source.size {
    // The steps stand for row `top` of the table, which is exact wherever the band matters.
    invariant is_row(source, target, band, top, steps)

    block = source[top..].first_items(block_size)
    left = max(top + band.low, 0)
    right = min(top + block.size + band.high, target.size)
    spec above = steps
    descend(edit steps[left..right], block, target[left..right], edit masks)
    proof next_row(source, target, band, top, block.size, left, right, above, steps)
    top += block.size
  }

  var row: List<Int> = [source.size]
  for at, step in steps {
    invariant every column in 0..=at { row[column] == source.size + steps[..column].sum() }

    row.push(row[at] + step)
  }

  row
}

// Where a shortest path crosses the middle row, and how many edits it has on each side.
data Crossing { column: Size, edits_before: Int, edits_after: Int }

// `guess` is the likely number of edits. A wrong guess only takes longer.
fn crossing(source: [Size], target: [Size], guess: Int, edit masks: [u64]) -> Crossing {
  proved require is_clear(masks)
  claim is_clear(masks) and result.column <= target.size
  claim edits_via(source, target, source.size / 2, result.column)
    == distance.between(source, target)

  middle = source.size / 2
  var budget = max(guess, (target.size - source.size).abs())
  loop {
    band = band_for(source, target, budget)
    before = distances(source[..middle], target, band, edit masks)
    after = distances(source[middle..].reversed(), target.reversed(), band, edit masks).reversed()

    var column: Size = 0
    for at in 1..before.size {
      if before[at] + after[at] < before[column] + after[column] { column = at }
    }

    total = before[column] + after[column]
    if total <= budget {
      proof halves_meet(source, target, band, middle, before, after, column)
      return Crossing { column, edits_before: before[column], edits_after: after[column] }
    }

    budget = min(total, 4 * budget + block_size)
  }
}

fn add_edits(
  edit edits: List<Edit>,
  source: [Size],
  target: [Size],
  guess: Int,
  edit masks: [u64],
) {
  proved require is_clear(masks)
  claim is_clear(masks)
  claim error_count(edits) == error_count(old edits) + distance.between(source, target)
  claim (old edits).is_prefix_of(edits) and turns(edits[(old edits).size..], source, target)

  spec start = edits.size
  if source == target {
    edits.grow_by(source.size, :keep)
    proof distance.none_if_equal(source)
    proof all_alike(edits[start..], :keep, source, target)
  } else if source.is_empty() or target.is_empty() {
    edits.grow_by(source.size, :delete)
    edits.grow_by(target.size, :insert)
    proof all_alike(
      edits[start..],
      if source.is_empty() { :insert } else { :delete },
      source,
      target,
    )
  } else if source is [item] {
    at = target.find(item) else 0
    edits.grow_by(at, :insert)
    edits.push(if target[at] == item { :keep } else { :replace })
    edits.grow_by(target.size - at - 1, :insert)
    proof distance.from_one_item(item, target)
    proof among_inserts(edits[start..], at, source, target)
  } else {
    middle = source.size / 2
    Crossing { column, edits_before, edits_after } = crossing(source, target, guess, edit masks)
    add_edits(edit edits, source[..middle], target[..column], edits_before, edit masks)
    spec first_half = edits[start..]
    add_edits(edit edits, source[middle..], target[column..], edits_after, edit masks)
    proof in_two_parts(edits[start..], source, target, first_half.size, middle, column)
  }
}

// The items should be small numbers, since each takes a slot in a table.
pub fn shortest(source: [Size], target: [Size]) -> List<Edit> {
  claim turns(result, source, target)
  claim error_count(result) == distance.between(source, target)

  var edits = List<Edit>(), masks = List.filled(((source + target).max() else 0) + 1, u64(0))
  add_edits(edit edits, source, target, 0, edit masks)
  edits
}
