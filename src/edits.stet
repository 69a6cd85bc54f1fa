// The shortest list of edits that turns one list into another (Levenshtein's distance).
//
// Suggestions are judged by counting these, so the list has to be the shortest however long it is,
// which the diff library doesn't promise. This finds where a shortest path crosses the middle of
// the source, and does the same for each half (Hirschberg, 1975). It works on 64 rows of the table
// at once (Myers, 1999), and only near its diagonal (Ukkonen, 1985). So its time grows with the
// size of the lists times the number of edits, and its memory with their size alone.
part proofs/edits

pub type Edit = keep | replace | delete | insert

const block_size = 64

// The diagonals of the table, as a column less its row, that a path may use.
data Band { low: Int, high: Int }

// Returns the band that holds every path of at most `budget` edits. It's the same from either end.
fn band_for(source: [Size], target: [Size], budget: Int) -> Band {
  difference = target.size - source.size
  spare = max(budget - difference.abs(), 0) / 2
  Band { low: min(difference, 0) - spare, high: max(difference, 0) + spare }
}

// Each bit says whether one of 64 cells is one more, or one less, than its neighbor.
data Slopes { rises: u64, falls: u64 }

inline fn Slopes.at(self, row: Int) -> i8 { i8((@rises >> row) & 1) - i8((@falls >> row) & 1) }

// A column of the table, compared with the cells above its own and with those to their left.
data Column { down: Slopes, across: Slopes }

// Returns the column after one with these slopes. `equal` has a bit for each row whose item is the
// column's, and `step` is how much the cell above the column exceeds the one to its left.
inline fn next_column(down: Slopes, equal: u64, step: i8) -> Column {
  proved require down.rises & down.falls == 0 and -1 <= step <= 1
  claim result.down.rises & result.down.falls == 0
  claim every row in 0..64 { follows_rule(down, equal, step, result, row) } by bits

  carried_gain: u64 = if step > 0 { 1 } else { 0 }
  carried_loss: u64 = if step < 0 { 1 } else { 0 }
  matches = equal | carried_loss
  vertical = equal | down.falls
  horizontal = (((matches & down.rises) +% down.rises) ^ down.rises) | matches

  gains = down.falls | ~(horizontal | down.rises)
  losses = down.rises & horizontal
  gains_above = (gains <<% 1) | carried_gain
  rises = (losses <<% 1) | carried_loss | ~(vertical | gains_above)
  Column {
    down: Slopes { rises, falls: gains_above & vertical },
    across: Slopes { rises: gains, falls: losses },
  }
}

// `steps` holds how much each cell of a row exceeds the one to its left: -1, 0 or 1. This moves it
// down past the rows of `block`. `masks` has a slot for each item, and is all zeros between calls.
fn descend(edit steps: [i8], block: [Size], target: [Size], edit masks: [u64]) {
  require 1 <= block.size <= block_size and steps.size == target.size
  proved require are_steps(steps) and is_clear(masks)
  claim are_steps(steps) and is_clear(masks)
  claim every column in 0..steps.size {
    steps[column] == step_below(old steps, block, target, column)
  }

  for row, item in block {
    invariant marks(masks, block[..row])

    spec unmarked = masks
    masks[item] |= u64(1) << row
    proof one_more_mark(unmarked, masks, block, row)
  }

  last_row = block.size - 1
  var down = Slopes { rises: u64.max_value(), falls: 0 }
  proof first_column(old steps, block, target)
  for column, item in target {
    invariant down.rises & down.falls == 0 and is_column(down, old steps, block, target, column)
    invariant are_steps(steps)
    invariant every later in column..steps.size { steps[later] == (old steps)[later] }
    invariant every done in 0..column { steps[done] == step_below(old steps, block, target, done) }

    next = next_column(down, masks[item], steps[column])
    proof column_follows(down, masks[item], next, old steps, block, target, column)
    steps[column] = next.across.at(last_row)
    down = next.down
  }

  for row, item in block {
    invariant every other in 0..masks.size { masks[other] == 0 or block[row..].has(other) }

    masks[item] = 0
  }
}

// Returns the edits from all of `source` to each prefix of `target`. A count may be too high if its
// shortest path leaves the band, but it's never too low.
fn distances(source: [Size], target: [Size], band: Band, edit masks: [u64]) -> List<Int> {
  proved require is_clear(masks)
  claim is_clear(masks)

  var steps = List.filled(target.size, i8(1))
  for top in 0..source.size by block_size {
    block = source[top..].first_items(block_size)
    left = max(top + band.low, 0)
    right = min(top + block.size + band.high, target.size)
    descend(edit steps[left..right], block, target[left..right], edit masks)
  }

  var row: List<Int> = [source.size]
  for at, step in steps { row.push(row[at] + step) }
  row
}

// Where a shortest path crosses the middle row, and how many edits it has on each side.
data Crossing { column: Size, edits_before: Int, edits_after: Int }

// `guess` is the likely number of edits. A wrong guess only takes longer.
fn crossing(source: [Size], target: [Size], guess: Int, edit masks: [u64]) -> Crossing {
  proved require is_clear(masks)
  claim is_clear(masks)

  middle = source.size / 2
  var budget = max(guess, (target.size - source.size).abs())
  loop {
    band = band_for(source, target, budget)
    before = distances(source[..middle], target, band, edit masks)
    after = distances(source[middle..].reversed(), target.reversed(), band, edit masks).reversed()

    var column: Size = 0
    for at in 1..before.size {
      if before[at] + after[at] < before[column] + after[column] { column = at }
    }

    total = before[column] + after[column]
    if total <= budget {
      return Crossing { column, edits_before: before[column], edits_after: after[column] }
    }

    budget = min(total, 4 * budget + block_size)
  }
}

fn add_edits(
  edit edits: List<Edit>,
  source: [Size],
  target: [Size],
  guess: Int,
  edit masks: [u64],
) {
  proved require is_clear(masks)
  claim is_clear(masks)

  if source == target {
    edits.grow_by(source.size, :keep)
  } else if source.is_empty() or target.is_empty() {
    edits.grow_by(source.size, :delete)
    edits.grow_by(target.size, :insert)
  } else if source is [item] {
    at = target.find(item) else 0
    edits.grow_by(at, :insert)
    edits.push(if target[at] == item { :keep } else { :replace })
    edits.grow_by(target.size - at - 1, :insert)
  } else {
    middle = source.size / 2
    Crossing { column, edits_before, edits_after } = crossing(source, target, guess, edit masks)
    add_edits(edit edits, source[..middle], target[..column], edits_before, edit masks)
    add_edits(edit edits, source[middle..], target[column..], edits_after, edit masks)
  }
}

// The items should be small numbers, since each takes a slot in a table.
pub fn shortest(source: [Size], target: [Size]) -> List<Edit> {
  var edits = List<Edit>(), masks = List.filled(((source + target).max() else 0) + 1, u64(0))
  add_edits(edit edits, source, target, 0, edit masks)
  edits
}
