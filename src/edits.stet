// The shortest list of edits that turns one list into another (Levenshtein's distance).
//
// Suggestions are judged by counting these, so the list has to be the shortest however long it is,
// which the diff library doesn't promise. This finds where a shortest path crosses the middle of
// the source, and does the same for each half (Hirschberg, 1975). It works on 64 rows of the table
// at once (Myers, 1999), and only near its diagonal (Ukkonen, 1985). So its time grows with the
// size of the lists times the number of edits, and its memory with their size alone.

pub type Edit = keep | replace | delete | insert

const block_size = 64

// The diagonals of the table, as a column less its row, that a path may use.
data Band { low: Int, high: Int }

// Returns the band that holds every path of at most `budget` edits. It's the same from either end.
fn band_for(source: [Size], target: [Size], budget: Int) -> Band {
  difference = target.size - source.size
  spare = max(budget - difference.abs(), 0) / 2
  Band { low: min(difference, 0) - spare, high: max(difference, 0) + spare }
}

// `steps` holds how much each cell of a row exceeds the one to its left: -1, 0 or 1. This moves it
// down past the rows of `block`. `masks` has a slot for each item, and is all zeros between calls.
fn descend(edit steps: [i8], block: [Size], target: [Size], edit masks: [u64]) {
  require 1 <= block.size <= block_size and steps.size == target.size

  for row, item in block { masks[item] |= u64(1) << row }
  last_row = block.size - 1

  // Each bit says whether a cell of the column is one more, or one less, than the cell above.
  var rises = u64.max_value(), falls: u64 = 0
  for column, item in target {
    carried_gain: u64 = if steps[column] > 0 { 1 } else { 0 }
    carried_loss: u64 = if steps[column] < 0 { 1 } else { 0 }
    matches = masks[item] | carried_loss
    vertical = masks[item] | falls
    horizontal = (((matches & rises) +% rises) ^ rises) | matches

    // These say the same of a cell and the one to its left.
    gains = falls | ~(horizontal | rises)
    losses = rises & horizontal
    steps[column] = i8((gains >> last_row) & 1) - i8((losses >> last_row) & 1)

    gains_above = (gains <<% 1) | carried_gain
    rises = (losses <<% 1) | carried_loss | ~(vertical | gains_above)
    falls = gains_above & vertical
  }

  for item in block { masks[item] = 0 }
}

// Returns the edits from all of `source` to each prefix of `target`. A count may be too high if its
// shortest path leaves the band, but it's never too low.
fn distances(source: [Size], target: [Size], band: Band, edit masks: [u64]) -> List<Int> {
  var steps = List.filled(target.size, i8(1))
  for top in 0..source.size by block_size {
    block = source[top..].first_items(block_size)
    left = max(top + band.low, 0)
    right = min(top + block.size + band.high, target.size)
    descend(edit steps[left..right], block, target[left..right], edit masks)
  }

  var row: List<Int> = [source.size]
  for at, step in steps { row.push(row[at] + step) }
  row
}

// Where a shortest path crosses the middle row, and how many edits it has on each side.
data Crossing { column: Size, edits_before: Int, edits_after: Int }

// `guess` is the likely number of edits. A wrong guess only takes longer.
fn crossing(source: [Size], target: [Size], guess: Int, edit masks: [u64]) -> Crossing {
  middle = source.size / 2
  var budget = max(guess, (target.size - source.size).abs())
  loop {
    band = band_for(source, target, budget)
    before = distances(source[..middle], target, band, edit masks)
    after = distances(source[middle..].reversed(), target.reversed(), band, edit masks).reversed()

    var column: Size = 0
    for at in 1..before.size {
      if before[at] + after[at] < before[column] + after[column] { column = at }
    }

    total = before[column] + after[column]
    if total <= budget {
      return Crossing { column, edits_before: before[column], edits_after: after[column] }
    }

    budget = min(total, 4 * budget + block_size)
  }
}

fn add_edits(
  edit edits: List<Edit>,
  source: [Size],
  target: [Size],
  guess: Int,
  edit masks: [u64],
) {
  if source == target {
    edits.grow_by(source.size, :keep)
  } else if source.is_empty() or target.is_empty() {
    edits.grow_by(source.size, :delete)
    edits.grow_by(target.size, :insert)
  } else if source is [item] {
    at = target.find(item) else 0
    edits.grow_by(at, :insert)
    edits.push(if target[at] == item { :keep } else { :replace })
    edits.grow_by(target.size - at - 1, :insert)
  } else {
    middle = source.size / 2
    Crossing { column, edits_before, edits_after } = crossing(source, target, guess, edit masks)
    add_edits(edit edits, source[..middle], target[..column], edits_before, edit masks)
    add_edits(edit edits, source[middle..], target[column..], edits_after, edit masks)
  }
}

// The items should be small numbers, since each takes a slot in a table.
pub fn shortest(source: [Size], target: [Size]) -> List<Edit> {
  var edits = List<Edit>(), masks = List.filled(((source + target).max() else 0) + 1, u64(0))
  add_edits(edit edits, source, target, 0, edit masks)
  edits
}
