// Why a path always reaches the end, and leads back to the start. None of this is compiled.
part of pairing

spec fn has_cell(columns: [Column], unit: Int, word: Int) -> Bool {
  0 <= unit < columns.size
    and columns[unit].band.start <= word < columns[unit].band.end
    and columns[unit].paths.size == columns[unit].band.end - columns[unit].band.start
}

spec fn is_reached(columns: [Column], unit: Int, word: Int) -> Bool {
  has_cell(columns, unit, word) and columns[unit].paths[word - columns[unit].band.start] is not none
}

// Whether this cell is reached, and so is the same word in the next column, if its band has that.
spec fn is_passed(columns: [Column], unit: Int, word: Int) -> Bool {
  is_reached(columns, unit, word)
    and (not has_cell(columns, unit + 1, word) or is_reached(columns, unit + 1, word))
}

// Whether each path's last pair ends at its cell, and starts at an earlier one that's reached.
spec fn are_linked(columns: [Column]) -> Bool {
  every unit, column in columns {
    column.paths.size == column.band.end - column.band.start and every at, path in column.paths {
      if path is some(Path { cost, last }) {
        0 <= cost <= (opening_cost + replacement_cost) * (unit + last.words.end)
          and last.units.end == unit
          and last.words.end == column.band.start + at
          and is_reached(columns, last.units.start, last.words.start)
          and (last.units.start < unit
            or last.words.start < last.words.end
            or unit + last.words.end == 0)
      }
    }
  }
}

// Whether the bands are as they were, and no cell has lost its path.
spec fn grows(before: [Column], after: [Column]) -> Bool {
  after.size == before.size and every unit, column in before {
    after[unit].band == column.band
      and after[unit].paths.size == column.paths.size
      and every at, path in column.paths { path is none or after[unit].paths[at] is not none }
  }
}

// Whether each pair ends where the one before it starts, from the end back to this unit and word.
spec fn lead_back(pairs: [Pair], unit_count: Int, word_count: Int, unit: Int, word: Int) -> Bool {
  last = pairs.last() else return unit == unit_count and word == word_count
  pairs[0].units.end == unit_count
    and pairs[0].words.end == word_count
    and last.units.start == unit
    and last.words.start == word
    and every at in 1..pairs.size {
      pairs[at].units.end == pairs[at - 1].units.start
        and pairs[at].words.end == pairs[at - 1].words.start
    }
}
