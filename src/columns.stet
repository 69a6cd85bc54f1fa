// Lays out a table whose cells may be far too long for one line.
import unicode
import unicode/wrapping

const max_width = 26
const gap = "  "

fn wrap(cell: Str) -> List<Text> {
  if cell.size <= max_width { return [cell] }
  wrapping.at_spaces(cell, F64(max_width), line => F64(unicode.display_width(line)))
}

fn add_line(edit text: Text, line: Str) {
  if not line.trim_end().is_empty() { text.add("{line.trim_end()}\n") }
}

// Each row has the same number of cells. The last column isn't wrapped.
pub fn lay_out(rows: [List<Text>]) -> Text {
  last = (rows.first() else return "").size - 1
  widths = List.filled_by(last, column => {
    min(rows.map(row => unicode.display_width(row[column])).max() else 0, max_width)
  })

  var text = ""
  for row in rows {
    cells = row[..last].map(cell => wrap(cell))
    for index in 0..(cells.map(lines => lines.size).max() else 1) {
      var line = ""
      for column, lines in cells {
        piece = lines.get(index) else ""
        line.add("{unicode.pad_end(piece, widths[column])}{gap}")

        // A word that overflows would push the next cells under the wrong headings.
        if unicode.display_width(piece) > widths[column] {
          add_line(edit text, line)
          line = " ".repeat(widths[..column + 1].sum(width => width + gap.size))
        }
      }

      if index == 0 { line.add(row[last]) }
      add_line(edit text, line)
    }
  }

  text
}

test "a long cell goes on below, within its column" {
  expect lay_out([["é", "one two three four five six seven", "end"], ["abc", "", ""]])
    == "é    one two three four five     end\n     six seven\nabc\n"
}

test "the cells after a word that's too long for its column start on the next line" {
  long = "x".repeat(30)
  expect lay_out([[long, "ab", "end"], [long, "", ""]])
    == "{long}\n{" ".repeat(28)}ab  end\n{long}\n"
}
