// The text that the program prints.
import ./alignment { Row }
import ./analysis { Analysis }
import ./causes { Cause }
import ./chords
import ./columns
import ./session { Session }
import ./words

// A chord that was erased, or is an eraser, is in brackets.
fn pressed_text(row: Row, session: Session) -> Text {
  standing = Set.of(row.written.of(session.standing))
  var texts = List<Text>()
  for at in row.pressed.start..row.pressed.end {
    text = session.pressed[at].text()
    texts.push(if standing.has(at) { text } else { "[{text}]" })
  }

  texts.join(" ")
}

fn verdict_text(row: Row) -> Text {
  match row.verdict {
    :right => ""
    :erased => "erased"
    :corrected(finding) if finding.intended.is_empty() => finding.cause.label
    :corrected(finding) => {
      intended = finding.intended.map(outline => chords.outline_text(outline))
      "{finding.cause.label}: meant {intended.join(" + ")}"
    }
  }
}

pub fn alignment_table(found: Analysis) -> Text {
  var cells: List<List<Text>> = [["No.", "Chords", "Translation", "Final text", "Correction"]]
  for row in found.rows {
    cells.push([
      if row.pressed.is_empty() { "" } else { "{row.pressed.start + 1}" },
      pressed_text(row, found.session),
      words.join(row.draft_words.of(found.compared.draft.words)),
      words.join(row.final_words.of(found.session.final_words)),
      verdict_text(row),
    ])
  }

  columns.lay_out(cells)
}

fn counted(count: Int, noun: Str) -> Text { count.with_noun(noun, "{noun}s") }

pub fn summary(found: Analysis) -> Text {
  pressed = found.session.pressed.size
  erased = pressed - found.session.written.size
  corrections = found.rows.count(row => row.verdict is :corrected(_))
  var text = """
    {counted(pressed, "chord")} ({erased} erased or erasing), {counted(found.session.final_words.size, "final word")}
    {counted(found.compared.errors, "error")} in {counted(corrections, "correction")}

    """
  for cause in Cause.all {
    count = found.rows.count(row => row.verdict is :corrected(finding) and finding.cause == cause)
    if count > 0 { text.add("  {cause.label}: {count}\n") }
  }

  text
}

pub fn whole(found: Analysis) -> Text { "{alignment_table(found)}\n{summary(found)}" }
