// The text that the program prints.
import json
import printf
import ./alignment { Row }
import ./analysis { Analysis }
import ./causes { Cause }
import ./chords { Outline }
import ./columns
import ./session { Session }
import ./span { Span }
import ./suggestions { Advice, Replaced, Suggestion }
import ./trial { Place, Trial }
import ./words

const context_words = 4
const fixes_shown = 3

// A chord that was erased, or is an eraser, is in brackets.
fn pressed_text(row: Row, session: Session) -> Text {
  standing = Set.of(row.written.of(session.standing))
  var texts = List<Text>()
  for at in row.pressed.start..row.pressed.end {
    text = session.pressed[at].text()
    texts.push(if standing.has(at) { text } else { "[{text}]" })
  }

  texts.join(" ")
}

fn verdict_text(row: Row) -> Text {
  match row.verdict {
    :right => ""
    :erased => "erased"
    :corrected(finding) if finding.file_name is some(name) => {
      "{finding.cause.label}: {printf.replace_control_chars(name)}"
    }
    :corrected(finding) if finding.intended.is_empty() => finding.cause.label
    :corrected(finding) => {
      intended = finding.intended.map(outline => chords.outline_text(outline))
      "{finding.cause.label}: meant {intended.join(" + ")}"
    }
  }
}

fn alignment_table(found: Analysis) -> Text {
  var cells: List<List<Text>> = [["No.", "Chords", "Translation", "Final text", "Correction"]]
  for row in found.rows {
    cells.push([
      if row.pressed.is_empty() { "" } else { "{row.pressed.start + 1}" },
      pressed_text(row, found.session),
      words.join(row.draft_words.of(found.compared.draft.words)),
      words.join(row.final_words.of(found.session.final_words)),
      verdict_text(row),
    ])
  }

  columns.lay_out(cells)
}

fn counted(count: Int, noun: Str) -> Text { "{count} {noun}{if count == 1 { "" } else { "s" }}" }

fn summary(found: Analysis) -> Text {
  Session { pressed, written, .. } = found.session
  end = found.compared.checkpoints[found.compared.checkpoints.size - 1]
  corrections = found.rows.count(row => row.verdict is :corrected(_))
  var text = "{counted(pressed.size, "chord")} ({pressed.size - written.size} erased or erasing), "
  text.add("{counted(end.final_items, "final word")}\n")
  text.add("{counted(found.compared.errors, "error")} in {counted(corrections, "correction")}\n")
  for cause in Cause.all {
    count = found.rows.count(row => row.has_cause(cause))
    if count > 0 { text.add("  {cause.label}: {count}\n") }
  }

  text
}

// Returns the final words of a passage in brackets, among their neighbors.
fn passage(written: Span, final_words: Span, session: Session) -> Text {
  before = words.join(session.final_words[..final_words.start].last_items(context_words))
  after = words.join(session.final_words[final_words.end..].first_items(context_words))
  gap = if session.final_words.get(final_words.end)?.is_attached == true { "" } else { " " }
  quoted = "{before} [{words.join(final_words.of(session.final_words))}]{gap}{after}"
  first_chord = min(written.start, session.standing.size - 1)  // Words may follow the last chord.
  "chord {session.standing[first_chord] + 1}: {quoted.trim()}"
}

fn place_line(place: Place, session: Session) -> Text {
  times = if place.times > 1 { ", {place.times} times" } else { "" }
  change = "{json.quote(place.before)} becomes {json.quote(place.after)}{times}"
  "{passage(place.written, place.final_words, session)}  ({change})"
}

fn row_line(row: Row, found: Analysis) -> Text {
  line = passage(row.written, row.final_words, found.session)
  if row.verdict is :right { return line }
  "{line}  (was {json.quote(words.join(row.draft_words.of(found.compared.draft.words)))})"
}

// Whether the text has a line for each place that the entry damages, and for each row that uses the
// entry that it would replace.
spec fn warns_of(text: [u8], suggestion: Suggestion, found: Analysis) -> Bool {
  (every place in suggestion.trial.damaged {
    if place_line(place, found.session) returns line { text.contains(line) }
  }) and if suggestion.replaced is some(replaced) { quotes_rows(text, replaced, found) }
}

spec fn quotes_rows(text: [u8], replaced: Replaced, found: Analysis) -> Bool {
  every at in replaced.right_rows + replaced.corrected_rows {
    0 <= at < found.rows.size
      and if row_line(found.rows[at], found) returns line { text.contains(line) }
  }
}

fn section(heading: Str, lines: [Text]) -> Text {
  claim every line in lines { result.contains(line) }

  if lines.is_empty() { return "" }
  var text = "   {heading}:\n"
  for at, line in lines {
    invariant every done in lines[..at] { text.contains(done) }

    text.add("     {line}\n")
  }

  text
}

// Only the fixed places are ever cut short, since the others are the reasons to refuse an entry.
fn fixed_lines(places: [Place], session: Session) -> List<Text> {
  var lines = places.first_items(fixes_shown).map(place => place_line(place, session))
  if places.size > fixes_shown { lines.push("and {trial.count(places[fixes_shown..])} more") }
  lines
}

// Whether a corrected row has just one entry, whose letters the proofreader didn't keep.
fn blames_one_entry(row: Row, found: Analysis) -> Bool {
  drafted = words.letters(row.draft_words.of(found.compared.draft.words))
  if words.letters(row.final_words.of(found.session.final_words)).contains(drafted) { return false }
  found.compared.draft.translations_in(row.written) is [only] and only.source is :entry
}

fn replaced_text(replaced: Replaced, outline: Outline, found: Analysis) -> Text {
  claim quotes_rows(result, replaced, found)

  quoted = json.quote(words.with_typed_dashes(replaced.definition))
  place = if found.dictionary.file_name(outline) is some(name) { " in {name}" } else { "" }
  subject = printf.replace_control_chars("The old entry, {quoted}{place},")
  right = replaced.right_rows.map(at => row_line(found.rows[at], found))
  corrected = replaced.corrected_rows.map(at => row_line(found.rows[at], found))
  right_text = if not right.is_empty() {
    section("{subject} was right in {counted(right.size, "passage")}", right)
  } else if replaced.corrected_rows.all(at => blames_one_entry(found.rows[at], found)) {
    "   {subject} was never right in this session.\n"
  } else {
    "   {subject} may have been right within a correction.\n"
  }

  right_text + section("It was part of {counted(corrected.size, "correction")}", corrected)
}

fn suggestion_text(suggestion: Suggestion, found: Analysis) -> Text {
  claim warns_of(result, suggestion, found)

  Trial { entry, errors, fixed, damaged, .. } = suggestion.trial
  verb = if suggestion.replaced is none { "Add" } else { "Replace" }
  var text = "{verb} {found.dictionary.entry_text(entry.outline, entry.definition)}\n"
  text.add("   Fixes {counted(trial.count(fixed), "place")} and damages {trial.count(damaged)}.")
  text.add(" Errors go from {found.compared.errors} to {errors}.\n")
  text.add(section("Fixes", fixed_lines(fixed, found.session)))
  text.add(section("Damages", damaged.map(place => place_line(place, found.session))))
  if suggestion.replaced is some(replaced) {
    text.add(replaced_text(replaced, entry.outline, found))
  }

  text
}

fn advice_text(advice: Advice, found: Analysis) -> Text {
  claim every suggestion in advice.suggestions { warns_of(result, suggestion, found) }

  if advice.suggestions.is_empty() { return "No entries to suggest.\n" }

  var text = "Suggested entries\n"
  for at, suggestion in advice.suggestions {
    invariant every done in advice.suggestions[..at] { warns_of(text, done, found) }

    text.add("\n{at + 1}. {suggestion_text(suggestion, found)}")
  }

  if advice.suggestions.size > 1 {
    text.add(
      "\nWith all of them, errors go from {found.compared.errors} to {advice.errors_with_all}.\n"
    )
  }

  text
}

pub fn whole(found: Analysis, advice: Advice) -> Text {
  claim every suggestion in advice.suggestions { warns_of(result, suggestion, found) }

  "{alignment_table(found)}\n{summary(found)}\n{advice_text(advice, found)}"
}

// Returns the report's own text for each suggestion that replaces an entry or damages a place, to
// be shown where the report isn't. It's empty if there are none.
pub fn cautions(found: Analysis, advice: Advice) -> Text {
  claim every suggestion in advice.suggestions { warns_of(result, suggestion, found) }

  var text = ""
  for at, suggestion in advice.suggestions {
    if suggestion.replaced is none and suggestion.trial.damaged.is_empty() { continue }
    text.add("\n{at + 1}. {suggestion_text(suggestion, found)}")
  }

  text
}

// Returns the suggested entries as a dictionary that's ready to load.
pub fn entries(found: Analysis, advice: Advice) -> Text {
  found.dictionary.file_text(advice.suggestions.map(suggestion => {
    found.dictionary.entry_text(suggestion.trial.entry.outline, suggestion.trial.entry.definition)
  }))
}
