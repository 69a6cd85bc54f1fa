import server/scenarios { CommandResult }
import ./chords
import ./dictionary { Dictionary }
import ./draft { Draft, Setup }
import ./main { run_session }
import ./samples { as_lines, rtf_header, suggested }
import ./suggestions
import ./trial { Trial }
import ./words

table NewLine | markup: Str    | text: Str {
  joined      | "\{^\n^}"      | "\n"
  passing     | "\{^~|\n^}"    | "\n"
  key         | `{#Return}`    | "\n"
  plain       | "\n"           | "\n"
  windows     | "\{^}\r\n\{^}" | "\n"
  indented    | "\{^\n\n\t^}"  | "\n\n"
  capital     | "\{^\n^}\{-|}" | "\n"
}

// A mistake beside a line break, which "_" stands for. TKPWHR has the entry.
table AtBreak  | entry: Str            | pressed: Str          | text: Str {
  name_after   | "_"                   | "TKPWHR PH*BG"        | "_Lee"
  name_before  | "_"                   | "PH*BG TKPWHR 7"      | "Lee_7"
  names        | "_"                   | "PH*BG TKPWHR TKOPBL" | "Jan de Vries_Lee"
  two_lines    | "_"                   | "TKPWHR TKPWHR PH*BG" | "__Lee"
  added_stop   | "_"                   | "SAT TKPWHR PH*BG"    | "sat._Lee"
  speaker      | "_"                   | "TKPWHR PH*BG 7"      | "_THE COURT: 7"
  taken_in     | `_A{.}`               | "TKPWHR THR"          | "_A. Their"
  word_before  | `_A{.}`               | "THR TKPWHR 7"        | "their_A. 7"
  added_mark   | `_A{.}`               | "TKPWHR 7"            | "?_A. 7"
  changed_mark | `_Q{.}`               | "TKPWHR 7"            | "_Q: 7"
  first_word   | "_There own"          | "TKPWHR"              | "_Their cat"
  last_mark    | `{.}_`                | "TKPWHR 7"            | "?_7"
  joined_mark  | `{.}_`                | "TKPWHR 7"            | "%_7"
  two_breaks   | `_BY MR. SMITH:_Q{.}` | "TKPWHR 7"            | "_BY MR. DE VRIES:_Q. 7"
}

// Shows words in small letters, with a space after each, and a ¶ for each line break.
fn as_paragraphs(text: Str) -> Text { words.caseless(words.split(text.replace("\n", " ¶ "))) }

fn paragraphs_with(trials: [Trial], found: Analysis) -> Text {
  var personal = copy found.dictionary, text = ""
  for tried in trials {
    personal = personal.with_pasted(tried.entry.outline, tried.entry.definition)
  }

  for part in Draft(found.session.written, personal, Setup {}).translations {
    part.each_action(found.session.written, personal, action => {
      if action is :write(piece) { text.add(" {piece.text}") }
    })
  }

  as_paragraphs(text)
}

// The mistakes come twice, each between numbers of its own.
fn session_with_breaks(mistakes: [AtBreak], entry: Str, line: NewLine, job: Str) -> Analysis {
  var pressed = "", text = ""
  for at, mistake in mistakes + mistakes {
    number = ["1", "2", "3", "4", "5", "12", "13", "14", "15", "23"][at]
    pressed.add("OEPB {number} {mistake.pressed} ")
    text.add(" own {number}")
    text.add(if mistake.text[0].is_letter() { " {mistake.text}" } else { mistake.text })
  }

  files = [dictionary.File("job", job), dictionary.File("main", samples.entries)]
  personal =
    Dictionary(files).with_entry(chords.parse_file("TKPWHR"), entry.replace("_", line.markup))
  Analysis(chords.parse_file(pressed), personal, text.replace("_", line.text))
}

test "a mistake beside a line break is mended, and the break stays where it was" {
  (mistake, line, job) = (each(AtBreak.all), each(NewLine.all), each(`{}`, `{\rtf1}`))
  found = session_with_breaks([mistake], mistake.entry, line, job)
  trials = suggestions.advise(found).suggestions.map(suggestion => suggestion.trial)
  text = "own 1 {mistake.text} own 2 {mistake.text}"
  expect paragraphs_with(trials, found) == as_paragraphs(text.replace("_", line.text))
}

test "whatever the mistakes, no entry takes a line break away, alone or with the others" (
  drawn: List<AtBreak>,
  entry: AtBreak,
  line: NewLine,
  is_rtf: Bool,
) {
  job = if is_rtf { `{\rtf1}` } else { `{}` }
  found = session_with_breaks(drawn.first_items(5), entry.entry, line, job)
  trials = suggestions.advise(found).suggestions.map(suggestion => suggestion.trial)
  lines = paragraphs_with([], found).count("¶")
  for tried in trials { expect paragraphs_with([tried], found).count("¶") == lines }
  expect paragraphs_with(trials, found).count("¶") == lines
}

test "an entry isn't suggested if it takes a chord from another that starts a line" {
  pressed = "TPH TO SAT TPH TO KWRE TPH TO STOP TPH TO OEPB"
  text = "into sat into yes into stop into own"
  expect suggested(pressed, text) == ["TPH/TO=into"]
  expect suggested(pressed, text, [("TO/OEPB", `to{#Return}own`)]).is_empty()
}

test "a chord that only starts a line stays out of the entry for the word after it" with scenarios {
  pressed = "HE SAT TP-PL R-R SKEU HREFT TP-PL R-R SKEU SAT TP-PL"
  text = "He sat.\nKowalski left.\nKowalski sat.\n"
  expect run_session(pressed, [("main.json", samples.court_entries)], text, "--entries")
    == CommandResult { stdout: as_lines([`{`, `"SKEU": "Kowalski"`, `}`]) }
}

test "an entry that takes in an answer's chord starts its line, in either format" with scenarios {
  pressed = "STKPWHR WHO SAT H-F -FRPBLGTS THR KAR TP-PL "
    + "STKPWHR WHO WAS THR H-F -FRPBLGTS THR KORT TP-PL"
  text = "Q. Who sat?\nA. Their car.\nQ. Who was there?\nA. Their court.\n"
  (job, first_line, entry) = each(
    (`{}`, `{`, `"-FRPBLGTS/THR": "{^\n^}A. Their"`),
    (`{\rtf1}`, rtf_header, `{\*\cxs -FRPBLGTS/THR}\par A. Their`),
  )
  stack: [(Str, [u8])] = [("job", job), ("main.json", samples.court_entries)]
  expect run_session(pressed, stack, text, "--entries")
    == CommandResult { stdout: as_lines([first_line, entry, `}`]) }
}

test "a question's entry keeps its line break when its full stop becomes a colon" with scenarios {
  pressed = "STKPWHR WHO SAT H-F STKPWHR WAS HE THR H-F"
  text = "Q: Who sat?\nQ: Was he there?"
  entry = `"STKPWHR": "{^\n^}Q:{-|}"`
  result = run_session(pressed, [("main.json", samples.court_entries)], text, "--entries")
  expect result.exit_code == 0 and result.stdout == as_lines([`{`, entry, `}`])
  expect result.stderr.contains("1. Replace {entry}")
}
