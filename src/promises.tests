// These tests load the suggested entries, run the tool again, and count the errors that are left.
import server/scenarios { run_command, write_file }
import ./main { with_files }
import ./samples

// Where suggestions are pasted: into the sample dictionary, or into a file on top of it.
table FirstFile | contents: [u8]                                    | separator: Str | others: Str {
  only          | samples.entries                                   | ","            | ""
  json_job      | `{"SAT": "Sath", "KAPT": "capped"}`               | ","            | "dictionary"
  rtf_job       | `{\rtf1{\*\cxs SAT}Sath{\*\cxs KAPT}capped\cxfc}` | ""             | "dictionary"
}

// Runs the tool with these entries pasted before the first dictionary's last brace.
fn report_with(entries: [Text], first: FirstFile) -> Text {
  pasted = entries.map(entry => "{first.separator}{entry}").join("")
  write_file("changed", "{first.contents.utf8_lossy().trim().trim_suffix("}")}{pasted}}")
  run_command("chords changed {first.others} text").stdout
}

fn errors_in(output: Str) -> Int {
  summary = output.cut_text("\n\n").1 else panic("no summary")
  summary.lines()[1].cut(' ').0.to_int() else panic("no error count")
}

fn errors_with(entries: [Text], first: FirstFile) -> Int { errors_in(report_with(entries, first)) }

// Saves what --entries prints, which has to be these entries, and puts it first in the stack.
fn errors_with_saved(entries: [Text], first: FirstFile) -> Int {
  write_file("first", first.contents)
  printed = run_command("--entries chords first {first.others} text")
  lines = printed.stdout.lines()
  expect printed.exit_code == 0
  expect lines[1..lines.size - 1].join("\n") == entries.join("{first.separator}\n")

  write_file("saved", printed.stdout)
  loaded = run_command("chords saved first {first.others} text")
  expect loaded.exit_code == 0 and loaded.stderr == ""
  errors_in(loaded.stdout)
}

fn expect_promises_kept(pressed: Str, text: Str, first: FirstFile = :only) {
  with_files(pressed, text, () => {
    output = report_with([], first)
    before = errors_with([], first)
    var entries = List<Text>()
    lines = output.lines()
    for at, line in lines {
      entry = line.cut_text(". Add ").1 else line.cut_text(". Replace ").1 else continue
      after = errors_with([entry], first)
      expect after < before and lines[at + 1].ends_with("Errors go from {before} to {after}.")
      entries.push(entry)
    }

    if entries.size > 1 {
      after = errors_with(entries, first)
      expect after < before and output.ends_with("errors go from {before} to {after}.\n")
    }

    expect errors_with_saved(entries, first) == errors_with(entries, first)
  })
}

test "pasting what's suggested into the dictionary gives the errors that were promised" (
  strokes: List<samples.Stroke>,
  final_words: List<samples.FinalWord>,
) with scenarios {
  // Saying it all twice makes every problem a repeated one.
  pressed = "{samples.chord_text(strokes.first_items(12))} SAT ".repeat(2)
  text = "{samples.final_text(final_words.first_items(12))} sat ".repeat(2)
  expect_promises_kept(pressed, text)
}

table CourtPhrase | pressed: Str | text: Str {
  speaker         | "STPHAO"     | "THE COURT:"
  in_sentence     | "STPHAO"     | "THE COURT"
  titled          | "PHR *EPL"   | "MR. JONES:"
  answer          | "-FRPBLGT"   | "A."
  abbreviation    | "A*EUDZ"     | "AIDS"
  corrected       | "KA*R"       | "Carr"
  left_in         | "KA*R"       | "KA*R"
  suffix          | "-S"         | ""
  suffix_in       | "KA*R -S"    | "KA*Rs"
  number_bar      | "#KRUB"      | "Yes"
  word            | "SAT"        | "Sat"
  stop            | "TP-PL"      | "."
  added_stop      | ""           | "."
  added_colon     | ""           | ":"
}

test "the promised errors hold for speakers and raw steno too" (phrases: List<CourtPhrase>)
    with scenarios {
  said = phrases.first_items(8) + phrases.first_items(6)
  expect_promises_kept(
    said.map(phrase => phrase.pressed).join(" "),
    said.map(phrase => phrase.text).join(" "),
  )
}

table MarkedPhrase | pressed: Str | text: Str {
  speaker          | "STPHAO"     | " THE COURT: "
  answer           | "-FRPBLGT"   | " A. "
  opening          | "OEP KAT"    | ` "Cat`
  closing          | "KHROEZ"     | `" `
  apostrophe       | "KAT AOE"    | " cat ' "
  domain           | "KOPL"       | ".com "
  accented         | "SOE"        | " Zoë "
  backslash        | "PWHRARB"    | `\`
  hidden           | "SAT"        | " sat "
  slip             | "KAPT"       | " cat "
  word             | "HROG"       | " Log "
  stop             | "TP-PL"      | ". "
}

test "the promised errors hold on top of a stack, in either format" (
  phrases: List<MarkedPhrase>,
  is_rtf: Bool,
) with scenarios {
  said = phrases.first_items(6) + phrases.first_items(5)
  expect_promises_kept(
    said.map(phrase => phrase.pressed).join(" "),
    said.map(phrase => phrase.text).join(""),
    if is_rtf { :rtf_job } else { :json_job },
  )
}

test "in RTF/CRE, a quote isn't promised the capital that it can't pass on" with scenarios {
  pressed = "KAT TP-PL OEP HROG THR TP-PL OEP STOP"
  text = `cat. "Log there. "Stop`
  expect_promises_kept(pressed, text, :rtf_job)
  with_files(pressed, text, () => {
    expect report_with([], :json_job).contains("damages 0. Errors go from 4 to 0.")
    expect report_with([], :rtf_job).contains("damages 0. Errors go from 4 to 2.")
  })
}
