// stenodiff [--entries] CHORDS DICTIONARY... TEXT
//
// Reads a session's files, and prints the report, or its entries as a dictionary. It writes no
// file.
import cli
import io
import json
import system
import ./analysis { Analysis }
import ./chords
import ./dictionary { Dictionary }
import ./report
import ./rtf
import ./rtf_tokens
import ./suggestions { Advice }

// No file is ever changed, even if package.stet's limits are widened.
claim never uses files except [files.read]
claim never uses programs

// Aligns a practice session's CHORDS with its final TEXT, classifies each correction, and suggests
// entries for the first DICTIONARY.
data Options {
  chords: cli.File,     // the raw chords, or Plover's stroke log
  dictionaries: Stack,  // in Plover's JSON or RTF/CRE; an entry hides those in later ones
  text: cli.File,       // the text after proofreading
  entries: Bool,        // print just the suggested entries, as a dictionary to put first
}

type Stack = List<cli.File> where it.size > 0

Options is cli.Cli {
  chords as "CHORDS", dictionaries as "DICTIONARY", text as "TEXT"
}

type Failure = bad_input(LogLine) | read_failed(LogLine) | write_failed(LogLine)

table exit_code(failure: Failure) -> u8 {
  :bad_input(_)    => 1
  :read_failed(_)  => 2
  :write_failed(_) => 3
}

fn read_bytes(file: cli.File) -> List<u8> {
  contents = io.read(file.path()) catch e { fail Failure.read_failed("{file}: {e.reason}") }
  if contents.strip_prefix("\u{feff}") is some(rest) { copy rest } else { contents }
}

fn as_text(contents: [u8], file: cli.File) -> Str {
  contents.utf8() else fail Failure.bad_input("{file}: isn't UTF-8 text")
}

fn read_text(file: cli.File) -> Text { as_text(read_bytes(file), file) }

// The error's own text hides the outline behind a "*", which would be taken for a chord.
fn json_problem(e: json.Error, source: [u8]) -> LogLine {
  if not e.path.is_empty() { return "{e.path} {e.reason}" }
  offset = e.offset else return "{e.reason}"
  "line {source[..offset].count(byte => byte == '\n') + 1}: {e.reason}"
}

fn read_dictionary(file: cli.File) -> dictionary.File {
  source = read_bytes(file)
  if not rtf.is_rtf(source) { _ = as_text(source, file) }
  dictionary.File(file.text(), source) catch e {
    problem: LogLine = match e {
      json.Error(error) => "isn't a Plover JSON dictionary: {json_problem(error, source)}"
      rtf_tokens.Invalid(invalid) => "line {invalid.line_number}: {invalid.problem.message}"
    }

    fail Failure.bad_input("{file}: {problem}")
  }
}

fn analyze(options: Options) -> Analysis {
  pressed = chords.parse_file(read_text(options.chords)) catch chords.InvalidChord(e) {
    fail Failure.bad_input("{options.chords}: line {e.line_number}: {e.text} isn't a steno chord")
  }

  personal = Dictionary(options.dictionaries.map(file => read_dictionary(file)))
  Analysis(pressed, personal, read_text(options.text)) catch analysis.Mismatch(e) {
    drafted: LogLine = "{e.counts.translation} for the translation of {options.chords}"
    wanted: LogLine = "{e.counts.final_text} for {options.text}"
    fail Failure.bad_input(
      "the word count is {drafted}, but {wanted}: check that they're the same session"
    )
  }
}

fn log_warning(warning: LogLine, file_name: Text?) {
  place: LogLine = if file_name is some(name) { " in {system.unquoted_line(name)}" } else { "" }
  Log.line("stenodiff: warning: {warning}{place}")
}

fn warn(found: Analysis) {
  files = found.dictionary.files.value[..]
  for file in files {
    first = file.invalid_outlines.first() else continue
    log_warning(
      "skipped entries that aren't steno: {file.invalid_outlines.size}, such as {first}",
      if files.size > 1 { file.name } else { none },
    )
  }

  for outline in found.unsupported_outlines() {
    log_warning(
      "ignored a command in the entry for {chords.outline_text(outline)}",
      found.dictionary.file_name(outline),
    )
  }
}

// A dictionary can't show what its entries replace or damage, so that goes to standard error.
fn show_cautions(found: Analysis, advice: Advice) {
  claim if succeeds {
    if report.cautions(found, advice) returns cautions {
      cautions.is_empty() or any Stderr.write(text) returned :done { text.ends_with(cautions) }
    }
  }

  cautions = report.cautions(found, advice)
  if cautions.is_empty() { return }
  text = "stenodiff: before you load these entries, see what they replace or damage:\n{cautions}"
  if Stderr.write(text) is :failed(_) {
    fail Failure.write_failed("couldn't show what the entries replace or damage")
  }
}

fn run(options: Options) {
  // No dictionary is printed until what it replaces or damages has been shown.
  claim before report.entries(found, advice) { show_cautions(found, advice) returned _ }

  found = analyze(options)
  warn(found)
  advice = suggestions.advise(found)
  if options.entries { show_cautions(found, advice) }
  text = if options.entries { report.entries(found, advice) } else { report.whole(found, advice) }
  io.with_stdout(add => add(text)) catch e {
    fail Failure.write_failed("the output is incomplete: {e}")
  }
}

fn main() -> u8 {
  options = cli.read<Options>("stenodiff") catch e { return cli.report(e) }
  run(options) catch failure {
    message = match failure {
      :bad_input(line) | :read_failed(line) | :write_failed(line) => line
    }

    return io.report(exit_code(failure), "stenodiff: {message}")
  }

  0
}
