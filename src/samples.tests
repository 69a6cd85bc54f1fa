// A small dictionary, and chords to draw sessions from, for the tests of other modules.
import ./analysis { Analysis }
import ./chords
import ./dictionary { Dictionary }
import ./proposals
import ./session { Session }
import ./suggestions
import ./trial { NewEntry, Trial }

pub const entries: [u8] = embed "../test/dictionary.json"

// The words and line breaks of a deposition, for tests of a whole run.
pub const court_entries: [u8] = embed "../test/court.json"

// A few chords of each kind, so that generated sessions often repeat themselves.
pub table Stroke | text: Str {
  the            | "-T"
  cat            | "KAT"
  log            | "HROG"
  slipped_cat    | "KAPT"
  undefined      | "TKPWHR"
  phrase         | "OFT"
  suffix         | "-S"
  folded         | "KATS"
  prefix         | "RE"
  period         | "TP-PL"
  capital        | "KPA"
  last_capital   | "KA*PD"
  new_line       | "R-R"
  eraser         | "*"
}

pub fn chord_text(strokes: [Stroke]) -> Text { strokes.map(stroke => stroke.text).join(" ") }

pub table FinalWord | text: Str {
  the               | "the"
  cat               | "cat"
  capital           | "Cat"
  cats              | "cats"
  log               | "log"
  catalog           | "catalog"
  of                | "of"
  unknown           | "Kowalski"
  period            | "."
}

pub fn final_text(words: [FinalWord]) -> Text { words.map(word => word.text).join(" ") }

// Reads a stack of just one file, whose name is never shown.
pub fn one_file(source: [u8]) -> Dictionary { Dictionary([dictionary.File("", source)]) }

// Returns the sample dictionary, with these entries added or in place of its own.
pub fn personal(more: [(Str, Str)] = []) -> Dictionary {
  var sample = one_file(entries)
  for (outline, definition) in more {
    sample = sample.with_entry(chords.parse_file(outline), definition)
  }

  sample
}

pub fn load(pressed: Str, text: Str, more: [(Str, Str)] = []) -> (Session, Dictionary) {
  sample = personal(more)
  (Session(chords.parse_file(pressed), sample, text), sample)
}

pub fn analyze(pressed: Str, text: Str, more: [(Str, Str)] = []) -> Analysis {
  Analysis(chords.parse_file(pressed), personal(more), text)
}

// Shows an entry as "outline=definition".
pub fn show(entry: NewEntry) -> Text { "{chords.outline_text(entry.outline)}={entry.definition}" }

// Shows each entry that's proposed, before any is tried.
pub fn proposed(pressed: Str, text: Str, more: [(Str, Str)] = []) -> List<Text> {
  proposals.propose(analyze(pressed, text, more)).entries.map(entry => show(entry))
}

pub fn suggested_for(found: Analysis) -> List<Text> {
  suggestions.advise(found).suggestions.map(suggestion => show(suggestion.trial.entry))
}

pub fn suggested(pressed: Str, text: Str, more: [(Str, Str)] = []) -> List<Text> {
  suggested_for(analyze(pressed, text, more))
}

// Shows each suggestion with the places that it fixes and damages, as in "KAPT=cat +2 -0".
pub fn scored(pressed: Str, text: Str) -> List<Text> {
  suggestions.advise(analyze(pressed, text)).suggestions.map(suggestion => {
    Trial { entry, fixed, damaged, .. } = suggestion.trial
    "{show(entry)} +{trial.count(fixed)} -{trial.count(damaged)}"
  })
}

// Counts the fewest edits by the textbook's table.
pub fn plain_distance<T: Equal>(source: [T], target: [T]) -> Int {
  var row = List.filled_by(target.size + 1, j => Int(j))
  for i, item in source {
    var next: List<Int> = [i + 1]
    for j, other in target {
      next.push(min(row[j] + (if item == other { 0 } else { 1 }), min(row[j + 1], next[j]) + 1))
    }

    row = next
  }

  row[target.size]
}

// A few outlines and definitions, so that the files of a generated stack often share an outline.
pub table StackOutline | text: Str {
  s                    | "S"
  t                    | "T"
  k                    | "K"
  phrase               | "S/T"
  long                 | "K/S/T"
  suffix               | "-S"
  asterisk             | "*"
}

pub table Definition | markup: Str | rtf: Str {
  cat                | "cat"       | "cat"
  name               | "Cat"       | `\'43at`
  log                | "log"       | `{\cxconf [{\cxc log}|{\cxc cat}]}`
  phrase             | "of the"    | `of\~the`
  suffix             | `{^s}`      | `\cxds s`
  prefix             | `{cat^}`    | `cat\cxds`
  stop               | `{.}`       | "."
  sentence           | `log{.}`    | `log{\cxp. }`
  capital            | `{-|}`      | `\cxfc`
  letter             | `{&a}`      | `{\cxfing a}`
  eraser             | "=undo"     | `\cxdstroke`
  small              | `{>}`       | `\cxfl`
  join               | `{^}`       | `\cxds`
  hyphen             | `{^-^}`     | `{\cxp-}`
  percent            | `{^%}`      | `{\cxp%}`
  dash               | "—"         | `\emdash`
  digit              | "1"         | "1"
  accent             | "é"         | `\u233?`
  new_line           | `{#Return}` | `\par`
}

pub type Entries = List<(StackOutline, Definition)> where it.size <= 8
pub type Stack = List<Entries> where 1 <= it.size <= 3
pub type Outlines = List<StackOutline> where it.size <= 10

pub fn json_file(some_entries: [(StackOutline, Definition)]) -> Text {
  "\{{some_entries.map(entry => "\"{entry.0.text}\": \"{entry.1.markup}\"").join(", ")}}"
}

pub fn outline_chords(outlines: [StackOutline]) -> List<chords.Chord> {
  chords.parse_file(outlines.map(outline => outline.text).join(" "))
}

// The files are named "0", "1" and "2".
pub fn stacked(stack: [Entries]) -> Dictionary {
  Dictionary(List.filled_by(stack.size, at => dictionary.File("{at}", json_file(stack[at]))))
}

// An RTF/CRE file with a header of the usual kind, and these lines after it.
pub fn rtf_file(lines: [Str]) -> Text {
  header = `{\rtf1\ansi{\*\cxrev100}\cxdict{\*\cxsystem Eclipse}`
    + `{\stylesheet{\s0 Normal;}{\s1 Question;}}`
  "{header}\r\n{lines.join("\r\n")}\r\n}\r\n"
}

pub fn as_rtf(some_entries: [(StackOutline, Definition)]) -> Text {
  rtf_file([some_entries.map(entry => "\{\\*\\cxs {entry.0.text}}{entry.1.rtf}").join("\r\n")])
}

pub const rtf_header = `{\rtf1\ansi{\*\cxrev100}\cxdict{\*\cxsystem stenodiff}`

pub fn as_lines(lines: [Str]) -> Text { "{lines.join("\n")}\n" }
