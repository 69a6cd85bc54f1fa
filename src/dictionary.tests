import ./analysis { Analysis }
import ./draft { Draft, Setup }
import ./markup { Joins }
import ./samples
import ./session { Session }

fn Dictionary.definition(self, outline: Str) -> Text? {
  @get(chords.parse_file(outline)).map(entry => entry.definition)
}

test "an outline is found however it's spelled, and its last entry wins" {
  dictionary = samples.one_file(`{"KA-T/HROG": "catalog", "#S": "first", "1": "one", "1": "last"}`)
  expect dictionary.definition("KAT/HROG") == "catalog"
  expect dictionary.definition("S#") == "last"
  expect dictionary.definition("KAT") is none
}

test "an outline that isn't steno is noted" {
  expect File("main", `{"cat": "cat", "": "", "KAT": "cat"}`).invalid_outlines == ["cat", ""]
}

test "what isn't an object of texts is refused" {
  expect samples.one_file(each("", "[]", `{"KAT": 1}`, `{"KAT": "cat"`)) fails json.Error { .. }
}

test "an added entry wins, and leaves the first dictionary as it was" {
  dictionary = samples.one_file(`{"KAT": "cat"}`)
  changed = dictionary.with_entry(chords.parse_file("KAT"), "Kat")
  expect changed.definition("KAT") == "Kat" and dictionary.definition("KAT") == "cat"
}

test "the dictionary can choose which chords erase" {
  other = chords.parse_file("*E")[0]
  expect samples.one_file(`{}`).is_eraser(chords.asterisk)
    and not samples.one_file(`{}`).is_eraser(other)

  dictionary = samples.one_file(`{"*": "star", "*E": "=undo"}`)
  expect dictionary.is_eraser(other) and not dictionary.is_eraser(chords.asterisk)
}

expect samples.one_file(`{"A": "A cat{.}", "-G": "{^ing}"}`).vocabulary()
  == Set.of(["A", "cat", ".", "ing"])

fn stack_of(sources: [Str]) -> Dictionary {
  Dictionary(List.filled_by(sources.size, at => File("file {at + 1}", sources[at])))
}

test "an entry hides those with the same keys in later files, however they're spelled" {
  stack = stack_of([`{"#S": "first", "1": "job"}`, `{"S#": "main", "T": "it"}`, `{"T": "tea"}`])
  expect stack.definition("1") == "job" and stack.file_name(chords.parse_file("1")) == "file 1"
  expect stack.definition("T") == "it" and stack.file_name(chords.parse_file("T")) == "file 2"
  expect stack.vocabulary() == Set.of(["job", "it"])
}

test "an eraser hides and is hidden like any other entry" {
  (erases, writes) = (`{"*": "=undo", "*E": "=undo"}`, `{"*": "star", "*E": "he"}`)
  chord = each(chords.parse_file("* *E"))
  expect stack_of([erases, writes]).is_eraser(chord)
  expect not stack_of([writes, erases]).is_eraser(chord)
}

fn translated(pressed: [Chord], personal: Dictionary) -> (List<Int>, Draft) {
  practice = Session(pressed, personal, "")
  (practice.standing, Draft(practice.written, personal, Setup {}))
}

test "a stack translates as one file would that had each outline's earliest entry" (
  stack: samples.Stack,
  outlines: samples.Outlines,
) {
  earliest = samples.StackOutline.all.filter_map(outline => {
    stack.filter_map(file => file.last_where(entry => entry.0 == outline)).first()
  })

  pressed = samples.outline_chords(outlines) + chords.parse_file("S T-S")
  expect translated(pressed, samples.stacked(stack))
    == translated(pressed, samples.one_file(samples.json_file(earliest)))
}

test "the same entries give the same alignment and errors in either format" (
  stack: samples.Stack,
  outlines: samples.Outlines,
  final_words: List<samples.FinalWord>,
  is_rtf: [Bool; 3],
) {
  mixed = Dictionary(List.filled_by(stack.size, at => {
    File("{at}", if is_rtf[at] { samples.as_rtf(stack[at]) } else { samples.json_file(stack[at]) })
  }))

  (pressed, text) =
    (samples.outline_chords(outlines), samples.final_text(final_words.first_items(8)))
  (found, in_json) =
    (Analysis(pressed, mixed, text), Analysis(pressed, samples.stacked(stack), text))
  expect found.rows == in_json.rows and found.compared == in_json.compared
}

test "a file of entries has one to a line, in the first file's format" {
  json_first = stack_of([`{}`, `{\rtf1}`])
  expect json_first.file_text([]) == "\{\n}\n"
  expect json_first.file_text(["a"]) == "\{\na\n}\n"
  expect json_first.file_text(["a", "b", "c"]) == "\{\na,\nb,\nc\n}\n"

  rtf_first = stack_of([`{\rtf1}`, `{}`])
  header = `{\rtf1\ansi{\*\cxrev100}\cxdict{\*\cxsystem stenodiff}`
  expect rtf_first.file_text([]) == "{header}\n}\n"
  expect rtf_first.file_text(["a", "b", "c"]) == "{header}\na\nb\nc\n}\n"
}

// The definition is both the first entry and the last, since different text follows those.
fn expect_loads_as_tried(personal: Dictionary, definition: Str) {
  outlines = [chords.parse_file("KA* -T"), chords.parse_file("#S")]
  text = personal.file_text(outlines.map(outline => personal.entry_text(outline, definition)))
  saved = File("saved", text)
  expect saved.invalid_outlines.is_empty() and saved.layer.entries.size == outlines.size
  for outline in outlines {
    entry = saved.get(outline) else panic("the file has each outline")
    expect (copy personal).with_pasted(outline, definition).get(outline) == entry
    expect not entry.actions.has(:unsupported)
  }
}

test "a file of suggestions loads with just the entries that were tried, and none to warn of" {
  personal = samples.one_file(each(`{}`, `{\rtf1}`))
  pieces = ["", "ox", " ", ".", ":", "\"", "-", "=", "#", "*", "1", `\`, `{`, `}`, "é", "😀", "cxs"]
  (first, ends_sentence) = (each(pieces), each(false, true))
  for second in pieces {
    for third in pieces {
      phrase = words.split("{first}{second}{third}")
      expect_loads_as_tried(personal, markup.definition_for(phrase, ends_sentence))
    }
  }
}

test "so it does for any words" (text: Text, ends_sentence: Bool, is_rtf: Bool) {
  personal = samples.one_file(if is_rtf { `{\rtf1}` } else { `{}` })
  expect_loads_as_tried(personal, markup.definition_for(words.split(text), ends_sentence))
}

test "so it does for every mark that there is, with its joins" {
  personal = samples.one_file(each(`{}`, `{\rtf1}`))
  (before, after) = each((true, false), (false, true), (true, true))
  for code in 0..0x20000 {
    c = Char.of(u32(code)) else continue
    [mark] = words.split("{c}") else continue
    if not mark.is_mark() or words.is_dash(mark.text) { continue }
    definition = markup.definition_with_joins(mark, Joins { before, after }) else continue
    expect_loads_as_tried(personal, definition)
  }
}
