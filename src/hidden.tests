import server/scenarios { CommandResult }
import ./alignment { Row }
import ./analysis { Analysis }
import ./chords
import ./main { run_session }
import ./samples

// Shows the corrections with these entries in a file on top of the sample dictionary.
fn corrections(job: Str, pressed: Str, text: Str) -> List<Text> {
  personal =
    Dictionary([dictionary.File("job", "\{{job}}"), dictionary.File("main", samples.entries)])
  found = Analysis(chords.parse_file(pressed), personal, text)
  found.rows.filter_map(row => {
    :corrected(finding) = row.verdict else return none
    outline = chords.outline_text(row.written.of(found.session.written))
    "{outline}|{words.join(row.final_words.of(found.session.final_words))}|{finding.cause.name}"
  })
}

test "a hidden entry comes before capitals, a division, a slip and a wrong word" {
  job = each(`"KAT": "Cat"`, `"KAT": "c at"`, `"KAT": "x", "KAP": "cat"`, `"KAT": "x", "S": "cat"`)
  expect corrections(job, "-T KAT SAT", "the cat sat") == ["KAT|cat|hidden_entry"]
}

test "a hidden entry has the capital that's due in its place, and no other" {
  (pressed, text) = each(
    ("KAT SAT", "Cat sat"),
    ("SAT TP-PL KAT", "sat. Cat"),
    ("SAT TP-PL KR-GS R-R KW-GS KAT", `sat." "Cat`),
    ("KW-GS KAT", `"Cat`),
  )
  expect corrections(`"KAT": "Katz"`, pressed, text) == ["KAT|Cat|hidden_entry"]
  expect corrections(`"KAT": "Katz"`, "SAT KAT", "sat Cat") == ["KAT|Cat|missing_entry"]
  expect corrections(`"KAT": "Katz"`, "SAT TP-PL KAT", "sat. cat") == ["KAT|cat|missing_entry"]
}

test "a hidden entry's words have a row of their own, marks and all" {
  expect corrections(`"OFT": "Oft"`, "SAT OFT TKPWHR", "sat of the lawyer")
    == ["OFT|of the|hidden_entry", "TKPWHR|lawyer|missing_entry"]
  expect corrections(`"STKPWHR": "Zed"`, "SAT STKPWHR 1", "sat Q. 1") == ["STKPWHR|Q.|hidden_entry"]
  expect corrections(`"KAT/HROG": "Katlog"`, "KAT SAT * HROG", "catalog")
    == ["KAT/HROG|catalog|hidden_entry"]
}

test "a hidden entry explains nothing unless the chords are just its outline" {
  (pressed, text) = each(("KAT -S", "cats"), ("KATS", "cats"), ("KPA KAT", "Cat"), ("KAPT", "cat"))
  expect corrections(`"KAT": "Katz"`, "SAT {pressed}", "sat {text}")
    == ["{pressed.replace(" ", "/")}|{text}|missing_entry"]
}

test "a hidden affix explains nothing if it would have joined its neighbor" {
  expect corrections(`"RE": "Ray"`, "RE STOP", "re stop") == ["RE|re|missing_entry"]
  expect corrections(`"-G": "Gee"`, "STOP -G", "stop ing") == ["-G|ing|missing_entry"]
}

test "an entry that a later one in its own file replaces isn't hidden" {
  expect corrections(`"S": "is", "S": "as"`, "KAT S", "cat is") == ["S|is|missing_entry"]
}

// Translates the whole session again with each later file's entry for the row's chords.
fn file_by_model(row: Row, stack: samples.Stack, found: Analysis) -> Text? {
  outline = row.written.of(found.session.written)
  wanted = row.final_words.of(found.session.final_words).map(word => word.text)
  var is_hidden = false
  for at, file in stack {
    (_, definition) =
      file.last_where(entry => samples.outline_chords([entry.0]) == outline) else continue
    changed = found.dictionary.with_entry(outline, definition.markup)
    again = Draft(found.session.written, changed, found.session.setup)
    has_words = again.units.any(unit => {
      unit.chords == row.written and unit.words.of(again.words).map(word => word.text) == wanted
    })

    if is_hidden and has_words and not wanted.is_empty() { return "{at}" }
    is_hidden = true
  }

  none
}

test "just the corrections that a hidden entry would have had right name its file" (
  stack: samples.Stack,
  outlines: samples.Outlines,
  starts_capitalized: Bool,
) {
  // The final text is what the stack writes without its first file.
  pressed = samples.outline_chords(outlines)
  intended = samples.stacked(stack.last_items(max(stack.size - 1, 1)))
  written = Session(pressed, intended, "").written
  text = words.join(Draft(written, intended, draft.Setup { starts_capitalized }).words)

  found = Analysis(pressed, samples.stacked(stack), text)
  for row in found.rows {
    :corrected(finding) = row.verdict else continue
    expect finding.file_name == file_by_model(row, stack, found)
    expect (finding.cause is :hidden_entry) == (finding.file_name is not none)
  }
}

test "a correction names the earliest file whose hidden entry would have been right"
    with scenarios {
  pressed = `HE SAU -T PWEUL TP-PL THR HE SAT TP-PL U SAU PWEUL TP-PL`
  job = `{"PWEUL": "Bill", "THR": "Thayer"}`
  firm = `{"THR": "their"}`
  usual = `{"HE": "he", "SAU": "saw", "PWEUL": "bill", "-T": "the", "TP-PL": "{.}", "THR": "there",`
    + ` "WAS": "was", "SAT": "sat", "U": "you"}`
  text = `He saw the bill. There he sat. You saw Bill.`
  stdout = """
    No.  Chords  Translation  Final text  Correction
    1    HE      He           He
    2    SAU     saw          saw
    3    -T      the          the
    4    PWEUL   Bill         bill        hidden entry: main.json
    5    TP-PL   .            .
    6    THR     Thayer       There       hidden entry: main.json
    7    HE      he           he
    8    SAT     sat          sat
    9    TP-PL   .            .
    10   U       You          You
    11   SAU     saw          saw
    12   PWEUL   Bill         Bill
    13   TP-PL   .            .

    13 chords (0 erased or erasing), 13 final words
    2 errors in 2 corrections
      hidden entry: 2

    No entries to suggest.

    """
  expect run_session(pressed, [("job.json", job), ("firm.json", firm), ("main.json", usual)], text)
    == CommandResult { stdout }
}

test "hidden entries come first in the summary" with scenarios {
  stack: [(Str, [u8])] = [("job", `{"SAT": "Sath"}`), ("./main", samples.entries)]
  output = run_session("KAPT SAT", stack, "cat sat").stdout
  expect output.contains("  hidden entry: ./main\n")
  expect output.contains("2 errors in 2 corrections\n  hidden entry: 1\n  finger slip: 1\n")
}
