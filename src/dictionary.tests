import server/scenarios { CommandResult }
import ./analysis { Analysis }
import ./draft { Draft, Setup }
import ./main { run_session }
import ./markup { Joins }
import ./samples
import ./session { Session }

fn Dictionary.definition(self, outline: Str) -> Text? {
  @get(chords.parse_file(outline)).map(entry => entry.definition)
}

test "an outline is found however it's spelled, and its last entry wins" {
  dictionary = samples.one_file(`{"KA-T/HROG": "catalog", "#S": "first", "1": "one", "1": "last"}`)
  expect dictionary.definition("KAT/HROG") == "catalog"
  expect dictionary.definition("S#") == "last"
  expect dictionary.definition("KAT") is none
}

test "an outline that isn't steno is noted" {
  expect File("main", `{"cat": "cat", "": "", "KAT": "cat"}`).invalid_outlines == ["cat", ""]
}

test "what isn't an object of texts is refused" {
  expect samples.one_file(each("", "[]", `{"KAT": 1}`, `{"KAT": "cat"`)) fails json.Error { .. }
}

test "an added entry wins, and leaves the first dictionary as it was" {
  dictionary = samples.one_file(`{"KAT": "cat"}`)
  changed = dictionary.with_entry(chords.parse_file("KAT"), "Kat")
  expect changed.definition("KAT") == "Kat" and dictionary.definition("KAT") == "cat"
}

test "the dictionary can choose which chords erase" {
  other = chords.parse_file("*E")[0]
  expect samples.one_file(`{}`).is_eraser(chords.asterisk)
    and not samples.one_file(`{}`).is_eraser(other)

  dictionary = samples.one_file(`{"*": "star", "*E": "=undo"}`)
  expect dictionary.is_eraser(other) and not dictionary.is_eraser(chords.asterisk)
}

expect samples.one_file(`{"A": "A cat{.}", "-G": "{^ing}"}`).vocabulary()
  == Set.of(["A", "cat", ".", "ing"])

fn stack_of(sources: [Str]) -> Dictionary {
  Dictionary(List.filled_by(sources.size, at => File("file {at + 1}", sources[at])))
}

test "an entry hides those with the same keys in later files, however they're spelled" {
  stack = stack_of([`{"#S": "first", "1": "job"}`, `{"S#": "main", "T": "it"}`, `{"T": "tea"}`])
  expect stack.definition("1") == "job" and stack.file_name(chords.parse_file("1")) == "file 1"
  expect stack.definition("T") == "it" and stack.file_name(chords.parse_file("T")) == "file 2"
  expect stack.vocabulary() == Set.of(["job", "it"])
}

test "an eraser hides and is hidden like any other entry" {
  (erases, writes) = (`{"*": "=undo", "*E": "=undo"}`, `{"*": "star", "*E": "he"}`)
  chord = each(chords.parse_file("* *E"))
  expect stack_of([erases, writes]).is_eraser(chord)
  expect not stack_of([writes, erases]).is_eraser(chord)
}

fn translated(pressed: [Chord], personal: Dictionary) -> (List<Int>, Draft) {
  practice = Session(pressed, personal, "")
  (practice.standing, Draft(practice.written, personal, Setup {}))
}

test "a stack translates as one file would that had each outline's earliest entry" (
  stack: samples.Stack,
  outlines: samples.Outlines,
) {
  earliest = samples.StackOutline.all.filter_map(outline => {
    stack.filter_map(file => file.last_where(entry => entry.0 == outline)).first()
  })

  pressed = samples.outline_chords(outlines) + chords.parse_file("S T-S")
  expect translated(pressed, samples.stacked(stack))
    == translated(pressed, samples.one_file(samples.json_file(earliest)))
}

test "the same entries give the same alignment and errors in either format" (
  stack: samples.Stack,
  outlines: samples.Outlines,
  final_words: List<samples.FinalWord>,
  is_rtf: [Bool; 3],
) {
  mixed = Dictionary(List.filled_by(stack.size, at => {
    File("{at}", if is_rtf[at] { samples.as_rtf(stack[at]) } else { samples.json_file(stack[at]) })
  }))

  (pressed, text) =
    (samples.outline_chords(outlines), samples.final_text(final_words.first_items(8)))
  (found, in_json) =
    (Analysis(pressed, mixed, text), Analysis(pressed, samples.stacked(stack), text))
  expect found.rows == in_json.rows and found.compared == in_json.compared
}

test "a file of entries has one to a line, in the first file's format" {
  json_first = stack_of([`{}`, `{\rtf1}`])
  expect json_first.file_text([]) == "\{\n}\n"
  expect json_first.file_text(["a"]) == "\{\na\n}\n"
  expect json_first.file_text(["a", "b", "c"]) == "\{\na,\nb,\nc\n}\n"

  rtf_first = stack_of([`{\rtf1}`, `{}`])
  header = `{\rtf1\ansi{\*\cxrev100}\cxdict{\*\cxsystem stenodiff}`
  expect rtf_first.file_text([]) == "{header}\n}\n"
  expect rtf_first.file_text(["a", "b", "c"]) == "{header}\na\nb\nc\n}\n"
}

// The definition is both the first entry and the last, since different text follows those.
fn expect_loads_as_tried(personal: Dictionary, definition: Str) {
  outlines = [chords.parse_file("KA* -T"), chords.parse_file("#S")]
  text = personal.file_text(outlines.map(outline => personal.entry_text(outline, definition)))
  saved = File("saved", text)
  expect saved.invalid_outlines.is_empty() and saved.layer.entries.size == outlines.size
  for outline in outlines {
    entry = saved.get(outline) else panic("the file has each outline")
    expect (copy personal).with_pasted(outline, definition).get(outline) == entry
    expect not entry.actions.has(:unsupported)
  }
}

test "a file of suggestions loads with just the entries that were tried, and none to warn of" {
  personal = samples.one_file(each(`{}`, `{\rtf1}`))
  pieces = ["", "ox", " ", ".", ":", "\"", "-", "=", "#", "*", "1", `\`, `{`, `}`, "é", "😀", "cxs"]
  (first, ends_sentence) = (each(pieces), each(false, true))
  for second in pieces {
    for third in pieces {
      phrase = words.split("{first}{second}{third}")
      expect_loads_as_tried(personal, markup.definition_for(phrase, ends_sentence))
    }
  }
}

test "a file of suggestions for any words loads as it was tried" (
  text: Text,
  ends_sentence: Bool,
  is_rtf: Bool,
) {
  personal = samples.one_file(if is_rtf { `{\rtf1}` } else { `{}` })
  expect_loads_as_tried(personal, markup.definition_for(words.split(text), ends_sentence))
}

test "a file of suggestions for any mark, with its joins, loads as it was tried" {
  personal = samples.one_file(each(`{}`, `{\rtf1}`))
  (before, after) = each((true, false), (false, true), (true, true))
  for code in 0..0x20000 {
    c = Char.of(u32(code)) else continue
    [mark] = words.split("{c}") else continue
    if not mark.is_mark() or words.is_dash(mark.text) { continue }
    definition = markup.definition_with_joins(mark, Joins { before, after }) else continue
    expect_loads_as_tried(personal, definition)
  }
}

test "a job's entries hide the main ones, but the longest outline still wins" with scenarios {
  pressed = `KAR SAU -T KAR PET APBD -T PW-FP TP-PL HE SAU -T KOFRT TP-PL`
  job = `{"KAR": "Carr", "PW-FP": "boss", "KORT": "Cort"}`
  usual = `{"HE": "he", "SAU": "saw", "KAR": "car", "KAR/PET": "carpet", "-T": "the", "PW-FP": `
    + `"=undo", "KORT": "court", "TP-PL": "{.}", "APBD": "and"}`
  text = `Carr saw the carpet and the boss. He saw the court.`
  stdout = """
    No.  Chords   Translation  Final text  Correction
    1    KAR      Carr         Carr
    2    SAU      saw          saw
    3    -T       the          the
    4    KAR PET  carpet       carpet
    6    APBD     and          and
    7    -T       the          the
    8    PW-FP    boss         boss
    9    TP-PL    .            .
    10   HE       He           He
    11   SAU      saw          saw
    12   -T       the          the
    13   KOFRT    KOFRT        court       missing entry
    14   TP-PL    .            .

    14 chords (0 erased or erasing), 13 final words
    1 error in 1 correction
      missing entry: 1

    No entries to suggest.

    """
  expect run_session(pressed, [("job.json", job), ("main.json", usual)], text)
    == CommandResult { stdout }
}

test "with several dictionaries, an old entry's file is named" with scenarios {
  (job, name) = each((`{}`, "main"), (`{"THR": "there"}`, "job"))
  output =
    run_session("THR THR", [("job", job), ("main", `{"THR": "there"}`)], "their their").stdout
  expect output.contains(`1. Replace "THR": "their"`)
  expect output.contains("The old entry, \"there\" in {name}, was never right in this session.")
}

test "a suggestion is in the first dictionary's format, and names the old entry's file"
    with scenarios {
  pressed = `KA*R SAU THR KAR TP-PL HE HREFT THR HOEPL TP-PL U TPAOPBD THR HRAUR TP-PL HE SAT THR `
    + `TP-PL`
  job = `{"KA*R": "Carr"}`
  usual = samples.rtf_file([
    `{\*\cxs HE}he`,
    `{\*\cxs SAU}saw`,
    `{\*\cxs THR}there`,
    `{\*\cxs THAEUR}their`,
    `{\*\cxs KAR}car`,
    `{\*\cxs HOEPL}home`,
    `{\*\cxs HRAUR}lawyer`,
    `{\*\cxs SAT}sat`,
    `{\*\cxs U}you`,
    `{\*\cxs TPAOPBD}found`,
    `{\*\cxs HREFT}left`,
    `{\*\cxs TP-PL}{\cxp. }`,
  ])
  text = `Carr saw their car. He left their home. You found their lawyer. He sat there.`
  stdout = """
    No.  Chords   Translation  Final text  Correction
    1    KA*R     Carr         Carr
    2    SAU      saw          saw
    3    THR      there        their       wrong word
    4    KAR      car          car
    5    TP-PL    .            .
    6    HE       He           He
    7    HREFT    left         left
    8    THR      there        their       wrong word
    9    HOEPL    home         home
    10   TP-PL    .            .
    11   U        You          You
    12   TPAOPBD  found        found
    13   THR      there        their       wrong word
    14   HRAUR    lawyer       lawyer
    15   TP-PL    .            .
    16   HE       He           He
    17   SAT      sat          sat
    18   THR      there        there
    19   TP-PL    .            .

    19 chords (0 erased or erasing), 19 final words
    3 errors in 3 corrections
      wrong word: 3

    Suggested entries

    1. Replace "THR": "their"
       Fixes 3 places and damages 1. Errors go from 3 to 1.
       Fixes:
         chord 3: Carr saw [their] car. He left  ("there" becomes "their")
         chord 8: car. He left [their] home. You found  ("there" becomes "their")
         chord 13: home. You found [their] lawyer. He sat  ("there" becomes "their")
       Damages:
         chord 18: lawyer. He sat [there].  ("there" becomes "their")
       The old entry, "there" in main.rtf, was right in 1 passage:
         chord 18: lawyer. He sat [there].
       It was part of 3 corrections:
         chord 3: Carr saw [their] car. He left  (was "there")
         chord 8: car. He left [their] home. You found  (was "there")
         chord 13: home. You found [their] lawyer. He sat  (was "there")

    """
  expect run_session(pressed, [("job.json", job), ("main.rtf", usual)], text)
    == CommandResult { stdout }
}
