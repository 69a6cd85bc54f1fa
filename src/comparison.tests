import server/scenarios { CommandResult }
import ./chords
import ./main { run_session }
import ./orthography
import ./samples
import ./translation
import ./words

fn errors(pressed: Str, text: Str, more_entries: [(Str, Str)] = []) -> Int {
  (practice, personal) = samples.load(pressed, text, more_entries)
  compare(practice, personal).errors
}

test "each word that's wrong, missing or extra is an error" {
  expect errors("-T KAT SAT TP-PL", "The cat sat.") == 0
  expect errors("-T KAT SAT TP-PL", "the cat sat.") == 0
  expect errors("-T KAPT SAT SAT", "The cat sat.") == 2
  expect errors("-T KAT HROG", "the cat log") == 2
  expect errors("-T KAT", "the Cat") == 1
  expect errors("", "the cat") == 2 and errors("OFT", "") == 2 and errors("", "") == 0
}

test "an erased chord is no error, and leaves the entry before it whole" {
  expect errors("-T KAPT * KAT", "the cat") == 0
  expect errors("KAT HROG * SAT", "cat sat") == 0
  expect errors("KAT SAT * HROG", "catalog") == 0
  expect errors("* KAT SAT TO * * *", "") == 0
}

test "an error is charged to the unit that it falls in" {
  (practice, personal) = samples.load("-T KAPT SAT OFT", "the cat sat of a")
  compared = compare(practice, personal)
  expect List.filled_by(4, unit => compared.has_error(Span(unit, unit + 1)))
    == [false, true, false, true]
}

test "a mistake that's erased changes nothing" (
  before: List<samples.Stroke>,
  mistake: samples.Stroke,
  after: List<samples.Stroke>,
  final_words: List<samples.FinalWord>,
) {
  if mistake is :eraser { return }
  text = samples.final_text(final_words)
  expect errors(samples.chord_text(before + [mistake, :eraser] + after), text)
    == errors(samples.chord_text(before + after), text)
}

// Draws from the whole keyboard. Returns none for a chord that the sample dictionary may translate.
fn undefined_chord(bits: u32, has_asterisk: Bool, has_number_bar: Bool) -> Text? {
  var text = if has_number_bar { "#" } else { "" }
  for key, letter in "STKPWHRAO*EUFRPBLGTSDZ".bytes {
    if key == 12 and not text.bytes.any(byte => "AO*EU".has(byte)) { text.add("-") }
    if (letter == '*' and has_asterisk) or ((bits >> key) & 1) == 1 { text.push(letter) }
  }

  chord = try chords.parse(text)
  personal = samples.personal()
  if personal.is_eraser(chord) or translation.may_translate(chord, personal) { return none }
  chord.text()
}

// Where a chord may stand: among which chords, and in what text. Each has "_" in the chord's place.
table Surroundings | pressed: Str      | text: Str {
  alone            | "_"               | "_"
  in_phrase        | "A _ KW-BG SAT"   | "a _, sat"
  twice            | "_ _"             | "_ _"
  in_quotes        | "A KW-GS _ KR-GS" | `a "_"`
  prefixed         | "A RE _"          | "a re_"
  suffixed         | "A _ -S"          | "a _s"
  compound         | "A _ TK-LS SAT"   | "a _sat"
}

test "an untranslated chord is one error whatever its keys, and none if it's left in the text" (
  bits: u32,
  has_asterisk: Bool,
  has_number_bar: Bool,
) {
  steno = undefined_chord(bits, has_asterisk, has_number_bar) else return
  for around in Surroundings.all {
    pressed = around.pressed.replace("_", steno)
    places = around.text.count("_")
    corrected = around.text.replace("_", "ox")
    (blank, personal) = samples.load(pressed, "")
    left_in = words.join(compare(blank, personal).draft.words)

    expect errors(pressed, corrected) == places
    expect errors(pressed, left_in) == 0
    expect errors("{pressed} TO {pressed}", "{corrected} to {left_in}") == places
  }

  expect errors("A {steno} SAT", "a sat") == 1
}

test "raw steno that was left in the text is still one word once its chord has an entry" (
  bits: u32,
  has_asterisk: Bool,
  has_number_bar: Bool,
) {
  steno = undefined_chord(bits, has_asterisk, has_number_bar) else return
  (practice, personal) = samples.load("A {steno} SAT", "a {steno} sat")
  outline = chords.parse_file(steno)
  expect compare(practice, personal.with_entry(outline, "ox")).errors == 1
  expect compare(practice, personal.with_entry(outline, steno)).errors == 0
}

// Leaves what these chords write in the final text, and then gives each of `steno` an entry.
fn expect_one_word(pressed: Str, steno: [Text]) {
  (blank, personal) = samples.load("A {pressed} SAT", "")
  left_in = words.join(compare(blank, personal).draft.words)
  (practice, _) = samples.load("A {pressed} SAT", left_in)

  var changed = copy personal
  for chord in steno {
    changed = changed.with_entry(chords.parse_file(chord), "ox")
    compared = compare(practice, changed)
    expect compared.errors == 1 and compared.checkpoints.last()?.final_items == 3
  }
}

// What may be joined to a chord's raw steno, for which "_" stands.
const affixed = ["_ -S", "_ -G", "_ -G -S", "RE _", "RE _ -S", "_ TK-LS SAT", "KPA*L RE _ -G"]

test "raw steno with any affix is one word, with an entry for its chord or without" (
  bits: u32,
  has_asterisk: Bool,
  has_number_bar: Bool,
) {
  steno = undefined_chord(bits, has_asterisk, has_number_bar) else return
  for pressed in affixed { expect_one_word(pressed.replace("_", steno), [steno]) }
}

test "raw steno is one word if a suffix changes its spelling, or more is joined to it" {
  steno = each("KA*R", "#KRE", "#KWRAOE", "#WE", "SKWRA*E", "SKWR*EUP", "#-Z", "#KR*E")
  expect_one_word(each(affixed).replace("_", steno), [steno])
  expect_one_word("{steno} TK-LS PH*BG", [steno, "PH*BG"])
}

test "an asterisk or a number sign that isn't raw steno is a word of its own" {
  expect errors("A", "a #12") == 2 and errors("A", "a 5*6") == 3
  expect errors("A PW*", "a b*") == 1 and errors("# 3", "#3") == 0
  expect errors("KA*R -S", "#KA*Rs*") == 2 and errors("KA*R -S", "KA*Rs Carr*s") == 3
  expect errors("A S KA*R T", "a #Carr*", [("S", `{~|#^}`), ("T", `{^*}`)]) == 1
}

// Counts the errors of a session that has one chord for each of these definitions.
fn errors_of_entries(definitions: [Text], text: Str) -> Int {
  pressed = chords.parse_file("S T K P W H R A")[..definitions.size]
  var personal = samples.one_file(`{}`)
  for at, chord in pressed { personal = personal.with_entry([chord], definitions[at]) }
  compare(Session(pressed, personal, text), personal).errors
}

test "a line break, a dash or an accent between joins is no error" {
  expect errors_of_entries(["cat", "\{^}\n\{^}", "sat"], "cat\nsat") == 0
  expect errors_of_entries(["cat", "\{^}\nQ."], "cat\nQ.") == 0
  expect errors_of_entries(["cat", `{^}--{^}`, "sat"], "cat--sat") == 0
  expect errors_of_entries(["cat", `{^-^}`, `{^-^}`, "sat"], "cat--sat") == 0
  expect errors_of_entries(["cafe", "\{^\u{301}}"], "café") == 0
}

table Scrap | text: Str {
  word      | "ox"
  vowel     | "e"
  digit     | "1"
  hyphen    | "-"
  dash      | "--"
  stop      | "."
  new_line  | "\n"
  tab       | "\t"
  no_break  | "\u{a0}"
  accent    | "\u{301}"
  curly     | "’"
}

// An entry writes one or two scraps, and has its joins inside the same braces or beside them.
data Joined { first: Scrap, second: Scrap?, is_in_braces: Bool }
type JoinedEntries = List<Joined> where it.size <= 8

test "the text that entries write has no errors, however it's shared out among them" (
  entries: JoinedEntries,
) {
  var definitions = List<Text>(), text = ""
  for entry in entries {
    scraps = "{entry.first.text}{entry.second?.text else ""}"
    definitions.push(if entry.is_in_braces { "\{^{scraps}^}" } else { "\{^}{scraps}\{^}" })
    text.add(scraps)
  }

  expect errors_of_entries(definitions, text) == 0
}

test "the hyphen of raw steno makes no dash with one before it" {
  expect errors("KOE S -PBLG", "co-op", [("S", `{^-^}`)]) == 1
}

test "a suffix is spelled by the rules when its entry has a word after it" {
  expect errors_of_entries(["stop", `{^ing the}`, "car"], "stopping the car") == 0
}

test "any suffix writes the same word whether or not more follows it in its entry" {
  word = each("stop", "try", "state", "box", "lie", "basic", "walk")
  suffix = each("s", "ed", "ing", "ly", "'s")
  (more, written) = each((" the", " the car"), (" to a", " to a car"), (" re^", " recar"))
  spelled = orthography.add_suffixes(word, [suffix], Set())
  expect errors_of_entries([word, "\{^{suffix}}"], spelled) == 0
  expect errors_of_entries([word, "\{^{suffix}{more}}", "car"], "{spelled}{written}") == 0
}

test "an untranslated chord with an asterisk or the number bar is one error" with scenarios {
  pressed = "KA*R SAT TP-PL HE WAS #KRUB TP-PL"
  entries = `{"HE": "he", "SAT": "sat", "WAS": "was", "TP-PL": "{.}"}`
  text = "Carr sat. He was tired.\n"
  stdout = """
    No.  Chords  Translation  Final text  Correction
    1    KA*R    KA*R         Carr        missing entry
    2    SAT     sat          sat
    3    TP-PL   .            .
    4    HE      He           He
    5    WAS     was          was
    6    #KRUB   #KRUB        tired       missing entry
    7    TP-PL   .            .

    7 chords (0 erased or erasing), 7 final words
    2 errors in 2 corrections
      missing entry: 2

    No entries to suggest.

    """
  expect run_session(pressed, [("main.json", entries)], text) == CommandResult { stdout }
}

test "raw steno with a suffix is one error once its chord has an entry" with scenarios {
  pressed = "KA*R SAT TP-PL HE WAS KA*R TP-PL TKEUD KA*R H-F WAS KA*R THR H-F HE SAU KA*R -S TP-PL"
  entries = `{"SAT": "sat", "HE": "he", "WAS": "was", "TKEUD": "did", "THR": "there", `
    + `"SAU": "saw", "-S": "{^s}", "H-F": "{?}", "TP-PL": "{.}"}`
  text = "Carr sat. He was Carr. Did Carr? Was Carr there? He saw KA*Rs.\n"
  stdout = """
    No.  Chords   Translation  Final text  Correction
    1    KA*R     KA*R         Carr        missing entry
    2    SAT      sat          sat
    3    TP-PL    .            .
    4    HE       He           He
    5    WAS      was          was
    6    KA*R     KA*R         Carr        missing entry
    7    TP-PL    .            .
    8    TKEUD    Did          Did
    9    KA*R     KA*R         Carr        missing entry
    10   H-F      ?            ?
    11   WAS      Was          Was
    12   KA*R     KA*R         Carr        missing entry
    13   THR      there        there
    14   H-F      ?            ?
    15   HE       He           He
    16   SAU      saw          saw
    17   KA*R -S  KA*Rs        KA*Rs
    19   TP-PL    .            .

    19 chords (0 erased or erasing), 18 final words
    4 errors in 4 corrections
      missing entry: 4

    Suggested entries

    1. Add "KA*R": "Carr"
       Fixes 4 places and damages 1. Errors go from 4 to 1.
       Fixes:
         chord 1: [Carr] sat. He was  ("KA*R" becomes "Carr")
         chord 6: sat. He was [Carr]. Did Carr?  ("KA*R" becomes "Carr")
         chord 9: was Carr. Did [Carr]? Was Carr there  ("KA*R" becomes "Carr")
         and 1 more
       Damages:
         chord 17: there? He saw [KA*Rs].  ("KA*Rs" becomes "Carrs")

    """
  expect run_session(pressed, [("main.json", entries)], text) == CommandResult { stdout }
}

test "a word processor's dashes are the same as two hyphens" with scenarios {
  pressed = "HE SAT TKARB HE SAU TKARB SHE WAS TKARB"
  entries = `{"HE": "he", "SHE": "she", "SAT": "sat", "SAU": "saw", "WAS": "was", "TKARB": "--"}`
  text = "He sat—he saw – she was --\n"
  stdout = """
    No.  Chords  Translation  Final text  Correction
    1    HE      He           He
    2    SAT     sat          sat
    3    TKARB   --           --
    4    HE      he           he
    5    SAU     saw          saw
    6    TKARB   --           --
    7    SHE     she          she
    8    WAS     was          was
    9    TKARB   --           --

    9 chords (0 erased or erasing), 9 final words
    0 errors in 0 corrections

    No entries to suggest.

    """
  expect run_session(pressed, [("main.json", entries)], text) == CommandResult { stdout }
}
