import server/scenarios { CommandResult }
import ./chords
import ./draft { Draft, Setup }
import ./main { run_session }
import ./samples
import ./suggestions

// Returns the definitions that are proposed for TKPWHR alone.
fn proposed(pressed: Str, text: Str) -> List<Text> {
  samples.proposed(pressed, text).filter_map(entry => copy try entry.strip_prefix("TKPWHR="))
}

test "for a mark's joins, the start of the text is a space, and its end has no say" {
  expect proposed("TKPWHR 1 TKPWHR 2", "/1/2") == [`{/^}`]
  expect proposed("1 TKPWHR 2 TKPWHR", "1/2/") == [`{^/^}`]
}

test "a place where the chords stand for something else has no say in the joins" {
  (pressed, text) = each(
    ("TKPWHR STOP", "percent stop"),
    ("TKPWHR STOP", "stop"),
    ("TKPWHR STOP", "$ stop"),
    ("TKPWHR * STOP", "% stop"),
    ("STOP", "% stop"),
  )
  expect proposed("1 TKPWHR SAT 2 TKPWHR KAT {pressed}", "1% sat 2% cat {text}") == [`{^%}`]
}

test "a mark that's another chord's, or could be either's, has no say in the joins" {
  opening = each("KW-GS", "KW-GSZ", "PHAERBG", "")
  expect proposed("KAT TKPWHR SAT STOP TKPWHR {opening} KWRE TKPWHR TO", `cat" sat stop" "yes" to`)
    == [`{^~|"}`]
}

test "a name between two quotes doesn't mix them up" {
  name = each("Lee", "Jan de Vries")
  text = `"cat" sat "stop" to "_"`.replace("_", name)
  pressed = "( KAT ) SAT ( STOP ) TO ( {each("PH*BG", "PH*BG TKOPBL")} )"
  expect proposed(pressed.replace("(", "TKPWHR").replace(")", "PHAERBG"), text) == [`{~|"^}`]
  expect proposed(pressed.replace("(", "PHAERBG").replace(")", "TKPWHR"), text) == [`{^~|"}`]
}

test "a quote that the table has only dealt to the chord counts if no other place is surer" {
  // The name was missed, so the table has the closing chord beside the opening quote.
  (pressed, text) = ("STPHAOFRPB PHAERBG TKPWHR SKWRAOLGTS SAT", `Q. "Lee" #sat`)
  expect proposed("KAT TKPWHR TO STOP TKPWHR TPH {pressed}", `cat" to stop" in ` + text)
    .has(`{^~|"}`)

  twice = "STPHAOFRPB PHAERBG TKPWHR SKWRAOLGTS SAT ".repeat(2)
  expect proposed(twice, `ox, "Lee" #sat `.repeat(2)).has(`{~|"^}`)
}

test "mistakes on both sides of a quotation don't give one quote the other's joins" {
  // The opening chord is as far into these mistakes as the closing quote is.
  pressed = "TKPWHR KAT PHAERBG TO PH*BG TKOPBL SKWRAOLGTS TKPWHR PHAERBG SAT"
  expect proposed("TKPWHR STOP PHAERBG {pressed}", `"stop" "cat" to Lee "ox" sat`) == [`{~|"^}`]
}

test "one chord for both quotes gets no join, though a closing one is only beside a name" {
  pressed = "TKPWHR KAT SAT TKPWHR STOP TO TKPWHR PH*BG TKOPBL TKPWHR SAT"
  expect proposed(pressed, `"cat sat "stop to "Lee" sat`) == [`"`]
}

test "a single quote is a mark, and not a word" {
  expect proposed("KAT TP-PL TKPWHR SAT KW-BG TKPWHR", "cat.' Sat,'") == [`{^~|'}`]
  expect proposed("KAT TKPWHR PHAERBG SAT TKPWHR PHAERBGS", "cat.' sat.'") == [`{.}`]
}

test "a dash and a longer entry get no joins" {
  expect proposed("KAT TKPWHR SAT TKPWHR STOP", "cat—sat--stop") == ["--"]
  expect proposed("KAT TKPWHR SAT TKPWHR STOP", "cat/a/sat/a/stop") == ["a", "/a", "a/", "/a/"]
  expect proposed("KAT TKPWHR SAT TKPWHR STOP", "cat%) sat%) stop") == ["%)"]
}

// What comes before a mark in one place. "_" stands for a word, and "?" for an undefined chord.
table Before    | pressed: Str | text: Str | touches: Bool | is_mistake: Bool {
  space         | "_"          | "_ "      | false         | false
  word          | "_"          | "_"       | true          | false
  line_break    | "_ R-R"      | "_\n"     | false         | false
  mark          | "_ TKEG"     | "_°"      | true          | false
  dash          | "_ TKARB"    | "_—"      | true          | false
  spaced_dash   | "_ TKARB"    | "_ -- "   | false         | false
  missed_word   | ""           | "_"       | true          | true
  spaced_missed | ""           | "_ "      | false         | true
  name          | "? ?"        | "_"       | true          | true
  spaced_name   | "? * ? ?"    | "_ "      | false         | true
}

// What comes after it. `touches` is none if that's no word.
table After     | pressed: Str | text: Str | touches: Bool? | is_mistake: Bool {
  space         | "_"          | " _"      | false          | false
  word          | "_"          | "_"       | true           | false
  line_break    | "R-R _"      | "\n_"     | false          | false
  mark          | "TKEG _"     | "° _"     | none           | false
  spaced_mark   | "TKEG _"     | " ° _"    | none           | false
  dash          | "TKARB _"    | "--_"     | none           | false
  missed_word   | ""           | "_"       | true           | true
  spaced_missed | ""           | " _"      | false          | true
  name          | "? ?"        | "_"       | true           | true
  spaced_name   | "? ?"        | " _"      | false          | true
}

// Each place has words and undefined chords of its own, so that only the mark's problem repeats.
fn marked_session(mark: Str, places: [(Before, After)]) -> Analysis {
  var personal = samples.one_file(`{"R-R": "{#Return}", "TKARB": "--", "TKEG": "°"}`)
  var pressed = "", text = ""
  for at, (before, after) in places {
    ending = ["-F", "-RB", "-PLT", "-GSDZ", "-FRPBLG"][at]
    sides = [("STK", "Ann{at}", before.pressed), ("PWHR", "Bob{at}", after.pressed)]
    [left, right] = sides.map(((keys, word, pattern)) => {
      personal = personal.with_entry(chords.parse_file("{keys}{ending}"), word)
      pattern.replace("_", "{keys}{ending}").replace("?", "{keys}AO*EU{ending[1..]}")
    }) else panic("a mark has two sides")

    personal = personal.with_entry(chords.parse_file("SKWR{ending}"), "Cy{at}")
    pressed.add("SKWR{ending} {left} PHAERBG {right} ")
    text.add(
      "Cy{at} {before.text.replace("_", "Ann{at}")}{mark}{after.text.replace("_", "Bob{at}")} "
    )
  }

  Analysis(chords.parse_file(pressed), personal, text)
}

// Takes the entry that's suggested for the mark, and looks at the spaces that it then leaves.
fn expect_spacing_kept(mark: Str, places: [(Before, After)]) {
  found = marked_session(mark, places)
  outline = chords.parse_file("PHAERBG")
  offered = suggestions.advise(found).suggestions
      .first_where(one => one.trial.entry.outline == outline)?.trial
    else panic("the mark gets an entry")

  always_before = places.all(place => place.0.touches)
  next_words = places.filter_map(place => place.1.touches)
  always_after = next_words.has(true) and not next_words.has(false)
  hangs_on = ",:;.?!".contains(mark) and not always_after

  personal = found.dictionary.with_entry(outline, offered.entry.definition)
  written = words.join(Draft(chords.parse_file("STK-F PHAERBG PWHR-F"), personal, Setup {}).words)
  expect written
    == "Ann0{if always_before or hangs_on { "" } else { " " }}{mark}{if always_after { "" } else { " " }}Bob0"
}

const marks = `!"#$%&()*+,./:;<=>?@[\]^_{|}~«»€§…`

test "whatever the mark, its entry keeps a space or a touch that it has in every place" {
  mark = "{each(marks.char_list())}"
  place = (each(Before.space, Before.word), each(After.space, After.word, After.mark))
  expect_spacing_kept(mark, [place, place])
}

test "each place has its say, whatever is beside the mark and even within a larger correction" {
  usual = each((Before.word, After.word), (Before.word, After.mark))
  (before, after) = (each(Before.all), each(After.all))
  if before.is_mistake and after.is_mistake { return }
  expect_spacing_kept("/", [usual, (before, after), usual])
}

type Places = List<(Before, After)> where it.size <= 3

test "each place has its say in a mark's joins, among any other places" (
  drawn: Places,
  is_after_space: Bool,
  choice: u8,
) {
  usual = (if is_after_space { Before.space } else { Before.word }, After.dash)
  others = drawn.filter(place => not (place.0.is_mistake and place.1.is_mistake))
  expect_spacing_kept(
    "{marks.char_list()[choice % marks.char_count()]}",
    [usual] + others + [usual],
  )
}

test "a decimal point and a dollar sign get their joins" with scenarios {
  pressed =
    "HE TKROEF 1 POEUPBT 5 PHAOEULS TP-PL SHE PAEUD TKHRAR 2 POEUPBT 25 KW-BG TPHOT TKHRAR 3 TP-PL"
  entries = `{"HE": "he", "SHE": "she", "TKROEF": "drove", "PHAOEULS": "miles", "PAEUD": "paid", `
    + `"TPHOT": "not", "KW-BG": "{,}", "TP-PL": "{.}"}`
  text = "He drove 1.5 miles. She paid $2.25, not $3.\n"
  stdout = """
    No.  Chords    Translation  Final text  Correction
    1    HE        He           He
    2    TKROEF    drove        drove
    3    1         1            1
    4    POEUPBT   POEUPBT      .           missing entry
    5    5         5            5
    6    PHAOEULS  miles        miles
    7    TP-PL     .            .
    8    SHE       She          She
    9    PAEUD     paid         paid
    10   TKHRAR    TKHRAR       $           missing entry
    11   2         2            2
    12   POEUPBT   POEUPBT      .           missing entry
    13   25        25           25
    14   KW-BG     ,            ,
    15   TPHOT     not          not
    16   TKHRAR    TKHRAR       $           missing entry
    17   3         3            3
    18   TP-PL     .            .

    18 chords (0 erased or erasing), 18 final words
    4 errors in 4 corrections
      missing entry: 4

    Suggested entries

    1. Add "POEUPBT": "\{^.^}"
       Fixes 2 places and damages 0. Errors go from 4 to 2.
       Fixes:
         chord 4: He drove 1 [.]5 miles. She  ("POEUPBT" becomes ".")
         chord 12: She paid $2 [.]25, not $  ("POEUPBT" becomes ".")

    2. Add "TKHRAR": "\{$^}"
       Fixes 2 places and damages 0. Errors go from 4 to 2.
       Fixes:
         chord 10: miles. She paid [$]2.25,  ("TKHRAR" becomes "$")
         chord 16: .25, not [$]3.  ("TKHRAR" becomes "$")

    With all of them, errors go from 4 to 0.

    """
  expect run_session(pressed, [("main.json", entries)], text) == CommandResult { stdout }
}

test "a percent sign joins what's before it, and a number sign's join stands by itself"
    with scenarios {
  pressed = "HE PAEUD 5 PERS TP-PL SHE SAU 2 PERS KW-BG TPHOT HARB 3 OR HARB 4 TP-PL"
  entries = `{"HE": "he", "SHE": "she", "PAEUD": "paid", "SAU": "saw", "TPHOT": "not", `
    + `"OR": "or", "KW-BG": "{,}", "TP-PL": "{.}"}`
  text = "He paid 5%. She saw 2%, not #3 or #4.\n"
  stdout = """
    No.  Chords  Translation  Final text  Correction
    1    HE      He           He
    2    PAEUD   paid         paid
    3    5       5            5
    4    PERS    PERS         %           missing entry
    5    TP-PL   .            .
    6    SHE     She          She
    7    SAU     saw          saw
    8    2       2            2
    9    PERS    PERS         %           missing entry
    10   KW-BG   ,            ,
    11   TPHOT   not          not
    12   HARB    HARB         #           missing entry
    13   3       3            3
    14   OR      or           or
    15   HARB    HARB         #           missing entry
    16   4       4            4
    17   TP-PL   .            .

    17 chords (0 erased or erasing), 17 final words
    4 errors in 4 corrections
      missing entry: 4

    Suggested entries

    1. Add "PERS": "\{^%}"
       Fixes 2 places and damages 0. Errors go from 4 to 2.
       Fixes:
         chord 4: He paid 5 [%]. She saw 2  ("PERS" becomes "%")
         chord 9: . She saw 2 [%], not #3  ("PERS" becomes "%")

    2. Add "HARB": "#\{^}"
       Fixes 2 places and damages 0. Errors go from 4 to 2.
       Fixes:
         chord 12: 2%, not [#]3 or #4  ("HARB" becomes "#")
         chord 15: not #3 or [#]4.  ("HARB" becomes "#")

    With all of them, errors go from 4 to 0.

    """
  expect run_session(pressed, [("main.json", entries)], text) == CommandResult { stdout }
}

test "quotes that have a join pass a capital on" with scenarios {
  pressed = "HE SED KW-GS STOP TP-PL KR-GS SHE SAT TP-PL KW-GS TPHO KW-BG KR-GS HE SED TP-PL"
  entries = `{"HE": "he", "SHE": "she", "SED": "said", "STOP": "stop", "SAT": "sat", `
    + `"TPHO": "no", "KW-BG": "{,}", "TP-PL": "{.}"}`
  text = "He said \"stop.\" She sat. \"No,\" he said.\n"
  stdout = """
    No.  Chords  Translation  Final text  Correction
    1    HE      He           He
    2    SED     said         said
    3    KW-GS   KW-GS        "           missing entry
    4    STOP    stop         stop
    5    TP-PL   .            .
    6    KR-GS   KR-GS        "           missing entry
    7    SHE     she          She         capitals
    8    SAT     sat          sat
    9    TP-PL   .            .
    10   KW-GS   KW-GS        "           missing entry
    11   TPHO    no           No          capitals
    12   KW-BG   ,            ,
    13   KR-GS   KR-GS        "           missing entry
    14   HE      he           he
    15   SED     said         said
    16   TP-PL   .            .

    16 chords (0 erased or erasing), 16 final words
    6 errors in 6 corrections
      missing entry: 4
      capitals: 2

    Suggested entries

    1. Add "KW-GS": "\{~|\\"^}"
       Fixes 2 places and damages 0. Errors go from 6 to 3.
       Fixes:
         chord 3: He said ["]stop." She  ("KW-GS" becomes "\\"")
         chord 10: " She sat. ["]No," he  ("KW-GS" becomes "\\"")

    2. Add "KR-GS": "\{^~|\\"}"
       Fixes 2 places and damages 0. Errors go from 6 to 3.
       Fixes:
         chord 6: said "stop. ["] She sat. "  ("KR-GS" becomes "\\"")
         chord 13: . "No, ["] he said.  ("KR-GS" becomes "\\"")

    With all of them, errors go from 6 to 0.

    """
  expect run_session(pressed, [("main.json", entries)], text) == CommandResult { stdout }
}

test "one chord for both quotes gets no join" with scenarios {
  pressed = "HE SED KW-GS TPHO KW-GS THR TP-PL SHE SAU KW-GS STOP KW-GS APBD SAT TP-PL"
  entries = `{"HE": "he", "SHE": "she", "SED": "said", "SAU": "saw", "TPHO": "no", `
    + `"STOP": "stop", "THR": "there", "APBD": "and", "SAT": "sat", "TP-PL": "{.}"}`
  text = "He said \"no\" there. She saw \"stop\" and sat.\n"
  stdout = """
    No.  Chords  Translation  Final text  Correction
    1    HE      He           He
    2    SED     said         said
    3    KW-GS   KW-GS        "           missing entry
    4    TPHO    no           no
    5    KW-GS   KW-GS        "           missing entry
    6    THR     there        there
    7    TP-PL   .            .
    8    SHE     She          She
    9    SAU     saw          saw
    10   KW-GS   KW-GS        "           missing entry
    11   STOP    stop         stop
    12   KW-GS   KW-GS        "           missing entry
    13   APBD    and          and
    14   SAT     sat          sat
    15   TP-PL   .            .

    15 chords (0 erased or erasing), 15 final words
    4 errors in 4 corrections
      missing entry: 4

    Suggested entries

    1. Add "KW-GS": "\\""
       Fixes 4 places and damages 0. Errors go from 4 to 0.
       Fixes:
         chord 3: He said ["]no" there.  ("KW-GS" becomes "\\"")
         chord 5: He said "no ["] there. She saw  ("KW-GS" becomes "\\"")
         chord 10: there. She saw ["]stop" and sat  ("KW-GS" becomes "\\"")
         and 1 more

    """
  expect run_session(pressed, [("main.json", entries)], text) == CommandResult { stdout }
}
