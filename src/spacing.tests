import ./chords
import ./draft { Draft, Setup }
import ./samples
import ./suggestions
import ./words

// Returns the definitions that are proposed for TKPWHR alone.
fn proposed(pressed: Str, text: Str) -> List<Text> {
  samples.proposed(pressed, text).filter_map(entry => copy try entry.strip_prefix("TKPWHR="))
}

test "the start of the text counts as a space, and its end has no say" {
  expect proposed("TKPWHR 1 TKPWHR 2", "/1/2") == [`{/^}`]
  expect proposed("1 TKPWHR 2 TKPWHR", "1/2/") == [`{^/^}`]
}

test "a place where the chords stand for something else has no say" {
  (pressed, text) = each(
    ("TKPWHR STOP", "percent stop"),
    ("TKPWHR STOP", "stop"),
    ("TKPWHR STOP", "$ stop"),
    ("TKPWHR * STOP", "% stop"),
    ("STOP", "% stop"),
  )
  expect proposed("1 TKPWHR SAT 2 TKPWHR KAT {pressed}", "1% sat 2% cat {text}") == [`{^%}`]
}

test "nor has the same mark beside it, if that's another chord's or could be either's" {
  opening = each("KW-GS", "KW-GSZ", "PHAERBG", "")
  expect proposed("KAT TKPWHR SAT STOP TKPWHR {opening} KWRE TKPWHR TO", `cat" sat stop" "yes" to`)
    == [`{^~|"}`]
}

test "a name between two quotes doesn't mix them up" {
  name = each("Lee", "Jan de Vries")
  text = `"cat" sat "stop" to "_"`.replace("_", name)
  pressed = "( KAT ) SAT ( STOP ) TO ( {each("PH*BG", "PH*BG TKOPBL")} )"
  expect proposed(pressed.replace("(", "TKPWHR").replace(")", "PHAERBG"), text) == [`{~|"^}`]
  expect proposed(pressed.replace("(", "PHAERBG").replace(")", "TKPWHR"), text) == [`{^~|"}`]
}

test "a quote that the table has only dealt to the chord counts if no other place is surer" {
  // The name was missed, so the table has the closing chord beside the opening quote.
  (pressed, text) = ("STPHAOFRPB PHAERBG TKPWHR SKWRAOLGTS SAT", `Q. "Lee" #sat`)
  expect proposed("KAT TKPWHR TO STOP TKPWHR TPH {pressed}", `cat" to stop" in ` + text)
    .has(`{^~|"}`)

  twice = "STPHAOFRPB PHAERBG TKPWHR SKWRAOLGTS SAT ".repeat(2)
  expect proposed(twice, `ox, "Lee" #sat `.repeat(2)).has(`{~|"^}`)
}

test "mistakes on both sides of a quotation don't give one quote the other's joins" {
  // The opening chord is as far into these mistakes as the closing quote is.
  pressed = "TKPWHR KAT PHAERBG TO PH*BG TKOPBL SKWRAOLGTS TKPWHR PHAERBG SAT"
  expect proposed("TKPWHR STOP PHAERBG {pressed}", `"stop" "cat" to Lee "ox" sat`) == [`{~|"^}`]
}

test "one chord for both quotes gets no join, though a closing one is only beside a name" {
  pressed = "TKPWHR KAT SAT TKPWHR STOP TO TKPWHR PH*BG TKOPBL TKPWHR SAT"
  expect proposed(pressed, `"cat sat "stop to "Lee" sat`) == [`"`]
}

test "a single quote is a mark, and not a word" {
  expect proposed("KAT TP-PL TKPWHR SAT KW-BG TKPWHR", "cat.' Sat,'") == [`{^~|'}`]
  expect proposed("KAT TKPWHR PHAERBG SAT TKPWHR PHAERBGS", "cat.' sat.'") == [`{.}`]
}

test "a dash and a longer entry get no joins" {
  expect proposed("KAT TKPWHR SAT TKPWHR STOP", "cat—sat--stop") == ["--"]
  expect proposed("KAT TKPWHR SAT TKPWHR STOP", "cat/a/sat/a/stop") == ["a", "/a", "a/", "/a/"]
  expect proposed("KAT TKPWHR SAT TKPWHR STOP", "cat%) sat%) stop") == ["%)"]
}

// What comes before a mark in one place. "_" stands for a word, and "?" for an undefined chord.
table Before    | pressed: Str | text: Str | touches: Bool | is_mistake: Bool {
  space         | "_"          | "_ "      | false         | false
  word          | "_"          | "_"       | true          | false
  line_break    | "_ R-R"      | "_\n"     | false         | false
  mark          | "_ TKEG"     | "_°"      | true          | false
  dash          | "_ TKARB"    | "_—"      | true          | false
  spaced_dash   | "_ TKARB"    | "_ -- "   | false         | false
  missed_word   | ""           | "_"       | true          | true
  spaced_missed | ""           | "_ "      | false         | true
  name          | "? ?"        | "_"       | true          | true
  spaced_name   | "? * ? ?"    | "_ "      | false         | true
}

// What comes after it. `touches` is none if that's no word.
table After     | pressed: Str | text: Str | touches: Bool? | is_mistake: Bool {
  space         | "_"          | " _"      | false          | false
  word          | "_"          | "_"       | true           | false
  line_break    | "R-R _"      | "\n_"     | false          | false
  mark          | "TKEG _"     | "° _"     | none           | false
  spaced_mark   | "TKEG _"     | " ° _"    | none           | false
  dash          | "TKARB _"    | "--_"     | none           | false
  missed_word   | ""           | "_"       | true           | true
  spaced_missed | ""           | " _"      | false          | true
  name          | "? ?"        | "_"       | true           | true
  spaced_name   | "? ?"        | " _"      | false          | true
}

// Each place has words and undefined chords of its own, so that only the mark's problem repeats.
fn marked_session(mark: Str, places: [(Before, After)]) -> Analysis {
  var personal = samples.one_file(`{"R-R": "{#Return}", "TKARB": "--", "TKEG": "°"}`)
  var pressed = "", text = ""
  for at, (before, after) in places {
    ending = ["-F", "-RB", "-PLT", "-GSDZ", "-FRPBLG"][at]
    sides = [("STK", "Ann{at}", before.pressed), ("PWHR", "Bob{at}", after.pressed)]
    [left, right] = sides.map(((keys, word, pattern)) => {
      personal = personal.with_entry(chords.parse_file("{keys}{ending}"), word)
      pattern.replace("_", "{keys}{ending}").replace("?", "{keys}AO*EU{ending[1..]}")
    }) else panic("a mark has two sides")

    personal = personal.with_entry(chords.parse_file("SKWR{ending}"), "Cy{at}")
    pressed.add("SKWR{ending} {left} PHAERBG {right} ")
    text.add(
      "Cy{at} {before.text.replace("_", "Ann{at}")}{mark}{after.text.replace("_", "Bob{at}")} "
    )
  }

  Analysis(chords.parse_file(pressed), personal, text)
}

// Takes the entry that's suggested for the mark, and looks at the spaces that it then leaves.
fn expect_spacing_kept(mark: Str, places: [(Before, After)]) {
  found = marked_session(mark, places)
  outline = chords.parse_file("PHAERBG")
  offered = suggestions.advise(found).suggestions
      .first_where(one => one.trial.entry.outline == outline)?.trial
    else panic("the mark gets an entry")

  always_before = places.all(place => place.0.touches)
  next_words = places.filter_map(place => place.1.touches)
  always_after = next_words.has(true) and not next_words.has(false)
  hangs_on = ",:;.?!".contains(mark) and not always_after

  personal = found.dictionary.with_entry(outline, offered.entry.definition)
  written = words.join(Draft(chords.parse_file("STK-F PHAERBG PWHR-F"), personal, Setup {}).words)
  expect written
    == "Ann0{if always_before or hangs_on { "" } else { " " }}{mark}{if always_after { "" } else { " " }}Bob0"
}

const marks = `!"#$%&()*+,./:;<=>?@[\]^_{|}~«»€§…`

test "whatever the mark, its entry keeps a space or a touch that it has in every place" {
  mark = "{each(marks.char_list())}"
  place = (each(Before.space, Before.word), each(After.space, After.word, After.mark))
  expect_spacing_kept(mark, [place, place])
}

test "each place has its say, whatever is beside the mark and even within a larger correction" {
  usual = each((Before.word, After.word), (Before.word, After.mark))
  (before, after) = (each(Before.all), each(After.all))
  if before.is_mistake and after.is_mistake { return }
  expect_spacing_kept("/", [usual, (before, after), usual])
}

type Places = List<(Before, After)> where it.size <= 3

test "so it has among any other places" (drawn: Places, is_after_space: Bool, choice: u8) {
  usual = (if is_after_space { Before.space } else { Before.word }, After.dash)
  others = drawn.filter(place => not (place.0.is_mistake and place.1.is_mistake))
  expect_spacing_kept(
    "{marks.char_list()[choice % marks.char_count()]}",
    [usual] + others + [usual],
  )
}
