import ./chords
import ./draft { Draft, Setup }
import ./samples

fn writes(text: Str) -> Action { :write(Piece { text }) }

test "plain text is written as it is" {
  expect parse("of the") == [writes("of the")]
  expect parse(`\{a\} {b`) == [writes(`{a} {b`)]
  expect parse("=") == [writes("=")]
  expect parse("").is_empty()
}

test "affixes, glue and digits join their neighbors" {
  expect parse(`{^ing}`) == [:write(Piece { text: "ing", joins_before: true, is_suffix: true })]
  expect parse(`{re^}`) == [:write(Piece { text: "re", joins_after: true })]
  expect parse(`{^}`) == [:write(Piece { text: "", joins_before: true, joins_after: true })]
  expect parse(`{~|"^}`) == [:write(Piece { text: `"`, joins_after: true, passes_case: true })]
  expect parse(`{>}{&a}`) == [:next_case(:lower), :write(Piece { text: "a", is_glue: true })]
  expect parse("12") == [:write(Piece { text: "12", is_glue: true })]
}

test "a full stop capitalizes the next word" {
  expect parse(`yes{.}`)
    == [writes("yes"), :write(Piece { text: ".", joins_before: true }), :next_case(:capitalized)]
}

test "commands for the software are marked" {
  definition = each(`{PLOVER:TOGGLE}`, `{MODE:CAPS}`, `{#BackSpace}`, `{*?}`, "=repeat_last_stroke")
  expect parse(definition) == [:unsupported]
}

test "a definition for some words can't be taken for a command" {
  expect definition_for(words.split(", sir")) == `{,}sir`
  expect definition_for(words.split("Mr. Lee")) == "Mr. Lee"
  expect definition_for(words.split("etc.")) == "etc."
  expect definition_for(words.split("Q."), ends_sentence: true) == `Q{.}`
  expect parse(definition_for(words.split(`{^a}`))) == [writes(`{^a}`)]
  expect parse(definition_for(words.split(undo))) == [:reset, writes(undo)]
}

test "any definition can be read" (definition: Text) {
  expect parse(definition).size <= definition.size
}

// Translates one chord that has this definition.
fn written_by(definition: Str) -> List<Text> {
  outline = chords.parse_file("S")
  personal = samples.one_file(`{}`).with_entry(outline, definition)
  Draft(outline, personal, Setup {}).words.map(word => word.text)
}

test "a definition for some words writes just those words, whatever marks are in them" {
  pieces = ["", "ox", "Ox", " ", ".", ",", "?", "-", "=", "^", "&", "1", `\`, `{`, `}`, "é"]
  (first, ends_sentence) = (each(pieces), each(false, true))
  for second in pieces {
    for third in pieces {
      for fourth in ["", ".", " ox"] {
        phrase = words.split("{first}{second}{third}{fourth}")
        expect written_by(definition_for(phrase, ends_sentence)) == phrase.map(word => word.text)
      }
    }
  }
}

test "a definition for any text writes just its words" (text: Text, ends_sentence: Bool) {
  phrase = words.split(text)
  expect written_by(definition_for(phrase, ends_sentence)) == phrase.map(word => word.text)
}

expect written_by(definition_for(words.split("\u{200d}"))) == ["\u{200d}"]

fn with_joins(mark: Str, before: Bool, after: Bool) -> Text {
  phrase = words.split(mark)
  definition_with_joins(phrase[0], Joins { before, after }) else definition_for(phrase)
}

test "a mark's joins go inside its braces, unless that would make a command" {
  (mark, expected) = each(
    ("%", `% {^%} {%^} {^%^}`),
    (".", `{.} {.} {.^} {^.^}`),
    (":", `{:} {:} :{^} {^:^}`),
    (")", `) {^~|)} {~|)^} {^~|)^}`),
    ("«", `« {^~|«} {~|«^} {^~|«^}`),
    (`{`, `\{ {^~|\{} {~|\{^} {^~|\{^}`),
    ("#", `# {^#} #{^} {^#^}`),
    ("*", `* {^*} *{^} {^*^}`),
    ("&", `& {^&} &{^} {^&^}`),
    ("=", `{}= {^=} {}={^} {^=^}`),
    ("^", `^ {^}^ ^{^} {^^^}`),
    (`\`, `\ {^}\ {\^} {^\^}`),
  )
  choices = [(false, false), (true, false), (false, true), (true, true)]
  expect choices.map(((before, after)) => with_joins(mark, before, after)).join(" ") == expected
}

test "every mark that there is keeps its spelling and gets its joins" {
  (before, after) = each((true, false), (false, true), (true, true))
  written = chords.parse_file("S T S")
  blank = samples.one_file(`{"S": "Ox"}`)
  for code in 0..0x20000 {
    c = Char.of(u32(code)) else continue
    [mark] = words.split("{c}") else continue
    if not mark.is_punctuation() or words.is_dash(mark.text) { continue }

    personal = blank.with_entry(written[1..2], with_joins(mark.text, before, after))
    expect words.join(Draft(written, personal, Setup {}).words)
      == "Ox{if before { "" } else { " " }}{mark.text}{if after { "" } else { " " }}Ox"
  }
}
