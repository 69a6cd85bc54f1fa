// Takes the markup for line breaks out of an old definition, and puts it into a new one.
import ./markup { Action }
import ./words { Word }

// No other control character is carried into a suggestion, since that's printed.
const blanks = ascii_set(" \t\r\n")

fn is_blank(action: Action) -> Bool {
  action is :write(piece) and piece.text.trim_chars(blanks).is_empty()
}

fn writes_no_word(text: Str) -> Bool {
  markup.parse(text).all(action => is_blank(action) or action is :next_case(:capitalized))
}

// Such as "{^\n^}" or "{#Return}{#Tab}{-|}".
pub type Markup = Text where writes_no_word(it)

fn written_by(part: Str) -> Text {
  markup.parse(markup.as_text(part))
    .filter_map(action => if action is :write(piece) { piece.text } else { none })
    .join(" ")
}

// `at` is how many of its definition's words come before it.
pub data LineBreak { at: Size, markup: Markup, gives_capital: Bool }

// Returns the markup to write before this word, which has the capital only if the word does.
pub fn LineBreak.before(self, next: read Word?) -> Markup {
  is_wanted = @gives_capital and (next is not some(word) or word.is_capitalized())
  if is_wanted { "{@markup}{markup.capitalize_next}" } else { @markup }
}

pub data Contents { lower_words: List<Text>, line_breaks: List<LineBreak> }

// What a definition is made of, as far as its line breaks go.
type Token = blank(Text) | capital | other(Text)

fn tokens_of(part: Str) -> List<Token> {
  if part == markup.capitalize_next { return [:capital] }
  if markup.parse(part).all(action => is_blank(action)) { return [:blank(part)] }

  // A break among words, as in "{^\nQ.}", gets markup of its own.
  is_command = part.starts_with(`{`)
  written_by(part).bytes.chunks_by(byte => blanks.has(byte)).map(run => {
    text = run.utf8() else panic("spaces are ASCII")
    if not blanks.has(run[0]) {
      Token.other(text)
    } else {
      Token.blank(if is_command { "\{^{text}^}" } else { text })
    }
  })
}

pub fn read(definition: Str) -> Contents {
  var contents = Contents { lower_words: [], line_breaks: [] }, run = ""
  for token in markup.divide(definition).flat_map(part => tokens_of(part)) + [Token.other("")] {
    if token is :blank(text) {
      run.add(text)
      continue
    }

    if words.count_line_breaks(written_by(run)) > 0 {
      contents.line_breaks.push(LineBreak {
        at: contents.lower_words.size,
        // allow(slow-guard): It's tested once for each break that the session has.
        markup: run.trim_chars(" "),
        gives_capital: token is :capital,
      })
    }

    run.clear()
    if token is :other(text) {
      contents.lower_words.append(words.split(text).map(word => words.lower(word.text)))
    }
  }

  contents
}

// A break to write after this many of a definition's words.
pub data Insertion { at: Size, markup: Markup }

// Whether a capital that's due before this break doesn't reach the word after it.
pub fn Insertion.takes_capital(self) -> Bool {
  not @markup.ends_with(markup.capitalize_next) and markup.parse(@markup).any(action => {
    action is :write(piece) and not piece.text.is_empty() and not piece.passes_case
  })
}

// Returns where each word starts in the definition, and then where the last one ends.
fn word_starts(definition: Str, phrase: [Word]) -> List<Size> {
  var rest = definition.trim_suffix(markup.capitalize_next)
  var starts = List.filled(phrase.size, Size(0)) + [rest.size]
  for at in reverse 1..phrase.size {
    (before, some(_)) = rest.cut_last_text(markup.escape(phrase[at].text))
      else panic("only the first word may be spelled another way")
    rest = if before.ends_with(`\{`) { before } else { before.trim_suffix(`{`) }
    starts[at] = rest.size
  }

  starts
}

// Part of a definition, and the markup that's written after it.
pub data Line { text: Text, ending: Markup }

// Whether `marked` has just the letters and marks of `plain`, and markup that writes no word.
pub spec fn adds_breaks(marked: [u8], plain: [u8]) -> Bool {
  marked == plain or any lines: List<Line> {
    words.bare(marked) == lines.flat_map(line => words.bare(line.text) + words.bare(line.ending))
      and words.bare(plain) == lines.flat_map(line => words.bare(line.text))
  }
}

// `definition` is one that's made to suggest this phrase, and the insertions are in order.
pub fn insert(definition: Str, phrase: [Word], insertions: [Insertion]) -> Text {
  claim adds_breaks(result, definition)

  if insertions.is_empty() { return definition }

  starts = word_starts(definition, phrase)
  var lines = List<Line>(), done = 0
  for one in insertions {
    invariant done <= definition.size
      and words.bare(definition.bytes[..done]) == lines.flat_map(line => words.bare(line.text))

    cut = starts[one.at]
    has_capital = definition[cut..] == markup.capitalize_next
    lines.push(Line {
      text: definition[done..cut],
      ending: if has_capital { one.markup.trim_suffix(markup.capitalize_next) } else { one.markup },
    })

    done = cut
  }

  lines.push(Line { text: definition[done..], ending: "" })
  prove words.bare(definition) == lines.flat_map(line => words.bare(line.text))
  var marked = ""
  for at, line in lines {
    invariant words.bare(marked)
      == lines[..at].flat_map(one => words.bare(one.text) + words.bare(one.ending))

    markup.append(edit marked, line.text.strip_suffix(" ") else line.text)
    markup.append(edit marked, line.ending)
  }

  marked
}
