// Takes the markup for line breaks out of a definition.
import ./markup { Action }
import ./words { Word }

// No other control character is carried into a suggestion, since that's printed.
const blanks = ascii_set(" \t\r\n")

fn is_blank(action: Action) -> Bool {
  action is :write(piece) and piece.text.trim_chars(blanks).is_empty()
}

fn writes_no_word(text: Str) -> Bool {
  markup.parse(text).all(action => is_blank(action) or action is :next_case(:capitalized))
}

// Such as "{^\n^}" or "{#Return}{#Tab}{-|}".
pub type Markup = Text where writes_no_word(it)

// Returns the text that some markup writes, with a space between its pieces.
fn text_of(part: Str) -> Text {
  markup.parse(markup.as_text(part))
    .filter_map(action => if action is :write(piece) { piece.text } else { none })
    .join(" ")
}

// What a definition is made of, as far as its line breaks go.
type Token = blank(Text) | capital | other(Text)

fn tokens_of(part: Str) -> List<Token> {
  if part == markup.capitalize_next { return [:capital] }
  if markup.parse(part).all(action => is_blank(action)) { return [:blank(part)] }

  // A break among words, as in "{^\nQ.}", gets markup of its own.
  is_command = part.starts_with(`{`)
  text_of(part).bytes.chunks_by(byte => blanks.has(byte)).map(run => {
    text = run.utf8() else panic("spaces are ASCII")
    if not blanks.has(run[0]) {
      Token.other(text)
    } else {
      Token.blank(if is_command { "\{^{text}^}" } else { text })
    }
  })
}

// What a definition writes. Its words are in small letters, and its marks count as words.
pub type Item = word(Text) | line_break(Markup)

pub fn read(definition: Str) -> List<Item> {
  var items = List<Item>(), run = ""
  for token in markup.divide(definition).flat_map(part => tokens_of(part)) + [Token.other("")] {
    if token is :blank(text) {
      run.add(text)
      continue
    }

    if words.count_line_breaks(text_of(run)) > 0 {
      capital = if token is :capital { markup.capitalize_next } else { "" }

      // allow(slow-guard): It's tested once for each break that the session has.
      items.push(:line_break("{run.trim_chars(" ")}{capital}"))
    }

    run.clear()
    if token is :other(text) {
      items.append(words.split(text).map(word => Item.word(words.lower(word.text))))
    }
  }

  items
}

pub fn words_in(items: [Item]) -> List<Text> {
  items.filter_map(item => if item is :word(text) { text } else { none })
}

pub fn without_capital(line_break: Markup) -> Markup {
  line_break.trim_suffix(markup.capitalize_next)
}

// Returns a break's markup for before this word. It keeps its capital unless the word has none.
pub fn suited_to(line_break: Markup, next: read Word?) -> Markup {
  if next is some(word) and not word.is_capitalized() {
    without_capital(line_break)
  } else {
    line_break
  }
}

// Whether a capital that's due before this break doesn't reach the word after it.
pub fn takes_capital(line_break: Markup) -> Bool {
  not line_break.ends_with(markup.capitalize_next) and markup.parse(line_break).any(action => {
    action is :write(piece) and not piece.text.is_empty() and not piece.passes_case
  })
}
