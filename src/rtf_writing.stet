// Prints a suggested entry in RTF/CRE.
import ./chords { Chord }
import ./markup { Action }
import ./rtf

// The first line of a file of suggestions.
pub const header = `{\rtf1\ansi{\*\cxrev100}\cxdict{\*\cxsystem stenodiff}`

// RTF's numbers are signed and have 16 bits, so a character beyond that takes two escapes.
fn unicode_escape(code: Int) -> Text {
  if code < 0x10000 {
    return "\\u{if code < 0x8000 { code } else { code - 0x10000 }}?"
  }

  offset = code - 0x10000
  unicode_escape(0xd800 + offset / 0x400) + unicode_escape(0xdc00 + offset % 0x400)
}

fn escape(text: Str) -> Text {
  var escaped = ""
  for c in text.chars {
    if c is '\\' | '{' | '}' { escaped.add(`\`) }
    if Int(c) < 128 { escaped.push_char(c) } else { escaped.add(unicode_escape(Int(c))) }
  }

  escaped
}

// Returns the mark, if this writes one as its own command does.
fn own_mark(action: Action) -> Text? {
  :write(piece) = action else return none
  is_own = piece.joins_before and not piece.joins_after and markup.has_own_command(piece.text)
  if is_own { piece.text } else { none }
}

// Returns the control words for a text's line breaks and tabs, and the texts between them.
fn lines(text: Str) -> List<Text> {
  var written = List<Text>()
  for at, line in text.replace("\r\n", "\n").replace("\r", "\n").split_text("\n") {
    if at > 0 { written.push(`\par`) }
    for column, part in line.split_text("\t") {
      if column > 0 { written.push(`\tab`) }
      if not part.is_empty() { written.push(escape(part)) }
    }
  }

  written
}

// Whether a space has to come between this form and a text after it.
fn is_control_word(form: Str) -> Bool { form.starts_with(`\cx`) or form is `\par` | `\tab` }

// Returns the control words and texts for an action, given the one before it.
fn forms(action: Action, previous: Action?) -> List<Text> {
  if own_mark(action) is some(mark) { return ["\{\\cxp{mark} }"] }
  match action {
    // No form passes a capital on, so a quote or a bracket has only its joins.
    :write(piece) => {
      if piece.text.is_empty() { return [`\cxds`] }
      var written = lines(piece.text)
      if piece.text.is_blank() { return written }  // \par and \tab have their joins already.
      if piece.joins_before { written.insert(0, `\cxds`) }
      if piece.joins_after { written.push(`\cxds`) }
      written
    }
    // A stop in \cxp has its capital already.
    :next_case(:capitalized) => {
      if previous is some(before) and own_mark(before) is some("." | "?" | "!") {
        []
      } else {
        [`\cxfc`]
      }
    }
    // It either cancels a stop's capital, or keeps a text that starts with "=" from being a
    // command.
    :reset => if previous is none { [] } else { [`\cxfl`] }
    :next_case(_) | :last_case(_) | :unsupported => panic("no suggestion has this command")
  }
}

// `definition` is one that's made for a suggestion.
pub fn entry_text(outline: [Chord], definition: Str) -> Text {
  actions = markup.parse(definition)
  var text = "\{\\*\\cxs {chords.outline_text(outline)}}", follows_word = false
  for at, action in actions {
    for form in forms(action, actions.get(at - 1)) {
      is_word = is_control_word(form)
      if follows_word and not is_word { text.add(" ") }
      text.add(form)
      follows_word = is_word
    }
  }

  text
}

// Returns the definition that's read back once the entry has been printed and pasted into a file.
pub fn as_pasted(outline: [Chord], definition: Str) -> Text {
  found = rtf.entries("\{\\rtf1{entry_text(outline, definition)}}") catch _ {
    panic("what's printed is well formed")
  }

  found[0].definition
}
