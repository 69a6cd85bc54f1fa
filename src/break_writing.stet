// Puts line breaks into a new definition.
import ./break_markup { Markup }
import ./line_breaks { LineBreak }
import ./markup
import ./span { Span }
import ./words { Word }

// Returns where each word starts in the definition, and then where the last one ends.
fn word_starts(definition: Str, phrase: [Word]) -> List<Size> {
  var rest = definition.trim_suffix(markup.capitalize_next)
  var starts = List.filled(phrase.size, Size(0)) + [rest.size]
  for at in reverse 1..phrase.size {
    (before, some(_)) = rest.cut_last_text(markup.escape(phrase[at].text))
      else panic("only the first word may be spelled another way")
    rest = if before.ends_with(`\{`) { before } else { before.trim_suffix(`{`) }
    starts[at] = rest.size
  }

  starts
}

// Part of a definition, and the markup that's written after it.
pub data Line { text: Text, ending: Markup }

// Whether `marked` has just the letters and marks of `plain`, and markup that writes no word.
pub spec fn adds_breaks(marked: [u8], plain: [u8]) -> Bool {
  marked == plain or any lines: List<Line> {
    words.bare(marked) == lines.flat_map(line => words.bare(line.text) + words.bare(line.ending))
      and words.bare(plain) == lines.flat_map(line => words.bare(line.text))
  }
}

// `definition` is one that's made to suggest this phrase. The breaks are in order, and among or
// beside its words.
pub fn insert(definition: Str, phrase: Span, final_words: [Word], breaks: [LineBreak]) -> Text {
  claim adds_breaks(result, definition)

  if breaks.is_empty() { return definition }

  starts = word_starts(definition, phrase.of(final_words))
  var lines = List<Line>(), done = 0
  for one in breaks {
    invariant done <= definition.size
      and words.bare(definition.bytes[..done]) == lines.flat_map(line => words.bare(line.text))

    cut = starts[one.next_word - phrase.start]
    has_capital = definition[cut..] == markup.capitalize_next
    lines.push(Line {
      text: definition[done..cut],
      ending: if has_capital { break_markup.without_capital(one.markup) } else { one.markup },
    })

    done = cut
  }

  lines.push(Line { text: definition[done..], ending: "" })
  prove words.bare(definition) == lines.flat_map(line => words.bare(line.text))
  var marked = ""
  for at, line in lines {
    invariant words.bare(marked)
      == lines[..at].flat_map(one => words.bare(one.text) + words.bare(one.ending))

    markup.append(edit marked, line.text.strip_suffix(" ") else line.text)
    markup.append(edit marked, line.ending)
  }

  marked
}
