import ./draft { Draft, Setup }
import ./markup { Joins }
import ./samples
import ./words

test "a suggestion is printed in the forms that are read" {
  (definition, expected) = each(
    ("of the", "of the"),
    (`THE COURT:{-|}`, `THE COURT:\cxfc`),
    (`{?}A{.}`, `{\cxp? }A{\cxp. }`),
    (`{,}sir`, `{\cxp, }sir`),
    (`{.}`, `{\cxp. }`),
    (`{.}{}com`, `{\cxp. }\cxfl com`),
    (`{^%}`, `\cxds %`),
    (`{^.^}`, `\cxds .\cxds`),
    (`{~|"^}`, `"\cxds`),
    (`{^~|\}}`, `\cxds \}`),
    (`#{^}`, `#\cxds`),
    (`{^}\`, `\cxds \\`),
    (`{}=undo`, "=undo"),
    ("\{^\n^}A\{.}", `\par A{\cxp. }`),
    (`{?}{#Return}{#Tab}{-|}`, `{\cxp? }\par\tab\cxfc`),
    ("ox\r\n\r\t1 ox", `ox\par\par\tab 1 ox`),
    ("René ﬁ😀", `Ren\u233? \u-1279?\u-10179?\u-8704?`),
  )
  expect entry_text(chords.parse_file("KA* -T"), definition) == "\{\\*\\cxs KA*/-T}{expected}"
}

// Translates the entry between two words.
fn written_by(definition: Str) -> Text {
  written = chords.parse_file("S T S")
  personal = samples.one_file(`{"S": "ox"}`).with_entry(written[1..2], definition)
  words.join(Draft(written, personal, Setup {}).words)
}

fn expect_same_once_pasted(definition: Str) {
  expect written_by(as_pasted(chords.parse_file("T"), definition)) == written_by(definition)
}

test "an entry for some words writes the same once it's pasted, whatever marks are in them" {
  pieces = ["", "ox", "Ox", " ", ".", ",", "?", "-", "=", "^", "&", "1", `\`, `{`, `}`, "é", "cxds"]
  (first, ends_sentence) = (each(pieces), each(false, true))
  for second in pieces {
    for third in pieces {
      for fourth in ["", ".", " ox"] {
        phrase = words.split("{first}{second}{third}{fourth}")
        expect_same_once_pasted(markup.definition_for(phrase, ends_sentence))
      }
    }
  }
}

test "so does one for any text" (text: Text, ends_sentence: Bool) {
  expect_same_once_pasted(markup.definition_for(words.split(text), ends_sentence))
}

test "every mark that there is keeps its spelling and its joins once it's pasted" {
  (before, after) = each((true, false), (false, true), (true, true))
  for code in 0..0x20000 {
    c = Char.of(u32(code)) else continue
    [mark] = words.split("{c}") else continue
    if not mark.is_mark() or words.is_dash(mark.text) { continue }
    expect_same_once_pasted(
      markup.definition_with_joins(mark, Joins { before, after }) else continue
    )
  }
}
