// Returns the new definition with the old one's breaks, each after this many of the phrase's words.
fn moved(old_definition: Str, phrase: Str, positions: [Size]) -> Text {
  final_words = words.split(phrase)
  found = break_markup.read(old_definition)
    .filter_map(item => if item is :line_break(one) { one } else { none })
  expect found.size == positions.size
  breaks = List.filled_by(found.size, index => {
    next_word = positions[index]
    suited = break_markup.suited_to(found[index], final_words.get(next_word))
    LineBreak { chords: Span(0, 1), is_alone: false, next_word, markup: suited }
  })

  definition = markup.definition_for(final_words, ends_sentence: true)
  insert(definition, Span(0, final_words.size), final_words, breaks)
}

test "a break keeps its markup, with the tabs and joins beside it" {
  line = each("\{^\n^}", "\{^~|\n^}", `{#return}{#Tab}`, "\n\n\t", "\{^}\r\n\{^}", "\{^}\n")
  expect moved("{line}Q\{.}", "A.", [0]) == "{line}A\{.}"
  expect moved("\{.}{line}Q.", "? A.", [1]) == "\{?}{line}A\{.}"
  expect moved("sat{line}own{line}", "sit, on.", [2, 4]) == "sit,{line}on\{.}{line}"
}

test "a tab alone is no break, and one in a command's text gets braces of its own" {
  expect moved("\{#Tab}Q.\t", "A.", []) == `A{.}`
  expect moved("\{^\n\tQ.\t^}", "A.", [0]) == "\{^\n\t^}A\{.}"
}

test "a break keeps its capital, unless the word after it has none" {
  expect moved(`{.}{#Return}{-|}`, "?", [1]) == `{?}{#Return}{-|}`
  expect moved(`{#Return}{-|}there`, "Their", [0]) == `{#Return}{-|}Their`
  expect moved(`{#Return}{-|}there`, "their", [0]) == `{#Return}their`
}

test "a break goes between just the right words, whatever marks are in them" {
  pieces = ["ox", " ox", ".", "?", "=", "-", "|", "^", `\`, `{`, `}`, "é"]
  for first in pieces {
    for second in pieces {
      for third in pieces {
        phrase = "{first}{second}{third}"
        wanted = words.split(phrase).map(word => word.text)
        for at in 0..=wanted.size {
          items = break_markup.read(moved(`{#Return}`, phrase, [at]))
          expect break_markup.words_in(items) == wanted
          expect items.size == wanted.size + 1 and items[at] is :line_break(_)
        }
      }
    }
  }
}

test "a break brings no other control character with it" {
  control = each("\u{c}", "\u{b}", "\u{1b}", "\u{85}")
  expect moved("{control}\n{control}Q.", "A.", [0]) == "\nA\{.}"
}
