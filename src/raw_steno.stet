// The raw steno of a chord, such as KA*R or #KRUB, is split into words as any text is. This finds
// it again among those words, so that it can count as one.
import unicode
import ./span { Span }
import ./words { Word }

// Returns the words of a text whose asterisks and number signs are keys, and not punctuation.
pub fn spellings_in(text: Str) -> List<Str> {
  unicode.split_where(text, c => not words.is_word_char(c) and c is not '*' | '#')
}

// Divides words into the runs that count as one. A run is the longest of these spellings that fits,
// or else a single word.
pub fn group(some_words: [Word], spellings: Set<Text>) -> List<Span> {
  longest = spellings.map(spelling => spelling.size).max() else 0
  var runs = List<Span>(), start = 0
  while start < some_words.size {
    var end = start + 1
    for last in start + 1..some_words.size {
      if not some_words[last].is_attached { break }
      text = words.join(some_words[start..last + 1])
      if text.size > longest { break }
      if spellings.has(text) { end = last + 1 }
    }

    runs.push(Span(start, end))
    start = end
  }

  runs
}
