// The raw steno of a chord, such as KA*R or #KRUB, is split into words as any text is. This finds
// it again among those words, so that it can count as one.
import unicode
import ./span { Span }
import ./words { Word }

// Returns the words of a text whose asterisks and number signs are keys, and not punctuation.
pub fn spellings_in(text: Str) -> List<Str> {
  unicode.split_where(text, c => not words.is_word_char(c) and c is not '*' | '#')
}

// Whether the words from `start` to `end` are one of these spellings, with no space in it.
pub spec fn spell_one(some_words: [Word], start: Int, end: Int, spellings: Set<Text>) -> Bool {
  0 <= start < end <= some_words.size
    and words.are_attached(some_words[start..end])
    and any spelling in spellings { spelling.bytes == words.spelling(some_words[start..end]) }
}

// Returns where the longest spelling that starts at this word ends, or else where the word does.
fn run_end(some_words: [Word], start: Size, spellings: Set<Text>, longest: Size) -> Size {
  proved require start < some_words.size
    and every spelling in spellings { spelling.size <= longest }
  claim result == start + 1 or spell_one(some_words, start, result, spellings)
  claim every later in result + 1..=some_words.size {
    not spell_one(some_words, start, later, spellings)
  }

  var end = start + 1
  for last in start + 1..some_words.size {
    if not some_words[last].is_attached { break }

    text = words.join(some_words[start..last + 1])
    if text.size > longest {
      prove every later in last + 1..=some_words.size {
        words.spelling(some_words[start..later]).size >= text.size
      }

      break
    }

    if spellings.has(text) { end = last + 1 }
  }

  end
}

// Divides words into the runs that count as one. A run is the longest of these spellings that fits,
// or else a single word.
pub fn group(some_words: [Word], spellings: Set<Text>) -> List<Span> {
  claim span.tile(result, 0, some_words.size)

  // Only raw steno counts as one word, and none that starts a run is cut short.
  claim every run in result {
    run.size() == 1 or spell_one(some_words, run.start, run.end, spellings)
  }

  claim every run in result {
    every later in run.end + 1..=some_words.size {
      not spell_one(some_words, run.start, later, spellings)
    }
  }

  longest = spellings.map(spelling => spelling.size).max() else 0
  var runs = List<Span>(), start = 0
  while start < some_words.size {
    end = run_end(some_words, start, spellings, longest)
    runs.push(Span(start, end))
    start = end
  }

  runs
}
