// The raw steno of a chord, such as KA*R or #KRUB, is split into words as any text is. This finds
// it again among those words, so that it can count as one.
import unicode
import ./span { Span }
import ./words { Word }

// Returns the words of a text whose asterisks and number signs are keys, and not punctuation.
pub fn spellings_in(text: Str) -> List<Str> {
  unicode.split_where(text, c => not words.is_word_char(c) and c is not '*' | '#')
}

// What no suffix changes of a chord's raw steno. #KRE loses its E in "#KRing".
fn stem(steno: Str) -> Str {
  if steno.strip_suffix("E") is some(rest) and rest.bytes.last()?.is_letter() == true {
    rest
  } else {
    steno
  }
}

// Whether the asterisk or number sign at this position is part of that raw steno. A chord of just
// that key doesn't make raw steno of "#3".
fn is_key_of(stem: Str, text: [u8], at: Size) -> Bool {
  if stem.size == 1 and [at - 1, at + 1].any(side => text.get(side)?.is_digit() == true) {
    return false
  }

  stem.bytes.find(text[at]) is some(offset)
    and offset <= at
    and text[at - offset..].starts_with(stem)
}

// Returns the raw steno of these chords that's left in a text, with whatever is joined to it. It
// asks no dictionary, so it finds the same once a chord has an entry.
pub fn left_in(text: Str, chords: Set<Text>) -> List<Text> {
  stems = chords.map(steno => copy stem(steno))
  var without_marks = ""
  for (at, c) in unicode.char_indices(text) {
    is_mark = c is '*' | '#' and not stems.any(one => is_key_of(one, text, at))
    without_marks.push_char(if is_mark { ' ' } else { c })
  }

  spellings_in(without_marks).filter(word => word.has('*') or word.has('#')).map(word => copy word)
}

// Whether the words from `start` to `end` are one of these spellings, with no space in it.
pub spec fn spell_one(some_words: [Word], start: Int, end: Int, spellings: Set<Text>) -> Bool {
  0 <= start < end <= some_words.size
    and words.are_attached(some_words[start..end])
    and any spelling in spellings { spelling.bytes == words.spelling(some_words[start..end]) }
}

// Returns where the longest spelling that starts at this word ends, or else where the word does.
fn run_end(some_words: [Word], start: Size, spellings: Set<Text>, longest: Size) -> Size {
  proved require start < some_words.size
    and every spelling in spellings { spelling.size <= longest }
  claim result == start + 1 or spell_one(some_words, start, result, spellings)
  claim every later in result + 1..=some_words.size {
    not spell_one(some_words, start, later, spellings)
  }

  var end = start + 1
  for last in start + 1..some_words.size {
    if not some_words[last].is_attached { break }

    text = words.join(some_words[start..last + 1])
    if text.size > longest {
      prove every later in last + 1..=some_words.size {
        words.spelling(some_words[start..later]).size >= text.size
      }

      break
    }

    if spellings.has(text) { end = last + 1 }
  }

  end
}

// Divides words into the runs that count as one. A run is the longest of these spellings that fits,
// or else a single word.
pub fn group(some_words: [Word], spellings: Set<Text>) -> List<Span> {
  claim span.tile(result, 0, some_words.size)

  // Only raw steno counts as one word, and none that starts a run is cut short.
  claim every run in result {
    run.size() == 1 or spell_one(some_words, run.start, run.end, spellings)
  }

  claim every run in result {
    every later in run.end + 1..=some_words.size {
      not spell_one(some_words, run.start, later, spellings)
    }
  }

  longest = spellings.map(spelling => spelling.size).max() else 0
  var runs = List<Span>(), start = 0
  while start < some_words.size {
    end = run_end(some_words, start, spellings, longest)
    runs.push(Span(start, end))
    start = end
  }

  runs
}
