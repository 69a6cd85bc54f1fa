// A practice session: what the stenographer pressed, and the text after proofreading.
import unicode
import ./chords { Chord }
import ./dictionary { Dictionary }
import ./draft { Setup }
import ./erasing
import ./raw_steno
import ./span { Span }
import ./words { Word }

pub type Session {
  pub readonly pressed: List<Chord>,  // Every chord.
  pub readonly standing: List<Int>,   // The positions of those that weren't erased, or erasers.
  pub readonly written: List<Chord>,  // The chords at those positions, which get translated.
  pub readonly final_words: List<Word>,
  pub readonly lower_words: List<Text>,
  pub readonly gaps: List<words.Gap>,  // Before each final word.
  pub readonly setup: Setup,
  // The raw steno of each written chord that isn't one word, and any that's in the final text.
  pub readonly steno: Set<Text>,
  word_numbers: Map<Text, Size>,
}
  claim @standing.size == @written.size and @lower_words.size == @final_words.size
  claim every index, at in @standing { 0 <= at < @pressed.size and @written[index] == @pressed[at] }
  claim every j in 0..@standing.size {
    every i in 0..j { @standing[i] < @standing[j] }
  }
  claim every chord in @written {
    if chord.text() returns text {
      if words.split(text) returns parts { parts.size <= 1 or @steno.has(text) }
    }
  }
  claim every word in @final_words { @word_numbers.has(word.text) }
  claim every text, number in @word_numbers {
    1 <= number <= @final_words.size and @final_words[number - 1].text == text
  }

// The software's word list and its setting for the first capital aren't among the inputs. They're
// taken from the final text, so that a wrong guess at them isn't counted against the stenographer.
fn setup_for(text: Str, lower_words: [Text]) -> Setup {
  first_letter = text.char_list().first_where(c => unicode.is_letter(c))
  Setup {
    known: Set.of(lower_words),
    starts_capitalized: first_letter is some(letter) and unicode.is_upper(letter),
  }
}

pub fn Session.new(take pressed: List<Chord>, dictionary: Dictionary, final_text: Str) -> Session {
  claim result.pressed == old pressed and result.final_words == words.split(final_text)

  // Only the chords that still stand are translated.
  claim result.standing
    == erasing.standing_after((old pressed).map(chord => dictionary.erases(chord)))

  standing = erasing.standing(pressed.map(chord => dictionary.is_eraser(chord)))
  written = standing.map(at => pressed[at])
  final_words = words.split(final_text)
  lower_words = final_words.map(word => words.lower(word.text))
  gaps = words.gaps(final_text)
  setup = setup_for(final_text, lower_words)
  spelled = written.map(chord => chord.text())
  steno = Set.of(spelled.filter(text => words.split(text).size > 1))
    .union(Set.of(raw_steno.left_in(words.join(final_words), Set.of(spelled))))
  word_numbers =
    Map.of_pairs(List.filled_by(final_words.size, at => (final_words[at].text, Size(at + 1))))
  Session { pressed, standing, written, final_words, lower_words, gaps, setup, steno, word_numbers }
}

// Numbers words so that they're quick to compare. Those that the final text lacks all get 0.
pub fn Session.number(self, word: Word) -> Size { @word_numbers.get(word.text) else 0 }

// Returns where these written chords were pressed, from the first of them to the last.
pub fn Session.pressed_span(self, written: Span) -> Span {
  require written.start < written.end <= @standing.size

  Span(@standing[written.start], @standing[written.end - 1] + 1)
}
