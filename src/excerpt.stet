// The piece of a session that an entry is made from.
import ./span { Span }

// Some written chords, and the final words that they may stand for.
pub data Excerpt { chords: Span, words: Span }

pub fn Excerpt.holds(self, other: Excerpt) -> Bool {
  @chords.holds(other.chords) and @words.holds(other.words)
}
