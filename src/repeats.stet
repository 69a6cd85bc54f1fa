// Only a problem that's repeated is worth an entry.
import ./analysis { Analysis }
import ./excerpt { Excerpt }
import ./span { Span }

// A problem is repeated if it comes up in this many places.
pub const min_places = 2

// Whether these chords touch a correction, and have the phrase among the final words near them.
fn is_corrected_to(chords: Span, phrase: [Text], found: Analysis) -> Bool {
  rows = found.unerased.rows_of_chords(chords)
  nearby = Span(max(rows.start - 1, 0), min(rows.end + 1, found.unerased.rows.size))
  if not found.unerased.has_correction(nearby) { return false }

  lower_words = found.unerased.excerpt(nearby).words.of(found.session.lower_words)
  for at in 0..lower_words.size {
    if lower_words[at..].first_items(phrase.size) == phrase { return true }
  }

  false
}

// Whether the same chords were corrected to the same words in enough places. Capitals don't matter.
pub fn is_repeated(excerpt: Excerpt, found: Analysis) -> Bool {
  phrase = excerpt.words.of(found.session.lower_words)
  var places = 0
  for chords in found.concordance.uses(excerpt.chords.of(found.session.written)) {
    if is_corrected_to(chords, phrase, found) { places += 1 }
    if places == min_places { return true }
  }

  false
}
