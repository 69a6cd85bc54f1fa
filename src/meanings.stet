// Guesses which words an undefined chord stands for, from all of its uses. An entry for fewer of
// them would fix as many places, so a trial can't tell.
import ./alignment { Row }
import ./analysis { Analysis }
import ./briefs
import ./line_breaks { Match }
import ./span { Span }
import ./speakers

// The final words of the rows that have any of these chords.
fn words_beside(chords: Span, rows: [Row]) -> Span {
  first = rows.partition_point(row => row.written.end <= chords.start)
  end = rows.partition_point(row => row.written.start < chords.end)
  Span(rows[first].final_words.start, rows[end - 1].final_words.end)
}

fn find_phrase(phrase: [Text], near: Match, found: Analysis) -> Match? {
  for start in near.words.start..near.words.end + 1 - phrase.size {
    if found.session.lower_words[start..].starts_with(phrase) {
      return Match { chords: near.chords, words: Span(start, start + phrase.size) }
    }
  }

  none
}

// Returns the uses that have the longest phrase that most of them do.
fn usual_places(alone: [Match], uses: [Span], rows: [Row], found: Analysis) -> List<Match> {
  nearby = uses.map(chords => Match { chords, words: words_beside(chords, rows) })
  phrases = Set.of(alone.map(place => copy place.words.of(found.session.lower_words))).keys()
  for phrase in phrases.sorted_by(phrase => -phrase.size) {
    places = nearby.filter_map(near => find_phrase(phrase, near, found))
    if briefs.is_usual(places.size, uses.size) { return places }
  }

  []
}

// Returns the places that some chords' entry has to be made from, or none if any may be. `alone`
// has the uses that are a row of their own, and `rows` has those that weren't erased.
pub fn whole_places(alone: [Match], uses: [Span], rows: [Row], found: Analysis) -> List<Match>? {
  places = usual_places(alone, uses, rows, found)
  first = try places.first()
  is_phrase = first.chords.size() == 1 and first.words.size() > 1
  if is_phrase and not speakers.is_lettered(first.words.of(found.session.final_words)) {
    places
  } else {
    none
  }
}
