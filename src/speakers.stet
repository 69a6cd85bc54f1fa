// Guesses which labels in the final text are a speaker's, and worth an entry for their chords.
import unicode
import ./alignment { Row }
import ./analysis { Analysis }
import ./chords { Outline }
import ./excerpt { Excerpt }
import ./label_sites { Site }
import ./labels
import ./line_breaks { LineBreaks }
import ./repeats
import ./span { Span }
import ./words

// Whether this row belongs to what's said before a name that would otherwise begin at `start`.
fn is_before_name(at: Size, start: Size, found: Analysis) -> Bool {
  (rows, final_words) = (found.unerased.rows[..], found.session.final_words[..])
  (row, said) = (rows[at], rows[at].final_words.of(final_words))
  if row.written.is_empty() or row.has_cause(:missing_entry) { return false }

  // As in "Q. THE COURT:".
  if labels.is_lettered(said) { return true }

  // As in "the FBI. THE COURT:". After words with no chords, it may be the stop of "MR.", which the
  // chord only matched by chance.
  if words.join(said) == "." { return not rows[at - 1].written.is_empty() }

  // As in "the U.S. THE COURT:".
  is_in_sentence = start > 0 and not final_words[start - 1].is_punctuation()
  row.verdict is :right and row.final_words.start <= start and is_in_sentence
}

// Returns the name before this colon. Capitals that belong to the speech before it are left out
// where the chords show that.
fn name_before(colon: Size, found: Analysis) -> Span? {
  final_words = found.session.final_words[..]
  var start = (try labels.capitals_before(colon, final_words)).start
  last = try final_words[..colon].find_last_where(word => word.text != ".")
  for at in found.unerased.row_of_word(start)..found.unerased.row_of_word(last) {
    if is_before_name(at, start, found) { start = found.unerased.rows[at].final_words.end }
  }

  Span(start, colon)
}

// Returns the name before this colon, and the colon too unless it has a chord of its own. If that
// chord's row has the name too, an entry for just the name would lose the colon.
fn named_label(colon: Size, found: Analysis) -> Site? {
  name = try name_before(colon, found)
  with_colon = Site(Span(name.start, colon + 1), found)
  if not with_colon.has_chord_for_mark(found) { return with_colon }
  is_apart = found.unerased.row_of_word(colon - 1) < found.unerased.row_of_word(colon)
  if is_apart { Site(name, found) } else { none }
}

// Returns the "Q." or "A." that ends with this full stop, unless that has a chord of its own.
fn lettered_label(stop: Size, found: Analysis) -> Site? {
  letter = try labels.letter_before(stop, found.session.final_words)
  site = Site(Span(letter.start, stop + 1), found)
  if site.has_chord_for_mark(found) { none } else { site }
}

fn all_labels(found: Analysis) -> List<Site> {
  var sites = List<Site>()
  for at, word in found.session.final_words {
    if word.text == ":" and named_label(at, found) is some(site) { sites.push(site) }
    if word.text == "." and lettered_label(at, found) is some(site) { sites.push(site) }
  }

  sites
}

// Whether the other label ends with the speaker's words, and has the speaker's chords in its rows.
fn is_same_speaker(speaker: Excerpt, other: Site, found: Analysis) -> Bool {
  label = speaker.words.of(found.session.final_words)
  ending = other.label.of(found.session.final_words).last_items(label.size)
  if not words.starts_with(ending, label) { return false }

  outline = speaker.chords.of(found.session.written)
  written = other.chords(found).of(found.session.written)
  for at in 0..written.size {
    if written[at..].first_items(outline.size) == outline { return true }
  }

  false
}

fn is_repeated(speaker: Excerpt, sites: [Site], found: Analysis) -> Bool {
  var places = 0
  for other in sites {
    if is_same_speaker(speaker, other, found) { places += 1 }
    if places == repeats.min_places { return true }
  }

  false
}

// Whether the row's only correction is the capital that starts a speech.
fn lacks_first_capital(row: Row, found: Analysis) -> Bool {
  drafted = words.join(row.draft_words.of(found.compared.draft.words))
  wanted = words.join(row.final_words.of(found.session.final_words))
  row.has_cause(:capitals)
    and words.with_first_letter(drafted, c => unicode.title_char(c)) == wanted
}

// A speaker's chords and label in one place, and the rows that their entry would mend there.
data Speaker { excerpt: Excerpt, rows: Span }

// Returns the longest ending of this label that's repeated with the same chords.
fn speaker_at(label: Span, sites: [Site], found: Analysis) -> Speaker? {
  for start in label.start..label.end {
    if not labels.is_in_capitals(found.session.final_words[start]) { continue }
    site = Site(Span(start, label.end), found)
    excerpt = Excerpt { chords: site.own_chords(found) else continue, words: site.label }
    if not is_repeated(excerpt, sites, found) { continue }

    var rows = site.rows
    if found.unerased.rows.get(rows.end) is some(next) and lacks_first_capital(next, found) {
      rows.end += 1
    }

    return Speaker { excerpt, rows }
  }

  none
}

// Each place where a speaker is named who comes up repeatedly.
pub type Speakers { by_row: Map<Int, Excerpt> }

pub fn Speakers.new(found: Analysis, line_breaks: LineBreaks) -> Speakers {
  sites = all_labels(found)
  var by_row = Map<Int, Excerpt>()
  for site in sites {
    Speaker { excerpt, rows } = speaker_at(site.label, sites, found) else continue

    // No entry has a chord that only starts a line.
    if not line_breaks.divide(excerpt).any(part => part.chords == excerpt.chords) { continue }
    for at in rows.start..rows.end { by_row[at] = excerpt }
  }

  Speakers { by_row }
}

// Returns the chords and label of the first speaker whose entry would mend any of these rows.
pub fn Speakers.first_in(self, rows: Span) -> Excerpt? {
  for at in rows.start..rows.end {
    if @by_row.get(at) is some(excerpt) { return excerpt }
  }

  none
}

pub fn Speakers.outlines(self, found: Analysis) -> Set<Outline> {
  Set.of(@by_row.map((_, excerpt) => copy excerpt.chords.of(found.session.written)))
}
