// Entries that might mend a repeated problem. These are only guesses, which a trial has to confirm.
import ./analysis { Analysis }
import ./chords { Chord, Outline }
import ./excerpt { Excerpt }
import ./line_breaks { LineBreaks }
import ./meanings { Meanings }
import ./repeats
import ./session { Session }
import ./spacing
import ./span { Span }
import ./speakers { Speakers }
import ./spelling { Speller, spells_final_words }
import ./trial { NewEntry }
import ./unerased { Unerased }
import ./wrong_speakers

// Enough for a correction and a neighbor on each side, as "their own" or "Yes, sir" need.
const max_rows = 3

// What an outline's words were taken from. All of the entries for a speaker or a meaning stand for
// the same thing, so half of one, or one with the wrong capitals or stop, fixes as many places as
// the best. Only the errors can choose among those.
pub table Basis | is_chosen_by_errors: Bool {
  speaker       | true  // It was taken for a speaker's in some place.
  meaning       | true  // It's undefined, and all of its uses show what it stands for.
  corrections   | false
}

pub type Proposed {
  pub readonly entries: List<NewEntry>,
  speakers: Set<Outline>,
  meanings: Meanings,
}

pub fn Proposed.basis(self, outline: [Chord]) -> Basis {
  if @speakers.has(outline) { return :speaker }
  if @meanings.has(outline) { :meaning } else { :corrections }
}

// Some chords and words that are worth an entry.
type Candidate = speaker(Excerpt) | problem(Excerpt)

type Search {
  found: read Analysis,
  line_breaks: read LineBreaks,
  speakers: read Speakers,
  meanings: read Meanings,
}

fn Search.candidates_in(self, rows: Span) -> List<Candidate> {
  // A speaker's entry takes the place of all others for the same rows.
  if @speakers.first_in(rows) is some(speaker) { return [:speaker(speaker)] }

  parts = @line_breaks.divide(@found.unerased.excerpt(rows))
  if rows.size() > 1 and parts.size > 1 { return [] }  // Fewer rows have given each part.
  parts
    .filter_map(part => @meanings.fit(part, @found))
    .filter(excerpt => not wrong_speakers.takes_in_speech(rows, excerpt.words, @found))
    .filter(excerpt => repeats.is_repeated(excerpt, @found))
    .map(excerpt => Candidate.problem(excerpt))
}

// Returns each short run of rows that has a correction. Those with fewer rows come first.
fn corrected_runs(unerased: Unerased) -> List<Span> {
  var runs = List<Span>()
  for size in 1..=max_rows {
    for end in size..=unerased.rows.size {
      run = Span(end - size, end)
      if unerased.has_correction(run) { runs.push(run) }
    }
  }

  runs
}

// A mark's joins come from all of its places, so only the first of those makes an entry.
fn without_later_marks(candidates: [Candidate], session: Session) -> List<Candidate> {
  var seen = Set<(Outline, Text)>()
  candidates.filter(candidate => {
    :problem(excerpt) = candidate else return true
    phrase = excerpt.words.of(session.final_words)
    not spacing.is_lone_mark(phrase)
      or seen.add((copy excerpt.chords.of(session.written), phrase[0].text))
  })
}

// Returns each entry once, in the order of the candidates.
fn entries_for(candidates: [Candidate], speller: Speller) -> List<NewEntry> {
  claim every entry in result { spells_final_words(entry, speller.found.session.final_words) }

  var entries = Set<NewEntry>()
  for candidate in candidates {
    match candidate {
      :speaker(excerpt) => _ = entries.add(speller.speaker_entry(excerpt))
      :problem(excerpt) => entries.extend(speller.entries(excerpt))
    }
  }

  entries.keys()
}

pub fn propose(found: Analysis) -> Proposed {
  claim every entry in result.entries { spells_final_words(entry, found.session.final_words) }

  line_breaks = LineBreaks(found)
  speakers = Speakers(found, line_breaks)
  speaker_outlines = speakers.outlines(found)
  meanings = Meanings(found, line_breaks, left_out: speaker_outlines)

  search = Search { found, line_breaks, speakers, meanings }
  candidates = corrected_runs(found.unerased).flat_map(rows => search.candidates_in(rows))
  speller = Speller(found, line_breaks, meanings)
  entries = entries_for(without_later_marks(candidates, found.session), speller)
  Proposed { entries, speakers: speaker_outlines, meanings }
}
