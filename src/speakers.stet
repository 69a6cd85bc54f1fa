// Guesses which words name a speaker, and which chords were meant for them.
import unicode
import ./alignment { Row }
import ./analysis { Analysis }
import ./causes
import ./excerpt { Excerpt }
import ./labels
import ./repeats { min_places }
import ./span { Span }
import ./translation
import ./unerased { Unerased }
import ./words { Word }

// A speaker's definition, and one place that it's for, with the rows that it stands for there.
pub data Speaker { definition: Text, excerpt: Excerpt, rows: Span }

fn has_cause(row: Row, cause: causes.Cause) -> Bool {
  row.verdict is :corrected(finding) and finding.cause == cause
}

// Whether an entry for these rows would have a wrong speaker's chord and the start of the speech.
pub fn takes_in_speech(rows: Span, phrase: Span, found: Analysis) -> Bool {
  (draft, final_words) = (found.compared.draft, found.session.final_words[..])
  if labels.ends_label(phrase.of(final_words)) { return false }

  // The table may have some of the label as dropped, and its chord beside the first word.
  speech = labels.last_speech(phrase, final_words) else return false
  rows.of(found.unerased.rows).filter(row => row.verdict is :corrected(_)).any(row => {
    draft.units_in(row.written).any(unit => {
      drafted = unit.words.of(draft.words)
      is_name = drafted.all(word => labels.is_in_capitals(word) or word.text == ".")
        and not translation.has_undefined(draft.translations_in(unit.chords))
      labels.ends_label(drafted) or (is_name and speech > phrase.start)
    })
  })
}

// Returns a speaker's kind of definition, if these chords wrote one and the final words still end
// with its colon. That keeps its capital even where the new words aren't taken for a speaker.
pub fn keeping_capital(excerpt: Excerpt, found: Analysis) -> Text? {
  claim if result is some(definition) { labels.spells_label(definition, found.session.final_words) }

  (draft, phrase) = (found.compared.draft, excerpt.words.of(found.session.final_words))
  unit = try draft.units_in(Span(0, excerpt.chords.end)).last()
  if phrase.last()?.text != ":" or not labels.ends_label(unit.words.of(draft.words)) { return none }

  var gives_capital = false
  part = try draft.translations_in(excerpt.chords).last()
  part.each_action(found.session.written, found.dictionary, action => {
    gives_capital = action is :next_case(:capitalized)
  })

  if gives_capital { labels.definition_for(phrase) } else { none }
}

type Search { found: read Analysis, unerased: read Unerased, final_words: [Word] }

fn Search.words_of(self, row: Row) -> [Word] { row.final_words.of(@final_words) }

// A run of undefined chords may have been dealt out, one to each word and punctuation mark. This
// says whether the rows on both sides of a boundary could come from one such run.
fn Search.continues_run(self, row: Size) -> Bool {
  row > 0 and @unerased.rows[row - 1..row + 1].all(side => has_cause(side, :missing_entry))
}

// Returns the rows that have any of these words, or a chord of theirs that was dealt to a mark.
fn Search.rows_of(self, label: Span) -> Span {
  var start = @unerased.row_of_word(label.start)
  while @continues_run(start)
      and @words_of(@unerased.rows[start - 1]).all(word => word.is_punctuation()) {
    start -= 1
  }

  // A wrong speaker is left over if the next chord was taken for a slip for this one.
  if start > 0
      and has_cause(@unerased.rows[start], :slip)
      and has_cause(@unerased.rows[start - 1], :extra) {
    if labels.is_label(@unerased.rows[start - 1].draft_words.of(@found.compared.draft.words)) {
      start -= 1
    }
  }

  // If the label's last full stop was matched by chance, its own chords are left over after that.
  last = @unerased.row_of_word(label.end - 1)
  has_leftover = @unerased.rows[last].verdict is :right
    and @unerased.rows.get(last + 1) is some(next)
    and has_cause(next, :extra)
  Span(start, if has_leftover { last + 2 } else { last + 1 })
}

fn Search.chords_of(self, label: Span) -> Span { @unerased.excerpt(@rows_of(label)).chords }

// Returns the chords in these rows that wrote another label than the final text has.
fn Search.wrong_speaker(self, label: Span) -> Span? {
  draft = @found.compared.draft
  rows = @rows_of(label).of(@unerased.rows)
  has_dropped_word = rows[0].written.is_empty()
  rows
    .filter(row => has_dropped_word or row.verdict is :corrected(_))
    .flat_map(row => copy draft.units_in(row.written))
    .last_where(unit => labels.is_label(unit.words.of(draft.words)))?.chords
}

// Whether a chord wrote the punctuation mark after this name, or was meant for it alone. A wrong
// speaker's chord doesn't count.
fn Search.has_written_mark(self, name: Span) -> Bool {
  mark = name.end
  at = @unerased.row_of_word(mark)
  row = @unerased.rows[at]
  drafted = row.draft_words.of(@found.compared.draft.words)
  is_written = drafted.any(word => word.text == @final_words[mark].text)
  if @wrong_speaker(Span(name.start, mark + 1)) is some(chords) {
    return is_written and chords.end <= row.written.start and row.verdict is :right
  }

  if is_written { return true }

  has_own_row = row.final_words.start == mark and not row.written.is_empty()
  has_own_row and not @continues_run(at) and @own_chords(name) is not none
}

// Whether this row belongs to what's said before a name that would otherwise begin at `start`.
fn Search.is_before_name(self, at: Size, start: Size) -> Bool {
  row = @unerased.rows[at]
  if row.written.is_empty() or has_cause(row, :missing_entry) { return false }

  if labels.is_lettered(@words_of(row)) { return true }
  match words.join(@words_of(row))[..] {
    // After words with no chords, it may only have matched the stop of "MR." by chance.
    "." => not @unerased.rows[at - 1].written.is_empty()
    else => {
      is_in_sentence = start > 0 and not @final_words[start - 1].is_punctuation()
      row.verdict is :right and row.final_words.start <= start and is_in_sentence
    }
  }
}

// Returns the name that comes before this colon. Capitals that belong to the speech before it, as
// in "the FBI. THE COURT:", are left out where the chords show that.
fn Search.name_before(self, colon: Size) -> Span? {
  var start = (try labels.capitals_before(colon, @final_words)).start
  last = try @final_words[..colon].find_last_where(word => word.text != ".")
  for at in @unerased.row_of_word(start)..@unerased.row_of_word(last) {
    if @is_before_name(at, start) { start = @unerased.rows[at].final_words.end }
  }

  Span(start, colon)
}

// Returns the chords that were meant for just these words. If their rows have other words too,
// that's only known when there's a unit for each of those and one left over, or a wrong speaker.
fn Search.own_chords(self, label: Span) -> Span? {
  draft = @found.compared.draft
  rows = @rows_of(label).of(@unerased.rows)
  with_chords = rows.filter(row => not row.written.is_empty())
  start = min((try with_chords.first()).final_words.start, label.start)
  end = max((try with_chords.last()).final_words.end, label.end)
  before = @final_words[start..label.start].count(word => not word.is_punctuation())
  after = @final_words[label.end..end].count(word => not word.is_punctuation())

  var chords = @chords_of(label)
  if @wrong_speaker(label) is some(wrong) {
    chords = if before > 0 { wrong } else { Span(chords.start, wrong.end) }
  } else if before + after > 0 {
    units = draft.units_in(chords)
    if units.size != before + 1 + after { return none }
    chords = units[before].chords
  }

  // A chord for a new line, or for the mark that ends the speech before, may be in these rows too.
  first = try draft.translations_in(chords)
    .first_where(part => part.writes_word(@found.session.written, @found.dictionary))
  Span(first.chords.start, chords.end)
}

// Whether the label at `other` ends with the same words as `label`, and has these chords.
fn Search.repeats(self, label: Span, chords: Span, other: Span) -> Bool {
  ending = other.of(@final_words).last_items(label.size())
  if not words.starts_with(ending, label.of(@final_words)) { return false }

  outline = chords.of(@found.session.written)
  written = @chords_of(other).of(@found.session.written)
  for at in 0..written.size {
    if written[at..].first_items(outline.size) == outline { return true }
  }

  false
}

// Whether the row's only correction is the capital that starts a speech.
fn Search.lacks_first_capital(self, row: Row) -> Bool {
  drafted = words.join(row.draft_words.of(@found.compared.draft.words))
  has_cause(row, :capitals)
    and words.with_first_letter(drafted, c => unicode.title_char(c)) == words.join(@words_of(row))
}

// Returns the entry for the longest ending of this label that enough of the labels share.
fn Search.speaker(self, whole: Span, all_labels: [Span]) -> Speaker? {
  claim if result is some(speaker) { labels.spells_label(speaker.definition, @final_words) }

  for start in whole.start..whole.end {
    if not labels.is_in_capitals(@final_words[start]) { continue }
    label = Span(start, whole.end)
    chords = @own_chords(label) else continue

    var places = 0
    for other in all_labels {
      if @repeats(label, chords, other) { places += 1 }
      if places == min_places { break }
    }

    if places < min_places { continue }
    var rows = @rows_of(label)
    if @unerased.rows.get(rows.end) is some(next) and @lacks_first_capital(next) { rows.end += 1 }
    definition = labels.definition_for(label.of(@final_words))
    return Speaker { definition, excerpt: Excerpt { chords, words: label }, rows }
  }

  none
}

// Returns the name before this colon, and the colon too if no chord wrote it.
fn Search.named_label(self, colon: Size) -> Span? {
  name = try @name_before(colon)
  if not @has_written_mark(name) { return Span(name.start, colon + 1) }
  if @unerased.row_of_word(colon - 1) < @unerased.row_of_word(colon) { name } else { none }
}

// Returns the "Q." or "A." that ends with this full stop, if it starts a speech and no chord wrote
// the stop.
fn Search.lettered_label(self, stop: Size) -> Span? {
  letter = try labels.letter_before(stop, @final_words)
  if @has_written_mark(letter) { none } else { Span(letter.start, stop + 1) }
}

// Returns each place where a speaker is named who comes up repeatedly.
pub fn find(found: Analysis) -> List<Speaker> {
  claim every speaker in result {
    labels.spells_label(speaker.definition, found.session.final_words)
  }

  search = Search { found, unerased: found.unerased, final_words: found.session.final_words }
  var all_labels = List<Span>()
  for at, word in found.session.final_words {
    if word.text == ":" and search.named_label(at) is some(label) { all_labels.push(label) }
    if word.text == "." and search.lettered_label(at) is some(label) { all_labels.push(label) }
  }

  all_labels.filter_map(label => search.speaker(label, all_labels))
}
