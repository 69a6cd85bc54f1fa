// A wrong speaker is a chord whose entry writes one label where the final text has another, as when
// "MR. SMITH:" is left from the last job. Much of it matches the new label by chance, so the table
// can't be taken at its word there.
import ./analysis { Analysis }
import ./excerpt { Excerpt }
import ./labels
import ./span { Span }
import ./translation

// Returns a label's rows, and a wrong speaker that's left over before them. It's "extra" there if
// the speech's first chord was taken for a slip for the right speaker's, as TKPWHR is for STKPWHR.
pub fn with_left_over(rows: Span, found: Analysis) -> Span {
  before = found.unerased.rows.get(rows.start - 1) else return rows
  is_left_over = found.unerased.rows[rows.start].has_cause(:slip)
    and before.has_cause(:extra)
    and labels.is_label(before.draft_words.of(found.compared.draft.words))
  if is_left_over { Span(rows.start - 1, rows.end) } else { rows }
}

// Returns the chords of a wrong speaker in a label's rows. A row that's right has one too if the
// label's first words were dropped, as when "SMITH:" stands for "MR. SMITH:".
pub fn find(rows: Span, found: Analysis) -> Span? {
  draft = found.compared.draft
  has_dropped_word = found.unerased.rows[rows.start].written.is_empty()
  rows.of(found.unerased.rows)
    .filter(row => has_dropped_word or row.verdict is :corrected(_))
    .flat_map(row => copy draft.units_in(row.written))
    .last_where(unit => labels.is_label(unit.words.of(draft.words)))?.chords
}

// Whether an entry for these rows would have a wrong speaker's chord and the start of the speech,
// as "MR. JONES: This" does.
pub fn takes_in_speech(rows: Span, phrase: Span, found: Analysis) -> Bool {
  (draft, final_words) = (found.compared.draft, found.session.final_words[..])
  if labels.ends_label(phrase.of(final_words)) { return false }

  // The table may have some of the label as dropped, and its chord beside the first word.
  speech = labels.last_speech(phrase, final_words) else return false
  rows.of(found.unerased.rows).filter(row => row.verdict is :corrected(_)).any(row => {
    draft.units_in(row.written).any(unit => {
      drafted = unit.words.of(draft.words)

      // A name with no colon, such as "MR. JONES", counts if the phrase has some of the label.
      is_name = drafted.all(word => labels.is_in_capitals(word) or word.text == ".")
        and not translation.has_undefined(draft.translations_in(unit.chords))
      labels.ends_label(drafted) or (is_name and speech > phrase.start)
    })
  })
}

// Whether these chords wrote a label and a capital for the next word, and the final words still end
// with a colon. Their entry keeps that capital, even if "MR. McDONALD:" isn't taken for a speaker.
pub fn keeps_capital(excerpt: Excerpt, found: Analysis) -> Bool {
  draft = found.compared.draft
  if excerpt.words.of(found.session.final_words).last()?.text != ":" { return false }
  unit = draft.units_in(Span(0, excerpt.chords.end)).last() else return false
  if not labels.ends_label(unit.words.of(draft.words)) { return false }

  var gives_capital = false
  part = draft.translations_in(excerpt.chords).last() else return false
  part.each_action(found.session.written, found.dictionary, action => {
    gives_capital = action is :next_case(:capitalized)
  })

  gives_capital
}
