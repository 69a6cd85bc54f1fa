// Chooses which of the proposed entries to suggest.
import cores
import ./alignment { Row }
import ./analysis { Analysis }
import ./chords { Outline }
import ./comparison { Comparison }
import ./dictionary { Dictionary }
import ./draft
import ./proposals { Proposed }
import ./repeats
import ./span
import ./spelling
import ./trial { Trial }

// An entry that a suggestion would replace, with the positions of all the rows that use it.
pub data Replaced { definition: Text, right_rows: List<Int>, corrected_rows: List<Int> }

pub data Suggestion { trial: Trial, replaced: Replaced? }

pub data Advice { suggestions: List<Suggestion>, errors_with_all: Size }

fn uses_entry(found: Analysis, row: Row, outline: Outline) -> Bool {
  found.compared.draft.count_uses(outline, row.written, found.session.written) > 0
}

// Whether `replaced` has the entry that this outline has now, if any, and a row for every use of
// it. A corrected row counts too, since the entry may have been right there and its suffix wrong.
spec fn discloses(found: Analysis, outline: Outline, replaced: Replaced?) -> Bool {
  existing = found.dictionary.get(outline) else return replaced is none
  shown = replaced else return false
  shown.definition == existing.definition and every part in found.compared.draft.translations {
    if part.uses(outline, found.session.written) {
      any at, row in found.rows {
        row.written.has(part.chords.start)
          and if row.verdict is :right {
            shown.right_rows.has(at)
          } else {
            shown.corrected_rows.has(at)
          }
      }
    }
  }
}

fn replaced_entry(found: Analysis, outline: Outline) -> Replaced? {
  claim discloses(found, outline, result)

  existing = try found.dictionary.get(outline)
  var right_rows = List<Int>(), corrected_rows = List<Int>()
  for at, row in found.rows {
    invariant every done in 0..at {
      every part in found.compared.draft.translations {
        if part.uses(outline, found.session.written)
            and found.rows[done].written.has(part.chords.start) {
          if found.rows[done].verdict is :right {
            right_rows.has(done)
          } else {
            corrected_rows.has(done)
          }
        }
      }
    }

    if not uses_entry(found, row, outline) { continue }
    if row.verdict is :right { right_rows.push(at) } else { corrected_rows.push(at) }
  }

  proof span.tiles_are_in_order(
    found.compared.draft.translations.map(part => part.chords),
    0,
    found.session.written.size,
  )
  prove every part in found.compared.draft.translations {
    any row in found.rows { row.written.has(part.chords.start) }
  } by {
    span.some_tile_has(
      found.rows.map(row => row.written),
      found.session.written.size,
      part.chords.start,
    )
  }

  Replaced { definition: existing.definition, right_rows, corrected_rows }
}

// For the claims: translates the session again with this entry, and compares it with the text.
fn with_entry(found: Analysis, entry: trial.NewEntry) -> Comparison {
  comparison.compare(found.session, found.dictionary.with_pasted(entry.outline, entry.definition))
}

fn is_worthwhile(tried: Trial, errors_before: Size) -> Bool {
  tried.errors < errors_before
    and trial.count(tried.fixed) >= repeats.min_places
    and tried.keeps_line_breaks
}

// Lower is better. Damage counts double, since it spoils what was right. Among equals, adding an
// entry is safer than replacing one, and a shorter outline is of more use.
fn rank(tried: Trial, personal: Dictionary) -> (Int, Bool, Int) {
  cost = 2 * trial.count(tried.damaged) - trial.count(tried.fixed)
  (cost, personal.has(tried.entry.outline), tried.entry.outline.size)
}

fn is_outdone(tried: Trial, trials: [Trial], proposed: Proposed) -> Bool {
  outline = tried.entry.outline[..]
  proposed.basis(outline).is_chosen_by_errors
    and trials.any(other => other.entry.outline == outline and other.errors < tried.errors)
}

// Returns the proposals that are worthwhile on their own, best first.
fn worthwhile_trials(found: Analysis, proposed: Proposed) -> List<Trial> {
  proved require every entry in proposed.entries {
    spelling.spells_final_words(entry, found.session.final_words)
  }

  claim every tried in result {
    spelling.spells_final_words(tried.entry, found.session.final_words)
  }

  claim every tried in result {
    if with_entry(found, tried.entry) returns after {
      after.errors == tried.errors
        and after.errors < found.compared.errors
        and trial.lists_damage(tried.damaged, found, after)
        and trial.are_fixed(tried.fixed, found, after)
        and draft.are_kept(found.compared.draft.line_breaks, after.draft.line_breaks)
    }
  }

  trials = cores.map(proposed.entries, entry => trial.run(entry, found))

  // What follows only chooses among these, so each keeps what its trial found.
  prove every tried in trials {
    if with_entry(found, tried.entry) returns after {
      after.errors == tried.errors
        and trial.lists_damage(tried.damaged, found, after)
        and trial.are_fixed(tried.fixed, found, after)
        and if tried.keeps_line_breaks {
          draft.are_kept(found.compared.draft.line_breaks, after.draft.line_breaks)
        }
    }
  }

  worthwhile = trials.filter(tried => is_worthwhile(tried, found.compared.errors))
  worthwhile
    .filter(tried => not is_outdone(tried, worthwhile, proposed))
    .sorted_by(tried => rank(tried, found.dictionary))
}

// Translates the session again with all of these entries, and compares it with the text.
fn with_all(found: Analysis, trials: [Trial]) -> Comparison {
  var changed = copy found.dictionary
  for tried in trials {
    changed = changed.with_pasted(tried.entry.outline, tried.entry.definition)
  }

  comparison.compare(found.session, changed)
}

fn errors_with(found: Analysis, trials: [Trial]) -> Size { with_all(found, trials).errors }

// A phrase with half of a speaker's entry may outrank the whole, and would then take its chords.
fn may_crowd_out(phrase: Trial, speaker: Trial, personal: Dictionary) -> Bool {
  shares_a_chord(phrase, speaker)
    and not phrase.entry.outline.all(chord => speaker.entry.outline.has(chord))
    and speaker.errors < phrase.errors
    and rank(phrase, personal) <= rank(speaker, personal)
}

// Several proposals often mend the same places. This keeps each one that still helps on top of the
// better ones. An undefined chord's meaning comes first, so that no longer entries patch its
// places one by one. Those that could crowd out a speaker's entry come last.
fn choose_helpful(found: Analysis, ranked: [Trial], proposed: Proposed) -> List<Trial> {
  claim every tried in result { ranked.has(tried) }

  for_speakers = ranked.filter(tried => proposed.basis(tried.entry.outline) is :speaker)
  in_turn = ranked.sorted_by(tried => {
    basis = proposed.basis(tried.entry.outline)
    is_last = basis is not :speaker
      and for_speakers.any(speaker => may_crowd_out(tried, speaker, found.dictionary))
    (is_last, basis is not :meaning)
  })

  var chosen = List<Trial>(), errors = found.compared.errors
  for tried in in_turn {
    if chosen.any(other => other.entry.outline == tried.entry.outline) { continue }
    chosen.push(tried)
    errors_now = errors_with(found, chosen)
    if errors_now < errors { errors = errors_now } else { _ = chosen.pop() }
  }

  ranked.filter(tried => chosen.has(tried))
}

fn shares_a_chord(first: Trial, second: Trial) -> Bool {
  first.entry.outline.any(chord => second.entry.outline.has(chord))
}

// Drops each entry that the others have made needless, as a whole name does its first part. To save
// time, it only tries those that share a chord with another.
fn drop_needless(found: Analysis, helpful: [Trial]) -> List<Trial> {
  claim every tried in result { helpful.has(tried) }

  var chosen = copy helpful, errors = errors_with(found, helpful)
  for at in reverse 0..helpful.size {
    if chosen.count(other => shares_a_chord(other, helpful[at])) == 1 { continue }
    tried = chosen.remove(at)
    errors_now = errors_with(found, chosen)
    if errors_now <= errors { errors = errors_now } else { chosen.insert(at, tried) }
  }

  chosen
}

fn are_line_breaks_kept(found: Analysis, trials: [Trial]) -> Bool {
  with_all(found, trials).draft.keeps_line_breaks(found.compared.draft)
}

// Entries that each keep every line break may still lose one together, by dividing the chords in
// another way. The later one is then left out.
fn drop_line_losers(found: Analysis, trials: [Trial]) -> List<Trial> {
  claim every tried in result { trials.has(tried) }
  claim result.is_empty()
    or if with_all(found, result) returns after {
      draft.are_kept(found.compared.draft.line_breaks, after.draft.line_breaks)
    }

  if are_line_breaks_kept(found, trials) { return copy trials }
  var chosen = List<Trial>()
  for tried in trials {
    more = chosen + [tried]
    if are_line_breaks_kept(found, more) { chosen = more }
  }

  chosen
}

pub fn advise(found: Analysis) -> Advice {
  // Each entry reduces the errors when the session is translated again.
  claim every suggestion in result.suggestions {
    if with_entry(found, suggestion.trial.entry) returns after {
      after.errors == suggestion.trial.errors and after.errors < found.compared.errors
    }
  }

  // No damage goes unlisted, and each place that's called fixed has fewer errors.
  claim every suggestion in result.suggestions {
    if with_entry(found, suggestion.trial.entry) returns after {
      trial.lists_damage(suggestion.trial.damaged, found, after)
        and trial.are_fixed(suggestion.trial.fixed, found, after)
    }
  }

  // No line break is taken away, by any one entry or by all of them together.
  claim every suggestion in result.suggestions {
    if with_entry(found, suggestion.trial.entry) returns after {
      draft.are_kept(found.compared.draft.line_breaks, after.draft.line_breaks)
    }
  }

  claim result.suggestions.is_empty()
    or if with_all(found, result.suggestions.map(suggestion => suggestion.trial)) returns after {
      draft.are_kept(found.compared.draft.line_breaks, after.draft.line_breaks)
    }

  // Each entry spells its words as the final text does.
  claim every suggestion in result.suggestions {
    spelling.spells_final_words(suggestion.trial.entry, found.session.final_words)
  }

  // No entry is replaced without the passages where it was right.
  claim every suggestion in result.suggestions {
    discloses(found, suggestion.trial.entry.outline, suggestion.replaced)
  }

  proposed = proposals.propose(found)
  ranked = worthwhile_trials(found, proposed)
  helpful = choose_helpful(found, ranked, proposed)
  chosen = drop_line_losers(found, drop_needless(found, helpful))
  Advice {
    suggestions: chosen.map(tried => {
      Suggestion { trial: tried, replaced: replaced_entry(found, tried.entry.outline) }
    }),
    errors_with_all: errors_with(found, chosen),
  }
}
