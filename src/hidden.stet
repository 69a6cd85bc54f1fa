// What a chord's entries in later dictionaries would have written, if they weren't hidden.
import ./dictionary { Dictionary }
import ./draft { Draft, Unit }
import ./session { Session }
import ./span { Span }
import ./words { Word }

pub data Alternative { file_name: Text, words: List<Word> }

// Whether the unit uses up any capital that's due, so that nothing before it affects what follows.
fn takes_case(unit: Unit, drafted: Draft, session: Session, personal: Dictionary) -> Bool {
  var is_taken = false
  for part in drafted.translations_in(unit.chords) {
    part.each_action(session.written, personal, action => {
      if action is :write(piece) and not piece.text.is_empty() and not piece.passes_case {
        is_taken = true
      }
    })
  }

  is_taken
}

// Translates a unit again among its neighbors, which may give it a capital or an affix. Returns
// none unless it still has words of its own.
fn words_in_place(at: Size, drafted: Draft, session: Session, changed: Dictionary) -> List<Word>? {
  first = drafted.units[..at].find_last_where(unit => takes_case(unit, drafted, session, changed))
  nearby = drafted.joined(Span(first else 0, min(at + 2, drafted.units.size))).chords
  again = Draft(nearby.of(session.written), changed, session.setup)

  chords = drafted.units[at].chords
  own_chords = Span(chords.start - nearby.start, chords.end - nearby.start)
  unit =
    try again.units.first_where(unit => unit.chords == own_chords and not unit.words.is_empty())
  copy unit.words.of(again.words)
}

// Tries each hidden entry whose outline is just this unit's chords, the earliest file's first.
pub fn alternatives(
  at: Size,
  drafted: Draft,
  session: Session,
  personal: Dictionary,
) -> List<Alternative> {
  outline = drafted.units[at].chords.of(session.written)
  personal.hidden_entries(outline).filter_map(hidden => {
    changed = (copy personal).with_entry(outline, hidden.definition)
    Alternative {
      file_name: hidden.file_name,
      words: try words_in_place(at, drafted, session, changed),
    }
  })
}
