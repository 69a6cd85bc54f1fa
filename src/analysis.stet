// All that the program finds out about a session.
import ./alignment { Row }
import ./chords { Chord, Outline }
import ./comparison { Comparison }
import ./dictionary { Dictionary }
import ./session { Session }
import ./words

pub type Analysis {
  pub readonly session: Session,
  pub readonly dictionary: Dictionary,
  pub readonly compared: Comparison,
  pub readonly rows: List<Row>,
}
  claim identical(@compared, comparison.compare(@session, @dictionary))
  claim @compared.is_of(@session)
  claim alignment.cover(
    @rows, @session.pressed.size, @session.written.size, @compared.draft.words.size,
    @session.final_words.size,
  )

pub fn Analysis.new(take pressed: List<Chord>, take personal: Dictionary, text: Str) -> Analysis {
  claim result.session.pressed == old pressed and result.session.final_words == words.split(text)

  practice = Session(pressed, personal, text)
  compared = comparison.compare(practice, personal)
  rows = alignment.align(practice, personal, compared)
  Analysis { session: practice, dictionary: personal, compared, rows }
}

// Returns the entries that the session uses whose commands the translation had to leave out.
pub fn Analysis.unsupported_outlines(self) -> List<Outline> {
  used = Set.of(@compared.draft.translations.flat_map(part => part.outlines(@session.written)))
  used.keys().filter(outline => {
    @dictionary.get(outline) is some(entry) and entry.actions.has(:unsupported)
  })
}
