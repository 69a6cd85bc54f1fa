// Why no chord or word is lost or repeated. None of this is compiled.
part of alignment

spec fn is_within(pair: Pair, session: Session, compared: Comparison) -> Bool {
  compared.is_of(session)
    and pair.units.end <= compared.draft.units.size
    and pair.words.end <= session.final_words.size
}

proof fn are_within(pairs: [Pair], units: Span, final_words: Span) {
  require pairing.cover(pairs, units, final_words)
  claim every pair in pairs {
    pair.units.end <= units.end and pair.words.end <= final_words.end
  }
}

// Whether the rows have just the first `unit` units and `word` final words.
spec fn reach(rows: [Row], unit: Int, word: Int, session: Session, translated: Draft) -> Bool {
  if not (0 <= unit <= translated.units.size) { return false }
  written = if unit == 0 { 0 } else { translated.units[unit - 1].chords.end }
  draft_words = if unit == 0 { 0 } else { translated.units[unit - 1].words.end }
  if written > session.standing.size { return false }
  pressed = if written == 0 { 0 } else { session.standing[written - 1] + 1 }
  cover(rows, pressed, written, draft_words, word)
    and every row in rows { row.holds_its_chords(session) }
}

// The same for the first `count` of some pairs, which start at this unit and word.
spec fn reach_pair(
  rows: [Row],
  pairs: [Pair],
  count: Int,
  unit: Int,
  word: Int,
  session: Session,
  translated: Draft,
) -> Bool {
  require 0 <= count <= pairs.size

  if count == 0 { return reach(rows, unit, word, session, translated) }
  reach(rows, pairs[count - 1].units.end, pairs[count - 1].words.end, session, translated)
}

proof fn hold_all(rows: [Row], session: Session) {
  require span.tile(rows.map(row => row.pressed), 0, session.pressed.size)
  require span.tile(rows.map(row => row.final_words), 0, session.final_words.size)
  claim rows.flat_map(row => row.pressed.of(session.pressed)) == session.pressed
  claim rows.flat_map(row => row.final_words.of(session.final_words)) == session.final_words

  span.tiles_are_in_order(rows.map(row => row.pressed), 0, session.pressed.size)
  span.tiles_are_in_order(rows.map(row => row.final_words), 0, session.final_words.size)
  prove every count in 1..=rows.size {
    rows[..count].flat_map(row => row.pressed.of(session.pressed))
      == session.pressed[..rows[count - 1].pressed.end]
  }

  prove every count in 1..=rows.size {
    rows[..count].flat_map(row => row.final_words.of(session.final_words))
      == session.final_words[..rows[count - 1].final_words.end]
  }
}
