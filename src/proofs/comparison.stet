// Why comparing numbers is the same as comparing words. None of this is compiled.
part of comparison

// Each spelling of raw steno has a number of its own, after those of the final words.
spec fn are_distinct(steno_numbers: Map<List<Text>, Size>, session: Session) -> Bool {
  every texts, number in steno_numbers {
    session.final_words.size < number <= session.final_words.size + steno_numbers.size
      and every other, other_number in steno_numbers { other == texts or other_number != number }
  }
}

spec fn is_numbered(
  some_words: [Word],
  run: Span,
  number: Int,
  session: Session,
  steno_numbers: Map<List<Text>, Size>,
) -> Bool {
  if run.end > some_words.size { return false }
  if run.end == run.start + 1 { return number == session.number(some_words[run.start]) }
  steno_numbers.get(some_words[run.start..run.end].map(word => word.text)) == number
}

proof fn numbers_stand_for_items(
  draft_words: [Word],
  drafted: Counted,
  corrected: Counted,
  session: Session,
  steno_numbers: Map<List<Text>, Size>,
) {
  require are_distinct(steno_numbers, session)
  require drafted.numbers.size == drafted.runs.size, corrected.numbers.size == corrected.runs.size
  require every at, run in drafted.runs {
    is_numbered(draft_words, run, drafted.numbers[at], session, steno_numbers)
  }

  require every at, run in corrected.runs {
    is_numbered(session.final_words, run, corrected.numbers[at], session, steno_numbers)
  }

  claim every i in 0..drafted.runs.size {
    every j in 0..corrected.runs.size {
      (items(draft_words, drafted.runs)[i] == items(session.final_words, corrected.runs)[j])
        == (drafted.numbers[i] == corrected.numbers[j])
    }
  }
}
