// Why the errors and the checkpoints are those of a shortest path between the words. None of this
// is compiled.
part of comparison

// Each spelling of raw steno has a number of its own, after those of the final words.
spec fn are_distinct(steno_numbers: Map<List<Text>, Size>, session: Session) -> Bool {
  every texts, number in steno_numbers {
    session.final_words.size < number <= session.final_words.size + steno_numbers.size
      and every other, other_number in steno_numbers { other == texts or other_number != number }
  }
}

spec fn is_numbered(
  some_words: [Word],
  run: Span,
  number: Int,
  session: Session,
  steno_numbers: Map<List<Text>, Size>,
) -> Bool {
  if run.end > some_words.size { return false }
  if run.end == run.start + 1 { return number == session.number(some_words[run.start]) }
  steno_numbers.get(some_words[run.start..run.end].map(word => word.text)) == number
}

spec fn numbers_match(
  source: [[Text]],
  target: [[Text]],
  drafted: Counted,
  corrected: Counted,
) -> Bool {
  source.size == drafted.numbers.size
    and target.size == corrected.numbers.size
    and every i in 0..source.size {
      every j in 0..target.size {
        (source[i] == target[j]) == (drafted.numbers[i] == corrected.numbers[j])
      }
    }
}

proof fn numbers_stand_for_items(
  draft_words: [Word],
  final_words: [Word],
  drafted: Counted,
  corrected: Counted,
  session: Session,
  steno_numbers: Map<List<Text>, Size>,
) {
  require are_distinct(steno_numbers, session)
  require every word in final_words { session.final_words.has(word) }
  require drafted.numbers.size == drafted.runs.size, corrected.numbers.size == corrected.runs.size
  require every at, run in drafted.runs {
    is_numbered(draft_words, run, drafted.numbers[at], session, steno_numbers)
  }

  require every at, run in corrected.runs {
    is_numbered(final_words, run, corrected.numbers[at], session, steno_numbers)
  }

  claim numbers_match(
    items(draft_words, drafted.runs),
    items(final_words, corrected.runs),
    drafted,
    corrected,
  )
}

// Whether the point comes after just the first `count` steps.
spec fn is_after(
  point: Checkpoint,
  steps: [edits.Edit],
  count: Int,
  drafted: Counted,
  corrected: Counted,
) -> Bool {
  0 <= count <= steps.size
    and point.errors == edits.error_count(steps[..count])
    and point.draft_items == edits.source_count(steps[..count])
    and point.final_items == edits.target_count(steps[..count])
    and ends_run(drafted.runs, point.draft_items, point.draft_words)
    and ends_run(corrected.runs, point.final_items, point.final_words)
}

// Whether each point comes after that many steps, in order, and none is past this chord or step.
spec fn lead_to(
  points: [Checkpoint],
  positions: [Int],
  chord: Int,
  step: Int,
  steps: [edits.Edit],
  drafted: Counted,
  corrected: Counted,
) -> Bool {
  positions.size == points.size and every j in 0..points.size {
    is_after(points[j], steps, positions[j], drafted, corrected)
      and points[j].chords <= chord
      and positions[j] <= step
      and every i in 0..j {
        points[i].chords <= points[j].chords and positions[i] <= positions[j]
      }
  }
}

spec fn are_in_order(
  start: Checkpoint,
  end: Checkpoint,
  steps: [edits.Edit],
  drafted: Counted,
  corrected: Counted,
) -> Bool {
  start.chords <= end.chords and any later in 0..=steps.size {
    is_after(end, steps, later, drafted, corrected)
      and any earlier in 0..=later { is_after(start, steps, earlier, drafted, corrected) }
  }
}

proof fn stretch_is_shortest(
  start: Checkpoint,
  end: Checkpoint,
  steps: [edits.Edit],
  drafted: Counted,
  corrected: Counted,
  source: [[Text]],
  target: [[Text]],
) {
  require are_in_order(start, end, steps, drafted, corrected),
    numbers_match(source, target, drafted, corrected)
  require edits.turns(steps, drafted.numbers, corrected.numbers)
  require edits.error_count(steps) == distance.between(drafted.numbers, corrected.numbers)
  claim has_fewest_edits(start, end, source, target)

  prove every later in 0..=steps.size {
    every earlier in 0..=later {
      if is_after(start, steps, earlier, drafted, corrected)
          and is_after(end, steps, later, drafted, corrected) {
        has_fewest_edits(start, end, source, target)
      }
    }
  } by {
    edits.part_is_shortest(steps, drafted.numbers, corrected.numbers, earlier, later)
    distance.same_if_numbered(
      source[start.draft_items..end.draft_items],
      target[start.final_items..end.final_items],
      drafted.numbers[start.draft_items..end.draft_items],
      corrected.numbers[start.final_items..end.final_items],
    )
  }
}

spec fn divide(runs: [Span], word_count: Int) -> Bool {
  span.tile(runs, 0, word_count) and every run in runs { run.start < run.end }
}

proof fn runs_advance(runs: [Span], word_count: Int, i: Int, start: Int, j: Int, end: Int) {
  require divide(runs, word_count), ends_run(runs, i, start), ends_run(runs, j, end), i <= j
  claim start <= end <= word_count and (start == end) == (i == j)
}

spec fn ends_unit(point: Checkpoint, unit: Unit) -> Bool {
  point.chords == unit.chords.end and point.draft_words >= unit.words.end
}

// Two checkpoints have the same chords only once all of the translation has been passed.
proof fn only_the_end_repeats(points: [Checkpoint], translated: Draft) {
  require points.size == translated.units.size + 2, points[0] == Checkpoint {}
  require every at, unit in translated.units { ends_unit(points[at + 1], unit) }
  require points[points.size - 1].chords == translated.chord_count
  claim every j in 0..points.size {
    every i in 0..j {
      points[i].chords < points[j].chords or points[i].draft_words >= translated.words.size
    }
  }
}

proof fn path_is_shortest(
  points: [Checkpoint],
  steps: [edits.Edit],
  drafted: Counted,
  corrected: Counted,
  draft_words: [Word],
  final_words: [Word],
) {
  spec (source, target) = (items(draft_words, drafted.runs), items(final_words, corrected.runs))

  require numbers_match(source, target, drafted, corrected)
  require divide(drafted.runs, draft_words.size), divide(corrected.runs, final_words.size)
  require every j in 0..points.size {
    every i in 0..j {
      points[i].chords < points[j].chords or points[i].draft_words >= draft_words.size
    }
  }

  require edits.turns(steps, drafted.numbers, corrected.numbers)
  require edits.error_count(steps) == distance.between(drafted.numbers, corrected.numbers)
  require every j in 0..points.size {
    every i in 0..=j {
      are_in_order(points[i], points[j], steps, drafted, corrected)
    }
  }

  claim edits.error_count(steps) == distance.between(source, target)
  claim every point in points {
    ends_run(drafted.runs, point.draft_items, point.draft_words)
      and ends_run(corrected.runs, point.final_items, point.final_words)
  }

  claim every j in 0..points.size {
    every i in 0..j {
      points[i].is_up_to(points[j]) and has_fewest_edits(points[i], points[j], source, target)
    }
  }

  distance.same_if_numbered(source, target, drafted.numbers, corrected.numbers)

  prove every j in 0..points.size {
    every i in 0..j {
      points[i].is_up_to(points[j]) and has_fewest_edits(points[i], points[j], source, target)
    }
  } by {
    (start, end) = (points[i], points[j])
    stretch_is_shortest(start, end, steps, drafted, corrected, source, target)
    runs_advance(
      drafted.runs, draft_words.size, start.draft_items, start.draft_words, end.draft_items,
      end.draft_words,
    )
    runs_advance(
      corrected.runs, final_words.size, start.final_items, start.final_words, end.final_items,
      end.final_words,
    )
  }
}
