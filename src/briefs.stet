// A brief for a phrase is often a key or two from one of its words, so each use looks like a slip
// with words dropped beside it. This guesses which undefined chords are such briefs.
import ./causes { Finding }
import ./chords { Chord }
import ./draft { Draft }
import ./pairing { Pair }
import ./session { Session }
import ./span { Span }
import ./words

// Whether a chord is used for a phrase often enough to be its brief.
pub fn is_usual(times: Int, uses: Int) -> Bool { times >= 2 and 2 * times > uses }

// The pairs, and where each one's final words now start. The last start is the end of the text.
type Table {
  session: read Session,
  pairs: [Pair],
  starts: List<Size>,
  widened: Set<Int> = Set(),  // The pairs that have been given a phrase.
}
  where starts.size == pairs.size + 1
    and starts[0] == 0
    and starts[pairs.size] == session.final_words.size

fn Table.words_of(self, at: Size) -> Span { Span(@starts[at], @starts[at + 1]) }

fn Table.is_dropped(self, at: Int) -> Bool { @pairs.get(at)?.units.is_empty() == true }

fn Table.is_extra(self, at: Int) -> Bool {
  @pairs.get(at) is some(pair) and pair.fit is :unexplained and pair.words.is_empty()
}

// How many words this pair can give up. Its own chords, if it has any, are left one.
fn Table.spare(self, at: Int) -> Int {
  pair = @pairs.get(at) else return 0
  if pair.fit is not :unexplained { return 0 }
  max(@words_of(at).size() - min(pair.units.size(), 1), 0)
}

fn Table.next_correction(self, at: Size) -> Size {
  at + 1 + (@pairs[at + 1..].find_where(pair => pair.fit is not :right) else @pairs.size - at - 1)
}

// Returns where else this pair's words could end, in order. Right pairs may come before the words
// that it takes, if they're still right after them. The comma of "Yes, sir," may be either one.
fn Table.later_ends(self, at: Size) -> List<Size> {
  (end, next) = (@starts[at + 1], @next_correction(at))
  right = @session.final_words[end..@starts[next]]
  List
    .filled_by(@spare(next), count => Size(end + count + 1))
    .filter(later => words.starts_with(@session.final_words[later..], right))
}

// One use of an undefined chord.
data Use {
  pair: Size,
  is_slip: Bool,         // The pair is a slip of just this chord.
  own: Span,             // The pair's final words.
  reach: Span,           // Those, and the ones that its neighbors can spare.
  dropped: Span,         // Those, and the ones beside them that have no chords at all.
  is_try: Bool = false,  // It has an equal share of a drill's words instead.
}

fn Table.use_at(self, at: Size, is_slip: Bool) -> Use {
  own = @words_of(at)
  if not is_slip {
    return Use { pair: at, is_slip, own, reach: own, dropped: span.at(own.start) }
  }

  reach = Span(own.start - @spare(at - 1), @later_ends(at).last() else own.end)

  // The words may as well be for an extra chord that's beside it.
  if @is_extra(at - 1) or @is_extra(at + 1) {
    return Use { pair: at, is_slip, own, reach, dropped: span.at(own.start) }
  }

  dropped = Span(
    if @is_dropped(at - 1) { reach.start } else { own.start },
    if @is_dropped(@next_correction(at)) { reach.end } else { own.end },
  )

  Use { pair: at, is_slip, own, reach, dropped }
}

// Returns the uses of each undefined chord, in order.
fn Table.uses(self, translated: Draft) -> Map<Chord, List<Use>> {
  var uses = Map<Chord, List<Use>>()
  for at, pair in @pairs {
    if pair.units.is_empty() { continue }
    whole = translated.joined(pair.units)
    for part in translated.translations_in(whole.chords) {
      if part.source is not :undefined { continue }
      chord = @session.written[part.chords.start]
      is_slip = pair.fit is :explained(Finding { cause: :slip, .. })
        and words.join(whole.words.of(translated.words)) == chord.text()
      uses.get_or_insert(chord, []).push(@use_at(at, is_slip))
    }
  }

  uses
}

// Counts the uses that could have this phrase, with no word in two of them. It's 0 unless one of
// them has just dropped the rest of it, since a wrong word beside it may as well be for those.
fn times_with(phrase: [Text], uses: [Use], lower_words: [Text]) -> Int {
  var times = 0, free = 0, is_dropped = false
  for use in uses {
    first = max(max(use.reach.start, free), use.own.start + 1 - phrase.size)
    for start in first..min(use.own.end, use.reach.end + 1 - phrase.size) {
      if not lower_words[start..].starts_with(phrase) { continue }
      times += 1
      free = start + phrase.size
      if use.dropped.start <= start and free <= use.dropped.end { is_dropped = true }
      break
    }
  }

  if is_dropped { times } else { 0 }
}

// Adds a word at a time to this pair's, with any marks on the way, while the phrase is a usual one.
fn Table.longest_phrase(self, at: Size, uses: [Use]) -> Span {
  (final_words, lower_words) = (@session.final_words[..], @session.lower_words[..])
  (first, ends) = (@starts[at] - @spare(at - 1), @later_ends(at))
  var phrase = @words_of(at)
  loop {
    var longer = List<Span>()
    if ends.first_where(end => end > phrase.end and not final_words[end - 1].is_mark())
        is some(end) {
      longer.push(Span(phrase.start, end))
    }

    if final_words[first..phrase.start].find_last_where(word => not word.is_mark()) is some(start) {
      longer.push(Span(first + start, phrase.end))
    }

    counted = longer.map(one => (one, times_with(one.of(lower_words), uses, lower_words)))
    (best, times) = counted.min_by(one => -one.1) else return phrase
    if not is_usual(times, uses.size) { return phrase }
    phrase = best
  }
}

fn Table.widen(edit self, at: Size, uses: [Use]) {
  (own, phrase) = (@words_of(at), @longest_phrase(at, uses))
  if phrase == own { return }

  @widened.add(at)
  @starts[at] = phrase.start
  for next in at + 1..=@next_correction(at) { @starts[next] += phrase.end - own.end }
}

// Returns the uses of a run with an equal share of its words each, if it's a drill of one phrase.
fn Table.tries(self, run: [Use]) -> List<Use>? {
  last = run[run.size - 1]
  end = if @is_dropped(last.pair + 1) { @starts[last.pair + 2] } else { last.own.end }
  said = @session.lower_words[run[0].own.start..end]
  size = said.size / run.size
  drill = Span(run[0].own.start, run[0].own.start + size * run.size)
  is_drill =
    run.size > 1 and drill.end >= last.own.end and drill.size() > run.sum(use => use.own.size())
  if not is_drill or said[size..drill.size()] != said[..drill.size() - size] { return none }

  List.filled_by(run.size, at => {
    share = drill.part(at, run.size)
    Use { ..run[at], own: share, reach: share, dropped: share, is_try: true }
  })
}

// In a drill, a chord that's near two words of its phrase may be paired with each of them in turn,
// which leaves the dropped words far from their tries.
fn Table.share_out_drills(edit self, uses: [Use]) {
  var shared_out = List<Use>(), start = 0
  for at, use in uses {
    next_pair = if @is_dropped(use.pair + 1) { use.pair + 2 } else { use.pair + 1 }
    if use.is_slip and uses.get(at + 1) is some(next) and next.is_slip and next.pair == next_pair {
      continue
    }

    shared_out.append(@tries(uses[start..at + 1]) else copy uses[start..at + 1])
    start = at + 1
  }

  lower_words = @session.lower_words[..]
  for use in shared_out {
    if use.is_try
        and is_usual(times_with(use.own.of(lower_words), shared_out, lower_words), uses.size) {
      @widened.add(use.pair)
      (@starts[use.pair], @starts[use.pair + 1]) = (use.own.start, use.own.end)
    }
  }
}

// Gives each brief the words of its phrase, as a missing entry. A pair of dropped words may be left
// with none.
pub fn widen(pairs: [Pair], session: Session, translated: Draft) -> List<Pair> {
  proved require pairing.cover(
    pairs,
    Span(0, translated.units.size),
    Span(0, session.final_words.size),
  )
  claim pairing.cover(result, Span(0, translated.units.size), Span(0, session.final_words.size))

  starts = pairs.map(pair => pair.words.start) + [session.final_words.size]
  var table = Table { session, pairs, starts }
  for _, uses in table.uses(translated) { table.share_out_drills(uses) }
  for _, uses in table.uses(translated) {
    for use in uses {
      if use.is_slip { table.widen(use.pair, uses) }
    }
  }

  missing = pairing.Fit.explained(Finding { cause: :missing_entry })
  List.filled_by(pairs.size, at => {
    fit = if table.widened.has(at) { missing } else { pairs[at].fit }
    Pair { units: pairs[at].units, words: table.words_of(at), fit }
  })
}
