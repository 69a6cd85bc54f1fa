// Pairs the draft's units with the final words, so that as much as possible is right or explained.
//
// Many lists of edits are equally short, and one may match the "a" of "cat a log" by chance. So the
// shortest list is only a guide, and this searches the pairings near it for the most likely one.
must only panic explicitly

part proofs/pairing

import ./causes { Finding, Reading }
import ./comparison { Checkpoint, Comparison }
import ./dictionary { Dictionary }
import ./hidden
import ./session { Session }
import ./span { Span }
import ./translation
import ./words

const search_radius = 6  // How many units the pairing may always stray from the list of edits.
const max_drill = 200    // How many units away an equally short list may have put an edit.
const max_units = 5      // The most units that one slip or division is taken to have broken into.

// A right pair costs nothing, and an explained one costs less than leaving its parts unexplained.
const unexplained_cost = 4  // For a unit or a word alone.
const replacement_cost = 5  // For a unit and a word together.
const opening_cost = 1      // For each unexplained run, so that one long run beats two short ones.

pub type Fit = right | explained(Finding) | unexplained

pub data Pair { units: Span, words: Span, fit: Fit }

// Whether each of these units and words is in just one of the pairs, in order.
pub spec fn cover(pairs: [Pair], units: Span, final_words: Span) -> Bool {
  span.tile(pairs.map(pair => pair.units), units.start, units.end)
    and span.tile(pairs.map(pair => pair.words), final_words.start, final_words.end)
}

// The cheapest way found to pair everything up to some point, and the last pair on it.
data Path { cost: Int, last: Pair }

// The paths that have used a given number of units, for each number of words in `band`.
data Column { band: Span, paths: List<Path?> } where paths.size > 0

fn Column.new(band: Span) -> Column {
  proved require band.start < band.end

  Column { band, paths: List.filled(band.size(), none) }
}

type Search {
  session: read Session,
  dictionary: read Dictionary,
  compared: read Comparison,
  is_suspect: List<Bool>,  // For each unit.
  columns: List<Column>,
}
  claim @is_suspect.size == @compared.draft.units.size
  claim @columns.size == @compared.draft.units.size + 1 and are_linked(@columns)
  claim @compared.is_of(@session)
    and every column in @columns { column.band.end <= @session.final_words.size + 1 }

// Says which units may have gone wrong. The list of edits may have charged a unit's error to the
// next one, if it's a word that's missing at its end, or in a drill to any other try of it.
fn suspects(session: Session, compared: Comparison) -> List<Bool> {
  proved require compared.is_of(session)
  claim result.size == compared.draft.units.size

  (units, points) = (compared.draft.units[..], compared.checkpoints[..])
  outlines = units.map(unit => copy unit.chords.of(session.written))
  var is_suspect = List.filled_by(units.size, at => {
    compared.has_error(Span(at, at + 1)) or points[at + 2].lead() > points[at + 1].lead()
  })

  for at in 0..units.size {
    for earlier in max(at - search_radius, 0)..at {
      if is_suspect[earlier] and outlines[earlier] == outlines[at] { is_suspect[at] = true }
    }
  }

  for at in reverse 0..units.size {
    for earlier in max(at - search_radius, 0)..at {
      if is_suspect[at] and outlines[earlier] == outlines[at] { is_suspect[earlier] = true }
    }
  }

  is_suspect
}

// How far the final text gains on the draft, or falls behind it, around this unit. Another list of
// edits that's as short may make up the difference anywhere along the way.
fn drift_near(unit: Size, checkpoints: [Checkpoint]) -> Size {
  proved require unit < checkpoints.size

  var least = checkpoints[unit].lead(), most = least
  for at in max(unit - max_drill, 0)..min(unit + max_drill + 1, checkpoints.size) {
    least = min(least, checkpoints[at].lead())
    most = max(most, checkpoints[at].lead())
  }

  min(most - least, max_drill)
}

// Returns the numbers of words that may go with each number of units. Neighboring bands overlap, so
// there's always a path from the start to the end.
fn bands(session: Session, compared: Comparison) -> List<Span> {
  proved require compared.is_of(session)
  claim result.size == compared.draft.units.size + 1
  claim result[0].start == 0 and result[result.size - 1].has(session.final_words.size)
  claim every band in result { band.start < band.end <= session.final_words.size + 1 }
  claim every unit in 1..result.size { result[unit - 1].has(result[unit].start) }

  points = compared.checkpoints[..]
  var found = List.filled(compared.draft.units.size + 1, Span(0, 0))
  var start = session.final_words.size
  for unit in reverse 0..found.size {
    drift = drift_near(unit, points)
    first = points[max(unit - search_radius, 0)]
    last = points[min(unit + 1 + search_radius, points.size - 1)]
    start = min(start, max(first.final_words - drift, 0))
    found[unit] = Span(start, min(last.final_words + drift, session.final_words.size) + 1)
  }

  found
}

fn Search.path(self, unit: Size, word: Size) -> read Path? {
  proved require has_cell(@columns, unit, word)

  @columns[unit].paths[word - @columns[unit].band.start]
}

// Extends the path that ends where this pair starts, if that's the cheapest way to where it ends.
fn Search.offer(edit self, take pair: Pair) {
  proved require not (pair.units.is_empty() and pair.words.is_empty())
  proved require has_cell(@columns, pair.units.start, pair.words.start)
    and pair.units.end < @columns.size
  claim grows(old @columns, @columns)
  claim if is_reached(old @columns, pair.units.start, pair.words.start)
      and has_cell(@columns, pair.units.end, pair.words.end) {
    is_reached(@columns, pair.units.end, pair.words.end)
  }

  before = @path(pair.units.start, pair.words.start) else return
  size = pair.units.size() + pair.words.size()
  cost = before.cost + match pair.fit {
    :right => 0
    :explained(_) => size - 1
    :unexplained => {
      opening = if before.last.fit is :unexplained { 0 } else { opening_cost }
      opening + if size == 1 { unexplained_cost } else { replacement_cost }
    }
  }

  edit column = @columns[pair.units.end]
  edit best = column.paths.get(pair.words.end - column.band.start) else return

  // On a tie, a run that's open is worth keeping, since the next pair may continue it.
  if best is some(known)
      and (known.cost < cost or (known.cost == cost and pair.fit is not :unexplained)) {
    return
  }

  best = Path { cost, last: pair }
}

// Offers to leave a word, a unit or both unexplained, and to pair a unit with the words it wrote.
fn Search.offer_plain_pairs(edit self, unit: Size) {
  proved require unit < @columns.size and is_reached(@columns, unit, @columns[unit].band.start)
  claim grows(old @columns, @columns)
  claim every word in @columns[unit].band.start..@columns[unit].band.end {
    is_passed(@columns, unit, word)
  }

  band = @columns[unit].band
  final_words = @session.final_words[..]
  for word in band.start..band.end {
    invariant grows(old @columns, @columns)
      and (word == band.end or is_reached(@columns, unit, word))
    invariant every done in band.start..word { is_passed(@columns, unit, done) }

    @offer(Pair { units: Span(unit, unit), words: Span(word, word + 1), fit: :unexplained })
    next = @compared.draft.units.get(unit) else continue

    units = Span(unit, unit + 1)
    drafted = next.words.of(@compared.draft.words)
    if words.starts_with(final_words[word..], drafted) {
      @offer(Pair { units, words: Span(word, word + drafted.size), fit: :right })
    }

    @offer(Pair { units, words: Span(word, word), fit: :unexplained })
    @offer(Pair { units, words: Span(word, word + 1), fit: :unexplained })
  }
}

// Offers to pair a unit with the words that a hidden entry would have written in its place.
fn Search.offer_hidden_entries(edit self, unit: Size) {
  proved require unit + 1 < @columns.size
  claim grows(old @columns, @columns)

  band = @columns[unit].band
  for other in hidden.alternatives(unit, @compared.draft, @session, @dictionary) {
    finding = Finding { cause: :hidden_entry, file_name: other.file_name }
    for word in band.start..band.end {
      if words.starts_with(@session.final_words[word..], other.words) {
        corrected = Span(word, word + other.words.size)
        @offer(Pair { units: Span(unit, unit + 1), words: corrected, fit: :explained(finding) })
      }
    }
  }
}

// Offers to pair these units with final words that differ only in capitals, spaces and hyphens.
fn Search.offer_same_letters(edit self, units: Span) {
  proved require units.start < units.end < @columns.size
  claim grows(old @columns, @columns)

  whole = @compared.draft.joined(units)
  if translation.has_undefined(@compared.draft.translations_in(whole.chords)) { return }

  drafted = whole.words.of(@compared.draft.words)
  letters = words.letters(drafted)
  band = @columns[units.start].band
  for word in band.start..band.end {
    count = causes.same_letters(letters, @session.lower_words[word..]) else continue
    corrected = Span(word, word + count)
    is_recased = words.caseless(drafted) == words.caseless(corrected.of(@session.final_words))
    finding = Finding { cause: if is_recased { :capitals } else { :division } }
    @offer(Pair { units, words: corrected, fit: :explained(finding) })
  }
}

fn Search.offer_readings(edit self, units: Span, readings: [Reading]) {
  proved require units.start < units.end < @columns.size
  claim grows(old @columns, @columns)

  band = @columns[units.start].band
  for reading in readings {
    for word in band.start..band.end {
      if @session.lower_words[word..].first_items(reading.lower_words.size) == reading.lower_words {
        corrected = Span(word, word + reading.lower_words.size)
        @offer(Pair { units, words: corrected, fit: :explained(reading.finding) })
      }
    }
  }
}

// The first offer wins a tie, so the explanations that assume least come first.
fn Search.offer_explanations(edit self, units: Span) {
  proved require units.start < units.end < @columns.size
  claim grows(old @columns, @columns)

  if units.size() == 1 { @offer_hidden_entries(units.start) }
  if not units.of(@is_suspect).has(true) { return }
  @offer_same_letters(units)

  chords = @compared.draft.joined(units).chords
  written = chords.of(@session.written)
  @offer_readings(units, causes.divisions(written, @session, @dictionary))
  for unit in units.start..units.end {
    if not @is_suspect[unit] { continue }
    suspected = @compared.draft.units[unit].chords
    for at in suspected.start..suspected.end {
      @offer_readings(units, causes.slips(written, at - chords.start, @session, @dictionary))
    }
  }
}

// Follows the cheapest path back from the end, and joins each unexplained run into one pair.
fn Search.pairs(self) -> List<Pair> {
  proved require is_reached(@columns, @columns.size - 1, @session.final_words.size)
  claim never panics
  claim terminates
  claim cover(result, Span(0, @compared.draft.units.size), Span(0, @session.final_words.size))

  var pairs = List<Pair>(), unit = @columns.size - 1, word = @session.final_words.size
  while unit > 0 or word > 0 {
    decreases unit + word

    // Each pair starts at a cell that has a path, so the panic below can't be reached.
    invariant is_reached(@columns, unit, word)
      and unit + word + pairs.size <= @columns.size - 1 + @session.final_words.size
    invariant lead_back(pairs, @columns.size - 1, @session.final_words.size, unit, word)

    pair = (@path(unit, word) else panic("some path reaches the end")).last
    unit = pair.units.start
    word = pair.words.start
    if pair.fit is :unexplained and edit pairs.last() is some(later) and later.fit is :unexplained {
      later.units.start = unit
      later.words.start = word
    } else {
      pairs.push(pair)
    }
  }

  pairs.reversed()
}

pub fn pair_up(session: Session, dictionary: Dictionary, compared: Comparison) -> List<Pair> {
  proved require compared.is_of(session)
  claim cover(result, Span(0, compared.draft.units.size), Span(0, session.final_words.size))

  unit_count = compared.draft.units.size
  var columns = bands(session, compared).map(band => Column(band))
  start = Pair { units: Span(0, 0), words: Span(0, 0), fit: :right }
  columns[0].paths[0] = Path { cost: 0, last: start }
  spec first = columns
  prove every unit in 0..unit_count {
    has_cell(first, unit, first[unit + 1].band.start)
      and has_cell(first, unit + 1, first[unit + 1].band.start)
  }

  prove has_cell(first, unit_count, session.final_words.size)

  var search = Search {
    session,
    dictionary,
    compared,
    is_suspect: suspects(session, compared),
    columns,
  }

  for unit in 0..unit_count + 1 {
    invariant if unit <= unit_count {
      is_reached(search.columns, unit, first[unit].band.start)
    } else {
      is_reached(search.columns, unit_count, session.final_words.size)
    }

    search.offer_plain_pairs(unit)
    for end in unit + 1..min(unit + max_units, unit_count) + 1 {
      search.offer_explanations(Span(unit, end))
    }
  }

  search.pairs()
}
