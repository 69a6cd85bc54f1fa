// The words that steno software would have written for some chords, before any proofreading.
import unicode
import ./chords { Chord, Outline }
import ./dictionary { Dictionary }
import ./markup { Action, Case, Piece }
import ./orthography
import ./raw_steno
import ./span { Span }
import ./translation { Translation }
import ./words { Word }

// The fewest chords that write whole words: an entry, or a word and its affixes. A chord that
// writes nothing goes with the next unit.
pub data Unit { chords: Span, words: Span }

// Whether each of these chords and words is in just one of the units, in order.
pub spec fn cover(units: [Unit], chord_count: Int, word_count: Int) -> Bool {
  span.tile(units.map(unit => unit.chords), 0, chord_count)
    and span.tile(units.map(unit => unit.words), 0, word_count)
    and every unit in units { unit.chords.start < unit.chords.end }
}

pub type Draft {
  pub readonly chord_count: Size,
  pub readonly translations: List<Translation>,
  pub readonly units: List<Unit>,
  pub readonly words: List<Word>,
  pub readonly steno: Set<Text>,         // The raw steno that it has, with any affixes.
  pub readonly line_breaks: List<Span>,  // For each, the chords of the translation that wrote it.
}
  claim translation.cover(@translations, @chord_count)
  claim cover(@units, @chord_count, @words.size)

// Returns the translations that start within these chords.
pub fn Draft.translations_in(self, chords: Span) -> [Translation] {
  claim every part in @translations { result.has(part) == chords.has(part.chords.start) }
  claim every part in result { @translations.has(part) }

  proof span.tiles_are_in_order(@translations.map(part => part.chords), 0, @chord_count)
  first = @translations.partition_point(part => part.chords.start < chords.start)
  end = @translations.partition_point(part => part.chords.start < chords.end)
  @translations[first..end]
}

// Returns the units that start within these chords.
pub fn Draft.units_in(self, chords: Span) -> [Unit] {
  first = @units.partition_point(unit => unit.chords.start < chords.start)
  end = @units.partition_point(unit => unit.chords.start < chords.end)
  @units[first..end]
}

// Counts the translations within `chords` that are made from this outline's entry.
pub fn Draft.count_uses(self, outline: Outline, chords: Span, written: [Chord]) -> Size {
  claim (result > 0) == any part in @translations {
    chords.has(part.chords.start) and part.uses(outline, written)
  }

  @translations_in(chords).count(part => part.outlines(written).has(outline))
}

// Returns the chords and words of one or more units.
pub fn Draft.joined(self, units: Span) -> Unit {
  require units.start < units.end <= @units.size
  claim result.chords.start < result.chords.end <= @chord_count and result.words.end <= @words.size

  (first, last) = (@units[units.start], @units[units.end - 1])
  Unit {
    chords: Span(first.chords.start, last.chords.end),
    words: Span(first.words.start, last.words.end),
  }
}

// Whether each line break of `before` has one of its own in `after`, in order, that comes from some
// of the same chords.
pub spec fn are_kept(before: [Span], after: [Span]) -> Bool {
  wanted = before.last() else return true
  last = after.last() else return false
  are_kept(before, after[..after.size - 1])
    or (wanted.start < last.end
      and last.start < wanted.end
      and are_kept(before[..before.size - 1], after[..after.size - 1]))
}

// Whether this writes every line break that the other draft of the same chords does.
pub fn Draft.keeps_line_breaks(self, other: Draft) -> Bool {
  claim if result { are_kept(other.line_breaks, @line_breaks) }

  var kept = 0
  for at, chords in @line_breaks {
    invariant kept <= other.line_breaks.size
      and are_kept(other.line_breaks[..kept], @line_breaks[..at])

    wanted = other.line_breaks.get(kept) else continue
    if wanted.start < chords.end and chords.start < wanted.end { kept += 1 }
  }

  kept == other.line_breaks.size
}

type Writer {
  known: read Set<Text>,
  units: List<Unit> = [],
  words: List<Word> = [],
  steno: Set<Text> = Set(),
  pending: Text = "",                 // The text of the unit that's being written.
  pending_suffixes: List<Text> = [],  // Still to be added to its last word.
  pending_is_attached: Bool = false,
  pending_has_steno: Bool = false,
  pending_has_false_dash: Bool = false,  // A hyphen comes straight before raw steno such as -T.
  pending_end: Size = 0,                 // Where that unit's chords end.
  joins_next: Bool = false,
  follows_glue: Bool = false,
  follows_steno: Bool = false,
  is_in_capitals: Bool = false,  // The word that's being written is all in capitals, to its end.
  next_case: Case? = none,
}
  claim cover(@units, last_of(@units).chords.end, @words.size)
  claim last_of(@units).chords.end < @pending_end
    or (@pending.is_empty() and @pending_suffixes.is_empty())

fn last_of(units: [Unit]) -> Unit {
  units.last() else Unit { chords: Span(0, 0), words: Span(0, 0) }
}

fn end_unit(edit units: List<Unit>, chord_end: Size, word_end: Size) {
  previous = last_of(units)
  units.push(Unit {
    chords: Span(previous.chords.end, chord_end),
    words: Span(previous.words.end, word_end),
  })
}

// Whether the writer has got no further than these chords, and has ended no unit within them.
spec fn Writer.is_at(self, chords: Span) -> Bool {
  last_of(@units).chords.end <= chords.start < chords.end and @pending_end <= chords.end
}

// Makes a unit of the pending text, unless it has no words.
fn Writer.flush(edit self) {
  claim last_of(@units).chords.end <= max(last_of(old @units).chords.end, @pending_end)
  claim @pending_end == old @pending_end and @pending.is_empty() and @pending_suffixes.is_empty()

  @add_suffixes()
  count = @words.size

  // A dash or an accented letter may have come from several entries.
  text = if @pending_has_false_dash { @pending } else { words.normalize(@pending) }
  words.add_words(edit @words, text, @pending_is_attached)
  if @pending_has_steno {
    for spelling in raw_steno.spellings_in(@pending) { @steno.add(spelling) }
  }

  @pending.clear()
  @pending_has_steno = false
  @pending_has_false_dash = false
  if @words.size > count { end_unit(edit @units, @pending_end, @words.size) }
}

// Returns the text before the last word, and that word. It's empty after a space, a mark or a dash.
fn split_last_word(text: Str) -> (Str, Str) {
  var last = unicode.split_suffix_where(text, c => words.is_word_char(c)).1
  while last.cut_text("--").1 is some(after_dash) { last = after_dash }
  (text[..text.size - last.size], last)
}

// Returns the text as far as a space or a dash.
fn first_word(text: Str) -> Str {
  unicode.split_prefix_where(text, c => not c.is_space()).0.cut_text("--").0
}

fn with_case(text: Str, case: Case) -> Text {
  match case {
    :capitalized => words.with_first_letter(text, c => unicode.title_char(c))
    :lower => words.with_first_letter(text, c => unicode.lower_char(c))
    :upper => {
      first = first_word(text)
      "{unicode.upper(first)}{text[first.size..]}"
    }
  }
}

fn Writer.change_last_word(edit self, change: fn(Str) -> Text) {
  proved require last_of(@units).chords.end < @pending_end

  (before, last) = split_last_word(@pending)
  (kept, changed) = (before.size, change(last))
  @pending.truncate(kept)
  @pending.add(changed)
}

fn Writer.add_suffixes(edit self) {
  if @pending_suffixes.is_empty() { return }
  stem = split_last_word(@pending).1
  var spelled = orthography.add_suffixes(stem, @pending_suffixes, @known)

  // The rules are written for small letters, so an ending gets its capitals afterward.
  if @is_in_capitals {
    kept = spelled.bytes.common_prefix(stem).size
    spelled = "{spelled[..kept]}{spelled[kept..].upper_ascii()}"
  }

  @change_last_word(_ => spelled)
  @pending_suffixes.clear()
}

fn Writer.continues_word(self, piece: Piece) -> Bool {
  (first, _) = piece.text.bytes.decode_char(0) else return false
  last = split_last_word(@pending).1
  if piece.text.starts_with("--") { return last.ends_with("-") }
  (piece.is_steno or words.is_word_char(first)) and (@follows_steno or not last.is_empty())
}

fn Writer.write(edit self, piece: Piece, chords: Span) {
  proved require @is_at(chords)
  claim @is_at(chords)

  joins = @joins_next or piece.joins_before or (piece.is_glue and @follows_glue)
  @joins_next = piece.joins_after
  @follows_glue = piece.is_glue
  if piece.text.is_empty() { return }

  continues_word = joins and @continues_word(piece)
  is_suffix = continues_word and piece.is_suffix

  var case = if piece.passes_case { none } else { @next_case.take() }
  if @is_in_capitals and (continues_word or piece.is_suffix) { case = :upper }
  is_upper = case is some(:upper)
  text = if case is some(due) and not (is_upper and is_suffix) {
    with_case(piece.text, due)
  } else {
    piece.text
  }

  if not is_suffix or is_upper != @is_in_capitals { @add_suffixes() }
  @is_in_capitals = is_upper and first_word(text) == text

  if @pending_end <= chords.start and not continues_word {
    is_attached = joins and @pending.trim_end().size == @pending.size
    @flush()
    @pending_is_attached = is_attached
  } else if not joins {
    @pending.add(" ")
  }

  @pending_end = chords.end
  if not is_suffix { @follows_steno = piece.is_steno }
  if piece.is_steno {
    @pending_has_steno = true
    if text.starts_with("-") and @pending.ends_with("-") { @pending_has_false_dash = true }
  }

  if is_suffix { @pending_suffixes.push(text) } else { @pending.add(text) }
}

fn Writer.perform(edit self, action: Action, chords: Span) {
  proved require @is_at(chords)
  claim @is_at(chords)

  match action {
    :write(piece) => @write(piece, chords)
    :next_case(case) => @next_case = case
    :last_case(case) => {
      @pending_end = chords.end
      if case is :upper { @add_suffixes() }  // The other cases change only the first letter.
      @change_last_word(word => with_case(word, case))
    }
    :reset => {
      @next_case = none
      @joins_next = false
      @follows_glue = false
    }
    :unsupported => {}
  }
}

// What the software knew besides its dictionary. `known` is its word list, in lower case.
pub data Setup { known: Set<Text> = Set(), starts_capitalized: Bool = false }

pub fn from_translations(
  take translations: List<Translation>,
  written: [Chord],
  dictionary: Dictionary,
  setup: Setup,
) -> Draft {
  proved require translation.cover(translations, written.size)
  claim result.chord_count == written.size

  var writer = Writer {
    known: setup.known,
    next_case: if setup.starts_capitalized { :capitalized } else { none },
  }

  var line_breaks = List<Span>()
  for at, part in translations {
    spec done = if at == 0 { 0 } else { translations[at - 1].chords.end }

    invariant last_of(writer.units).chords.end <= done and writer.pending_end <= done

    part.each_action(written, dictionary, action => {
      invariant writer.is_at(part.chords)

      writer.perform(action, part.chords)
      if action is :write(piece) {
        line_breaks.grow_by(words.count_line_breaks(piece.text), part.chords)
      }
    })
  }

  writer.flush()
  var units = take writer.units
  if last_of(units).chords.end < written.size {
    end_unit(edit units, written.size, writer.words.size)
  }

  Draft {
    chord_count: written.size,
    translations,
    units,
    words: take writer.words,
    steno: take writer.steno,
    line_breaks,
  }
}

pub fn Draft.new(written: [Chord], dictionary: Dictionary, setup: Setup) -> Draft {
  claim result.chord_count == written.size

  from_translations(translation.translate(written, dictionary), written, dictionary, setup)
}
