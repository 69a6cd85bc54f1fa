// The words that steno software would have written for some chords, before any proofreading.
import unicode
import ./chords { Chord, Outline }
import ./dictionary { Dictionary }
import ./markup { Action, Case, Piece }
import ./orthography
import ./raw_steno
import ./span { Span }
import ./translation { Translation }
import ./words { Word }

// The fewest chords that write whole words: an entry, or a word and its affixes. A chord that
// writes nothing goes with the next unit.
pub data Unit { chords: Span, words: Span }

pub data Draft {
  translations: List<Translation>,
  units: List<Unit>,
  words: List<Word>,
  steno: Set<Text>,  // The raw steno that it has, with any affixes.
}

// Returns the translations that start within these chords.
pub fn Draft.translations_in(self, chords: Span) -> [Translation] {
  first = @translations.partition_point(part => part.chords.start < chords.start)
  end = @translations.partition_point(part => part.chords.start < chords.end)
  @translations[first..end]
}

// Returns the units that start within these chords.
pub fn Draft.units_in(self, chords: Span) -> [Unit] {
  first = @units.partition_point(unit => unit.chords.start < chords.start)
  end = @units.partition_point(unit => unit.chords.start < chords.end)
  @units[first..end]
}

// Counts the translations within `chords` that are made from this outline's entry.
pub fn Draft.count_uses(self, outline: Outline, chords: Span, written: [Chord]) -> Size {
  @translations_in(chords).count(part => part.outlines(written).has(outline))
}

// Returns the chords and words of one or more units.
pub fn Draft.joined(self, units: Span) -> Unit {
  (first, last) = (@units[units.start], @units[units.end - 1])
  Unit {
    chords: Span(first.chords.start, last.chords.end),
    words: Span(first.words.start, last.words.end),
  }
}

type Writer {
  known: read Set<Text>,
  units: List<Unit> = [],
  words: List<Word> = [],
  steno: Set<Text> = Set(),
  pending: Text = "",                 // The text of the unit that's being written.
  pending_suffixes: List<Text> = [],  // Still to be added to its last word.
  pending_is_attached: Bool = false,
  pending_has_steno: Bool = false,
  pending_end: Size = 0,  // Where that unit's chords end.
  joins_next: Bool = false,
  follows_glue: Bool = false,
  follows_steno: Bool = false,
  next_case: Case? = none,
}

fn Writer.last_unit(self) -> Unit {
  @units.last() else Unit { chords: Span(0, 0), words: Span(0, 0) }
}

fn Writer.end_unit(edit self, chord_end: Size) {
  previous = @last_unit()
  @units.push(Unit {
    chords: Span(previous.chords.end, chord_end),
    words: Span(previous.words.end, @words.size),
  })
}

// Makes a unit of the pending text, unless it has no words.
fn Writer.flush(edit self) {
  @add_suffixes()
  count = @words.size
  words.add_words(edit @words, @pending, @pending_is_attached)
  if @pending_has_steno {
    for spelling in raw_steno.spellings_in(@pending) { @steno.add(spelling) }
  }

  @pending.clear()
  @pending_has_steno = false
  if @words.size > count { @end_unit(@pending_end) }
}

// Returns the text before the last word, and that word.
fn split_last_word(text: Str) -> (Str, Str) {
  unicode.split_suffix_where(text, c => words.is_word_char(c))
}

fn with_case(text: Str, case: Case) -> Text {
  match case {
    :capitalized => words.with_first_letter(text, c => unicode.title_char(c))
    :lower => words.with_first_letter(text, c => unicode.lower_char(c))
    :upper => {
      (first, rest) = unicode.split_prefix_where(text, c => not c.is_space())
      "{unicode.upper(first)}{rest}"
    }
  }
}

fn Writer.change_last_word(edit self, change: fn(Str) -> Text) {
  (before, last) = split_last_word(@pending)
  (kept, changed) = (before.size, change(last))
  @pending.truncate(kept)
  @pending.add(changed)
}

fn Writer.add_suffixes(edit self) {
  if @pending_suffixes.is_empty() { return }
  spelled = orthography.add_suffixes(split_last_word(@pending).1, @pending_suffixes, @known)
  @change_last_word(_ => spelled)
  @pending_suffixes.clear()
}

fn Writer.continues_word(self, piece: Piece) -> Bool {
  (first, _) = piece.text.bytes.decode_char(0) else return false
  (piece.is_steno or words.is_word_char(first))
    and (@follows_steno or not split_last_word(@pending).1.is_empty())
}

fn Writer.write(edit self, piece: Piece, chords: Span) {
  joins = @joins_next or piece.joins_before or (piece.is_glue and @follows_glue)
  @joins_next = piece.joins_after
  @follows_glue = piece.is_glue
  if piece.text.is_empty() { return }

  case = if piece.passes_case { none } else { @next_case.take() }
  text = if case is some(due) { with_case(piece.text, due) } else { piece.text }

  continues_word = joins and @continues_word(piece)
  is_suffix = continues_word and piece.is_suffix
  if not is_suffix { @add_suffixes() }

  if @pending_end <= chords.start and not continues_word {
    is_attached = joins and @pending.trim_end().size == @pending.size
    @flush()
    @pending_is_attached = is_attached
  } else if not joins {
    @pending.add(" ")
  }

  @pending_end = chords.end
  if not is_suffix { @follows_steno = piece.is_steno }
  if piece.is_steno { @pending_has_steno = true }
  if is_suffix { @pending_suffixes.push(text) } else { @pending.add(text) }
}

fn Writer.perform(edit self, action: Action, chords: Span) {
  match action {
    :write(piece) => @write(piece, chords)
    :next_case(case) => @next_case = case
    :last_case(case) => {
      if case is :upper { @add_suffixes() }  // The other cases change only the first letter.
      @change_last_word(word => with_case(word, case))
      @pending_end = chords.end
    }
    :reset => {
      @next_case = none
      @joins_next = false
      @follows_glue = false
    }
    :unsupported => {}
  }
}

// What the software knew besides its dictionary. `known` is its word list, in lower case.
pub data Setup { known: Set<Text> = Set(), starts_capitalized: Bool = false }

pub fn from_translations(
  take translations: List<Translation>,
  written: [Chord],
  dictionary: Dictionary,
  setup: Setup,
) -> Draft {
  var writer = Writer {
    known: setup.known,
    next_case: if setup.starts_capitalized { :capitalized } else { none },
  }

  for part in translations {
    part.each_action(written, dictionary, action => writer.perform(action, part.chords))
  }

  writer.flush()
  if writer.last_unit().chords.end < written.size { writer.end_unit(written.size) }
  Draft {
    translations,
    units: take writer.units,
    words: take writer.words,
    steno: take writer.steno,
  }
}

pub fn Draft.new(written: [Chord], dictionary: Dictionary, setup: Setup) -> Draft {
  from_translations(translation.translate(written, dictionary), written, dictionary, setup)
}
