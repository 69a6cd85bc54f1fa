// Divides a run of chords into dictionary entries, as steno software does while it's written.
import ./chords { Chord, Outline }
import ./dictionary { Dictionary }
import ./markup
import ./span { Span }
import ./words

pub type Source =
  | entry
  | folded(stem: Outline, suffix: Chord)  // Two entries, with the suffix's key in the last chord.
  | number(digits: Text)
  | undefined

pub data Translation { chords: Span, source: Source }

// Whether each of `count` chords is in just one of these translations, in order.
pub spec fn cover(translations: [Translation], count: Int) -> Bool {
  span.tile(translations.map(part => part.chords), 0, count)
    and every part in translations { part.chords.start < part.chords.end }
}

// Whether this outline's entry writes any of it: as the whole, as a stem or as a folded suffix.
pub spec fn Translation.uses(self, outline: [Chord], written: [Chord]) -> Bool {
  if @source is :folded(stem, suffix) { return outline == stem or outline == [suffix] }
  @source is :entry
    and @chords.end <= written.size
    and outline == written[@chords.start..@chords.end]
}

// Returns the outlines of the entries that this is made from.
pub fn Translation.outlines(self, written: [Chord]) -> List<Outline> {
  claim every outline: Outline { result.has(outline) == @uses(outline, written) }

  match @source {
    :entry => [@chords.of(written)]
    :folded(stem, suffix) => [stem, [suffix]]
    :number(_) | :undefined => []
  }
}

pub fn Translation.each_action(
  self,
  written: [Chord],
  dictionary: Dictionary,
  perform: fn(markup.Action),
) {
  if @source is :number(digits) { return perform(markup.plain(digits)) }
  if @source is :undefined {
    return perform(:write(markup.Piece { text: written[@chords.start].text(), is_steno: true }))
  }

  for outline in @outlines(written) {
    entry = dictionary.get(outline) else panic("a translation's entries are in its dictionary")
    for action in entry.actions { perform(action) }
  }
}

// Whether this writes more than spaces and punctuation.
pub fn Translation.writes_word(self, written: [Chord], dictionary: Dictionary) -> Bool {
  var has_word = @source is :undefined
  @each_action(written, dictionary, action => {
    if action is :write(piece) and words.split(piece.text).any(word => not word.is_punctuation()) {
      has_word = true
    }
  })

  has_word
}

fn find_entry(outline: [Chord], dictionary: Dictionary) -> Source? {
  if dictionary.has(outline) { :entry } else { none }
}

fn find_folded(outline: [Chord], dictionary: Dictionary) -> Source? {
  last = try outline.last()
  for suffix in chords.suffix_keys {
    rest = last.without(suffix) else continue
    if dictionary.depth(rest) < outline.size { continue }
    stem = outline[..outline.size - 1] + [rest]
    if dictionary.has(stem) and dictionary.has([suffix]) { return :folded(stem, suffix) }
  }

  none
}

// Returns how these chords translate as one, if they can.
pub fn whole_source(outline: [Chord], dictionary: Dictionary) -> Source? {
  find_entry(outline, dictionary) else find_folded(outline, dictionary)
}

// Returns the longest translation that ends at `end`, and replaces only whole earlier ones.
fn longest_match(
  earlier: [Translation],
  end: Size,
  max_size: Size,
  find: fn(Span) -> Source?,
) -> Translation? {
  claim if result is some(found) {
    found.chords.end == end
      and (found.chords.start == end - 1
        or any part in earlier { part.chords.start == found.chords.start })
  }

  var longest: Translation? = none, start = end - 1, next = earlier.size
  while end - start <= max_size {
    chords = Span(start, end)
    if find(chords) is some(source) { longest = Translation { chords, source } }
    if next == 0 { break }
    next -= 1
    start = earlier[next].chords.start
  }

  longest
}

// Returns the most chords that an entry can have if this one ends it, with a suffix folded in.
fn folded_depth(chord: Chord, dictionary: Dictionary) -> Size {
  var depth: Size = 0
  for suffix in chords.suffix_keys {
    if chord.without(suffix) is some(rest) { depth = max(depth, dictionary.depth(rest)) }
  }

  depth
}

fn without_entry(chord: Chord) -> Source {
  if chord.digits() is some(digits) { :number(digits) } else { :undefined }
}

// Returns false if the chord is undefined, whatever comes before and after it.
pub fn may_translate(chord: Chord, dictionary: Dictionary) -> Bool {
  dictionary.depth(chord) > 0 or folded_depth(chord, dictionary) > 0 or chord.digits() is not none
}

pub fn has_undefined(translations: [Translation]) -> Bool {
  translations.any(part => part.source is :undefined)
}

// Translates chords that hold no erasers.
pub fn translate(written: [Chord], dictionary: Dictionary) -> List<Translation> {
  claim cover(result, written.size)

  var translations = List<Translation>()
  for at, chord in written {
    invariant cover(translations, at)

    end = at + 1
    found = longest_match(translations, end, dictionary.depth(chord), chords => {
      find_entry(chords.of(written), dictionary)
    })
      else longest_match(translations, end, folded_depth(chord, dictionary), chords => {
        find_folded(chords.of(written), dictionary)
      })
      else Translation { chords: Span(at, end), source: without_entry(chord) }

    spec earlier = translations
    proof span.tiles_are_in_order(earlier.map(part => part.chords), 0, at)
    while translations.last() is some(last) and last.chords.start >= found.chords.start {
      invariant translations.size <= earlier.size and translations == earlier[..translations.size]
      invariant translations.size == earlier.size
        or earlier[translations.size].chords.start >= found.chords.start

      _ = translations.pop()
    }

    translations.push(found)
  }

  translations
}
