// Divides a run of chords into dictionary entries, as steno software does while it's written.
import ./chords { Chord, Outline }
import ./dictionary { Dictionary }
import ./markup
import ./span { Span }

pub type Source =
  | entry
  | folded(stem: Outline, suffix: Chord)  // Two entries, with the suffix's key in the last chord.
  | undefined

pub data Translation { chords: Span, source: Source }

// Returns the outlines of the entries that this is made from.
pub fn Translation.outlines(self, written: [Chord]) -> List<Outline> {
  match @source {
    :entry => [@chords.of(written)]
    :folded(stem, suffix) => [stem, [suffix]]
    :undefined => []
  }
}

pub fn Translation.each_action(
  self,
  written: [Chord],
  dictionary: Dictionary,
  perform: fn(markup.Action),
) {
  if @source is :undefined {
    chord = written[@chords.start]
    return perform(markup.plain(chord.digits() else chord.text()))
  }

  for outline in @outlines(written) {
    entry = dictionary.get(outline) else panic("a translation's entries are in its dictionary")
    for action in entry.actions { perform(action) }
  }
}

fn find_entry(outline: [Chord], dictionary: Dictionary) -> Source? {
  if dictionary.has(outline) { :entry } else { none }
}

fn find_folded(outline: [Chord], dictionary: Dictionary) -> Source? {
  last = try outline.last()
  for suffix in chords.suffix_keys {
    rest = last.without(suffix) else continue
    if dictionary.depth(rest) < outline.size { continue }
    stem = outline[..outline.size - 1] + [rest]
    if dictionary.has(stem) and dictionary.has([suffix]) { return :folded(stem, suffix) }
  }

  none
}

// Returns the longest translation that ends at `end`, and replaces only whole earlier ones.
fn longest_match(
  earlier: [Translation],
  end: Size,
  max_size: Size,
  find: fn(Span) -> Source?,
) -> Translation? {
  var longest: Translation? = none, start = end - 1, next = earlier.size
  while end - start <= max_size {
    chords = Span(start, end)
    if find(chords) is some(source) { longest = Translation { chords, source } }
    if next == 0 { break }
    next -= 1
    start = earlier[next].chords.start
  }

  longest
}

// Returns the most chords that an entry can have if this one ends it, with a suffix folded in.
pub fn folded_depth(chord: Chord, dictionary: Dictionary) -> Size {
  var depth: Size = 0
  for suffix in chords.suffix_keys {
    if chord.without(suffix) is some(rest) { depth = max(depth, dictionary.depth(rest)) }
  }

  depth
}

// Translates chords that hold no erasers.
pub fn translate(written: [Chord], dictionary: Dictionary) -> List<Translation> {
  var translations = List<Translation>()
  for at, chord in written {
    end = at + 1
    found = longest_match(translations, end, dictionary.depth(chord), chords => {
      find_entry(chords.of(written), dictionary)
    })
      else longest_match(translations, end, folded_depth(chord, dictionary), chords => {
        find_folded(chords.of(written), dictionary)
      })
      else Translation { chords: Span(at, end), source: :undefined }

    while translations.last() is some(last) and last.chords.start >= found.chords.start {
      _ = translations.pop()
    }

    translations.push(found)
  }

  translations
}
