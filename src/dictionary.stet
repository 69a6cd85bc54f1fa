// A personal dictionary, which is a stack of files in Plover's JSON format or in RTF/CRE.
import json
import ./chords { Chord, Outline }
import ./markup
import ./rtf
import ./rtf_writing
import ./words

pub data Entry { definition: Text, actions: List<markup.Action> }

fn Entry.new(definition: Str) -> Entry { Entry { definition, actions: markup.parse(definition) } }

type Layer {
  entries: Map<Outline, Entry> = Map(),
  depths: Map<Chord, Size> = Map(),  // The latest position, from 1, of each chord in any outline.
}
  claim every outline, _ in @entries {
    every at, chord in outline { (@depths.get(chord) else 0) > at }
  }

fn Layer.put(edit self, outline: [Chord], take entry: Entry) {
  for at, chord in outline {
    edit depth = @depths.get_or_insert(chord, 0)
    depth = max(depth, at + 1)
  }

  @entries[outline] = entry
}

// One dictionary of the stack. Its name is as the command line spells it.
pub type File {
  pub readonly name: Text,
  pub readonly invalid_outlines: List<Text>,
  is_rtf: Bool,
  layer: Frozen<Layer>,
}

// Gives each outline, as the file spells it, and its entry.
fn each_entry(source: [u8], add: fn(Str, take Entry)) {
  if rtf.is_rtf(source) {
    for found in rtf.entries(source) {
      var entry = Entry(found.definition)
      if found.has_unknown_command { entry.actions.push(:unsupported) }
      add(found.outline, entry)
    }
  } else {
    document = json.parse_with(source, json.Options { allow_duplicates: true })
    for member in document.root().entries() { add(member.name, Entry(member.value.text())) }
  }
}

// As in Plover, the last entry for an outline wins. An entry whose outline isn't steno can never
// match, so it's only noted.
pub fn File.new(name: Str, source: [u8]) -> File {
  var layer = Layer {}, invalid_outlines = List<Text>()
  each_entry(source, (keys, entry) => match chords.parse_outline(keys) {
    some(outline) => layer.put(outline, entry)
    none => invalid_outlines.push(keys)
  })

  File { name, invalid_outlines, is_rtf: rtf.is_rtf(source), layer: Frozen.of(layer) }
}

pub fn File.get(self, outline: [Chord]) -> read Entry? { @layer.entries.get(outline) }

pub type Files = List<File> where it.size > 0

// The user's entries are shared, so that trying one more entry doesn't copy them all.
pub type Dictionary {
  pub readonly files: Frozen<Files>,
  original: Frozen<Layer>,  // The entries in force, so that one lookup serves for all of the files.
  added: Layer = Layer {},
}

fn Layer.put_all(edit self, other: Layer) {
  claim every outline: Outline {
    @entries.get(outline) == (other.entries.get(outline) else (old @entries).get(outline))
  }

  for outline, entry in other.entries { @put(outline, entry) }
}

spec fn earliest_entry(files: [File], outline: Outline) -> Entry? {
  first = files.first() else return none
  first.layer.entries.get(outline) else earliest_entry(files[1..], outline)
}

// An entry hides those for the same outline in later files.
pub fn Dictionary.new(take files: Files) -> Dictionary {
  claim every outline: Outline { result.get(outline) == earliest_entry(old files, outline) }

  var original = files[files.size - 1].layer
  for at in reverse 0..files.size - 1 {
    invariant every outline: Outline {
      original.entries.get(outline) == earliest_entry(files[at..], outline)
    }

    original.edit_value(layer => layer.put_all(files[at].layer))
  }

  Dictionary { files: Frozen.of(files), original }
}

pub fn Dictionary.get(self, outline: [Chord]) -> read Entry? {
  @added.entries.get(outline) else @original.entries.get(outline)
}

pub fn Dictionary.has(self, outline: [Chord]) -> Bool { @get(outline) is not none }

// Returns the name of the file whose entry for this outline is in force, if there are several
// files.
pub fn Dictionary.file_name(self, outline: [Chord]) -> Text? {
  if @files.value.size == 1 { return none }
  @files.value.first_where(file => file.get(outline) is not none)?.name
}

pub data HiddenEntry { file_name: Text, definition: Text }

// Returns the entries for this outline that an earlier file hides, in the order of their files.
pub fn Dictionary.hidden_entries(self, outline: [Chord]) -> List<HiddenEntry> {
  in_force = @files.value.find_where(file => file.get(outline) is not none) else return []
  @files.value[in_force + 1..].filter_map(file => {
    HiddenEntry { file_name: file.name, definition: (try file.get(outline)).definition }
  })
}

// Returns a dictionary with this entry added, or in place of the one for the same outline.
pub fn Dictionary.with_entry(take self, outline: [Chord], definition: Str) -> Dictionary {
  claim result.get(outline) is some(entry)
    and entry.definition == definition
    and entry.actions == markup.parse(definition)
  claim every other: Outline {
    other == outline or result.get(other) == (old self).get(other)
  }

  @added.put(outline, Entry(definition))
  self
}

// Returns a suggested entry in the first file's format.
pub fn Dictionary.entry_text(self, outline: [Chord], definition: Str) -> Text {
  if @files.value[0].is_rtf { return rtf_writing.entry_text(outline, definition) }
  "\"{chords.outline_text(outline)}\": {json.quote(definition)}"
}

// Returns a whole file in the first file's format, with a line for each of these entry texts.
pub fn Dictionary.file_text(self, entries: [Text]) -> Text {
  (first_line, separator) = if @files.value[0].is_rtf {
    (rtf_writing.header, "\n")
  } else {
    (`{`, ",\n")
  }

  if entries.is_empty() { return "{first_line}\n}\n" }
  "{first_line}\n{entries.join(separator)}\n}\n"
}

// Returns the dictionary once an entry's text is pasted into the first file. RTF/CRE can't say all
// that Plover's markup can, so there the entry is the one that's read back.
pub fn Dictionary.with_pasted(take self, outline: [Chord], definition: Str) -> Dictionary {
  if not @files.value[0].is_rtf { return @with_entry(outline, definition) }
  @with_entry(outline, rtf_writing.as_pasted(outline, definition))
}

// No outline that ends with this chord is longer than the result. It's 0 if no outline has it.
pub fn Dictionary.depth(self, chord: Chord) -> Size {
  claim every outline: Outline {
    not (@has(outline) and outline.last() == chord) or outline.size <= result
  }

  max(@added.depths.get(chord) else 0, @original.depths.get(chord) else 0)
}

// The asterisk erases unless the dictionary gives it another meaning, and so does any "=undo".
pub spec fn Dictionary.erases(self, chord: Chord) -> Bool {
  if @has([chord]) { @get([chord])?.definition == "=undo" } else { chord == chords.asterisk }
}

pub fn Dictionary.is_eraser(self, chord: Chord) -> Bool {
  claim result == @erases(chord)

  entry = @get([chord]) else return chord == chords.asterisk
  entry.definition == markup.undo
}

// Returns each word that one of the user's entries writes, leaving out those that are hidden.
pub fn Dictionary.vocabulary(self) -> Set<Text> {
  var vocabulary = Set<Text>()
  for _, entry in @original.entries {
    for action in entry.actions {
      :write(piece) = action else continue
      for word in words.split(piece.text) { vocabulary.add(word.text) }
    }
  }

  vocabulary
}
