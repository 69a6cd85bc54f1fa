// Reads a dictionary in RTF/CRE, and gives each of its entries in Plover's markup.
import ./markup { Joins }
import ./rtf_tokens { Token }

pub data Entry { outline: Text, definition: Text, has_unknown_command: Bool }

pub fn is_rtf(source: [u8]) -> Bool { source.starts_with(`{\rtf`) }

// What an entry is made of.
type Part =
  | text(Text)
  | mark(Text)    // From \cxp.
  | letter(Text)  // From \cxfing.
  | join
  | space  // From \~, unless it's within a text.
  | command(Text)
  | undo

// Spaces only matter beside a text, or between two joins.
fn is_blank(parts: [Part], at: Size) -> Bool {
  is_joined = at > 0 and parts[at - 1..] is [:join, _, :join, ..]
  match parts[at] {
    :text(text) => text.trim_chars(" ").is_empty() and not is_joined
    :mark(text) | :letter(text) => text.trim_chars(" ").is_empty()
    else => false
  }
}

fn without_blanks(parts: [Part]) -> List<Part> {
  var kept = List<Part>()
  for at, part in parts {
    if not is_blank(parts, at) { kept.push(part) }
  }

  kept
}

fn mark_markup(mark: Str) -> Text {
  if markup.has_own_command(mark) { return "\{{mark}}" }
  markup.joined(mark, Joins { before: true, after: mark is "-" | "/" })
}

// A join belongs to the text after it, or else to the text before it.
fn part_markup(parts: [Part], at: Size) -> Text {
  (before, after) = (parts[..at], parts[at + 1..])
  match parts[at] {
    :text(text) => {
      joins_after = after is [:join, ..] and after is not [_, :text(_), ..]
      markup.joined(text, Joins { before: before is [.., :join], after: joins_after })
    }
    :join => if before is [.., :text(_)] or after is [:text(_), ..] { "" } else { `{^}` }
    :mark(mark) => mark_markup(mark.trim_chars(" "))
    :letter(letter) => markup.glued(letter)
    :space => `{^~| ^}`
    :command(command) => command
    :undo => ""
  }
}

fn definition_of(parts: [Part]) -> Text {
  if parts is [:undo] { return markup.undo }
  if parts is [:text(text)] and markup.has_own_command(text.trim_chars(" ")) {
    return mark_markup(text.trim_chars(" "))
  }

  var definition = ""
  for at in 0..parts.size { markup.append(edit definition, part_markup(parts, at)) }
  if definition == "=" { definition } else { markup.as_text(definition) }
}

// What a group's contents are for. Those of a conflict are ignored, but for its first choice.
type Group = text | mark | letter | outline | conflict | ignored

type Reader {
  entries: List<Entry> = [],
  groups: List<Group> = [:text],  // Those that are open, inside one that stands for the file.
  outline: Text? = none,          // There's none in the header.
  parts: List<Part> = [],
  has_unknown_command: Bool = false,
}

fn Reader.group(self) -> Group { @groups[@groups.size - 1] }

fn Reader.end_entry(edit self) {
  parts = without_blanks(@parts)
  @parts.clear()
  has_unknown_command =
    replace(edit @has_unknown_command, false) or (parts.size > 1 and parts.has(:undo))
  outline = @outline.take() else return
  @entries.push(Entry {
    outline: outline.trim(),
    definition: definition_of(parts),
    has_unknown_command,
  })
}

// `contents` starts with the first token in the group.
fn Reader.open(edit self, contents: [Token]) {
  group: Group = match (@group(), contents) {
    (:ignored, _) => :ignored
    (_, [:word("*"), :word("cxs"), ..]) => {
      @end_entry()
      @outline = ""
      :outline
    }
    (_, [:word("*"), ..]) => :ignored
    (:conflict, [:word("cxc"), ..]) => {
      @groups[@groups.size - 1] = :ignored
      :text
    }
    (:text, [:word("cxconf"), ..]) => :conflict
    (:text, [:word("cxp"), ..]) => {
      @parts.push(:mark(""))
      :mark
    }
    (:text, [:word("cxfing"), ..]) => {
      @parts.push(:letter(""))
      :letter
    }
    (outer, _) => outer
  }

  @groups.push(group)
}

fn Reader.add_text(edit self, text: Str) {
  match (@group(), @parts[..]) {
    (:conflict | :ignored, _) => return
    (:outline, _) => {
      edit outline = @outline else panic("the group started an entry")
      return outline.add(text)
    }
    (:text, [.., :text(_)]) | (:mark, [.., :mark(_)]) | (:letter, [.., :letter(_)]) => {}
    (:text, [.., :text(before), :space]) if not before.is_blank() and not text.is_blank() => {
      _ = @parts.pop()
      return @add_text(" {text}")
    }
    (:text, _) => @parts.push(:text(""))
    (:mark, _) => @parts.push(:mark(""))
    (:letter, _) => @parts.push(:letter(""))
  }

  if edit @parts[@parts.size - 1] is :text(last) | :mark(last) | :letter(last) { last.add(text) }
}

fn Reader.add_word(edit self, name: Str) {
  if @group() is :outline | :conflict | :ignored { return }
  match name {
    "cxds" => @parts.push(:join)
    "cxfc" => @parts.push(:command(`{-|}`))
    "cxfl" => @parts.push(:command(`{>}`))
    "cxdstroke" => @parts.push(:undo)
    "par" | "line" => @parts.push(:command(`{#Return}`))
    "tab" => @parts.push(:command(`{#Tab}`))
    "~" => @parts.push(:space)
    "_" => @add_text("-")
    "emdash" | "endash" => @add_text("--")
    "cxc" => {}
    "cxp" if @group() is :mark => {}
    "cxfing" if @group() is :letter => {}
    else => if name.starts_with("cx") { @has_unknown_command = true }
  }
}

fn Reader.add_tokens(edit self, tokens: [Token]) {
  for at, token in tokens {
    match token {
      :open => @open(tokens[at + 1..])
      :close => _ = @groups.pop()
      :word(name) => @add_word(name)
      :text(text) => @add_text(text)
      :char(c) => @add_text("{c}")
    }
  }
}

// Returns the entries in the file's order.
pub fn entries(source: [u8]) -> List<Entry> {
  require is_rtf(source)

  var reader = Reader {}
  rtf_tokens.each_run(source, tokens => reader.add_tokens(tokens))
  reader.end_entry()
  take reader.entries
}
