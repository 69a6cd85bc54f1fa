// Plover's markup for what an entry writes, such as "{^ing}" or "{.}".
part proofs/markup

import unicode
import ./words { Word }

pub type Case = capitalized | lower | upper

pub data Piece {
  text: Text,
  joins_before: Bool = false,
  joins_after: Bool = false,
  is_glue: Bool = false,      // It joins other glue, as fingerspelled letters and digits do.
  is_suffix: Bool = false,    // It may change the spelling of the word before it.
  passes_case: Bool = false,  // A capital that's due goes to the next piece, as after a quote.
  is_steno: Bool = false,     // It's the keys of a chord that has no entry.
}

pub type Action =
  | write(Piece)
  | next_case(Case)
  | last_case(Case)
  | reset        // Forgets any capital or join that's due.
  | unsupported  // A command for the steno software, which writes nothing here.

pub const undo = "=undo"
pub const capitalize_next = `{-|}`

pub fn plain(text: Str) -> Action {
  :write(Piece { text, is_glue: text.bytes.all(byte => byte.is_digit()) })
}

// Reads what's between a pair of braces, when that's text with or without joins.
fn parse_affix(command: Str) -> Piece {
  inner = command.trim_prefix("^").trim_suffix("^")
  text = inner.trim_prefix("~|")
  joins_before = command.starts_with("^")
  joins_after = command.ends_with("^")
  Piece {
    text,
    joins_before,
    joins_after,
    is_suffix: joins_before
      and not joins_after
      and text.bytes.all(byte => byte.is_letter() or byte == '\''),
    passes_case: inner.starts_with("~|"),
  }
}

// A suffix with more after it, as in "^ing the", is a piece of its own so that it's spelled as one.
fn affix_pieces(command: Str) -> List<Piece> {
  (first, some(rest)) = command.cut(' ') else return [parse_affix(command)]
  suffix = parse_affix(first)
  if not suffix.is_suffix or suffix.passes_case { return [parse_affix(command)] }
  [suffix, parse_affix("^ {rest}")]
}

fn is_software_command(command: Str) -> Bool {
  ["#", "*", ":", "=", "plover:", "mode:"].any(start => command.lower_ascii().starts_with(start))
}

// Reads what's between a pair of braces.
fn parse_command(command: Str) -> List<Action> {
  mark = Piece { text: command, joins_before: true }
  match command {
    "" => [:reset]
    "," | ":" | ";" => [:write(mark)]
    "." | "?" | "!" => [:write(mark), :next_case(:capitalized)]
    "-|" => [:next_case(:capitalized)]
    ">" => [:next_case(:lower)]
    "<" => [:next_case(:upper)]
    "*-|" => [:last_case(:capitalized)]
    "*>" => [:last_case(:lower)]
    "*<" => [:last_case(:upper)]
    _ if command.lower_ascii() == "#return" => [:write(parse_affix("^~|\n^"))]
    _ if command.lower_ascii() == "#tab" => [:write(parse_affix("^~|\t^"))]
    _ if is_software_command(command) => [:unsupported]
    _ if command.starts_with("&") => [:write(Piece { text: command[1..], is_glue: true })]
    else => affix_pieces(command).map(piece => Action.write(piece))
  }
}

// Returns the position of the first `brace` that has no backslash before it.
fn find_brace(text: Str, brace: u8) -> Size? {
  for at, byte in text.bytes {
    if byte == brace and (at == 0 or text[at - 1] != '\\') { return at }
  }

  none
}

// A definition's first command, with its braces, and the texts on its two sides.
data Cut { before: Str, command: Str, after: Str }

fn cut_at_command(definition: Str) -> Cut? {
  open = try find_brace(definition, '{')
  end = open + (try find_brace(definition[open..], '}')) + 1
  Cut { before: definition[..open], command: definition[open..end], after: definition[end..] }
}

fn unescape(text: Str) -> Text { text.replace(`\{`, `{`).replace(`\}`, `}`) }

// Only spaces are trimmed. A line break or a tab is written, so it divides words even after a join.
fn add_plain(edit actions: List<Action>, text: Str) {
  trimmed = text.trim_chars(" ")
  if not trimmed.is_empty() { actions.push(plain(unescape(trimmed))) }
}

pub fn parse(definition: Str) -> List<Action> {
  if definition.starts_with("=") and definition.size > 1 { return [:unsupported] }

  unified = words.unify(definition)
  var actions = List<Action>(), rest = unified[..]
  while cut_at_command(rest) is some(cut) {
    add_plain(edit actions, cut.before)
    actions.append(parse_command(unescape(cut.command[1..cut.command.size - 1])))
    rest = cut.after
  }

  add_plain(edit actions, rest)
  actions
}

// Divides a definition into its commands, each with its braces, and the texts between them.
pub fn divide(definition: Str) -> List<Str> {
  var parts = List<Str>(), rest = definition
  while cut_at_command(rest) is some(cut) {
    parts.extend([cut.before, cut.command])
    rest = cut.after
  }

  parts.push(rest)
  parts.filter(part => not part.is_empty())
}

fn as_commands(marks: [Word]) -> Text {
  claim words.bare(result) == words.bare(words.spelling(marks))

  var commands = ""
  for at, mark in marks {
    invariant words.bare(commands) == words.bare(words.spelling(marks[..at]))

    commands.add("\{{mark.text}}")
  }

  commands
}

pub fn escape(text: Str) -> Text {
  claim words.bare(result) == words.bare(text)

  proof replacing_keeps_letters(text, `{`, `\{`)
  proof replacing_keeps_letters(text.replace(`{`, `\{`), `}`, `\}`)
  text.replace(`{`, `\{`).replace(`}`, `\}`)
}

// Steno software takes a definition that starts with "=" for a command.
pub fn as_text(definition: Str) -> Text {
  claim words.bare(result) == words.bare(definition) and not result.starts_with("=")

  if definition.starts_with("=") { "\{}{definition}" } else { definition }
}

pub fn has_own_command(mark: Str) -> Bool { mark is "," | ":" | ";" | "." | "?" | "!" }

// Whether the definition has just the letters and marks of these words, with the same capitals.
pub spec fn spells(definition: [u8], phrase: [Word]) -> Bool {
  words.bare(definition) == words.bare(words.spelling(phrase))
}

// Returns a definition that writes these words. If `ends_sentence` is set, a full stop at their end
// also capitalizes the next word.
pub fn definition_for(phrase: [Word], ends_sentence: Bool = false) -> Text {
  claim spells(result, phrase)
  claim not result.starts_with("=")

  is_mark = phrase.map(word => has_own_command(word.text))
  start = is_mark.find(false) else phrase.size
  has_stop =
    ends_sentence and start < phrase.size and phrase[phrase.size - 1].text is "." | "?" | "!"
  end = if has_stop { phrase.size - 1 } else { phrase.size }

  text = escape(words.join(phrase[start..end]))

  // A stop before the words would give the first a capital, and a backslash would escape one after.
  follows_stop = start > 0 and phrase[start - 1].text is "." | "?" | "!"
  would_change = follows_stop and words.with_first_letter(text, c => unicode.title_char(c)) != text
  before = "{as_commands(phrase[..start])}{if would_change { `{}` } else { "" }}"
  after = "{if has_stop and text.ends_with(`\`) { " " } else { "" }}{as_commands(phrase[end..])}"

  definition = "{before}{text}{after}"
  proof spelled_in_parts(before, text, after, phrase[..start], phrase[start..end], phrase[end..])
  as_text(definition)
}

// The neighbors that a mark is written against, with no space.
pub data Joins { before: Bool, after: Bool }

// Whether the definition has just this mark, and markup that joins it or passes a capital on.
pub spec fn spells_with_joins(definition: [u8], mark: Word) -> Bool {
  spelling = words.bare(mark.text)
  is_joined(words.bare(definition), spelling) or is_joined(words.bare(definition), spelling + ['^'])
}

spec fn is_joined(letters: [u8], rest: [u8]) -> Bool {
  letters == rest
    or letters == ['^'] + rest
    or letters == ['~', '|'] + rest
    or letters == ['^', '~', '|'] + rest
}

fn is_quote_or_bracket(c: Char) -> Bool {
  c is '"' | '\''
    or unicode.category(c) is :open_punctuation | :close_punctuation | :initial_punctuation
      | :final_punctuation
}

// Returns none if the mark's usual definition will do.
pub fn definition_with_joins(mark: Word, joins: Joins) -> Text? {
  claim if result is some(definition) { spells_with_joins(definition, mark) }

  if not joins.after and (not joins.before or has_own_command(mark.text)) { return none }

  (before, after) = (if joins.before { "^" } else { "" }, if joins.after { "^" } else { "" })
  passes_case = if mark.text.char_list().all(c => is_quote_or_bracket(c)) { "~|" } else { "" }
  text = escape(mark.text)
  in_braces = "\{{before}{passes_case}{text}{after}}"
  proof joins_are_markup(mark, before, passes_case, text, after)
  if parse(in_braces) is [:write(piece)] and piece.text == mark.text { return in_braces }

  // The braces have made a command of it, as they do of {#^}.
  (left, right) = (if joins.before { `{^}` } else { "" }, if joins.after { `{^}` } else { "" })
  prove words.bare(left) == before.bytes and words.bare(right) == after.bytes
  as_text("{left}{text}{right}")
}

// Adds to a definition, where a backslash at its end mustn't escape a brace.
pub fn append(edit definition: Text, more: Str) {
  claim words.bare(definition) == words.bare(old definition) + words.bare(more)

  if definition.ends_with(`\`) and more.starts_with(`{`) { definition.add(" ") }
  definition.add(more)
}

// Returns markup for any text with these joins. A space is kept only on a side that has a join.
pub fn joined(text: Str, joins: Joins) -> Text {
  var kept = text
  while not joins.before and kept.starts_with(" ") { kept = kept[1..] }
  while not joins.after and kept.ends_with(" ") { kept = kept[..kept.size - 1] }
  if not joins.before and not joins.after { return escape(kept) }

  in_braces =
    "\{{if joins.before { "^" } else { "" }}{escape(kept)}{if joins.after { "^" } else { "" }}}"
  written =
    parse(in_braces).filter_map(action => if action is :write(piece) { piece.text } else { none })
  if written.join("") == words.unify(kept) { return in_braces }

  // The braces have made a command of it, or taken some of it for markup.
  var apart = "{if joins.before { `{^}` } else { "" }}{escape(kept)}"
  if joins.after { append(edit apart, `{^}`) }
  apart
}

// Returns markup for a fingerspelled letter.
pub fn glued(letter: Str) -> Text {
  "\{&{escape(letter)}{if letter.ends_with(`\`) { " " } else { "" }}}"
}
