// Divides an RTF file into braces, control words and text, and checks its braces and escapes.

pub type Token =
  | open
  | close
  | word(Str)   // A control word without its number, or a control symbol such as "*".
  | text(Str)   // Plain ASCII.
  | char(Char)  // One that's escaped, or isn't ASCII.

pub table Problem  | message: LogLine {
  unclosed_brace   | "unbalanced braces: a \{ is never closed"
  extra_brace      | "unbalanced braces: there's one } too many"
  malformed_escape | "malformed escape"
}

pub data Invalid { line_number: Int, problem: Problem }

const line_breaks = ascii_set("\r\n")
const letters = ascii_set_where(c => c.is_letter())
const digits = ascii_set("0123456789")
const plain = ascii_set_where(c => c is not '{' | '}' | '\\' | '\r' | '\n')

// Bytes 128 to 159. The others are as in Unicode, and so are the five that have no character.
const windows_1252: List<Char> =
  "€\u{81}‚ƒ„…†‡ˆ‰Š‹Œ\u{8d}Ž\u{8f}\u{90}‘’“”•–—˜™š›œ\u{9d}žŸ".char_list()

fn from_windows_1252(byte: u8) -> Char {
  if 128 <= byte < 160 { windows_1252[byte - 128] } else { Char(byte) }
}

fn invalid(source: [u8], offset: Size, problem: Problem) -> Invalid {
  breaks = source[..offset].replace("\r\n", "\n").count(byte => line_breaks.has(byte))
  Invalid { line_number: breaks + 1, problem }
}

type Lexer { source: [u8], at: Size = 0 }

fn Lexer.eat(edit self, expected: Str) -> Bool {
  @at = @source.skip(@at, line_breaks)
  if not @source[@at..].starts_with(expected) { return false }
  @at += expected.size
  true
}

fn Lexer.eat_while(edit self, set: AsciiSet) -> Str {
  start = @at
  @at = @source.skip(start, set)
  @source[start..@at].utf8() else panic("the set has only ASCII")
}

fn Lexer.next_byte(edit self) -> u8? {
  @at = @source.skip(@at, line_breaks)
  byte = try @source.get(@at)
  @at += 1
  byte
}

// Reads the rest of an escape such as \'e9.
fn Lexer.hex_char(edit self) -> Char? {
  high = try @next_byte()?.to_digit(16)
  low = try @next_byte()?.to_digit(16)
  from_windows_1252(u8(high * 16 + low))
}

// Reads the number after a control word, if it has one, and the space that may end the word.
fn Lexer.parameter(edit self) -> Int? {
  is_negative = @source.get(@at) == '-' and @source.get(@at + 1)?.is_digit() == true
  if is_negative { @at += 1 }
  number = @eat_while(digits).to_int()
  _ = @eat(" ")
  number.map(size => if is_negative { -size } else { size })
}

// Skips the character that's there for readers who don't know Unicode, if there is one.
fn Lexer.skip_stand_in(edit self) -> Bool {
  if @eat(`\'`) { return @hex_char() is not none }
  if [`\\`, `\{`, `\}`, `\~`, `\_`].any(escape => @eat(escape)) { return true }
  if @source.get(@at) is some(byte) and byte is not '{' | '}' | '\\' { @at += 1 }
  true
}

// Reads the rest of an escape such as \u233?. RTF's numbers are signed, and have 16 bits.
fn Lexer.code_unit(edit self) -> u32? {
  number = try @parameter()
  if number < -0x8000 or not @skip_stand_in() { return none }
  u32.of(if number < 0 { number + 0x10000 } else { number })
}

// A character that doesn't fit in 16 bits takes two escapes, as in UTF-16.
fn Lexer.unicode_char(edit self) -> Char? {
  first = try @code_unit()
  if first is not 0xd800..=0xdbff { return Char.of(first) }
  if not @eat(`\u`) { return none }
  second = try @code_unit()
  if second is not 0xdc00..=0xdfff { return none }
  Char.of(0x10000 + (first - 0xd800) * 0x400 + (second - 0xdc00))
}

// Reads what follows a backslash. Returns none if it's malformed.
fn Lexer.escape(edit self) -> Token? {
  name = @eat_while(letters)
  if name == "u" { return :char(try @unicode_char()) }
  if not name.is_empty() {
    _ = @parameter()
    return :word(name)
  }

  symbol = try @source.get(@at)
  @at += 1
  match symbol {
    '\'' => :char(try @hex_char())
    '\\' | '{' | '}' => :char(Char(symbol))
    '\r' | '\n' => :word("par")
    else => :word(try @source[@at - 1..@at].utf8())
  }
}

fn Lexer.next_token(edit self) -> Token? {
  byte = try @next_byte()
  start = @at - 1
  match byte {
    '{' => :open
    '}' => :close
    '\\' => @escape() else fail invalid(@source, start, :malformed_escape)
    128..=255 => :char(from_windows_1252(byte))
    else => {
      @at = start
      :text(@eat_while(plain))
    }
  }
}

// Fails if there's a brace after the one at `end`, which closed the file's own group.
fn check_rest(source: [u8], end: Size) {
  rest = source[end + 1..]
  if not rest.has('{') and not rest.has('}') { return }
  spaces = rest.size - rest.trim_start().size
  fail invalid(source, if rest[spaces] == '}' { end + 1 + spaces } else { end }, :extra_brace)
}

// Passes on the tokens from the first brace, which starts the source, to the one that closes it.
// They come in runs that each end with a closing brace, so that they aren't all kept at once.
pub fn each_run(source: [u8], handle: fn([Token])) {
  require source.starts_with(`{`)

  var lexer = Lexer { source }, tokens = List<Token>()
  var open_at = List<Size>(), last_closed: Size = 0
  while lexer.next_token() is some(token) {
    tokens.push(token)
    if token is :open { open_at.push(lexer.at - 1) }
    if token is :close {
      last_closed = open_at.pop() else panic("the file's own group is open")
      handle(tokens)
      tokens.clear()
      if open_at.is_empty() { return check_rest(source, lexer.at - 1) }
    }
  }

  // A group that's left open takes the brace that was meant to end the file.
  whole = source.trim_end()
  fail invalid(source, if whole.ends_with("}") { last_closed } else { whole.size }, :unclosed_brace)
}
