// Why a definition has its words' letters. None of this is compiled.
part of markup

proof fn replacing_keeps_letters(text: [u8], part: [u8], by: [u8]) {
  require words.bare(part) == words.bare(by)
  decreases text.size
  claim words.bare(text.replace(part, by)) == words.bare(text)

  if part.size > 0 and text.find_bytes(part) is some(at) {
    replacing_keeps_letters(text[at + part.size..], part, by)
  }
}

proof fn spelled_in_parts(a: [u8], b: [u8], c: [u8], first: [Word], second: [Word], third: [Word]) {
  require spells(a, first), spells(b, second), spells(c, third)
  claim spells(a + b + c, first + second + third)
}
