// Why a definition has its words' letters. None of this is compiled.
part of markup

proof fn replacing_keeps_letters(text: [u8], part: [u8], by: [u8]) {
  require words.bare(part) == words.bare(by)
  decreases text.size
  claim words.bare(text.replace(part, by)) == words.bare(text)

  if part.size > 0 and text.find_bytes(part) is some(at) {
    replacing_keeps_letters(text[at + part.size..], part, by)
  }
}

proof fn spelled_in_parts(a: [u8], b: [u8], c: [u8], first: [Word], second: [Word], third: [Word]) {
  require spells(a, first), spells(b, second), spells(c, third)
  claim spells(a + b + c, first + second + third)
}

proof fn joins_are_markup(mark: Word, before: [u8], passes_case: [u8], text: [u8], after: [u8]) {
  require before == [] or before == ['^'], after == [] or after == ['^']
  require passes_case == [] or passes_case == ['~', '|'], words.bare(text) == words.bare(mark.text)
  claim spells_with_joins(['{'] + before + passes_case + text + after + ['}'], mark)

  prove words.bare(passes_case) == passes_case
  prove words.bare(['{'] + before + passes_case + text + after + ['}'])
    == before + passes_case + words.bare(text) + after
}
