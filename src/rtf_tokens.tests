// Shows braces as parentheses, and each control word in angle brackets.
fn split(source: [u8]) -> List<Text> {
  var texts = List<Text>()
  each_run(source, tokens => texts.append(tokens.map(token => match token {
    :open => "("
    :close => ")"
    :word(name) => "<{name}>"
    :text(text) => "{text}"
    :char(c) => "{c}"
  })))

  texts
}

// Shows the tokens between the file's own braces.
fn shown(body: [u8]) -> Text {
  texts = split(concat([`{`, body, `}`]))
  texts[1..texts.size - 1].join("")
}

test "a control word takes its number, and one space" {
  expect shown(`\s1 Q{\cxp. }\li-720  a\cxds-b{\*\cxs -T}`)
    == "<s>Q(<cxp>. )<li> a<cxds>-b(<*><cxs>-T)"
}

test "a line break ends a control word, and otherwise means nothing" {
  expect shown("pa\r\nint\\cxds\r\ning\\cxds\n ed\\u233\r\n?\\'e\n9") == "paint<cxds>ing<cxds>edéé"
  expect shown("a\\\r\nb") == "a<par>b"
}

test "escapes and high bytes are characters" {
  expect shown(`\\\{\}\'e9\'C9\'80\'97\'9f\'7b`) == `\{}éÉ€—Ÿ{`
  expect shown([0xe9, 0x93, 0x8a, 0x81, 0xff]) == "é“Š\u{81}ÿ"
}

test "a Unicode escape loses its stand-in, whatever that is" {
  expect shown("\\u233{each("?", "e", " ?", `\'e9`, `\{`, "  ")}e") == "ée"
  expect shown(`{\u233}\u233\cxds\u233\u235?`) == "(é)é<cxds>éë"
  expect shown(`\u-1279?\u64257?\u-10179?\u-8704?\u128512?`) == "ﬁﬁ😀😀"
}

test "a malformed escape is refused, with its line" {
  escape = each(
    `\'`,
    `\'e`,
    `\'zz`,
    `\u?`,
    `\u-?`,
    `\u233\'z`,
    `\u-40000?`,
    `\u1114112?`,
    `\u-10179?`,
    `\u-10179?\u233?`,
    `\u-8704?`,
    `\u99999999999999999999?`,
    `\é`,
  )
  line_break = each("\n", "\r\n", "\r")
  expect shown("a{line_break}b{line_break}{escape}{line_break}") fails Invalid {
    line_number: 3,
    problem: :malformed_escape,
  }
}

fn refusal(source: Str) -> Invalid? {
  _ = split(source) catch e { return e }
  none
}

test "unbalanced braces are refused, with the likeliest line" {
  (lines, line_number, problem) = each(
    (`{|{a}|{b}c||`, 3, Problem.unclosed_brace),
    (`{|{a}{b|{c}|}|`, 2, Problem.unclosed_brace),
    (`{|{a}|\}`, 2, Problem.unclosed_brace),
    (`{|{a}}|{b}|}`, 2, Problem.extra_brace),
    (`{|{a}|}|}`, 4, Problem.extra_brace),
    (`{|{a}|}|{b}c`, 3, Problem.extra_brace),
  )
  expect refusal(lines.replace("|", "\r\n")) == Invalid { line_number, problem }
}

expect split("\{}\r\n\u{0}") == ["(", ")"]

test "any bytes are either refused, or have balanced braces" (body: List<u8>) {
  source = concat([`{`, body, `}`])
  var depth = 0
  each_run(source, tokens => {
    depth += tokens.count(token => token is :open) - tokens.count(token => token is :close)
  }) catch _ {
    return
  }

  expect depth == 0
}
