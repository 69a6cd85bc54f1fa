import ./chords
import ./draft { Draft, Setup }
import ./samples
import ./words

fn entry_with(body: Str) -> Entry {
  [entry] = entries(samples.rtf_file(["\{\\*\\cxs T}{body}"])) else panic("there's one entry")
  entry
}

test "each form has its markup" {
  (body, definition) = each(
    ("", ""),
    (" of the ", "of the"),
    (`\cxds ing`, `{^ing}`),
    (`re\cxds`, `{re^}`),
    (` {\cxds ing} `, `{^ing}`),
    (`re\cxds  `, `{re^}`),
    (`\cxds`, `{^}`),
    (`\cxds -\cxds`, `{^-^}`),
    (`\cxds  \cxds`, `{^ ^}`),
    (`stop\cxds ing`, `stop{^ing}`),
    (`\cxds\cxfc`, `{^}{-|}`),
    (`Mr.\cxfc`, `Mr.{-|}`),
    (`\cxfl{\cxfing a}{\cxfing b}`, `{>}{&a}{&b}`),
    (`Q{\cxp. }`, `Q{.}`),
    (`{\cxp%}{\cxp ) }`, `{^%}{^)}`),
    (`{\cxp-}{\cxp/}{\cxp\_}`, `{^-^}{^/^}{^-^}`),
    (`{\cxp\emdash}`, `{^--}`),
    (`\cxdstroke`, "=undo"),
    (`{\cxconf [{\cxc there}|{\cxc their\cxnosuch}]} is`, "there is"),
    (`{\cxconf [{\cxc\cxds er}|{\cxc her}]}`, `{^er}`),
    (`a\par b\line c\tab d\~e`, `a{#Return}b{#Return}c{#Tab}d e`),
    (`a\_b\\c\{d\}`, `a-b\c\{d\}`),
    (`a\emdash b\endash`, "a--b--"),
    (`caf\'e9 Zo\u235?`, "café Zoë"),
    (`{\b h\i0 e}\-{\*\cxsvatdictentrydate\yr2026{\*\cxs S}x}`, "he"),
    ("=", "="),
    ("=undo", `{}=undo`),
  )
  expect entry_with(body) == Entry { outline: "T", definition, has_unknown_command: false }
}

test "a mark that has a command gets it in \\cxp, or when it's all of its entry" {
  mark = each(".", ",", ":", ";", "?", "!")
  expect entry_with(each("\{\\cxp{mark} }", "\{\\cxp {mark}}", "{mark}", "{mark} ")).definition
    == "\{{mark}}"
  expect entry_with("a{mark}").definition == "a{mark}"
  expect entry_with("\\cxds {mark}").definition == "\{^{mark}}"
}

test "an unknown \\cx word is noted, and writes nothing" {
  body = each(`sa\cxnosuch t`, `{\cxnosuch sat}`, `sat\cxdstroke`, `\cxp sat`)
  expect entry_with(body) == Entry { outline: "T", definition: "sat", has_unknown_command: true }
}

test "an entry runs to the next, or to the last brace, whatever the lines and groups" {
  found = entries("\{\\rtf1 x\\cxno\{\\*\\cxs S}a\{\{\\*\\cxs T/\r\nK }b}\r\nc}d")
  expect found.map(entry => (entry.outline, entry.definition, entry.has_unknown_command))
    == [("S", "a", false), ("T/K", "bc", false)]
  expect entries(`{\rtf1}`).is_empty()
}

// Translates the entry after one definition, and before another.
fn written_between(before: Str, body: Str, after: Str) -> Text {
  written = chords.parse_file("S T K")
  personal = samples.one_file(`{}`)
    .with_entry(written[..1], before)
    .with_entry(written[1..2], entry_with(body).definition)
    .with_entry(written[2..], after)
  words.join(Draft(written, personal, Setup {}).words)
}

test "a separator divides words between joins, and passes a capital on" {
  separator = each(`\par `, `\line `, `\tab `, `\~`)
  expect written_between(`{re^}`, separator, `{^ing}`) == "re ing"
  expect written_between(`{re^}`, "{separator}ox{separator}", `{^ing}`) == "re ox ing"
  expect written_between(`{.}`, "{separator}ox", "") == ". Ox"
}

test "text is never taken for markup, with any joins" {
  pieces = ["", "=", "^", "&", "#", "~|", "-|", ">", "%", `\`, `{`, `}`]
  (before, after) = (each("", `\cxds `), each("", `\cxds`, `\cxfl`))
  for first in pieces[1..] {
    for second in pieces {
      text = "{first}{second}"
      escaped = text.replace(`\`, `\\`).replace(`{`, `\{`).replace(`}`, `\}`)
      (left, right) = (if before == "" { " " } else { "" }, if after == `\cxds` { "" } else { " " })
      expect written_between("1", "{before}{escaped}{after}", "2%") == "1{left}{text}{right}2%"
    }
  }
}

table Fragment | text: Str {
  open         | `{`
  close        | `}`
  outline      | `{\*\cxs `
  ignored      | `{\*`
  mark         | `{\cxp`
  letter       | `{\cxfing `
  conflict     | `{\cxconf [`
  choice       | `{\cxc `
  join         | `\cxds `
  hard_space   | `\~`
  space        | " "
  stop         | "."
  word         | "S"
  backslash    | `\\`
}

test "any arrangement of balanced groups can be read" (fragments: List<Fragment>) {
  var source = `{\rtf1{\*\cxs T}`, depth = 1
  for fragment in fragments {
    if fragment is :close and depth == 1 { continue }
    source.add(fragment.text)
    depth += fragment.text.count(`{`) - fragment.text.count(`}`)
  }

  found = entries(source + "}".repeat(depth))
  expect 1 <= found.size <= 1 + fragments.count(fragment => fragment is :outline)
}
