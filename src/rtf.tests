import server/scenarios { CommandResult }
import ./chords
import ./draft { Draft, Setup }
import ./main { refusal, run_session }
import ./samples
import ./words

fn entry_with(body: Str) -> Entry {
  [entry] = entries(samples.rtf_file(["\{\\*\\cxs T}{body}"])) else panic("there's one entry")
  entry
}

test "each form of RTF/CRE is read as Plover's markup" {
  (body, definition) = each(
    ("", ""),
    (" of the ", "of the"),
    (`\cxds ing`, `{^ing}`),
    (`re\cxds`, `{re^}`),
    (` {\cxds ing} `, `{^ing}`),
    (`re\cxds  `, `{re^}`),
    (`\cxds`, `{^}`),
    (`\cxds -\cxds`, `{^-^}`),
    (`\cxds  \cxds`, `{^ ^}`),
    (`stop\cxds ing`, `stop{^ing}`),
    (`\cxds\cxfc`, `{^}{-|}`),
    (`Mr.\cxfc`, `Mr.{-|}`),
    (`\cxfl{\cxfing a}{\cxfing b}`, `{>}{&a}{&b}`),
    (`Q{\cxp. }`, `Q{.}`),
    (`{\cxp%}{\cxp ) }`, `{^%}{^)}`),
    (`{\cxp-}{\cxp/}{\cxp\_}`, `{^-^}{^/^}{^-^}`),
    (`{\cxp\emdash}`, `{^--}`),
    (`\cxdstroke`, "=undo"),
    (`{\cxconf [{\cxc there}|{\cxc their\cxnosuch}]} is`, "there is"),
    (`{\cxconf [{\cxc\cxds er}|{\cxc her}]}`, `{^er}`),
    (`a\par b\line c\tab d\~e`, `a{#Return}b{#Return}c{#Tab}d e`),
    (`a\_b\\c\{d\}`, `a-b\c\{d\}`),
    (`a\emdash b\endash`, "a--b--"),
    (`caf\'e9 Zo\u235?`, "café Zoë"),
    (`{\b h\i0 e}\-{\*\cxsvatdictentrydate\yr2026{\*\cxs S}x}`, "he"),
    ("=", "="),
    ("=undo", `{}=undo`),
  )
  expect entry_with(body) == Entry { outline: "T", definition, has_unknown_command: false }
}

test "a mark that has a command gets it in \\cxp, or when it's all of its entry" {
  mark = each(".", ",", ":", ";", "?", "!")
  expect entry_with(each("\{\\cxp{mark} }", "\{\\cxp {mark}}", "{mark}", "{mark} ")).definition
    == "\{{mark}}"
  expect entry_with("a{mark}").definition == "a{mark}"
  expect entry_with("\\cxds {mark}").definition == "\{^{mark}}"
}

test "an unknown \\cx word is noted, and writes nothing" {
  body = each(`sa\cxnosuch t`, `{\cxnosuch sat}`, `sat\cxdstroke`, `\cxp sat`)
  expect entry_with(body) == Entry { outline: "T", definition: "sat", has_unknown_command: true }
}

test "an entry runs to the next, or to the last brace, whatever the lines and groups" {
  found = entries("\{\\rtf1 x\\cxno\{\\*\\cxs S}a\{\{\\*\\cxs T/\r\nK }b}\r\nc}d")
  expect found.map(entry => (entry.outline, entry.definition, entry.has_unknown_command))
    == [("S", "a", false), ("T/K", "bc", false)]
  expect entries(`{\rtf1}`).is_empty()
}

// Translates the entry after one definition, and before another.
fn written_between(before: Str, body: Str, after: Str) -> Text {
  written = chords.parse_file("S T K")
  personal = samples.one_file(`{}`)
    .with_entry(written[..1], before)
    .with_entry(written[1..2], entry_with(body).definition)
    .with_entry(written[2..], after)
  words.join(Draft(written, personal, Setup {}).words)
}

test "a separator divides words between joins, and passes a capital on" {
  separator = each(`\par `, `\line `, `\tab `, `\~`)
  expect written_between(`{re^}`, separator, `{^ing}`) == "re ing"
  expect written_between(`{re^}`, "{separator}ox{separator}", `{^ing}`) == "re ox ing"
  expect written_between(`{.}`, "{separator}ox", "") == ". Ox"
}

test "text is never taken for markup, with any joins" {
  pieces = ["", "=", "^", "&", "#", "~|", "-|", ">", "%", `\`, `{`, `}`]
  (before, after) = (each("", `\cxds `), each("", `\cxds`, `\cxfl`))
  for first in pieces[1..] {
    for second in pieces {
      text = "{first}{second}"
      escaped = text.replace(`\`, `\\`).replace(`{`, `\{`).replace(`}`, `\}`)
      (left, right) = (if before == "" { " " } else { "" }, if after == `\cxds` { "" } else { " " })
      expect written_between("1", "{before}{escaped}{after}", "2%") == "1{left}{text}{right}2%"
    }
  }
}

table Fragment | text: Str {
  open         | `{`
  close        | `}`
  outline      | `{\*\cxs `
  ignored      | `{\*`
  mark         | `{\cxp`
  letter       | `{\cxfing `
  conflict     | `{\cxconf [`
  choice       | `{\cxc `
  join         | `\cxds `
  hard_space   | `\~`
  space        | " "
  stop         | "."
  word         | "S"
  backslash    | `\\`
}

test "any arrangement of balanced groups can be read" (fragments: List<Fragment>) {
  var source = `{\rtf1{\*\cxs T}`, depth = 1
  for fragment in fragments {
    if fragment is :close and depth == 1 { continue }
    source.add(fragment.text)
    depth += fragment.text.count(`{`) - fragment.text.count(`}`)
  }

  found = entries(source + "}".repeat(depth))
  expect 1 <= found.size <= 1 + fragments.count(fragment => fragment is :outline)
}

test "a dictionary in RTF/CRE is read, whatever its name" with scenarios {
  pressed =
    `STKPWHR HE STOPD THR KW-BG SOE KWRAOE KW-BG APBD STOP PW-FP RE PAEUPBT -D KPA KA TPAEU `
      + `A* PW* KW-BG PHR HRAOE H-F`
  usual = samples.rtf_file([
    `{\*\cxs STKPWHR}\par\s1 Q{\cxp. }`,
    `{\*\cxs HE}she`,
    `{\*\cxs HE}he{\*\cxsvatdictentrydate\yr2026\mo3\dy9}`,
    `{\*\cxs STOP}stop`,
    `{\*\cxs -D}\cxds ed`,
    `{\*\cxs RE}re\cxds`,
    `{\*\cxs PAEUPBT}pa`,
    `int`,
    `{\*\cxs KA/TPAEU}caf\'e9`,
    `{\*\cxs SOE/KWRAOE}Zo\u235?`,
    `{\*\cxs KPA}\cxfc`,
    `{\*\cxs A*}{\cxfing a}`,
    `{\*\cxs PW*}{\cxfing b}`,
    `{\*\cxs KW-BG},`,
    `{\*\cxs H-F}{\cxp? }`,
    `{\*\cxs PW-FP}\cxdstroke`,
    `{\*\cxs THR}{\cxconf [{\cxc there}|{\cxc their}]}`,
    `{\*\cxs PHR/HRAOE}Mr.\~Lee`,
    `{\*\cxs APBD}and`,
  ])
  text = `Q. He stopped there, Zoë, and repainted Café ab, Mr. Lee?`
  stdout = """
    No.  Chords          Translation  Final text  Correction
    1    STKPWHR         Q.           Q.
    2    HE              He           He
    3    STOPD           stopped      stopped
    4    THR             there        there
    5    KW-BG           ,            ,
    6    SOE KWRAOE      Zoë          Zoë
    8    KW-BG           ,            ,
    9    APBD            and          and
    10   [STOP] [PW-FP]                           erased
    12   RE PAEUPBT -D   repainted    repainted
    15   KPA KA TPAEU    Café         Café
    18   A* PW*          ab           ab
    20   KW-BG           ,            ,
    21   PHR HRAOE       Mr. Lee      Mr. Lee
    23   H-F             ?            ?

    23 chords (2 erased or erasing), 17 final words
    0 errors in 0 corrections

    No entries to suggest.

    """
  expect run_session(pressed, [("main.dic", usual)], text) == CommandResult { stdout }
}

test "in RTF/CRE, only an unknown \\cx word that's used and a bad outline get warnings"
    with scenarios {
  usual = samples.rtf_file([
    `{\*\cxs HE}{\b he}`,
    `{\*\cxs SAT}sat\cxnosuch`,
    `{\*\cxs TP-PL}{\cxp. }`,
    `{\*\cxs KAT}cat\cxnosuch`,
    `{\*\cxs dog}dog`,
  ])
  stdout = """
    No.  Chords  Translation  Final text  Correction
    1    HE      He           He
    2    SAT     sat          sat
    3    TP-PL   .            .

    3 chords (0 erased or erasing), 3 final words
    0 errors in 0 corrections

    No entries to suggest.

    """
  stderr = """
    stenodiff: warning: skipped entries that aren't steno: 1, such as dog
    stenodiff: warning: ignored a command in the entry for SAT

    """
  expect run_session("HE SAT TP-PL", [("main.rtf", usual)], "He sat.")
    == CommandResult { stdout, stderr }
}

test "RTF/CRE needn't be UTF-8, though JSON must be" with scenarios {
  accented = concat([each("", "\u{feff}"), `{\rtf1{\*\cxs KAF}caf`, [u8(0xe9)], `}`])
  expect run_session("KAF", [("main", accented)], "café").stdout.contains("\n0 errors")
  expect run_session("KAF", [("main", concat([`{"KAF": "caf`, [u8(0xe9)], `"}`]))], "café")
    == refusal(1, "main: isn't UTF-8 text")
}

test "damaged RTF/CRE is refused, with its file and line" with scenarios {
  (sat, problem) = each(
    ("sat\r\n", "line 3: unbalanced braces: a \{ is never closed"),
    ("sat\r\n}\r\n}", "line 5: unbalanced braces: there's one } too many"),
    ("s\\'at\r\n}", "line 3: malformed escape"),
  )
  usual = samples.rtf_file([`{\*\cxs HE}he`, `{\*\cxs SAT}`]).trim_suffix("\r\n}\r\n") + sat
  expect run_session("HE SAT", [("job.json", `{"HE": "he"}`), ("main.rtf", usual)], "He sat")
    == refusal(1, "main.rtf: {problem}")
}
