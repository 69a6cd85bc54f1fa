import server/scenarios { run_command }
import ./main { arguments, refusal, run_session, with_files }
import ./samples

test "a stroke log that has earlier sessions is refused" with scenarios {
  pressed = "{"HE SAT TP-PL ".repeat(667)}SHE HREFT THR TP-PL\n"
  usual =
    `{"HE": "he", "SHE": "she", "SAT": "sat", "HREFT": "left", "TP-PL": "{.}", "THR": "there"}`
  message = "the word count is 2005 for the translation of chords, but 4 for text: "
    + "check that they're the same session"
  expect run_session(pressed, [("main.json", usual)], "She left there.\n", each("", "--entries"))
    == refusal(1, message)
}

test "a text that's far longer than its chords is refused" with scenarios {
  stack: [(Str, [u8])] = [("main.json", samples.court_entries)]
  text = "{"He sat. ".repeat(667)}She sat.\n"
  message = "the word count is 3 for the translation of chords, but 2004 for text: "
    + "check that they're the same session"
  expect run_session("SHE SAT TP-PL", stack, text, each("", "--entries")) == refusal(1, message)
}

// Ways to write one word, as errors are counted, with more or fewer chords and marks than that.
table OneWord | pressed: Str | text: Str {
  plain       | "KAT "       | "cat "
  mark        | "KW-BG "     | ","
  two_chords  | "KAT HROG "  | "catalog "
  erased      | "TO * KAT "  | "cat "
  raw_steno   | "KA*R "      | "KA*R "
}

test "a session is refused if one side has over twice the words, and over 2,000 more"
    with scenarios {
  word = each(OneWord.all)
  (drafted, wanted) = each((2001, 0), (3, 2004), (4003, 2001), (2001, 4003))
  with_files(word.pressed.repeat(drafted), word.text.repeat(wanted), () => {
    result = run_command(arguments)
    expect result.exit_code == 1 and result.stdout == ""
    expect result.stderr.contains(" {drafted} for the translation of chords, but {wanted} for ")
  })
}

test "a session that's just within either limit gets its report" with scenarios {
  set_time_limit(120s)
  (drafted, wanted) = each((2000, 0), (0, 2000), (3, 2003), (2001, 4002))
  with_files("KAT ".repeat(drafted), "cat ".repeat(wanted), () => {
    expect run_command(arguments).exit_code == 0
  })
}
