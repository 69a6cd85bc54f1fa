// These tests run the real main on a simulated machine, to try its command line, refusals and
// warnings. A whole run that's about one module is in that module's tests, and uses these helpers.
import server/scenarios { CommandResult, run_command, start_command, write_file }
import ./samples { as_lines, rtf_header }

// For a test that changes the files, or runs several commands. They're named as in `arguments`, and
// the dictionary is the sample one.
pub fn with_files(pressed: Str, text: Str, scene: fn()) {
  files: [(Str, [u8])] = [("chords", pressed), ("dictionary", samples.entries), ("text", text)]
  scenarios.run(main, autostart: false, files: files, scene)
}

pub const arguments = "chords dictionary text"

// Runs the tool once on a stack of dictionaries, each of which is a name and its contents.
pub fn run_session(
  pressed: Str,
  stack: [(Str, [u8])],
  text: Str,
  option: Str = "",
) -> CommandResult {
  var result = CommandResult {}
  with_files(pressed, text, () => {
    for (name, contents) in stack { write_file(name, contents) }
    result = run_command("{option} chords {stack.map(file => file.0).join(" ")} text")
  })

  result
}

pub fn refusal(exit_code: Int, message: Str) -> CommandResult {
  CommandResult { exit_code, stderr: "stenodiff: {message}\n" }
}

test "bad input is refused, with its file's name" with scenarios {
  with_files("KAT\nKAT cat", "cat", () => {
    expect run_command(arguments) == refusal(1, "chords: line 2: cat isn't a steno chord")
    write_file("chords", "\u{feff}KAT")
    expect run_command("chords dictionary none") == refusal(2, "none: no such file or folder")
    write_file("text", [u8(0xff)])
    expect run_command(arguments) == refusal(1, "text: isn't UTF-8 text")
    write_file("dictionary", `{"KAT": 1}`)
    expect run_command(arguments)
      == refusal(1, "dictionary: isn't a Plover JSON dictionary: \"KAT\" must be a string")
    write_file("dictionary", "\{\n\"KAT\": \"cat\"\n\"SAT\": \"sat\"}")
    expect run_command(arguments).stderr.contains("isn't a Plover JSON dictionary: line 3: ")
    expect run_command("chords").exit_code == 2
    expect run_command("--help").stdout.contains("usage")
  })
}

test "entries that can't be followed get a warning" with scenarios {
  with_files("KAT S S", "cat", () => {
    write_file("dictionary", `{"KAT": "cat", "dog": "dog", "S": "{MODE:CAPS}", "T": "{*?}"}`)
    result = run_command(arguments)
    expect result.exit_code == 0
    expect result.stderr == """
      stenodiff: warning: skipped entries that aren't steno: 1, such as dog
      stenodiff: warning: ignored a command in the entry for S

      """
  })
}

test "a reader that goes away ends the tool with 141" with scenarios {
  with_files("KAT", "cat", () => {
    process = start_command(arguments)
    process.close_output()
    expect process.wait_for_exit(1m) == 141
  })
}

test "with several dictionaries, warnings name the file, and hidden entries get none"
    with scenarios {
  job = `{"KAT": "cat", "dog": "dog", "S": "{MODE:CAPS}"}`
  usual = `{"KAT": "cat{*?}", "ox": "ox", "elk": "elk", "S": "is", "T": "{*?}"}`
  expect run_session("KAT S T", [("jöb", job), ("main", usual)], "cat").stderr == """
    stenodiff: warning: skipped entries that aren't steno: 1, such as dog in jöb
    stenodiff: warning: skipped entries that aren't steno: 2, such as ox in main
    stenodiff: warning: ignored a command in the entry for S in jöb
    stenodiff: warning: ignored a command in the entry for T in main

    """
}

test "a stack needs a dictionary, and each of them has to be sound" with scenarios {
  with_files("KAT", "cat", () => {
    write_file("bad", `{"KAT": 1}`)
    expect run_command("chords text").exit_code == 2
    expect run_command("chords dictionary none text") == refusal(2, "none: no such file or folder")
    expect run_command("chords dictionary bad text")
      == refusal(1, "bad: isn't a Plover JSON dictionary: \"KAT\" must be a string")
  })
}

test "--entries prints just the suggestions, as a dictionary in JSON" with scenarios {
  pressed = "HE SAU PHR KOE WAUL SKEU TPH -T KOFRT TP-PL HE SAT TPH -T KOFRT APBD PHR KOE WAUL "
    + "SKEU SAU -T KOFRT TP-PL"
  usual = `{"HE": "he", "SAU": "saw", "PHR": "Mr.{-|}", "KOE": "co", "WAUL": "wall", `
    + `"SKEU": "ski", "TPH": "in", "-T": "the", "KORT": "court", "TP-PL": "{.}", "SAT": "sat", `
    + `"APBD": "and"}`
  text = "He saw Mr. Kowalski in the court. He sat in the court and Mr. Kowalski saw the court."
  stdout = as_lines([`{`, `"KOFRT": "court",`, `"KOE/WAUL/SKEU": "Kowalski"`, `}`])
  expect run_session(pressed, [("main.json", usual)], text, "--entries") == CommandResult { stdout }
}

test "--entries prints RTF/CRE if the first dictionary is in that" with scenarios {
  pressed = "STPHAO HE SAU -T KAF TP-PL STPHAO KWRE TP-PL STPHAO HE SAT TPH -T KAF TP-PL"
  usual = samples.rtf_file([
    `{\*\cxs HE}he`,
    `{\*\cxs SAU}saw`,
    `{\*\cxs -T}the`,
    `{\*\cxs TP-PL}{\cxp. }`,
    `{\*\cxs KWRE}yes`,
    `{\*\cxs SAT}sat`,
    `{\*\cxs TPH}in`,
  ])
  text = "THE COURT: He saw the café.\nTHE COURT: Yes.\nTHE COURT: He sat in the café.\n"
  stdout = as_lines([rtf_header, `{\*\cxs STPHAO}THE COURT:\cxfc`, `{\*\cxs KAF}caf\u233?`, `}`])
  expect run_session(pressed, [("main.rtf", usual)], text, "--entries") == CommandResult { stdout }
}

test "with nothing to suggest, --entries prints an empty dictionary, wherever it stands"
    with scenarios {
  with_files("HE SAU -T KOFRT TP-PL", "He saw the court.", () => {
    write_file("dictionary", samples.court_entries)
    expect run_command("--entries {arguments}") == CommandResult { stdout: as_lines([`{`, `}`]) }

    write_file("chords", "HE SAU -T KORT TP-PL")
    write_file("job.rtf", as_lines([`{\rtf1\ansi`, `}`]))
    expect run_command("chords job.rtf dictionary text --entries")
      == CommandResult { stdout: as_lines([rtf_header, `}`]) }
  })
}

test "--entries keeps the warnings" with scenarios {
  usual = samples.rtf_file([
    `{\*\cxs HE}he`,
    `{\*\cxs SAU}saw`,
    `{\*\cxs APBD}and`,
    `{\*\cxs TP-PL}{\cxp. }`,
  ])
  stack: [(Str, [u8])] = [("job.json", `{"XYZ": "none"}`), ("main.rtf", usual)]
  expect run_session("HE SAU 5 PERS APBD 7 PERS TP-PL", stack, "He saw 5% and 7%.", "--entries")
    == CommandResult {
      stdout: as_lines([`{`, `"PERS": "{^%}"`, `}`]),
      stderr: "stenodiff: warning: skipped entries that aren't steno: 1, such as XYZ in job.json\n",
    }
}

test "--entries prints nothing if a file is wrong or can't be read" with scenarios {
  with_files("HE SAU -T KOFRT TP-PL", "He saw the court.", () => {
    write_file("main.rtf", as_lines([`{\rtf1\ansi`, `{\*\cxs HE}he`, `{\*\cxs SAU saw`, `}`]))
    expect run_command("--entries chords main.rtf text")
      == refusal(1, "main.rtf: line 3: unbalanced braces: a \{ is never closed")
    expect run_command("--entries chords dictionary none")
      == refusal(2, "none: no such file or folder")
  })
}

test "--entries shows on standard error where a replaced entry was right, and the damage"
    with scenarios {
  pressed = "KAPT SAT KAPT STOP KAPT THR OEPB THR SEUR THR KWRE THR"
  text = "cat sat cat stop cat their own their sir their yes there"
  stderr = """
    stenodiff: before you load these entries, see what they replace or damage:

    2. Replace "THR": "their"
       Fixes 3 places and damages 1. Errors go from 6 to 4.
       Fixes:
         chord 6: sat cat stop cat [their] own their sir their  ("there" becomes "their")
         chord 8: stop cat their own [their] sir their yes there  ("there" becomes "their")
         chord 10: their own their sir [their] yes there  ("there" becomes "their")
       Damages:
         chord 12: their sir their yes [there]  ("there" becomes "their")
       The old entry, "there", was right in 1 passage:
         chord 12: their sir their yes [there]
       It was part of 3 corrections:
         chord 6: sat cat stop cat [their] own their sir their  (was "there")
         chord 8: stop cat their own [their] sir their yes there  (was "there")
         chord 10: their own their sir [their] yes there  (was "there")

    """
  stdout = as_lines([`{`, `"KAPT": "cat",`, `"THR": "their"`, `}`])
  with_files(pressed, text, () => {
    expect run_command("--entries {arguments}") == CommandResult { stdout, stderr }
    expect run_command(arguments).stderr == ""
  })
}

test "the help tells of --entries" with scenarios {
  with_files("KAT", "cat", () => { expect run_command("--help").stdout.contains("--entries") })
}
