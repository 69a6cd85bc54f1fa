// These tests run the real main on a simulated machine.
import server/scenarios { CommandResult, run_command, start_command, write_file }
import ./samples

fn with_session(pressed: Str, text: Str, scene: fn()) {
  files: [(Str, [u8])] = [("chords", pressed), ("dictionary", samples.entries), ("text", text)]
  scenarios.run(main, autostart: false, files: files, scene)
}

const arguments = "chords dictionary text"

test "each kind of correction is shown" with scenarios {
  pressed = "-T KAPT SAT TO * TPH TO THR KAT SAT * HROG TP-PL KOE WAUL SKEU SAT TO KWRE SEUR"
  expected = """
    No.  Chords              Translation  Final text  Correction
    1    -T                  The          The
    2    KAPT                KAPT         cat         finger slip: meant KAT
    3    SAT                 sat          sat
    4    [TO] [*]                                     erased
    6    TPH TO              in to        into        wrong division
    8    THR                 there        their       wrong word
    9    KAT [SAT] [*] HROG  catalog      cat log     wrong division: meant KAT + HROG
    13   TP-PL               .            .
    14   KOE WAUL SKEU       Co wall ski  Kowalski    missing entry
    17   SAT                 sat          sat
    18   TO                  to                       extra
    19   KWRE                yes          yes
                                          ,           dropped
    20   SEUR                sir          Sir         capitals

    20 chords (4 erased or erasing), 13 final words
    11 errors in 8 corrections
      finger slip: 1
      missing entry: 1
      wrong division: 2
      wrong word: 1
      capitals: 1
      dropped: 1
      extra: 1

    """
  with_session(pressed, "The cat sat into their cat log. Kowalski sat yes, Sir", () => {
    expect run_command(arguments) == CommandResult { stdout: expected }
  })
}

fn refusal(exit_code: Int, message: Str) -> CommandResult {
  CommandResult { exit_code, stderr: "stenodiff: {message}\n" }
}

test "bad input is refused, with its file's name" with scenarios {
  with_session("KAT\nKAT cat", "cat", () => {
    expect run_command(arguments) == refusal(1, "chords: line 2: cat isn't a steno chord")
    write_file("chords", "\u{feff}KAT")
    expect run_command("chords dictionary none") == refusal(2, "none: no such file or folder")
    write_file("text", [u8(0xff)])
    expect run_command(arguments) == refusal(1, "text: isn't UTF-8 text")
    write_file("dictionary", `{"KAT": 1}`)
    expect run_command(arguments)
      == refusal(1, "dictionary: isn't a Plover JSON dictionary: \"KAT\" must be a string")
    write_file("dictionary", "\{\n\"KAT\": \"cat\"\n\"SAT\": \"sat\"}")
    expect run_command(arguments).stderr.contains("isn't a Plover JSON dictionary: line 3: ")
    expect run_command("chords").exit_code == 2
    expect run_command("--help").stdout.contains("usage")
  })
}

test "entries that can't be followed get a warning" with scenarios {
  with_session("KAT S S", "cat", () => {
    write_file("dictionary", `{"KAT": "cat", "dog": "dog", "S": "{MODE:CAPS}", "T": "{*?}"}`)
    result = run_command(arguments)
    expect result.exit_code == 0
    expect result.stderr == """
      stenodiff: warning: skipped entries that aren't steno: 1, such as dog
      stenodiff: warning: ignored a command in the entry for S

      """
  })
}

test "a reader that goes away ends the tool with 141" with scenarios {
  with_session("KAT", "cat", () => {
    process = start_command(arguments)
    process.close_output()
    expect process.wait_for_exit(1m) == 141
  })
}
