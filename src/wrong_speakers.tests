import server/scenarios { CommandResult }
import ./main { run_session }
import ./samples { as_lines, suggested }
import ./speakers { Label, Speech, expect_fewest_errors }

// What a speaker's chord wrote in the last job.
table OldSpeaker | markup: Str {
  titled         | `MR. SMITH:{-|}`
  no_capital     | "MS. DE LA CRUZ:"
  one_word       | `JUROR{:}{-|}`
  small          | `Mr. Smith:{-|}`
  question       | `Q{.}`
  answer         | `A.{-|}`
}

// Returns the entries that have the speaker's chord, which starts each of these speeches.
fn entries_with_speaker(label: Label, speeches: [Speech], more: [(Str, Str)] = []) -> List<Text> {
  pressed = speeches.map(one => "{label.pressed} {one.pressed} TP-PL").join(" ")
  text = speeches.map(one => "{label.text} {one.text}.").join("\n")
  suggested(pressed, text, more).filter(entry => entry.contains("STPHAOFRPB"))
}

fn expect_speaker_mended(label: Label, old_speaker: OldSpeaker, speeches: [Speech], line: Str) {
  is_right = label.text.size == 2 and old_speaker.markup[0] == label.text[0]
  if is_right or label is :own_colon { return }

  wanted = "STPHAOFRPB={label.definition}"
  entries = entries_with_speaker(label, speeches, [("STPHAOFRPB", "{line}{old_speaker.markup}")])
  expect entries.all(entry => entry == wanted.replace("=", "={line}"))
  if speeches.count(one => one is :right | :number | :slipped) >= 2
      and speeches.count(one => one is :missed_first) == 0 {
    expect entries.size == 1 and entries_with_speaker(label, speeches).has(wanted)
  }
}

test "a wrong speaker gets the entry that it would if undefined, and none with a first word" {
  speech = each(Speech.all)
  speeches = [speech, speech] + List.filled(each(0, 2), Speech.right)
  expect_speaker_mended(each(Label.all), each(OldSpeaker.all), speeches, each("", "\{^\n^}"))
}

test "in a longer deposition, a wrong speaker gets the entry that it would if undefined" (
  label: Label,
  old_speaker: OldSpeaker,
  drawn: List<Speech>,
) {
  expect_speaker_mended(label, old_speaker, drawn.first_items(12), `{#Return}`)
}

test "a wrong speaker keeps the rest of the entry, and its capital if the name is an odd one" {
  (old_entry, label, wanted) = each(
    ("\{.}\{^\n^}MR. SMITH:\{-|}", ".\nMR. JONES:", "\{.}\{^\n^}MR. JONES:\{-|}"),
    ("BY MR. SMITH:\{^\n^}Q\{.}", " BY MR. JONES:\nQ.", "BY MR. JONES:\{^\n^}Q\{.}"),
    ("MR. SMITH:\{^\n^}\{-|}", " THE COURT:\n", "THE COURT:\{^\n^}\{-|}"),
    (`MR. SMITH:{-|}`, " MR. McDONALD:", `MR. McDONALD:{-|}`),
    (`SMITH:{-|}`, " MR. SMITH:", `MR. SMITH:{-|}`),
  )
  text = "sat{label} Yes own{label} Yes"
  expect suggested("SAT STPHAO KWRE OEPB STPHAO KWRE", text, [("STPHAO", old_entry)])
    == ["STPHAO={wanted}"]
}

test "a wrong speaker takes in no first word where the stop before is matched with the label's" {
  pressed = "STPHAO KWRE TP-PL STPHAO 1 TP-PL STPHAO 2 STOP TP-PL STPHAO SAT TP-PL STPHAO SAT"
  text = "A. Yes.\nA. 1.\nA. 2 stop?\nA. He sat?\nA. He sat"
  entries = suggested(pressed, text, [("STPHAO", `MR. SMITH:{-|}`)])
  expect entries.filter(entry => entry.contains("STPHAO")) == [`STPHAO=A{.}`]
}

test "a speaker keeps their entry when the first word's chord is a key from another speaker's" {
  expect_fewest_errors(:question, List.filled(5, Speech.undefined), false)
  speeches = [Speech.missed_second, :undefined, :missed_second, :undefined]
  expect_speaker_mended(:question, :small, speeches, `{#Return}`)
  expect_speaker_mended(:question, each(OldSpeaker.all), [each(Speech.all), Speech.undefined], "")
}

test "a speaker that's left from the last job is replaced, with the old entry's line break"
    with scenarios {
  line = each("", `{^\n^}`)
  (first, second, text) = each(
    ("HE", "SHE", "MR. JONES: He sat.\nMR. JONES: She left.\n"),
    ("EU", "SPH", "MR. JONES: I sat.\nMR. JONES: Smith left.\n"),
  )
  pressed = "STPHAO {first} SAT TP-PL STPHAO {second} HREFT TP-PL"
  job = `{"STPHAO": "_MR. SMITH:{-|}"}`.replace("_", line)
  entry = `"STPHAO": "_MR. JONES:{-|}"`.replace("_", line)
  result = run_session(pressed, [("job", job), ("main", samples.court_entries)], text, "--entries")
  expect result.exit_code == 0 and result.stdout == as_lines([`{`, entry, `}`])
  expect result.stderr.contains("1. Replace {entry}") and result.stderr.contains("MR. SMITH")
  expect result.stderr.contains("It was part of 2 corrections:")
}

test "a wrong speaker is replaced though the table has its chord as extra" {
  pressed = "STPHAO TKPWHR SAT TP-PL ".repeat(2)
  expect suggested(pressed, "Q. Lee sat.\n".repeat(2), [("STPHAO", `Mr. Smith:{-|}`)])
    == [`STPHAO=Q{.}`]
}

test "a wrong speaker takes in no first word, even where the name isn't taken for a speaker's" {
  (old_entry, name) = each((`MR. SMITH:{-|}`, "Mr. Jones"), ("MR. JONES", "JUROR 3"))
  text = "{name}: Yes. {name}: Yes"
  entries = suggested("STPHAO KWRE TP-PL STPHAO KWRE", text, [("STPHAO", old_entry)])
  expect entries[0].starts_with("STPHAO={name}") and not entries.any(entry => entry.contains("/"))
}
