import ./chords
import ./proposals
import ./samples { scored, suggested }
import ./suggestions
import ./trial

table NameWord | text: Str {
  the          | "THE"
  court        | "COURT"
  title        | "MR."
  surname      | "O'BRIEN-ÉTÉ"
}

// How the speech before a speaker's ends. "_" stands for its last word.
table LeadIn    | pressed: Str      | text: Str {
  stop          | "_ TP-PL"         | "_."
  question      | "_ H-F"           | "_?"
  interrupted   | "_"               | "_"
  added_dash    | "_"               | "_ --"
  added_stop    | "_"               | "_."
  changed_stop  | "_ TP-PL"         | "_?"
  new_line      | "_ TP-PL R-R"     | "_.\n"
  capitals      | "-T TP-B TP-PL"   | "the FBI."
  only_capitals | "H-F TP-B TP-PL"  | "? FBI."
  abbreviation  | "-T *US"          | "the U.S."
  pronoun       | "_ EU"            | "_ I"
  examiner      | "_ TP-PL STKPWHR" | "_. Q."
}

table Opening | pressed: Str | text: Str {
  yes         | "KWRE"       | "Yes"
  there       | "THR"        | "There"
  number      | "12"         | "12"
}

type Name = List<NameWord> where 1 <= it.size <= 3
type ChordCount = Int where 1 <= it <= 4
type Speeches = List<(LeadIn, Opening)> where 2 <= it.size <= 4

// Returns the entries that are suggested when these chords start each speech.
fn entries_for(speaker: Str, name: Str, speeches: [(LeadIn, Opening)]) -> List<Text> {
  // These differ, so that punctuation that's added after them isn't a repeated problem too.
  last_words = [("SAT", "sat"), ("STOP", "stop"), ("WAUL", "wall"), ("OEPB", "own")]
  var pressed = "", text = ""
  for at, (lead_in, opening) in speeches {
    (chord, word) = last_words[at]
    pressed.add("{lead_in.pressed.replace("_", chord)} {speaker} {opening.pressed} ")
    text.add("{lead_in.text.replace("_", word)} {name}: {opening.text} ")
  }

  more = [("H-F", `{?}`), ("KHR-PB", `{:}{-|}`), ("TP-B", "FBI"), ("*US", "U.S."), ("EU", "I")]
  suggested(pressed, text, more)
}

test "a speaker gets one entry, for just their chords, whatever is said around them" (
  name_words: Name,
  chord_count: ChordCount,
  speeches: Speeches,
) {
  name = name_words.map(word => word.text).join(" ")
  speaker = ["STPHAOFRPB", "SKWRAOLGTS", "#KWR*EUFRP", "TKPWOEPBLG"][..chord_count].join("/")
  outline = chords.outline_text(chords.parse_file(speaker))
  expect entries_for(speaker, name, speeches) == ["{outline}={name}:\{-|}"]
}

test "a colon that has a chord of its own stays out of a speaker's entry" (
  name_words: Name,
  speeches: Speeches,
) {
  name = name_words.map(word => word.text).join(" ")
  expect entries_for("STPHAOFRPB KHR-PB", name, speeches) == ["STPHAOFRPB={name}"]
}

test "the Q. or A. that starts a speech gets its full stop, and nothing around it" {
  letter = each("Q", "A")
  (chords_before, before) = each(("TP-PL", "."), ("TP-PL R-R", ".\n"), ("", " --"))
  opening = each(Opening.all)
  pressed = "SAT {chords_before} TKPWHR {opening.pressed} STOP {chords_before} TKPWHR KWRE"
  text = "sat{before} {letter}. {opening.text} stop{before} {letter}. Yes"
  expect scored(pressed, text) == ["TKPWHR={letter}\{.} +2 -0"]
}

test "a letter's full stop stays out if it has a chord, or ends a sentence" {
  expect scored("TKPWHR TP-PL KWRE TP-PL TKPWHR TP-PL SAT", "A. Yes. A. Sat") == ["TKPWHR=A +2 -0"]
  expect scored("SAT TKPWHR 12 STOP TKPWHR 34", "sat A. 12 stop A. 34") == ["TKPWHR=A +2 -0"]
  expect scored("SAT TKPWHR KWRE STOP TKPWHR THR", "sat A. Yes stop A. There") == ["TKPWHR=A +2 -0"]
}

test "no chord of a speaker's is left out for the punctuation that was added before the name" {
  speeches: List<(LeadIn, Opening)> = [(:added_dash, :number), (:added_stop, :there)]
  expect entries_for("STPHAOFRPB SKWRAOLGTS TKPWOEPBLG", "JONES", speeches)
    == [`STPHAOFRPB/SKWRAOLGTS/TKPWOEPBLG=JONES:{-|}`]
}

test "a full stop that was changed isn't taken for the one in a speaker's name" {
  speeches: List<(LeadIn, Opening)> = [(:stop, :yes), (:changed_stop, :yes)]
  expect entries_for("STPHAOFRPB", "MR. JONES", speeches) == [`STPHAOFRPB=MR. JONES:{-|}`]
  expect entries_for("STPHAOFRPB", "DR.", speeches) == [`STPHAOFRPB=DR.:{-|}`]
  expect entries_for("STPHAOFRPB KHR-PB", "DR.", speeches) == ["STPHAOFRPB=DR."]
}

test "a speaker's chord is told apart from an untranslated word beside it" {
  expect scored(
    "TKPWHR HRAOE SAT TP-PL HRAOE TKPWHR KWRE",
    "THE COURT: Lee sat. Lee THE COURT: Yes",
  ) == [`TKPWHR=THE COURT:{-|} +2 -0`]
}

test "a speaker's entry replaces a half-written one, and takes in a title that has a chord" {
  pressed = "PHR SKWROEPBS KWRE TP-PL PHR SKWROEPBS SAT"
  personal = samples.one_file(`{"PHR": "MR.", "KWRE": "yes", "SAT": "sat", "TP-PL": "{.}"}`)
  text = "MR. JONES: Yes. MR. JONES: Sat"
  halved = personal.with_entry(chords.parse_file("PHR SKWROEPBS"), "MR. JONES")
  found = Analysis(chords.parse_file(pressed), each(personal, halved), text)
  expect samples.suggested_for(found) == [`PHR/SKWROEPBS=MR. JONES:{-|}`]
}

test "a name that's also used in a sentence still gets its colon, if that leaves fewer errors" {
  expect scored(
    "TKPWHR SAT TP-PL TKPWHR KWRE TP-PL TKPWHR STOP TP-PL TKPWHR THR",
    "THE COURT sat. THE COURT: Yes. THE COURT: Stop. THE COURT: There",
  ) == [`TKPWHR=THE COURT:{-|} +3 -1`]  // The first "sat" gets a capital.
}

// What starts a speech: its chords, its text, and the entry that the first chord should have.
table Label | pressed: Str        | text: Str    | definition: Str {
  question  | "STPHAOFRPB"        | "Q."         | `Q{.}`
  answer    | "STPHAOFRPB"        | "A."         | `A{.}`
  court     | "STPHAOFRPB"        | "THE COURT:" | `THE COURT:{-|}`
  titled    | "STPHAOFRPB"        | "MR. JONES:" | `MR. JONES:{-|}`
  own_colon | "STPHAOFRPB KHR-PB" | "THE COURT:" | "THE COURT"
}

// How a speech goes on after its label.
table Speech     | pressed: Str   | text: Str {
  right          | "KWRE SEUR"    | "Yes sir"
  number         | "12"           | "12"
  missed_first   | "SAT"          | "He sat"
  missed_second  | "THR"          | "There it"
  slipped        | "KAPT SAT"     | "Cat sat"
  extra_first    | "TO STOP"      | "Stop"
  undefined      | "TKPWHR SAT"   | "Lee sat"
  undefined_long | "PH*BG TKOPBL" | "McDonald"
  undefined_wide | "SKWR*PB STOP" | "Jan de Vries stop"
}

// With `is_first` unset, every one of the speaker's chords comes after a full stop.
fn expect_fewest_errors(label: Label, others: [Speech], is_first: Bool) {
  speeches = [Speech.right] + others + [Speech.number]
  pressed = speeches.map(one => "{label.pressed} {one.pressed} TP-PL").join(" ")
  text = speeches.map(one => "{label.text} {one.text}.").join("\n")
  found = samples.analyze(
    if is_first { pressed } else { "OEPB TP-PL {pressed}" },
    if is_first { text } else { "Own.\n{text}" },
    [("KHR-PB", `{:}{-|}`)],
  )

  // Where "THE COURT: McDonald" keeps having three undefined chords, the second may be "COURT:".
  if proposals.propose(found).speakers.has(chords.parse_file("PH*BG")) {
    expect label.text.contains(" ") and others.count(one => one is :undefined_long) > 1
    return
  }

  outline = chords.parse_file("STPHAOFRPB")
  advice = suggestions.advise(found)
  offered = advice.suggestions.first_where(one => one.trial.entry.outline == outline)?.trial
    else panic("the speaker gets an entry")
  parts = words.split(label.text).map(word => word.text)
  for definition in parts + [label.definition] {
    errors = trial.run(trial.NewEntry { outline, definition }, found).errors
    expect offered.errors <= errors and advice.errors_with_all <= errors
  }
}

test "whatever goes wrong in two speeches, no entry for a speaker's chord leaves fewer errors" {
  expect_fewest_errors(each(Label.all), [each(Speech.all), each(Speech.all)], each(true, false))
}

test "nor does one whatever goes wrong in a longer deposition" (
  label: Label,
  drawn: List<Speech>,
  is_first: Bool,
) {
  expect_fewest_errors(label, drawn.first_items(20), is_first)
}

test "a speaker's entry doesn't give way to one that has an extra chord too" {
  extra = List.filled(2, Speech.extra_first)
  expect_fewest_errors(
    :answer,
    extra + [Speech.undefined_long] + extra + [Speech.missed_first],
    true,
  )
}

test "a phrase gives way to a speaker's entry even if that helps a little beside it" {
  expect_fewest_errors(
    :answer,
    [:right, :missed_first, :right, :missed_first, :undefined_long, :right, :right],
    true,
  )
}

test "a speaker's entry is kept when a longer phrase helps too" {
  missed = List.filled(3, Speech.missed_first)
  expect_fewest_errors(:question, [Speech.right, :undefined_long, :extra_first] + missed, false)
}

test "a mark that often follows a speaker's chord keeps its own entry" {
  pressed = "-FRPBLGT P-RPB STOP P-RPBT OEPB TP-PL -FRPBLGT P-RPB KAT P-RPBT SEUR TP-PL"
    + " SAT P-RPB KAT P-RPBT TO"
  expect scored(pressed, "A. (Stop) own. A. (Cat) sir. Sat (cat) to").has(`P-RPB={~|(^} +3 -0`)
}

test "an answer's entry isn't crowded out by a phrase that has the letter without its stop" {
  pressed = "OEPB TP-PL TKPWHR KWRE TP-PL TKPWHR SAT TP-PL TKPWHR PH*BG TKOPBL SAT"
  expect scored(pressed, "Own. A. Yes. A. He sat. A. McDonald sat") == [`TKPWHR=A{.} +3 -1`]
}

test "words that aren't all in capitals don't get their colon" {
  expect scored("TKPWHR KWRE TP-PL TKPWHR SAT", "Mr. Jones: yes. Mr. Jones: sat")
    == ["TKPWHR=Mr. Jones +2 -0"]
}

// What a speaker's chord wrote in the last job.
table OldSpeaker | markup: Str {
  titled         | `MR. SMITH:{-|}`
  no_capital     | "MS. DE LA CRUZ:"
  one_word       | `JUROR{:}{-|}`
  small          | `Mr. Smith:{-|}`
  question       | `Q{.}`
  answer         | `A.{-|}`
}

// Returns the entries that have the speaker's chord, which starts each of these speeches.
fn entries_with_speaker(label: Label, speeches: [Speech], more: [(Str, Str)] = []) -> List<Text> {
  pressed = speeches.map(one => "{label.pressed} {one.pressed} TP-PL").join(" ")
  text = speeches.map(one => "{label.text} {one.text}.").join("\n")
  suggested(pressed, text, more).filter(entry => entry.contains("STPHAOFRPB"))
}

fn expect_speaker_mended(label: Label, old_speaker: OldSpeaker, speeches: [Speech], line: Str) {
  is_right = label.text.size == 2 and old_speaker.markup[0] == label.text[0]
  if is_right or label is :own_colon { return }

  wanted = "STPHAOFRPB={label.definition}"
  entries = entries_with_speaker(label, speeches, [("STPHAOFRPB", "{line}{old_speaker.markup}")])
  expect entries.all(entry => entry == wanted.replace("=", "={line}"))
  if speeches.count(one => one is :right | :number | :slipped) >= 2
      and speeches.count(one => one is :missed_first) == 0 {
    expect entries.size == 1 and entries_with_speaker(label, speeches).has(wanted)
  }
}

test "a wrong speaker gets the entry that it would if undefined, and none with a first word" {
  speech = each(Speech.all)
  speeches = [speech, speech] + List.filled(each(0, 2), Speech.right)
  expect_speaker_mended(each(Label.all), each(OldSpeaker.all), speeches, each("", "\{^\n^}"))
}

test "so it does in a longer deposition" (
  label: Label,
  old_speaker: OldSpeaker,
  drawn: List<Speech>,
) {
  expect_speaker_mended(label, old_speaker, drawn.first_items(12), `{#Return}`)
}

test "a wrong speaker keeps the rest of the entry, and its capital if the name is an odd one" {
  (old_entry, label, wanted) = each(
    ("\{.}\{^\n^}MR. SMITH:\{-|}", ".\nMR. JONES:", "\{.}\{^\n^}MR. JONES:\{-|}"),
    ("BY MR. SMITH:\{^\n^}Q\{.}", " BY MR. JONES:\nQ.", "BY MR. JONES:\{^\n^}Q\{.}"),
    ("MR. SMITH:\{^\n^}\{-|}", " THE COURT:\n", "THE COURT:\{^\n^}\{-|}"),
    (`MR. SMITH:{-|}`, " MR. McDONALD:", `MR. McDONALD:{-|}`),
    (`SMITH:{-|}`, " MR. SMITH:", `MR. SMITH:{-|}`),
  )
  text = "sat{label} Yes own{label} Yes"
  expect suggested("SAT STPHAO KWRE OEPB STPHAO KWRE", text, [("STPHAO", old_entry)])
    == ["STPHAO={wanted}"]
}

test "a wrong speaker takes in no first word where the stop before is matched with the label's" {
  pressed = "STPHAO KWRE TP-PL STPHAO 1 TP-PL STPHAO 2 STOP TP-PL STPHAO SAT TP-PL STPHAO SAT"
  text = "A. Yes.\nA. 1.\nA. 2 stop?\nA. He sat?\nA. He sat"
  entries = suggested(pressed, text, [("STPHAO", `MR. SMITH:{-|}`)])
  expect entries.filter(entry => entry.contains("STPHAO")) == [`STPHAO=A{.}`]
}

test "a speaker keeps their entry when the first word's chord is a key from another speaker's" {
  expect_fewest_errors(:question, List.filled(5, Speech.undefined), false)
  speeches = [Speech.missed_second, :undefined, :missed_second, :undefined]
  expect_speaker_mended(:question, :small, speeches, `{#Return}`)
  expect_speaker_mended(:question, each(OldSpeaker.all), [each(Speech.all), Speech.undefined], "")
}
