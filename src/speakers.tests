import server/scenarios { CommandResult }
import ./chords
import ./main { run_session }
import ./proposals
import ./samples { scored, suggested }
import ./suggestions
import ./trial

table NameWord | text: Str {
  the          | "THE"
  court        | "COURT"
  title        | "MR."
  surname      | "O'BRIEN-ÉTÉ"
}

// How the speech before a speaker's ends. "_" stands for its last word.
table LeadIn    | pressed: Str      | text: Str {
  stop          | "_ TP-PL"         | "_."
  question      | "_ H-F"           | "_?"
  interrupted   | "_"               | "_"
  added_dash    | "_"               | "_ --"
  added_stop    | "_"               | "_."
  changed_stop  | "_ TP-PL"         | "_?"
  new_line      | "_ TP-PL R-R"     | "_.\n"
  capitals      | "-T TP-B TP-PL"   | "the FBI."
  only_capitals | "H-F TP-B TP-PL"  | "? FBI."
  abbreviation  | "-T *US"          | "the U.S."
  pronoun       | "_ EU"            | "_ I"
  examiner      | "_ TP-PL STKPWHR" | "_. Q."
}

table Opening | pressed: Str | text: Str {
  yes         | "KWRE"       | "Yes"
  there       | "THR"        | "There"
  number      | "12"         | "12"
}

type Name = List<NameWord> where 1 <= it.size <= 3
type ChordCount = Int where 1 <= it <= 4
type Speeches = List<(LeadIn, Opening)> where 2 <= it.size <= 4

// Returns the entries that are suggested when these chords start each speech.
fn entries_for(speaker: Str, name: Str, speeches: [(LeadIn, Opening)]) -> List<Text> {
  // These differ, so that punctuation that's added after them isn't a repeated problem too.
  last_words = [("SAT", "sat"), ("STOP", "stop"), ("WAUL", "wall"), ("OEPB", "own")]
  var pressed = "", text = ""
  for at, (lead_in, opening) in speeches {
    (chord, word) = last_words[at]
    pressed.add("{lead_in.pressed.replace("_", chord)} {speaker} {opening.pressed} ")
    text.add("{lead_in.text.replace("_", word)} {name}: {opening.text} ")
  }

  more = [("H-F", `{?}`), ("KHR-PB", `{:}{-|}`), ("TP-B", "FBI"), ("*US", "U.S."), ("EU", "I")]
  suggested(pressed, text, more)
}

test "a speaker gets one entry, for just their chords, whatever is said around them" (
  name_words: Name,
  chord_count: ChordCount,
  speeches: Speeches,
) {
  name = name_words.map(word => word.text).join(" ")
  speaker = ["STPHAOFRPB", "SKWRAOLGTS", "#KWR*EUFRP", "TKPWOEPBLG"][..chord_count].join("/")
  outline = chords.outline_text(chords.parse_file(speaker))
  expect entries_for(speaker, name, speeches) == ["{outline}={name}:\{-|}"]
}

test "a colon that has a chord of its own stays out of a speaker's entry" (
  name_words: Name,
  speeches: Speeches,
) {
  name = name_words.map(word => word.text).join(" ")
  expect entries_for("STPHAOFRPB KHR-PB", name, speeches) == ["STPHAOFRPB={name}"]
}

test "the Q. or A. that starts a speech gets its full stop, and nothing around it" {
  letter = each("Q", "A")
  (chords_before, before) = each(("TP-PL", "."), ("TP-PL R-R", ".\n"), ("", " --"))
  opening = each(Opening.all)
  pressed = "SAT {chords_before} TKPWHR {opening.pressed} STOP {chords_before} TKPWHR KWRE"
  text = "sat{before} {letter}. {opening.text} stop{before} {letter}. Yes"
  expect scored(pressed, text) == ["TKPWHR={letter}\{.} +2 -0"]
}

test "a letter's full stop stays out if it has a chord, or ends a sentence" {
  expect scored("TKPWHR TP-PL KWRE TP-PL TKPWHR TP-PL SAT", "A. Yes. A. Sat") == ["TKPWHR=A +2 -0"]
  expect scored("SAT TKPWHR 12 STOP TKPWHR 34", "sat A. 12 stop A. 34") == ["TKPWHR=A +2 -0"]
  expect scored("SAT TKPWHR KWRE STOP TKPWHR THR", "sat A. Yes stop A. There") == ["TKPWHR=A +2 -0"]
}

test "no chord of a speaker's is left out for the punctuation that was added before the name" {
  speeches: List<(LeadIn, Opening)> = [(:added_dash, :number), (:added_stop, :there)]
  expect entries_for("STPHAOFRPB SKWRAOLGTS TKPWOEPBLG", "JONES", speeches)
    == [`STPHAOFRPB/SKWRAOLGTS/TKPWOEPBLG=JONES:{-|}`]
}

test "a full stop that was changed isn't taken for the one in a speaker's name" {
  speeches: List<(LeadIn, Opening)> = [(:stop, :yes), (:changed_stop, :yes)]
  expect entries_for("STPHAOFRPB", "MR. JONES", speeches) == [`STPHAOFRPB=MR. JONES:{-|}`]
  expect entries_for("STPHAOFRPB", "DR.", speeches) == [`STPHAOFRPB=DR.:{-|}`]
  expect entries_for("STPHAOFRPB KHR-PB", "DR.", speeches) == ["STPHAOFRPB=DR."]
}

test "a speaker's entry replaces a half-written one, and takes in a title that has a chord" {
  pressed = "PHR SKWROEPBS KWRE TP-PL PHR SKWROEPBS SAT"
  personal = samples.one_file(`{"PHR": "MR.", "KWRE": "yes", "SAT": "sat", "TP-PL": "{.}"}`)
  text = "MR. JONES: Yes. MR. JONES: Sat"
  halved = personal.with_entry(chords.parse_file("PHR SKWROEPBS"), "MR. JONES")
  found = Analysis(chords.parse_file(pressed), each(personal, halved), text)
  expect samples.suggested_for(found) == [`PHR/SKWROEPBS=MR. JONES:{-|}`]
}

test "a name that's also used in a sentence still gets its colon, if that leaves fewer errors" {
  expect scored(
    "TKPWHR SAT TP-PL TKPWHR KWRE TP-PL TKPWHR STOP TP-PL TKPWHR THR",
    "THE COURT sat. THE COURT: Yes. THE COURT: Stop. THE COURT: There",
  ) == [`TKPWHR=THE COURT:{-|} +3 -1`]  // The first "sat" gets a capital.
}

// What starts a speech: its chords, its text, and the entry that the first chord should have.
pub table Label | pressed: Str        | text: Str    | definition: Str {
  question      | "STPHAOFRPB"        | "Q."         | `Q{.}`
  answer        | "STPHAOFRPB"        | "A."         | `A{.}`
  court         | "STPHAOFRPB"        | "THE COURT:" | `THE COURT:{-|}`
  titled        | "STPHAOFRPB"        | "MR. JONES:" | `MR. JONES:{-|}`
  own_colon     | "STPHAOFRPB KHR-PB" | "THE COURT:" | "THE COURT"
}

// How a speech goes on after its label.
pub table Speech | pressed: Str   | text: Str {
  right          | "KWRE SEUR"    | "Yes sir"
  number         | "12"           | "12"
  missed_first   | "SAT"          | "He sat"
  missed_second  | "THR"          | "There it"
  slipped        | "KAPT SAT"     | "Cat sat"
  extra_first    | "TO STOP"      | "Stop"
  undefined      | "TKPWHR SAT"   | "Lee sat"
  undefined_long | "PH*BG TKOPBL" | "McDonald"
  undefined_wide | "SKWR*PB STOP" | "Jan de Vries stop"
}

// With `is_first` unset, every one of the speaker's chords comes after a full stop.
pub fn expect_fewest_errors(label: Label, others: [Speech], is_first: Bool) {
  speeches = [Speech.right] + others + [Speech.number]
  pressed = speeches.map(one => "{label.pressed} {one.pressed} TP-PL").join(" ")
  text = speeches.map(one => "{label.text} {one.text}.").join("\n")
  found = samples.analyze(
    if is_first { pressed } else { "OEPB TP-PL {pressed}" },
    if is_first { text } else { "Own.\n{text}" },
    [("KHR-PB", `{:}{-|}`)],
  )

  // Where "THE COURT: McDonald" keeps having three undefined chords, the second may be "COURT:".
  if proposals.propose(found).basis(chords.parse_file("PH*BG")) is :speaker {
    expect label.text.contains(" ") and others.count(one => one is :undefined_long) > 1
    return
  }

  outline = chords.parse_file("STPHAOFRPB")
  advice = suggestions.advise(found)
  offered = advice.suggestions.first_where(one => one.trial.entry.outline == outline)?.trial
    else panic("the speaker gets an entry")
  parts = words.split(label.text).map(word => word.text)
  for definition in parts + [label.definition] {
    errors = trial.run(trial.NewEntry { outline, definition }, found).errors
    expect offered.errors <= errors and advice.errors_with_all <= errors
  }
}

test "whatever goes wrong in two speeches, no entry for a speaker's chord leaves fewer errors" {
  expect_fewest_errors(each(Label.all), [each(Speech.all), each(Speech.all)], each(true, false))
}

test "in a longer deposition, no entry for a speaker's chord leaves fewer errors" (
  label: Label,
  drawn: List<Speech>,
  is_first: Bool,
) {
  expect_fewest_errors(label, drawn.first_items(20), is_first)
}

test "a speaker's entry doesn't give way to one that has an extra chord too" {
  extra = List.filled(2, Speech.extra_first)
  expect_fewest_errors(
    :answer,
    extra + [Speech.undefined_long] + extra + [Speech.missed_first],
    true,
  )
}

test "a phrase gives way to a speaker's entry even if that helps a little beside it" {
  expect_fewest_errors(
    :answer,
    [:right, :missed_first, :right, :missed_first, :undefined_long, :right, :right],
    true,
  )
}

test "a speaker's entry is kept when a longer phrase helps too" {
  missed = List.filled(3, Speech.missed_first)
  expect_fewest_errors(:question, [Speech.right, :undefined_long, :extra_first] + missed, false)
}

test "a mark that often follows a speaker's chord keeps its own entry" {
  pressed = "-FRPBLGT P-RPB STOP P-RPBT OEPB TP-PL -FRPBLGT P-RPB KAT P-RPBT SEUR TP-PL"
    + " SAT P-RPB KAT P-RPBT TO"
  expect scored(pressed, "A. (Stop) own. A. (Cat) sir. Sat (cat) to").has(`P-RPB={~|(^} +3 -0`)
}

test "an answer's entry isn't crowded out by a phrase that has the letter without its stop" {
  pressed = "OEPB TP-PL TKPWHR KWRE TP-PL TKPWHR SAT TP-PL TKPWHR PH*BG TKOPBL SAT"
  expect scored(pressed, "Own. A. Yes. A. He sat. A. McDonald sat") == [`TKPWHR=A{.} +3 -1`]
}

test "words that aren't all in capitals don't get their colon" {
  expect scored("TKPWHR KWRE TP-PL TKPWHR SAT", "Mr. Jones: yes. Mr. Jones: sat")
    == ["TKPWHR=Mr. Jones +2 -0"]
}

test "the first word of a speech gets no entry for the capital that the speaker's gives it" {
  expect samples.proposed("STPHAO KWRE TP-PL STPHAO KWRE", "JONES: Yes. JONES: Yes")
    == [`STPHAO=JONES:{-|}`]
}

test "a name keeps the colon that's in its own row" {
  more = [("STPHAO", `{.}{#Return}MR. SMITH:{-|}`)]
  expect suggested("STPHAO KWRE STPHAO SAT", "JONES: Yes JONES: Sat", more)
    == [`STPHAO={#Return}JONES:{-|}`]
}

test "a name that a new-line chord divides gets no speaker's entry" {
  pressed = "STPHAO R-R SKWRAO KWRE TP-PL STPHAO R-R SKWRAO SAT"
  expect suggested(pressed, "THE\nCOURT: Yes. THE\nCOURT: Sat") == ["STPHAO=THE", "SKWRAO=COURT"]
}

test "an entry keeps the capital of the A. that starts an answer" with scenarios {
  pressed = "STKPWHR TKEUD U SAOE H-F -FRPBLGT KWRE TP-PL STKPWHR WAS HE H-F -FRPBLGT HE WAS TP-PL"
  entries = `{"STKPWHR": "{^\n^}Q{.}", "-FRPBLGTS": "{^\n^}A{.}", "TKEUD": "did", "U": "you", `
    + `"SAOE": "see", "H-F": "{?}", "KWRE": "yes", "TP-PL": "{.}", "WAS": "was", `
    + `"HE": "he", "AEU": "a"}`
  text = "Q. Did you see?\nA. Yes.\nQ. Was he?\nA. He was.\n"
  stdout = """
    No.  Chords    Translation  Final text  Correction
    1    STKPWHR   Q.           Q.
    2    TKEUD     Did          Did
    3    U         you          you
    4    SAOE      see          see
    5    H-F       ?            ?
    6    -FRPBLGT  -FRPBLGT     A.          finger slip: meant -FRPBLGTS
    7    KWRE      yes          Yes         capitals
    8    TP-PL     .            .
    9    STKPWHR   Q.           Q.
    10   WAS       Was          Was
    11   HE        he           he
    12   H-F       ?            ?
    13   -FRPBLGT  -FRPBLGT     A.          finger slip: meant -FRPBLGTS
    14   HE        he           He          capitals
    15   WAS       was          was
    16   TP-PL     .            .

    16 chords (0 erased or erasing), 20 final words
    6 errors in 4 corrections
      finger slip: 2
      capitals: 2

    Suggested entries

    1. Add "-FRPBLGT": "A\{.}"
       Fixes 2 places and damages 0. Errors go from 6 to 0.
       Fixes:
         chord 6: Did you see? [A. Yes]. Q. Was  ("-FRPBLGT yes" becomes "A. Yes")
         chord 13: . Was he? [A. He] was.  ("-FRPBLGT he" becomes "A. He")

    """
  expect run_session(pressed, [("main.json", entries)], text) == CommandResult { stdout }
}

test "a speaker's entry has the colon, and the capital after it" with scenarios {
  pressed = "STPHAO HE SAT TP-PL STPHAO U SAT TP-PL"
  entries = `{"HE": "he", "SAT": "sat", "U": "you", "TP-PL": "{.}", "-T": "the"}`
  text = "THE COURT: He sat.\nTHE COURT: You sat.\n"
  stdout = """
    No.  Chords  Translation  Final text  Correction
    1    STPHAO  STPHAO       THE COURT   missing entry
                              :           dropped
    2    HE      he           He          capitals
    3    SAT     sat          sat
    4    TP-PL   .            .
    5    STPHAO  STPHAO       THE COURT   missing entry
                              :           dropped
    6    U       you          You         capitals
    7    SAT     sat          sat
    8    TP-PL   .            .

    8 chords (0 erased or erasing), 12 final words
    8 errors in 6 corrections
      missing entry: 2
      capitals: 2
      dropped: 2

    Suggested entries

    1. Add "STPHAO": "THE COURT:\{-|}"
       Fixes 2 places and damages 0. Errors go from 8 to 0.
       Fixes:
         chord 1: [THE COURT: He] sat. THE COURT  ("STPHAO he" becomes "THE COURT: He")
         chord 5: : He sat. [THE COURT: You] sat.  ("STPHAO you" becomes "THE COURT: You")

    """
  expect run_session(pressed, [("main.json", entries)], text) == CommandResult { stdout }
}

test "a speaker's entry leaves out the question mark before it" with scenarios {
  pressed = "STKPWHR TKEUD U SAOE H-F SKWRAO KWRE TP-PL STKPWHR WAS HE H-F SKWRAO HE WAS TP-PL"
  entries = `{"STKPWHR": "{^\n^}Q{.}", "TKEUD": "did", "U": "you", "SAOE": "see", "H-F": "{?}", `
    + `"KWRE": "yes", "TP-PL": "{.}", "WAS": "was", "HE": "he", "-T": "the"}`
  text = "Q. Did you see?\nTHE WITNESS: Yes.\nQ. Was he?\nTHE WITNESS: He was.\n"
  stdout = """
    No.  Chords   Translation  Final text   Correction
    1    STKPWHR  Q.           Q.
    2    TKEUD    Did          Did
    3    U        you          you
    4    SAOE     see          see
    5    H-F      ?            ?
    6    SKWRAO   SKWRAO       THE WITNESS  missing entry
                               :            dropped
    7    KWRE     yes          Yes          capitals
    8    TP-PL    .            .
    9    STKPWHR  Q.           Q.
    10   WAS      Was          Was
    11   HE       he           he
    12   H-F      ?            ?
    13   SKWRAO   SKWRAO       THE WITNESS  missing entry
                               :            dropped
    14   HE       he           He           capitals
    15   WAS      was          was
    16   TP-PL    .            .

    16 chords (0 erased or erasing), 22 final words
    8 errors in 6 corrections
      missing entry: 2
      capitals: 2
      dropped: 2

    Suggested entries

    1. Add "SKWRAO": "THE WITNESS:\{-|}"
       Fixes 2 places and damages 0. Errors go from 8 to 0.
       Fixes:
         chord 6: Did you see? [THE WITNESS: Yes]. Q. Was  ("SKWRAO yes" becomes "THE WITNESS: Yes")
         chord 13: . Was he? [THE WITNESS: He] was.  ("SKWRAO he" becomes "THE WITNESS: He")

    """
  expect run_session(pressed, [("main.json", entries)], text) == CommandResult { stdout }
}

test "a speaker's name may have a full stop" with scenarios {
  pressed = "SKWROEPBS HE SAT TP-PL SKWROEPBS U SAT TP-PL"
  entries = `{"HE": "he", "SAT": "sat", "U": "you", "TP-PL": "{.}"}`
  text = "MR. JONES: He sat.\nMR. JONES: You sat.\n"
  stdout = """
    No.  Chords     Translation  Final text  Correction
    1    SKWROEPBS  SKWROEPBS    MR. JONES   missing entry
                                 :           dropped
    2    HE         he           He          capitals
    3    SAT        sat          sat
    4    TP-PL      .            .
    5    SKWROEPBS  SKWROEPBS    MR. JONES   missing entry
                                 :           dropped
    6    U          you          You         capitals
    7    SAT        sat          sat
    8    TP-PL      .            .

    8 chords (0 erased or erasing), 14 final words
    10 errors in 6 corrections
      missing entry: 2
      capitals: 2
      dropped: 2

    Suggested entries

    1. Add "SKWROEPBS": "MR. JONES:\{-|}"
       Fixes 2 places and damages 0. Errors go from 10 to 0.
       Fixes:
         chord 1: [MR. JONES: He] sat. MR.  ("SKWROEPBS he" becomes "MR. JONES: He")
         chord 5: : He sat. [MR. JONES: You] sat.  ("SKWROEPBS you" becomes "MR. JONES: You")

    """
  expect run_session(pressed, [("main.json", entries)], text) == CommandResult { stdout }
}

test "a comma that was added after a name stays out of its entry" with scenarios {
  pressed = "SKWROEPBS HE SAT TP-PL SKWROEPBS U SAT TP-PL"
  entries = `{"HE": "he", "SAT": "sat", "U": "you", "TP-PL": "{.}"}`
  text = "Jones, he sat. Jones, you sat.\n"
  stdout = """
    No.  Chords     Translation  Final text  Correction
    1    SKWROEPBS  SKWROEPBS    Jones       missing entry
                                 ,           dropped
    2    HE         he           he
    3    SAT        sat          sat
    4    TP-PL      .            .
    5    SKWROEPBS  SKWROEPBS    Jones       missing entry
                                 ,           dropped
    6    U          you          you
    7    SAT        sat          sat
    8    TP-PL      .            .

    8 chords (0 erased or erasing), 10 final words
    4 errors in 4 corrections
      missing entry: 2
      dropped: 2

    Suggested entries

    1. Add "SKWROEPBS": "Jones"
       Fixes 2 places and damages 0. Errors go from 4 to 2.
       Fixes:
         chord 1: [Jones], he sat.  ("SKWROEPBS" becomes "Jones")
         chord 5: , he sat. [Jones], you sat.  ("SKWROEPBS" becomes "Jones")

    """
  expect run_session(pressed, [("main.json", entries)], text) == CommandResult { stdout }
}

test "an answer's chord gets its full stop, though an answer's first word was missed"
    with scenarios {
  pressed = "-FRPBLGT KWRE TP-PL -FRPBLGT SAT TP-PL -FRPBLGT PH*BG TKOPBL SAT TP-PL"
  entries = `{"KWRE": "yes", "HE": "he", "SAT": "sat", "TP-PL": "{.}"}`
  text = "A. Yes.\nA. He sat.\nA. McDonald sat.\n"
  stdout = """
    No.  Chords    Translation  Final text  Correction
    1    -FRPBLGT  -FRPBLGT     A           missing entry
                                .           dropped
    2    KWRE      yes          Yes         capitals
    3    TP-PL     .            .
    4    -FRPBLGT  -FRPBLGT     A. He       missing entry
    5    SAT       sat          sat
    6    TP-PL     .            .
    7    -FRPBLGT  -FRPBLGT     A           missing entry
    8    PH*BG     PH*BG        .           missing entry
    9    TKOPBL    TKOPBL       McDonald    missing entry
    10   SAT       sat          sat
    11   TP-PL     .            .

    11 chords (0 erased or erasing), 14 final words
    9 errors in 7 corrections
      missing entry: 5
      capitals: 1
      dropped: 1

    Suggested entries

    1. Add "-FRPBLGT": "A\{.}"
       Fixes 3 places and damages 1. Errors go from 9 to 4.
       Fixes:
         chord 1: [A. Yes]. A. He  ("-FRPBLGT yes" becomes "A. Yes")
         chord 4: A. Yes. [A. He sat]. A. McDonald  ("-FRPBLGT sat" becomes "A. Sat")
         chord 7: . He sat. [A.] McDonald sat.  ("-FRPBLGT PH*BG" becomes "A. PH*BG")
       Damages:
         chord 4: A. Yes. [A. He sat]. A. McDonald  ("-FRPBLGT sat" becomes "A. Sat")

    """
  expect run_session(pressed, [("main.json", entries)], text) == CommandResult { stdout }
}
