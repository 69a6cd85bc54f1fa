import unicode
import ./chords
import ./draft { Draft, Setup }
import ./markup
import ./samples { scored, suggested }
import ./words

test "a repeated slip, missing word or division gets an entry" {
  expect scored("-T KAPT SAT -T KAPT SAT", "the cat sat the cat sat") == ["KAPT=cat +2 -0"]
  expect scored("KOE WAUL SKEU SAT TP-PL KOE WAUL SKEU", "Kowalski sat. Kowalski")
    == ["KOE/WAUL/SKEU=Kowalski +2 -0"]
  expect scored("TPH TO A KAT SAT TPH TO -T", "into a cat sat into the") == ["TPH/TO=into +2 -0"]
}

test "an entry that damages as much as it fixes isn't suggested" {
  pressed = "THR KAT SAT THR HROG SEUR THR A STOP THR"
  expect scored(pressed, "their cat sat their log sir there a stop there").is_empty()
  expect scored(pressed, "their cat sat their log sir their a stop there") == ["THR=their +3 -1"]
}

test "a phrase that does no damage is better than a replacement that does" {
  expect scored("THR OEPB KAT SAT THR A SEUR THR OEPB", "their own cat sat there a sir their own")
    == ["THR/OEPB=their own +2 -0"]
}

test "part of a name isn't suggested beside the whole" {
  expect scored("KOE WAUL SKEU SAT A KOE WAUL SKEU", "Jan de Vries sat a Jan de Vries")
    == ["KOE/WAUL/SKEU=Jan de Vries +2 -0"]
}

test "a replacement comes with every row that uses the entry, even with a suffix" {
  found = samples.analyze(
    "KAT SAT KAT A KAT TO KAT TPH KAT SEUR KATS KWRE KAT -S OEPB KAT",
    "kit sat kit a kit to kit in kit sir cats yes cats own cat",
  )
  [suggestion] = advise(found).suggestions else panic("there's one suggestion")
  expect suggestion.replaced
    == Replaced { definition: "cat", right_rows: [10, 12, 14], corrected_rows: [0, 2, 4, 6, 8] }
}

table Letter       | text: Str {
  small            | "a"
  capital          | "A"
  other_small      | "k"
  other_capital    | "K"
  accented_small   | "é"
  accented_capital | "É"
  apostrophe       | "'"
}

type Spelling = List<Letter> where 1 <= it.size <= 3

table Ending   | pressed: Str | text: Str {
  nothing      | ""           | ""
  written_stop | "TP-PL"      | "."
  added_stop   | ""           | "."
  added_comma  | ""           | ","
}

// Whether an entry may write `written` for this word of the final text.
fn may_spell(written: Str, final_words: [words.Word], at: Size) -> Bool {
  word = final_words[at].text
  if written == word { return true }

  letters = word.char_list()
  has_stop = final_words.get(at + 1) == words.Word { text: ".", is_attached: true }
  written == unicode.lower(word)
    and not letters[1..].any(letter => unicode.is_upper(letter))
    and not (letters.size == 1 and has_stop)
}

test "an entry spells each word as the final text does, but for a capital that starts a sentence" (
  first: Spelling,
  second: Spelling?,
  ending: Ending,
) {
  spellings: List<Spelling> = if second is some(more) { [first, more] } else { [first] }
  phrase = spellings.map(spelling => spelling.map(letter => letter.text).join("")).join(" ")

  // The phrase starts two sentences, and is known in lower case from the end of the text.
  said = "SAT TP-PL TKPWHR {ending.pressed}"
  sentence = "Sat. {phrase}{ending.text}"
  text = "{sentence} 12. {sentence} 34."
  found =
    samples.analyze("{said} 12 TP-PL {said} 34 TP-PL SAT", "{text} Sat {unicode.lower(phrase)}")

  final_words = words.split(text)
  suggestions = advise(found).suggestions
  expect not suggestions.is_empty()
  for suggestion in suggestions {
    for action in markup.parse(suggestion.trial.entry.definition) {
      :write(piece) = action else continue
      for word in words.split(piece.text) {
        fits = List.filled_by(final_words.size, at => may_spell(word.text, final_words, at))
        expect fits.has(true)
      }
    }
  }
}

table NameWord | text: Str {
  the          | "THE"
  court        | "COURT"
  title        | "MR."
  surname      | "O'BRIEN-ÉTÉ"
}

// How the speech before a speaker's ends. "_" stands for its last word.
table LeadIn    | pressed: Str      | text: Str {
  stop          | "_ TP-PL"         | "_."
  question      | "_ H-F"           | "_?"
  interrupted   | "_"               | "_"
  added_dash    | "_"               | "_ --"
  added_stop    | "_"               | "_."
  changed_stop  | "_ TP-PL"         | "_?"
  new_line      | "_ TP-PL R-R"     | "_.\n"
  capitals      | "-T TP-B TP-PL"   | "the FBI."
  only_capitals | "H-F TP-B TP-PL"  | "? FBI."
  abbreviation  | "-T *US"          | "the U.S."
  pronoun       | "_ EU"            | "_ I"
  examiner      | "_ TP-PL STKPWHR" | "_. Q."
}

table Opening | pressed: Str | text: Str {
  yes         | "KWRE"       | "Yes"
  there       | "THR"        | "There"
  number      | "12"         | "12"
}

type Name = List<NameWord> where 1 <= it.size <= 3
type ChordCount = Int where 1 <= it <= 4
type Speeches = List<(LeadIn, Opening)> where 2 <= it.size <= 4

// Returns the entries that are suggested when these chords start each speech.
fn entries_for(speaker: Str, name: Str, speeches: [(LeadIn, Opening)]) -> List<Text> {
  // These differ, so that punctuation that's added after them isn't a repeated problem too.
  last_words = [("SAT", "sat"), ("STOP", "stop"), ("WAUL", "wall"), ("OEPB", "own")]
  var pressed = "", text = ""
  for at, (lead_in, opening) in speeches {
    (chord, word) = last_words[at]
    pressed.add("{lead_in.pressed.replace("_", chord)} {speaker} {opening.pressed} ")
    text.add("{lead_in.text.replace("_", word)} {name}: {opening.text} ")
  }

  more = [("H-F", `{?}`), ("KHR-PB", `{:}{-|}`), ("TP-B", "FBI"), ("*US", "U.S."), ("EU", "I")]
  suggested(pressed, text, more)
}

test "a speaker gets one entry, for just their chords, whatever is said around them" (
  name_words: Name,
  chord_count: ChordCount,
  speeches: Speeches,
) {
  name = name_words.map(word => word.text).join(" ")
  speaker = ["STPHAOFRPB", "SKWRAOLGTS", "#KWR*EUFRP", "TKPWOEPBLG"][..chord_count].join("/")
  outline = chords.outline_text(chords.parse_file(speaker))
  expect entries_for(speaker, name, speeches) == ["{outline}={name}:\{-|}"]
}

test "a colon that has a chord of its own stays out of a speaker's entry" (
  name_words: Name,
  speeches: Speeches,
) {
  name = name_words.map(word => word.text).join(" ")
  expect entries_for("STPHAOFRPB KHR-PB", name, speeches) == ["STPHAOFRPB={name}"]
}

test "the Q. or A. that starts a speech gets its full stop, and nothing around it" {
  letter = each("Q", "A")
  (chords_before, before) = each(("TP-PL", "."), ("TP-PL R-R", ".\n"), ("", " --"))
  opening = each(Opening.all)
  pressed = "SAT {chords_before} TKPWHR {opening.pressed} STOP {chords_before} TKPWHR KWRE"
  text = "sat{before} {letter}. {opening.text} stop{before} {letter}. Yes"
  expect scored(pressed, text) == ["TKPWHR={letter}\{.} +2 -0"]
}

test "a letter's full stop stays out if it has a chord, or ends a sentence" {
  expect scored("TKPWHR TP-PL KWRE TP-PL TKPWHR TP-PL SAT", "A. Yes. A. Sat") == ["TKPWHR=A +2 -0"]
  expect scored("SAT TKPWHR 12 STOP TKPWHR 34", "sat A. 12 stop A. 34") == ["TKPWHR=A +2 -0"]
  expect scored("SAT TKPWHR KWRE STOP TKPWHR THR", "sat A. Yes stop A. There") == ["TKPWHR=A +2 -0"]
}

test "no chord of a speaker's is left out for the punctuation that was added before the name" {
  speeches: List<(LeadIn, Opening)> = [(:added_dash, :number), (:added_stop, :there)]
  expect entries_for("STPHAOFRPB SKWRAOLGTS TKPWOEPBLG", "JONES", speeches)
    == [`STPHAOFRPB/SKWRAOLGTS/TKPWOEPBLG=JONES:{-|}`]
}

test "a full stop that was changed isn't taken for the one in a speaker's name" {
  speeches: List<(LeadIn, Opening)> = [(:stop, :yes), (:changed_stop, :yes)]
  expect entries_for("STPHAOFRPB", "MR. JONES", speeches) == [`STPHAOFRPB=MR. JONES:{-|}`]
  expect entries_for("STPHAOFRPB", "DR.", speeches) == [`STPHAOFRPB=DR.:{-|}`]
  expect entries_for("STPHAOFRPB KHR-PB", "DR.", speeches) == ["STPHAOFRPB=DR."]
}

test "a speaker's chord is told apart from an untranslated word beside it" {
  expect scored(
    "TKPWHR HRAOE SAT TP-PL HRAOE TKPWHR KWRE",
    "THE COURT: Lee sat. Lee THE COURT: Yes",
  ) == [`TKPWHR=THE COURT:{-|} +2 -0`]
}

test "a speaker's entry replaces a half-written one, and takes in a title that has a chord" {
  pressed = "PHR SKWROEPBS KWRE TP-PL PHR SKWROEPBS SAT"
  personal = samples.one_file(`{"PHR": "MR.", "KWRE": "yes", "SAT": "sat", "TP-PL": "{.}"}`)
  text = "MR. JONES: Yes. MR. JONES: Sat"
  halved = personal.with_entry(chords.parse_file("PHR SKWROEPBS"), "MR. JONES")
  found = Analysis(chords.parse_file(pressed), each(personal, halved), text)
  expect samples.suggested_for(found) == [`PHR/SKWROEPBS=MR. JONES:{-|}`]
}

test "a name that's also used in a sentence still gets its colon, if that leaves fewer errors" {
  expect scored(
    "TKPWHR SAT TP-PL TKPWHR KWRE TP-PL TKPWHR STOP TP-PL TKPWHR THR",
    "THE COURT sat. THE COURT: Yes. THE COURT: Stop. THE COURT: There",
  ) == [`TKPWHR=THE COURT:{-|} +3 -1`]  // The first "sat" gets a capital.
}

// What starts a speech: its chords, its text, and the entry that the first chord should have.
table Label | pressed: Str        | text: Str    | definition: Str {
  question  | "STPHAOFRPB"        | "Q."         | `Q{.}`
  answer    | "STPHAOFRPB"        | "A."         | `A{.}`
  court     | "STPHAOFRPB"        | "THE COURT:" | `THE COURT:{-|}`
  titled    | "STPHAOFRPB"        | "MR. JONES:" | `MR. JONES:{-|}`
  own_colon | "STPHAOFRPB KHR-PB" | "THE COURT:" | "THE COURT"
}

// How a speech goes on after its label.
table Speech     | pressed: Str   | text: Str {
  right          | "KWRE SEUR"    | "Yes sir"
  number         | "12"           | "12"
  missed_first   | "SAT"          | "He sat"
  missed_second  | "THR"          | "There it"
  slipped        | "KAPT SAT"     | "Cat sat"
  extra_first    | "TO STOP"      | "Stop"
  undefined      | "TKPWHR SAT"   | "Lee sat"
  undefined_long | "PH*BG TKOPBL" | "McDonald"
  undefined_wide | "SKWR*PB STOP" | "Jan de Vries stop"
}

// With `is_first` unset, every one of the speaker's chords comes after a full stop.
fn expect_fewest_errors(label: Label, others: [Speech], is_first: Bool) {
  speeches = [Speech.right] + others + [Speech.number]
  pressed = speeches.map(one => "{label.pressed} {one.pressed} TP-PL").join(" ")
  text = speeches.map(one => "{label.text} {one.text}.").join("\n")
  found = samples.analyze(
    if is_first { pressed } else { "OEPB TP-PL {pressed}" },
    if is_first { text } else { "Own.\n{text}" },
    [("KHR-PB", `{:}{-|}`)],
  )

  // Where "THE COURT: McDonald" keeps having three undefined chords, the second may be "COURT:".
  if proposals.propose(found).speakers.has(chords.parse_file("PH*BG")) {
    expect label.text.contains(" ") and others.count(one => one is :undefined_long) > 1
    return
  }

  outline = chords.parse_file("STPHAOFRPB")
  advice = advise(found)
  offered = advice.suggestions.first_where(one => one.trial.entry.outline == outline)?.trial
    else panic("the speaker gets an entry")
  parts = words.split(label.text).map(word => word.text)
  for definition in parts + [label.definition] {
    errors = trial.run(trial.NewEntry { outline, definition }, found).errors
    expect offered.errors <= errors and advice.errors_with_all <= errors
  }
}

test "whatever goes wrong in two speeches, no entry for a speaker's chord leaves fewer errors" {
  expect_fewest_errors(each(Label.all), [each(Speech.all), each(Speech.all)], each(true, false))
}

test "nor does one whatever goes wrong in a longer deposition" (
  label: Label,
  drawn: List<Speech>,
  is_first: Bool,
) {
  expect_fewest_errors(label, drawn.first_items(20), is_first)
}

test "a speaker's entry doesn't give way to one that has an extra chord too" {
  extra = List.filled(2, Speech.extra_first)
  expect_fewest_errors(
    :answer,
    extra + [Speech.undefined_long] + extra + [Speech.missed_first],
    true,
  )
}

test "a phrase gives way to a speaker's entry even if that helps a little beside it" {
  expect_fewest_errors(
    :answer,
    [:right, :missed_first, :right, :missed_first, :undefined_long, :right, :right],
    true,
  )
}

test "a speaker's entry is kept when a longer phrase helps too" {
  missed = List.filled(3, Speech.missed_first)
  expect_fewest_errors(:question, [Speech.right, :undefined_long, :extra_first] + missed, false)
}

test "a mark that often follows a speaker's chord keeps its own entry" {
  pressed = "-FRPBLGT P-RPB STOP P-RPBT OEPB TP-PL -FRPBLGT P-RPB KAT P-RPBT SEUR TP-PL"
    + " SAT P-RPB KAT P-RPBT TO"
  expect scored(pressed, "A. (Stop) own. A. (Cat) sir. Sat (cat) to").has(`P-RPB={~|(^} +3 -0`)
}

test "an answer's entry isn't crowded out by a phrase that has the letter without its stop" {
  pressed = "OEPB TP-PL TKPWHR KWRE TP-PL TKPWHR SAT TP-PL TKPWHR PH*BG TKOPBL SAT"
  expect scored(pressed, "Own. A. Yes. A. He sat. A. McDonald sat") == [`TKPWHR=A{.} +3 -1`]
}

test "words that aren't all in capitals don't get their colon" {
  expect scored("TKPWHR KWRE TP-PL TKPWHR SAT", "Mr. Jones: yes. Mr. Jones: sat")
    == ["TKPWHR=Mr. Jones +2 -0"]
}

test "an entry that starts with a full stop gives no capital to a word that has none" {
  expect scored("SAT TP-PL KAT STOP TP-PL KAT", "sat. cat's paw stop. cat's paw")
    == [`TP-PL/KAT={.}{}cat's paw +2 -0`]
}

// Choosing among n entries does this n times, so it mustn't copy them all for each one that it
// adds.
test "many entries are tried together in little time" {
  set_time_limit(20s)
  trials = List.filled_by(60_000, at => {
    outline = chords.parse_file("{at}".bytes.map(digit => "{Char(digit)}").join("/"))
    Trial { entry: trial.NewEntry { outline, definition: "ox" }, errors: 0, fixed: [], damaged: [] }
  })

  expect errors_with(samples.analyze("5 9 9 9 9", "ox"), trials) == 0
}

// What comes before a mark in one place. "_" stands for a word, and "?" for an undefined chord.
table Before    | pressed: Str | text: Str | touches: Bool | is_mistake: Bool {
  space         | "_"          | "_ "      | false         | false
  word          | "_"          | "_"       | true          | false
  line_break    | "_ R-R"      | "_\n"     | false         | false
  mark          | "_ TKEG"     | "_°"      | true          | false
  dash          | "_ TKARB"    | "_—"      | true          | false
  spaced_dash   | "_ TKARB"    | "_ -- "   | false         | false
  missed_word   | ""           | "_"       | true          | true
  spaced_missed | ""           | "_ "      | false         | true
  name          | "? ?"        | "_"       | true          | true
  spaced_name   | "? * ? ?"    | "_ "      | false         | true
}

// What comes after it. `touches` is none if that's no word.
table After     | pressed: Str | text: Str | touches: Bool? | is_mistake: Bool {
  space         | "_"          | " _"      | false          | false
  word          | "_"          | "_"       | true           | false
  line_break    | "R-R _"      | "\n_"     | false          | false
  mark          | "TKEG _"     | "° _"     | none           | false
  spaced_mark   | "TKEG _"     | " ° _"    | none           | false
  dash          | "TKARB _"    | "--_"     | none           | false
  missed_word   | ""           | "_"       | true           | true
  spaced_missed | ""           | " _"      | false          | true
  name          | "? ?"        | "_"       | true           | true
  spaced_name   | "? ?"        | " _"      | false          | true
}

// Each place has words and undefined chords of its own, so that only the mark's problem repeats.
fn marked_session(mark: Str, places: [(Before, After)]) -> Analysis {
  var personal = samples.one_file(`{"R-R": "{#Return}", "TKARB": "--", "TKEG": "°"}`)
  var pressed = "", text = ""
  for at, (before, after) in places {
    ending = ["-F", "-RB", "-PLT", "-GSDZ", "-FRPBLG"][at]
    sides = [("STK", "Ann{at}", before.pressed), ("PWHR", "Bob{at}", after.pressed)]
    [left, right] = sides.map(((keys, word, pattern)) => {
      personal = personal.with_entry(chords.parse_file("{keys}{ending}"), word)
      pattern.replace("_", "{keys}{ending}").replace("?", "{keys}AO*EU{ending[1..]}")
    }) else panic("a mark has two sides")

    personal = personal.with_entry(chords.parse_file("SKWR{ending}"), "Cy{at}")
    pressed.add("SKWR{ending} {left} PHAERBG {right} ")
    text.add(
      "Cy{at} {before.text.replace("_", "Ann{at}")}{mark}{after.text.replace("_", "Bob{at}")} "
    )
  }

  Analysis(chords.parse_file(pressed), personal, text)
}

// Takes the entry that's suggested for the mark, and looks at the spaces that it then leaves.
fn expect_spacing_kept(mark: Str, places: [(Before, After)]) {
  found = marked_session(mark, places)
  outline = chords.parse_file("PHAERBG")
  offered = advise(found).suggestions.first_where(one => one.trial.entry.outline == outline)?.trial
    else panic("the mark gets an entry")

  always_before = places.all(place => place.0.touches)
  next_words = places.filter_map(place => place.1.touches)
  always_after = next_words.has(true) and not next_words.has(false)
  hangs_on = ",:;.?!".contains(mark) and not always_after

  personal = found.dictionary.with_entry(outline, offered.entry.definition)
  written = words.join(Draft(chords.parse_file("STK-F PHAERBG PWHR-F"), personal, Setup {}).words)
  expect written
    == "Ann0{if always_before or hangs_on { "" } else { " " }}{mark}{if always_after { "" } else { " " }}Bob0"
}

const marks = `!"#$%&()*+,./:;<=>?@[\]^_{|}~«»€§…`

test "whatever the mark, its entry keeps a space or a touch that it has in every place" {
  mark = "{each(marks.char_list())}"
  place = (each(Before.space, Before.word), each(After.space, After.word, After.mark))
  expect_spacing_kept(mark, [place, place])
}

test "each place has its say, whatever is beside the mark and even within a larger correction" {
  usual = each((Before.word, After.word), (Before.word, After.mark))
  (before, after) = (each(Before.all), each(After.all))
  if before.is_mistake and after.is_mistake { return }
  expect_spacing_kept("/", [usual, (before, after), usual])
}

type Places = List<(Before, After)> where it.size <= 3

test "so it has among any other places" (drawn: Places, is_after_space: Bool, choice: u8) {
  usual = (if is_after_space { Before.space } else { Before.word }, After.dash)
  others = drawn.filter(place => not (place.0.is_mistake and place.1.is_mistake))
  expect_spacing_kept(
    "{marks.char_list()[choice % marks.char_count()]}",
    [usual] + others + [usual],
  )
}

table NewLine | markup: Str    | text: Str {
  joined      | "\{^\n^}"      | "\n"
  passing     | "\{^~|\n^}"    | "\n"
  key         | `{#Return}`    | "\n"
  plain       | "\n"           | "\n"
  windows     | "\{^}\r\n\{^}" | "\n"
  indented    | "\{^\n\n\t^}"  | "\n\n"
  capital     | "\{^\n^}\{-|}" | "\n"
}

// A mistake beside a line break, which "_" stands for. TKPWHR has the entry.
table AtBreak  | entry: Str            | pressed: Str          | text: Str {
  name_after   | "_"                   | "TKPWHR PH*BG"        | "_Lee"
  name_before  | "_"                   | "PH*BG TKPWHR 7"      | "Lee_7"
  names        | "_"                   | "PH*BG TKPWHR TKOPBL" | "Jan de Vries_Lee"
  two_lines    | "_"                   | "TKPWHR TKPWHR PH*BG" | "__Lee"
  added_stop   | "_"                   | "SAT TKPWHR PH*BG"    | "sat._Lee"
  speaker      | "_"                   | "TKPWHR PH*BG 7"      | "_THE COURT: 7"
  taken_in     | `_A{.}`               | "TKPWHR THR"          | "_A. Their"
  word_before  | `_A{.}`               | "THR TKPWHR 7"        | "their_A. 7"
  added_mark   | `_A{.}`               | "TKPWHR 7"            | "?_A. 7"
  changed_mark | `_Q{.}`               | "TKPWHR 7"            | "_Q: 7"
  first_word   | "_There own"          | "TKPWHR"              | "_Their cat"
  last_mark    | `{.}_`                | "TKPWHR 7"            | "?_7"
  joined_mark  | `{.}_`                | "TKPWHR 7"            | "%_7"
  two_breaks   | `_BY MR. SMITH:_Q{.}` | "TKPWHR 7"            | "_BY MR. DE VRIES:_Q. 7"
}

// Shows words in small letters, with a space after each, and a ¶ for each line break.
fn as_paragraphs(text: Str) -> Text { words.caseless(words.split(text.replace("\n", " ¶ "))) }

fn paragraphs_with(trials: [Trial], found: Analysis) -> Text {
  var personal = copy found.dictionary, text = ""
  for tried in trials {
    personal = personal.with_pasted(tried.entry.outline, tried.entry.definition)
  }

  for part in Draft(found.session.written, personal, Setup {}).translations {
    part.each_action(found.session.written, personal, action => {
      if action is :write(piece) { text.add(" {piece.text}") }
    })
  }

  as_paragraphs(text)
}

// The mistakes come twice, each between numbers of its own.
fn session_with_breaks(mistakes: [AtBreak], entry: Str, line: NewLine, job: Str) -> Analysis {
  var pressed = "", text = ""
  for at, mistake in mistakes + mistakes {
    number = ["1", "2", "3", "4", "5", "12", "13", "14", "15", "23"][at]
    pressed.add("OEPB {number} {mistake.pressed} ")
    text.add(" own {number}")
    text.add(if mistake.text[0].is_letter() { " {mistake.text}" } else { mistake.text })
  }

  files = [dictionary.File("job", job), dictionary.File("main", samples.entries)]
  personal =
    Dictionary(files).with_entry(chords.parse_file("TKPWHR"), entry.replace("_", line.markup))
  Analysis(chords.parse_file(pressed), personal, text.replace("_", line.text))
}

test "a mistake beside a line break is mended, and the break stays where it was" {
  (mistake, line, job) = (each(AtBreak.all), each(NewLine.all), each(`{}`, `{\rtf1}`))
  found = session_with_breaks([mistake], mistake.entry, line, job)
  trials = advise(found).suggestions.map(suggestion => suggestion.trial)
  text = "own 1 {mistake.text} own 2 {mistake.text}"
  expect paragraphs_with(trials, found) == as_paragraphs(text.replace("_", line.text))
}

test "whatever the mistakes, no entry takes a line break away, alone or with the others" (
  drawn: List<AtBreak>,
  entry: AtBreak,
  line: NewLine,
  is_rtf: Bool,
) {
  job = if is_rtf { `{\rtf1}` } else { `{}` }
  found = session_with_breaks(drawn.first_items(5), entry.entry, line, job)
  trials = advise(found).suggestions.map(suggestion => suggestion.trial)
  lines = paragraphs_with([], found).count("¶")
  for tried in trials { expect paragraphs_with([tried], found).count("¶") == lines }
  expect paragraphs_with(trials, found).count("¶") == lines
}

test "an entry isn't suggested if it takes a chord from another that starts a line" {
  pressed = "TPH TO SAT TPH TO KWRE TPH TO STOP TPH TO OEPB"
  text = "into sat into yes into stop into own"
  expect suggested(pressed, text) == ["TPH/TO=into"]
  expect suggested(pressed, text, [("TO/OEPB", `to{#Return}own`)]).is_empty()
}

test "nor is the second of two that only do so together" {
  // TPH/TO would stop TO/WAUL from being used, but only once KOE/TPH no longer takes its TPH.
  pressed =
    "TPH TO SAT TPH TO KWRE TPH TO STOP SKEU KOE 1 SKEU KOE 2 SKEU KOE 3 SKEU KOE TPH TO WAUL"
  text = "into sat into yes into stop Lee 1 Lee 2 Lee 3 ski coin to wall"
  found = samples.analyze(pressed, text, [("KOE/TPH", "coin"), ("TO/WAUL", `to{#Return}wall`)])
  trials = [("TPH TO", "into"), ("SKEU KOE", "Lee")].map(((outline, definition)) => {
    trial.run(trial.NewEntry { outline: chords.parse_file(outline), definition }, found)
  })

  expect trials.all(tried => tried.keeps_line_breaks)
  expect drop_line_losers(found, trials) == trials[..1]
}

// What a speaker's chord wrote in the last job.
table OldSpeaker | markup: Str {
  titled         | `MR. SMITH:{-|}`
  no_capital     | "MS. DE LA CRUZ:"
  one_word       | `JUROR{:}{-|}`
  small          | `Mr. Smith:{-|}`
  question       | `Q{.}`
  answer         | `A.{-|}`
}

// Returns the entries that have the speaker's chord, which starts each of these speeches.
fn entries_with_speaker(label: Label, speeches: [Speech], more: [(Str, Str)] = []) -> List<Text> {
  pressed = speeches.map(one => "{label.pressed} {one.pressed} TP-PL").join(" ")
  text = speeches.map(one => "{label.text} {one.text}.").join("\n")
  suggested(pressed, text, more).filter(entry => entry.contains("STPHAOFRPB"))
}

fn expect_speaker_mended(label: Label, old_speaker: OldSpeaker, speeches: [Speech], line: Str) {
  is_right = label.text.size == 2 and old_speaker.markup[0] == label.text[0]
  if is_right or label is :own_colon { return }

  wanted = "STPHAOFRPB={label.definition}"
  entries = entries_with_speaker(label, speeches, [("STPHAOFRPB", "{line}{old_speaker.markup}")])
  expect entries.all(entry => entry == wanted.replace("=", "={line}"))
  if speeches.count(one => one is :right | :number | :slipped) >= 2
      and speeches.count(one => one is :missed_first) == 0 {
    expect entries.size == 1 and entries_with_speaker(label, speeches).has(wanted)
  }
}

test "a wrong speaker gets the entry that it would if undefined, and none with a first word" {
  speech = each(Speech.all)
  speeches = [speech, speech] + List.filled(each(0, 2), Speech.right)
  expect_speaker_mended(each(Label.all), each(OldSpeaker.all), speeches, each("", "\{^\n^}"))
}

test "so it does in a longer deposition" (
  label: Label,
  old_speaker: OldSpeaker,
  drawn: List<Speech>,
) {
  expect_speaker_mended(label, old_speaker, drawn.first_items(12), `{#Return}`)
}

test "a wrong speaker keeps the rest of the entry, and its capital if the name is an odd one" {
  (old_entry, label, wanted) = each(
    ("\{.}\{^\n^}MR. SMITH:\{-|}", ".\nMR. JONES:", "\{.}\{^\n^}MR. JONES:\{-|}"),
    ("BY MR. SMITH:\{^\n^}Q\{.}", " BY MR. JONES:\nQ.", "BY MR. JONES:\{^\n^}Q\{.}"),
    ("MR. SMITH:\{^\n^}\{-|}", " THE COURT:\n", "THE COURT:\{^\n^}\{-|}"),
    (`MR. SMITH:{-|}`, " MR. McDONALD:", `MR. McDONALD:{-|}`),
    (`SMITH:{-|}`, " MR. SMITH:", `MR. SMITH:{-|}`),
  )
  text = "sat{label} Yes own{label} Yes"
  expect suggested("SAT STPHAO KWRE OEPB STPHAO KWRE", text, [("STPHAO", old_entry)])
    == ["STPHAO={wanted}"]
}

test "a wrong speaker takes in no first word where the stop before is matched with the label's" {
  pressed = "STPHAO KWRE TP-PL STPHAO 1 TP-PL STPHAO 2 STOP TP-PL STPHAO SAT TP-PL STPHAO SAT"
  text = "A. Yes.\nA. 1.\nA. 2 stop?\nA. He sat?\nA. He sat"
  entries = suggested(pressed, text, [("STPHAO", `MR. SMITH:{-|}`)])
  expect entries.filter(entry => entry.contains("STPHAO")) == [`STPHAO=A{.}`]
}

test "a speaker keeps their entry when the first word's chord is a key from another speaker's" {
  expect_fewest_errors(:question, List.filled(5, Speech.undefined), false)
  speeches = [Speech.missed_second, :undefined, :missed_second, :undefined]
  expect_speaker_mended(:question, :small, speeches, `{#Return}`)
  expect_speaker_mended(:question, each(OldSpeaker.all), [each(Speech.all), Speech.undefined], "")
}
