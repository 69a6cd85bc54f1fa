import ./draft { Draft }
import ./samples

// Returns the errors before and after, and the trial.
fn tried(outline: Str, definition: Str, pressed: Str, text: Str) -> (Size, Trial) {
  found = samples.analyze(pressed, text)
  entry = NewEntry { outline: chords.parse_file(outline), definition }
  (found.compared.errors, run(entry, found))
}

fn changes(places: [Place]) -> List<Text> { places.map(place => "{place.before}>{place.after}") }

test "a replacement fixes some places and damages others" {
  (errors, trial) =
    tried("THR", "their", "THR KAT SAT THR THR HROG", "their cat sat there their log")
  expect (errors, trial.errors) == (2, 1)
  expect changes(trial.fixed) == ["there>their", "there>their"]
  expect changes(trial.damaged) == ["there>their"] and trial.damaged[0].written == Span(3, 4)
}

test "a new phrase damages the words that it swallows" {
  (_, trial) =
    tried("TPH/TO", "into", "TPH TO -T KAT SAT TPH TO STOP", "into the cat sat in to stop")
  expect changes(trial.fixed) == ["in to>into"] and changes(trial.damaged) == ["in to>into"]
}

test "damage is found where the entry is only folded in, or shifts the chords after it" {
  (_, folded) = tried("KAT", "Kat", "KAT SAT KATS", "Kat sat cats")
  expect changes(folded.damaged) == ["cats>Kats"]

  (_, shifted) = tried("-T/KAT", "the cat", "SAT -T KAT HROG", "sat the catalog")
  expect changes(shifted.damaged) == ["the catalog>the cat log"]
}

test "each try of a drill is a place, and a side effect that helps isn't" {
  (_, drill) = tried("KOE/WAUL", "coal", "KOE WAUL KOE WAUL KOE WAUL", "coal coal coal")
  expect count(drill.fixed) == 3

  (errors, period) = tried("TP-P", `{.}`, "KAT TP-P SAT", "cat. Sat")
  expect (errors, period.errors) == (2, 0) and count(period.fixed) == 1
}

test "raw steno is quoted whole, even if its last keys spell the final word" {
  (_, trial) = tried("#KR*E", "E", "A #KR*E SAT", "a E sat")
  expect changes(trial.fixed) == ["#KR*E>E"]
}

test "an entry that changes no word fixes and damages nothing" (
  strokes: List<samples.Stroke>,
  final_words: List<samples.FinalWord>,
) {
  (errors, trial) =
    tried("-T/-T", "the the", samples.chord_text(strokes), samples.final_text(final_words))
  expect trial.errors == errors and trial.fixed.is_empty() and trial.damaged.is_empty()
}

test "more errors never go without a damaged place" (
  strokes: List<samples.Stroke>,
  final_words: List<samples.FinalWord>,
  stroke: samples.Stroke,
  word: samples.FinalWord,
) {
  (errors, trial) =
    tried(stroke.text, word.text, samples.chord_text(strokes), samples.final_text(final_words))
  expect trial.errors <= errors or not trial.damaged.is_empty()
}

// An entry, what its chords wrote before, and whether the entry keeps those words.
table Change | pressed: Str | before: Str | after: Str   | keeps_words: Bool {
  other_word | "THR"        | "there"     | "their"      | false
  joined     | "TPH TO"     | "in to"     | "into"       | false
  divided    | "KAT HROG"   | "catalog"   | "cat log"    | false
  shortened  | "OFT"        | "of the"    | "the"        | false
  one_of_two | "THR OEPB"   | "there own" | "their own"  | false
  word_after | "THR"        | "there"     | "there is"   | true
  word_first | "SEUR"       | "sir"       | "dear sir"   | true
  word_in    | "KWRE SEUR"  | "yes sir"   | "yes my sir" | true
}

// One try of a drill. It wants what the entry writes, or was right without the entry.
type Try = wanted | was_right | wanted_without_chords | chords_without_words
type Drill = List<Try> where it.size <= 7

data RightTry { written: Span, final_words: Span }

fn drilled(change: Change, drill: [Try]) -> (Trial, List<RightTry>) {
  var pressed = "", text = "", right_tries = List<RightTry>()
  for one in drill {
    (first_chord, first_word) = (pressed.words().count(), text.words().count())
    if one is not :wanted_without_chords { pressed.add("{change.pressed} ") }
    if one is :wanted | :wanted_without_chords { text.add("{change.after} ") }
    if one is :was_right {
      text.add("{change.before} ")
      right_tries.push(RightTry {
        written: Span(first_chord, pressed.words().count()),
        final_words: Span(first_word, text.words().count()),
      })
    }
  }

  (tried(change.pressed, change.after, pressed, text).1, right_tries)
}

fn overlap(first: Span, second: Span) -> Bool {
  first.start < second.end and second.start < first.end
}

fn touches(places: [Place], written: Span) -> Bool {
  places.any(place => overlap(place.written, written))
}

fn quotes(places: [Place], final_words: Span) -> Bool {
  places.any(place => overlap(place.final_words, final_words))
}

test "in a drill, each try that was right is listed as damaged, and no other drill has damage" {
  change = each(Change.all)
  for number in 2..128 {
    (trial, right_tries) = drilled(change, tries_of(number))
    expect trial.damaged.is_empty() == right_tries.is_empty()

    // A drill's chords are all alike, so a lost word is found by the final words that are quoted.
    // An added word has none of those, and is found by its chords.
    for right in right_tries {
      expect if change.keeps_words {
        touches(trial.damaged, right.written)
      } else {
        quotes(trial.damaged, right.final_words)
      }
    }
  }
}

test "a try that was right isn't hidden by others that were dropped or are extra" (
  change: Change,
  drill: Drill,
) {
  (trial, right_tries) = drilled(change, drill)
  if drill.all(one => one is :wanted | :wanted_without_chords) { expect trial.damaged.is_empty() }
  if not change.keeps_words and not right_tries.is_empty() {
    expect right_tries.any(right => quotes(trial.damaged, right.final_words))
  }
}

test "a fix doesn't hide the damage beside it" {
  (errors, drill) =
    tried("TPH/TO", "into", "TPH TO TPH TO TPH TO TPH TO TPH TO", "into into in to into")
  expect (errors, drill.errors) == (8, 2)
  expect changes(drill.damaged) == ["in to>into"] and drill.damaged[0].written == Span(4, 6)
  expect count(drill.damaged) == 1

  (_, speaker) = tried("TKPWHR", `THE COURT:{-|}`, "TKPWHR SAT", "THE COURT sat")
  expect changes(speaker.damaged) == ["TKPWHR sat>THE COURT: Sat"]
}

fn texts_of(some_words: [Word]) -> List<Text> { some_words.map(word => word.text) }

type Strokes = List<samples.Stroke> where it.size <= 3
type FinalWords = List<samples.FinalWord> where it.size <= 3
type Passages = List<(Strokes, FinalWords)> where it.size <= 4

data Fenced { written: Span, wanted: List<Text> }

fn expect_places_fit(entry: NewEntry, found: Analysis, fenced: [Fenced]) {
  (practice, personal) = (found.session, found.dictionary)
  changed = personal.with_entry(entry.outline, entry.definition)
  trial = run(entry, found)

  // A change of markup may help only by a side effect, which isn't a fixed place.
  changes_word = chords.outline_text(entry.outline) is "-T" | "KAT" | "HROG" | "KAPT" | "TKPWHR"
    and not entry.definition.is_empty()

  var total = 0
  for Fenced { written, wanted } in fenced {
    old_words = texts_of(Draft(written.of(practice.written), personal, practice.setup).words)
    new_words = texts_of(Draft(written.of(practice.written), changed, practice.setup).words)
    before = samples.plain_distance(old_words, wanted)
    after = samples.plain_distance(new_words, wanted)
    total += after

    if after > before { expect touches(trial.damaged, written) }
    if after < before and changes_word { expect touches(trial.fixed, written) }
    if after == 0 or new_words == old_words { expect not touches(trial.damaged, written) }
    if before == 0 or new_words == old_words { expect not touches(trial.fixed, written) }
  }

  expect trial.errors == total
}

// Each passage stands between two long runs of words that are right and that nothing else has. No
// shortest path leaves those, so a passage's errors can be counted by themselves.
test "the places agree with a plain count of each passage's errors" (drawn: Passages) {
  var personal = samples.personal(), pressed = "", text = ""
  var fenced = List<Fenced>(), entries = Set<NewEntry>()
  for at, (strokes, final_words) in drawn {
    fences = ["STKPW-F", "STKPW-L"].map(chord => "{chord}{["T", "S", "D", "Z"][at]}")
    runs = fences.map(chord => List.filled_by(8, n => "{chord.lower_ascii()}{n}").join(" "))
    for side, chord in fences {
      personal = personal.with_entry(chords.parse_file(chord), "\{}{runs[side]}")
    }

    start = pressed.words().count()
    said = strokes.filter(stroke => stroke is not :eraser)
    pressed.add("{fences[0]} {samples.chord_text(said)} {fences[1]} ")
    wanted = "{runs[0]} {samples.final_text(final_words)} {runs[1]} "
    text.add(wanted)
    fenced.push(Fenced {
      written: Span(start, pressed.words().count()),
      wanted: texts_of(words.split(wanted)),
    })

    // An entry that suits one passage may well damage another.
    for size in 1..=said.size {
      outline = chords.parse_file(samples.chord_text(said[..size]))
      entries.add(NewEntry { outline, definition: samples.final_text(final_words) })
    }
  }

  found = Analysis(chords.parse_file(pressed), personal, text)
  for entry in entries { expect_places_fit(entry, found, fenced) }
}

test "each try of a drill that's fixed or damaged is a place" {
  text = "cat log cat log catalog cat log catalog cat log cat log"
  (_, trial) = tried("KAT/HROG", "cat log", "KAT HROG ".repeat(7), text)
  expect (count(trial.fixed), count(trial.damaged)) == (5, 2)
}

test "a try that was right is damaged even if other tries now write its words" {
  (_, trial) =
    tried("TPH/TO/TPH/TO", "in to into", "TPH TO ".repeat(6), "in to in to into into into into")
  expect trial.damaged.map(place => place.written) == [Span(0, 4)]
}

fn tries_of(number: Int) -> List<Try> {
  number.to_radix(2, 1).bytes[1..].map(bit => if bit == '1' { Try.was_right } else { :wanted })
}

test "in any drill, an entry fixes as many places as want it, and damages as many as were right" {
  change = each(Change.all)
  for number in 2..128 {
    drill = tries_of(number)
    (trial, right_tries) = drilled(change, drill)
    expect count(trial.fixed) == drill.size - right_tries.size
    expect trial.damaged.map(place => place.written) == right_tries.map(right => right.written)
    expect count(trial.damaged) == right_tries.size
  }
}

fn text_of(change: Change, drill: [Try]) -> Text {
  drill.map(one => if one is :was_right { change.before } else { change.after }).join(" ")
}

test "an entry for two tries at once is judged on each pair of tries by itself" {
  change = each(Change.all.filter(one => not one.keeps_words))
  entry = text_of(change, tries_of(each(4..7)))
  outline = "{change.pressed} {change.pressed}"
  size = outline.words().count()
  for number in 64..128 {
    drill = tries_of(number)
    (_, trial) = tried(outline, entry, "{outline} ".repeat(3), text_of(change, drill))
    for at in 0..3 {
      wanted = texts_of(words.split(text_of(change, drill[2 * at..2 * at + 2])))
      before =
        samples.plain_distance(texts_of(words.split("{change.before} {change.before}")), wanted)
      after = samples.plain_distance(texts_of(words.split(entry)), wanted)
      written = Span(at * size, (at + 1) * size)
      if after > before { expect touches(trial.damaged, written) }
      if after == 0 { expect not touches(trial.damaged, written) }
      if before == 0 { expect not touches(trial.fixed, written) }
    }
  }
}
