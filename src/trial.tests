import ./samples

// Returns the errors before and after, and the trial.
fn tried(outline: Str, definition: Str, pressed: Str, text: Str) -> (Size, Trial) {
  (practice, personal) = samples.load(pressed, text)
  before = comparison.compare(practice, personal)
  entry = NewEntry { outline: chords.parse_file(outline), definition }
  (before.errors, run(entry, practice, personal, before))
}

fn changes(places: [Place]) -> List<Text> { places.map(place => "{place.before}>{place.after}") }

test "a replacement fixes some places and damages others" {
  (errors, trial) =
    tried("THR", "their", "THR KAT SAT THR THR HROG", "their cat sat there their log")
  expect (errors, trial.errors) == (2, 1)
  expect changes(trial.fixed) == ["there>their", "there>their"]
  expect changes(trial.damaged) == ["there>their"] and trial.damaged[0].written == Span(3, 4)
}

test "a new phrase damages the words that it swallows" {
  (_, trial) =
    tried("TPH/TO", "into", "TPH TO -T KAT SAT TPH TO STOP", "into the cat sat in to stop")
  expect changes(trial.fixed) == ["in to>into"] and changes(trial.damaged) == ["in to>into"]
}

test "damage is found where the entry is only folded in, or shifts the chords after it" {
  (_, folded) = tried("KAT", "Kat", "KAT SAT KATS", "Kat sat cats")
  expect changes(folded.damaged) == ["cats>Kats"]

  (_, shifted) = tried("-T/KAT", "the cat", "SAT -T KAT HROG", "sat the catalog")
  expect changes(shifted.damaged) == ["the catalog>the cat log"]
}

test "each try of a drill is a place, and a side effect that helps isn't" {
  (_, drill) = tried("KOE/WAUL", "coal", "KOE WAUL KOE WAUL KOE WAUL", "coal coal coal")
  expect count(drill.fixed) == 3

  (errors, period) = tried("TP-P", `{.}`, "KAT TP-P SAT", "cat. Sat")
  expect (errors, period.errors) == (2, 0) and count(period.fixed) == 1
}

test "raw steno is quoted whole, even if its last keys spell the final word" {
  (_, trial) = tried("#KR*E", "E", "A #KR*E SAT", "a E sat")
  expect changes(trial.fixed) == ["#KR*E>E"]
}

test "an entry that changes no word fixes and damages nothing" (
  strokes: List<samples.Stroke>,
  final_words: List<samples.FinalWord>,
) {
  (errors, trial) =
    tried("-T/-T", "the the", samples.chord_text(strokes), samples.final_text(final_words))
  expect trial.errors == errors and trial.fixed.is_empty() and trial.damaged.is_empty()
}

test "more errors never go without a damaged place" (
  strokes: List<samples.Stroke>,
  final_words: List<samples.FinalWord>,
  stroke: samples.Stroke,
  word: samples.FinalWord,
) {
  (errors, trial) =
    tried(stroke.text, word.text, samples.chord_text(strokes), samples.final_text(final_words))
  expect trial.errors <= errors or not trial.damaged.is_empty()
}
