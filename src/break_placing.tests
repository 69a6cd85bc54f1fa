import ./excerpt { Excerpt }
import ./line_breaks { LineBreaks }
import ./samples
import ./words

// Returns the text with a ¶ where TKPWHR's break is placed. "_" stands for the break in its entry.
fn placed(entry: Str, pressed: Str, text: Str) -> Text {
  found = samples.analyze(pressed, text, [("TKPWHR", entry.replace("_", `{#Return}`))])
  final_words = found.session.final_words[..]
  everything = Excerpt {
    chords: Span(0, found.session.written.size),
    words: Span(0, final_words.size),
  }

  [one] = LineBreaks(found).within(everything) else panic("there's one break")
  "{words.join(final_words[..one.next_word])}¶{words.join(final_words[one.next_word..])}"
}

test "words that weren't changed stay on their side of a break, and added ones go after it" {
  expect placed("ox_elk", "TKPWHR", "ox\nold elk") == "ox¶old elk"
  expect placed("ox_elk", "TKPWHR", "ox old elk") == "ox¶old elk"
}

test "new words go on the side of a break whose old ones were changed" {
  expect placed("ox_elk", "TKPWHR", "old ram elk") == "old ram¶elk"
  expect placed("ox_elk", "TKPWHR", "ox old ram") == "ox¶old ram"
}

test "if both sides of a break were changed, the first keeps its length and each keeps a word" {
  expect placed("big ox_elk", "TKPWHR", "an old ram fed") == "an old¶ram fed"
  expect placed("big ox_elk", "TKPWHR", "old ram") == "old¶ram"
}

test "the final text's own line says where a break goes among changed words" {
  expect placed("ox_elk", "TKPWHR", "an old\nram fed") == "an old¶ram fed"
}

test "a break doesn't part a mark from the word that it touches" {
  expect placed("ox_elk", "TKPWHR", "ram, old hen") == "ram,¶old hen"
}

test "a break moves past dropped words to a line that follows a mark, but not to a wrapped one" {
  expect placed("ox_", "TKPWHR SAT", "ox fed well.\nsat") == "ox fed well.¶sat"
  expect placed("ox_", "TKPWHR SAT", "ox fed\nwell sat") == "ox¶fed well sat"
}
