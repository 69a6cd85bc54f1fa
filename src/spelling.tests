import server/scenarios { CommandResult }
import ./main { run_session }
import ./samples { proposed, scored }
import ./suggestions

test "a capital that may only start a sentence is tried both ways" {
  expect proposed("KAPT SAT TP-PL KAPT", "Cat sat. Cat") == ["KAPT=cat", "KAPT=Cat"]
  expect proposed("HRAOE SAT TP-PL HRAOE", "Lee sat. Lee") == ["HRAOE=Lee"]
  expect proposed("EU SAT TP-PL EU STOP A", "I sat. I stop i") == ["EU=I"]
}

test "a word with a later capital, or a letter with a full stop, is only tried as it was written" {
  expect proposed("TKPWHR SAT TP-PL TKPWHR", "THE COURT sat. THE COURT") == ["TKPWHR=THE COURT"]
  expect proposed("TKPWHR SAT TP-PL TKPWHR", "CataLog sat. CataLog") == ["TKPWHR=CataLog"]
  expect proposed("TKPWHR TP-PL KAT TKPWHR TP-PL", "A. Cat A.")
    == ["TKPWHR=A", `TKPWHR/TP-PL=A{.}`, "TKPWHR/TP-PL=A."]
}

test "an entry keeps the capitals of an abbreviation" with scenarios {
  pressed = "A*EUDZ WAS THR TP-PL HE SAT TP-PL A*EUDZ WAS TP-PL"
  entries =
    `{"WAS": "was", "THR": "there", "TP-PL": "{.}", "HE": "he", "SAT": "sat", ` + `"AEUDZ": "aids"}`
  text = "AIDS was there. He sat. AIDS was.\n"
  stdout = """
    No.  Chords  Translation  Final text  Correction
    1    A*EUDZ  A*EUDZ       AIDS        finger slip: meant AEUDZ
    2    WAS     was          was
    3    THR     there        there
    4    TP-PL   .            .
    5    HE      He           He
    6    SAT     sat          sat
    7    TP-PL   .            .
    8    A*EUDZ  A*EUDZ       AIDS        finger slip: meant AEUDZ
    9    WAS     was          was
    10   TP-PL   .            .

    10 chords (0 erased or erasing), 10 final words
    2 errors in 2 corrections
      finger slip: 2

    Suggested entries

    1. Add "A*EUDZ": "AIDS"
       Fixes 2 places and damages 0. Errors go from 2 to 0.
       Fixes:
         chord 1: [AIDS] was there. He  ("A*EUDZ" becomes "AIDS")
         chord 8: . He sat. [AIDS] was.  ("A*EUDZ" becomes "AIDS")

    """
  expect run_session(pressed, [("main.json", entries)], text) == CommandResult { stdout }
}

test "an entry drops the capital of an A that starts a sentence" with scenarios {
  pressed = "AEUF KAR SAT TP-PL AEUF HRAUR WAS THR TP-PL"
  entries = `{"AEU": "a", "KAR": "car", "SAT": "sat", "TP-PL": "{.}", "HRAUR": "lawyer", `
    + `"WAS": "was", "THR": "there"}`
  text = "A car sat. A lawyer was there.\n"
  stdout = """
    No.  Chords  Translation  Final text  Correction
    1    AEUF    AEUF         A           finger slip: meant AEU
    2    KAR     car          car
    3    SAT     sat          sat
    4    TP-PL   .            .
    5    AEUF    AEUF         A           finger slip: meant AEU
    6    HRAUR   lawyer       lawyer
    7    WAS     was          was
    8    THR     there        there
    9    TP-PL   .            .

    9 chords (0 erased or erasing), 9 final words
    2 errors in 2 corrections
      finger slip: 2

    Suggested entries

    1. Add "AEUF": "a"
       Fixes 2 places and damages 0. Errors go from 2 to 0.
       Fixes:
         chord 1: [A] car sat. A  ("AEUF" becomes "A")
         chord 5: A car sat. [A] lawyer was there.  ("AEUF" becomes "A")

    """
  expect run_session(pressed, [("main.json", entries)], text) == CommandResult { stdout }
}

table Letter       | text: Str {
  small            | "a"
  capital          | "A"
  other_small      | "k"
  other_capital    | "K"
  accented_small   | "é"
  accented_capital | "É"
  apostrophe       | "'"
}

type Spelling = List<Letter> where 1 <= it.size <= 3

table Ending   | pressed: Str | text: Str {
  nothing      | ""           | ""
  written_stop | "TP-PL"      | "."
  added_stop   | ""           | "."
  added_comma  | ""           | ","
}

// Whether an entry may write `written` for this word of the final text.
fn may_spell(written: Str, final_words: [Word], at: Size) -> Bool {
  word = final_words[at].text
  if written == word { return true }

  letters = word.char_list()
  has_stop = final_words.get(at + 1) == Word { text: ".", is_attached: true }
  written == unicode.lower(word)
    and not letters[1..].any(letter => unicode.is_upper(letter))
    and not (letters.size == 1 and has_stop)
}

test "an entry spells each word as the final text does, but for a capital that starts a sentence" (
  first: Spelling,
  second: Spelling?,
  ending: Ending,
) {
  spellings: List<Spelling> = if second is some(more) { [first, more] } else { [first] }
  phrase = spellings.map(spelling => spelling.map(letter => letter.text).join("")).join(" ")

  // The phrase starts two sentences, and is known in lower case from the end of the text.
  said = "SAT TP-PL TKPWHR {ending.pressed}"
  sentence = "Sat. {phrase}{ending.text}"
  text = "{sentence} 12. {sentence} 34."
  found =
    samples.analyze("{said} 12 TP-PL {said} 34 TP-PL SAT", "{text} Sat {unicode.lower(phrase)}")

  final_words = words.split(text)
  advice = suggestions.advise(found)
  expect not advice.suggestions.is_empty()
  for suggestion in advice.suggestions {
    for action in markup.parse(suggestion.trial.entry.definition) {
      :write(piece) = action else continue
      for word in words.split(piece.text) {
        fits = List.filled_by(final_words.size, at => may_spell(word.text, final_words, at))
        expect fits.has(true)
      }
    }
  }
}

test "an entry that starts with a full stop gives no capital to a word that has none" {
  expect scored("SAT TP-PL KAT STOP TP-PL KAT", "sat. cat's paw stop. cat's paw")
    == [`TP-PL/KAT={.}{}cat's paw +2 -0`]
}
