import ./samples

// Shows each pair as its number of units, its final words and its fit.
fn paired(pressed: Str, text: Str) -> Text {
  (practice, personal) = samples.load(pressed, text)
  pairs = pair_up(practice, personal, comparison.compare(practice, personal))
  pairs
    .map(pair => {
      fit = match pair.fit {
        :right => ""
        :explained(finding) => " ({finding.cause.name})"
        :unexplained => " (?)"
      }

      "{pair.units.size()}:{words.join(pair.words.of(practice.final_words))}{fit}"
    })
    .join(" | ")
}

test "corrections that touch are told apart" {
  expect paired("KAPT TPH TO TKPWHR SAT", "cat into log sat")
    == "1:cat (slip) | 2:into (division) | 1:log (?) | 1:sat"
  expect paired("KAT HROG SEUR", "cat log. Sir")
    == "1:cat log (division) | 0:. (?) | 1:Sir (capitals)"
}

test "a word that matches by chance doesn't hide a division" {
  expect paired("KAT A HROG A", "catalog a") == "3:catalog (division) | 1:a"
}

test "an unexplained run is kept in one piece" {
  expect paired("KOE A SKEU A", "Kowalski a") == "3:Kowalski (?) | 1:a"
  dropped = "an ox and the elk sat by the old mill and fed a cat all day,"
  expect paired("KWRE -T KAT SAT", "yes {dropped} the cat sat")
    == "1:yes | 0:{dropped} (?) | 1:the | 1:cat | 1:sat"
}

test "an undefined chord that spells its word isn't just a matter of capitals" {
  expect paired("WAS", "was") == "1:was (?)"
}

test "chords and words are paired even if there are none of either" {
  expect paired("", "") == "" and paired("KPA", "") == "1:"
  expect paired("", "a cat") == "0:a cat (?)" and paired("A KAT", "") == "2: (?)"
}

test "a wrong or extra word isn't taken for a slip that would swallow it" {
  expect paired("KAT SAT", "kit sat") == "1:kit (?) | 1:sat"
  expect paired("KAT SAT", "sat") == "1: (?) | 1:sat"
  expect paired("KAPT HROG", "ox catalog") == "0:ox (?) | 2:catalog (slip)"
  expect paired("KAPT HROG", "ox log") == "1:ox (?) | 1:log"
}
