import ./samples

fn divided(written: Str, entries: Str) -> Text {
  outline = chords.parse_file(written)
  translations = translate(outline, samples.one_file(entries))
  translations
    .map(each_one => {
      used = each_one.outlines(outline).map(part => chords.outline_text(part))
      if used.is_empty() { "?" } else { used.join("+") }
    })
    .join(" ")
}

test "the longest entry wins" {
  entries = `{"KAT": "cat", "A": "a", "KAT/A/HROG": "catalog", "A/HROG": "analog"}`
  expect divided("KAT A HROG", entries) == "KAT/A/HROG"
  expect divided("KAT A A HROG HROG", entries) == "KAT A A/HROG ?"
}

test "an entry never takes part of an earlier one" {
  expect divided("S T K", `{"S/T": "one", "T/K": "two"}`) == "S/T ?"
}

test "a suffix key is folded in only when the chord has no entry" {
  entries = `{"KAT": "cat", "-S": "{^s}", "KAT/HROG": "catalog", "HRO": "low", "HROS": "loss"}`
  expect divided("KATS KAT HROGS HROS KATD", entries) == "KAT+-S KAT/HROG+-S HROS ?"
}

type LeftKey = s | t | k
type ShortOutline = List<LeftKey> where 1 <= it.size <= 3

fn spelled(keys: [LeftKey]) -> Text { keys.map(key => key.name.upper_ascii()).join("/") }

test "chords are divided into entries as a plain model divides them" (
  written: List<LeftKey>,
  outlines: List<ShortOutline>,
) {
  defined = Set.of(outlines.map(outline => spelled(outline)))
  var model = List<Text>()
  for key in written {
    model.push(key.name.upper_ascii())
    for first in 0..model.size {
      joined = model[first..].join("/")
      if defined.has(joined) {
        model.truncate(first)
        model.push(joined)
        break
      }
    }
  }

  entries = defined.keys().map(outline => "\"{outline}\": \"word\"").join(",")
  expect divided(spelled(written), "\{{entries}}")
    == model.map(outline => if defined.has(outline) { outline } else { "?" }).join(" ")
}
