// A small dictionary, and chords to draw sessions from, for the tests of other modules.

pub const entries: [u8] = embed "../test/dictionary.json"

// A few chords of each kind, so that generated sessions often repeat themselves.
pub table Stroke | text: Str {
  the            | "-T"
  cat            | "KAT"
  log            | "HROG"
  slipped_cat    | "KAPT"
  undefined      | "TKPWHR"
  phrase         | "OFT"
  suffix         | "-S"
  folded         | "KATS"
  prefix         | "RE"
  period         | "TP-PL"
  capital        | "KPA"
  last_capital   | "KA*PD"
  new_line       | "R-R"
  eraser         | "*"
}

pub fn chord_text(strokes: [Stroke]) -> Text { strokes.map(stroke => stroke.text).join(" ") }
