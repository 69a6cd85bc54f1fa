// Looks up the places where some chords were written, whatever they were translated as.
import ./chords { Chord }
import ./span { Span }

pub type Concordance { written: List<Chord>, positions: Map<Chord, List<Size>> }

pub fn Concordance.new(written: [Chord]) -> Concordance {
  var positions = Map<Chord, List<Size>>()
  for at, chord in written { positions.get_or_insert(chord, []).push(at) }
  Concordance { written: copy written, positions }
}

// A common chord has thousands of uses, so they're only found as they're asked for.
pub type Uses { outline: [Chord], written: [Chord], starts: [Size] }

pub Uses is Iterator {
  fn next(edit self) -> Span? {
    size = @outline.size
    at = try @starts.find_where(start => @written[start..].first_items(size) == @outline)
    found = Span(@starts[at], @starts[at] + size)
    @starts = @starts[at + 1..]
    found
  }
}

// Returns each place where these chords were written, in order.
pub fn Concordance.uses(self, outline: [Chord]) -> Uses {
  starts = @positions.get(outline[0]) else panic("the outline is from this session")
  Uses { outline, written: @written, starts }
}

test "the uses of an outline may overlap, and have all of its chords" {
  concordance = Concordance(chords.parse_file("S S S T S"))
  expect concordance.uses(chords.parse_file("S S")).list() == [Span(0, 2), Span(1, 3)]
  expect concordance.uses(chords.parse_file("T T")).list().is_empty()
}
