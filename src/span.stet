// The positions from start up to, but not including, end.
pub data Span { start: Size, end: Size } where start <= end

pub fn Span.new(start: Size, end: Size) -> Span {
  require start <= end

  Span { start, end }
}

pub fn Span.size(self) -> Size { @end - @start }
pub fn Span.is_empty(self) -> Bool { @start == @end }
pub spec fn Span.has(self, position: Int) -> Bool { @start <= position < @end }
pub fn Span.holds(self, other: Span) -> Bool { @start <= other.start and other.end <= @end }

pub fn Span.of<T>(self, items: [T]) -> [T] {
  require @end <= items.size

  items[@start..@end]
}

// Returns the empty span at a position.
pub fn at(position: Size) -> Span { Span(position, position) }

// Returns one of `count` equal parts.
pub fn Span.part(self, index: Size, count: Size) -> Span {
  require index < count

  Span(@start + @size() * index / count, @start + @size() * (index + 1) / count)
}

// Whether each span starts where the one before it ends, all the way from `start` to `end`.
pub spec fn tile(spans: [Span], start: Int, end: Int) -> Bool {
  if spans.size == 0 { return start == end }
  spans[0].start == start
    and spans[spans.size - 1].end == end
    and every at in 1..spans.size { spans[at - 1].end == spans[at].start }
}

pub proof fn tiles_are_in_order(spans: [Span], start: Int, end: Int) {
  require tile(spans, start, end)
  claim every j in 0..spans.size {
    every i in 0..j { spans[i].end <= spans[j].start }
  }

  claim start <= end and every one in spans { start <= one.start and one.end <= end }

  if spans.size > 1 {
    tiles_are_in_order(spans[..spans.size - 1], start, spans[spans.size - 1].start)
  }
}

pub proof fn some_tile_has(spans: [Span], end: Int, position: Int) {
  require tile(spans, 0, end), 0 <= position < end
  claim any one in spans { one.has(position) }

  last = spans[spans.size - 1]
  if position < last.start { some_tile_has(spans[..spans.size - 1], last.start, position) }
}
