// The positions from start up to, but not including, end.
pub data Span { start: Size, end: Size } where start <= end

pub fn Span.new(start: Size, end: Size) -> Span { Span { start, end } }
pub fn Span.size(self) -> Size { @end - @start }
pub fn Span.is_empty(self) -> Bool { @start == @end }
pub fn Span.of<T>(self, items: [T]) -> [T] { items[@start..@end] }

// Returns the empty span at a position.
pub fn at(position: Size) -> Span { Span(position, position) }

// Returns one of `count` equal parts.
pub fn Span.part(self, index: Size, count: Size) -> Span {
  Span(@start + @size() * index / count, @start + @size() * (index + 1) / count)
}
