// The positions from start up to, but not including, end.
pub data Span { start: Size, end: Size } where start <= end

pub fn Span.new(start: Size, end: Size) -> Span { Span { start, end } }
pub fn Span.size(self) -> Size { @end - @start }
pub fn Span.is_empty(self) -> Bool { @start == @end }
pub fn Span.of<T>(self, items: [T]) -> [T] { items[@start..@end] }
