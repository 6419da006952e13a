// A range of a book's characters, from `start` up to but not including `end`.
pub data Span { start: Size, end: Size } where start <= end

pub fn Span.new(start: Size, end: Size) -> Span {
  require start <= end

  Span { start, end }
}

pub fn Span.size(self) -> Size { @end - @start }

pub fn Span.is_empty(self) -> Bool { @start == @end }

pub fn Span.has(self, at: Int) -> Bool { @start <= at < @end }

pub fn Span.contains(self, part: Span) -> Bool { @start <= part.start and part.end <= @end }

pub fn Span.is_apart(self, other: Span) -> Bool { @end <= other.start or other.end <= @start }

pub fn Span.shift(self, by: Size) -> Span { Span(@start + by, @end + by) }

// Returns how many characters are in both spans.
pub fn Span.overlap(self, other: Span) -> Size {
  max(min(@end, other.end) - max(@start, other.start), 0)
}
