// Positions in a file, which all three tables refer to.

// The bytes from `start` up to, but not including, `end`.
pub data Span { start: u32, end: u32 } where start < end

pub fn Span.of(start: u32, end: u32) -> Span? {
  if start < end { Span { start, end } } else { none }
}

pub fn Span.contains(self, inner: Span) -> Bool { @start <= inner.start and inner.end <= @end }

pub fn Span.overlaps(self, other: Span) -> Bool { @start < other.end and other.start < @end }
