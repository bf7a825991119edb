// Positions in a file, which all three tables refer to.

// The bytes from `start` up to, but not including, `end`.
pub data Span { start: u32, end: u32 } where start < end

pub fn Span.of(start: u32, end: u32) -> Span? {
  if start < end { Span { start, end } } else { none }
}

pub fn Span.contains(self, inner: Span) -> Bool {
  claim result == (@has(inner.start) and @has(inner.end - 1))

  @start <= inner.start and inner.end <= @end
}

pub fn Span.overlaps(self, other: Span) -> Bool { @start < other.end and other.start < @end }

pub spec fn Span.has(self, at: Int) -> Bool { @start <= at < @end }

// How many of the spans have the byte at this position.
pub spec fn depth(spans: [Span], at: Int) -> Int { spans.count(span => span.has(at)) }

// No byte is in two of the spans.
pub spec fn are_apart(spans: [Span]) -> Bool {
  every at: u32 { depth(spans, at) <= 1 }
}

pub proof fn apart_in_pairs(spans: [Span]) {
  claim are_apart(spans) == every i in 0..spans.size {
    every j in i + 1..spans.size { not spans[i].overlaps(spans[j]) }
  }

  prove every i in 0..spans.size {
    every j in i + 1..spans.size {
      if spans[i].overlaps(spans[j]) { depth(spans, max(spans[i].start, spans[j].start)) >= 2 }
    }
  }
}
