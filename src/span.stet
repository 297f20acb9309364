// A stretch of a text, in bytes.
pub data Span { start: Size, end: Size } where start <= end

pub fn Span.overlaps(self, other: Span) -> Bool { @start < other.end and other.start < @end }

pub fn Span.covers(self, other: Span) -> Bool { @start <= other.start and other.end <= @end }

// Whether it both starts and ends earlier. They may still overlap.
pub fn Span.is_before(self, other: Span) -> Bool { @start < other.start and @end < other.end }

// The shortest span that covers both.
pub fn Span.joined(self, other: Span) -> Span {
  Span { start: min(@start, other.start), end: max(@end, other.end) }
}

pub fn Span.in_text(self, text: Str) -> Str {
  from text
  require @end <= text.size and text.is_boundary(@start) and text.is_boundary(@end)

  text[@start..@end]
}

expect Span { start: 0, end: 2 }.overlaps(Span { start: 1, end: 3 })
expect not Span { start: 0, end: 2 }.overlaps(Span { start: 2, end: 3 })
