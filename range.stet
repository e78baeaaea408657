// A stretch of consecutive integers.

// The positions from start up to, but not including, end.
pub data Range { start: Int, end: Int } where start <= end

// Every position that can be mapped, which is all but the largest Int.
internal const whole_line = Range { start: Int.min_value(), end: Int.max_value() }

pub Range is Shown {
  fn text(self) -> Text { "{@start}..{@end}" }
}

pub fn Range.new(start: Int, end: Int) -> Range {
  require start <= end
  claim result.start == start and result.end == end

  Range { start, end }
}

// Makes a range from numbers that nothing has checked yet. Returns none if end is before start.
pub fn Range.checked(start: Int, end: Int) -> Range? {
  claim never panics
  claim (result is none) == (end < start)
  claim if result is some(range) { range.start == start and range.end == end }

  if start <= end { Range { start, end } } else { none }
}

// This isn't an Int, because the widest ranges have more positions than an Int can count.
pub fn Range.length(self) -> u64 {
  claim result == @end - @start

  u64(i128(@end) - @start)
}

pub fn Range.is_empty(self) -> Bool {
  claim result == (@length() == 0)

  @start == @end
}

pub fn Range.has(self, position: Int) -> Bool {
  claim result == (0 <= position - @start < @length())

  @start <= position < @end
}

// Returns the positions that are in both ranges, or none if there aren't any.
pub fn Range.overlap(self, other: Range) -> Range? {
  claim every position: Int {
    (result is some(both) and both.has(position)) == (@has(position) and other.has(position))
  }

  claim if result is some(both) { not both.is_empty() }

  start = max(@start, other.start)
  end = min(@end, other.end)
  if start < end { Range { start, end } } else { none }
}

// Returns all of the line that comes before this range.
internal fn Range.below(self) -> Range { Range(whole_line.start, @start) }

// Returns all of the line that comes after this range.
internal fn Range.above(self) -> Range { Range(@end, whole_line.end) }

// Whether one of the ranges ends by the time that the other starts. This is only for claims.
internal spec fn are_disjoint(one: Range, another: Range) -> Bool {
  one.end <= another.start or another.end <= one.start
}
