// Runs of consecutive positions.
import ./window { Window }

// Both ends are included, so that a span can reach the largest Int.
pub data Span { first: Int, last: Int } where first <= last

pub fn Span.has(self, position: Int) -> Bool { @first <= position <= @last }

pub fn Span.is_single(self) -> Bool { @first == @last }

pub fn Span.offset_of(self, position: Int) -> u64 {
  require @has(position)

  u64(i128(position) - @first)
}

// The position's offset, or none if it's outside the span.
pub fn Span.find(self, position: Int) -> u64? {
  if @has(position) { @offset_of(position) } else { none }
}

pub fn Span.position_at(self, offset: u64) -> Int { Int(i128(@first) + offset) }

// The offsets of the positions that are in both spans, if there are any.
pub fn Span.window_of(self, other: Span) -> Window? {
  (first, last) = (max(@first, other.first), min(@last, other.last))
  if first > last { return none }
  Window { first: @offset_of(first), last: @offset_of(last) }
}

pub fn Span.part_at(self, window: Window) -> Span {
  Span { first: @position_at(window.first), last: @position_at(window.last) }
}

pub spec fn Span.contains(self, other: Span) -> Bool {
  @first <= other.first and other.last <= @last
}
