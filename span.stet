// Runs of consecutive positions, and how the tree halves them.

// Both ends are included, so that a span can reach the largest Int.
pub data Span { first: Int, last: Int } where first <= last

pub type Side = left | right

pub fn Span.has(self, position: Int) -> Bool { @first <= position <= @last }

pub fn Span.is_single(self) -> Bool { @first == @last }

// The last position of the left half. The sum of the two ends may not fit in an Int.
pub fn Span.middle(self) -> Int { Int((i128(@first) + @last) >> 1) }

pub fn Span.half(self, side: Side) -> Span {
  require not @is_single()

  match side {
    :left => Span { first: @first, last: @middle() }
    :right => Span { first: @middle() + 1, last: @last }
  }
}

pub fn Span.side_of(self, position: Int) -> Side {
  if position <= @middle() { :left } else { :right }
}

pub fn Span.overlap(self, other: Span) -> Span? {
  (first, last) = (max(@first, other.first), min(@last, other.last))
  if first <= last { Span { first, last } } else { none }
}

pub spec fn Span.contains(self, other: Span) -> Bool {
  @first <= other.first and other.last <= @last
}
