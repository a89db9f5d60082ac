// Runs of consecutive offsets. An offset is a position's distance from the start of the range, so
// that the tree's nodes can begin and end at round binary numbers.
part proofs/window

// Both ends are included. A window that ends before it starts is empty.
pub data Window { first: u64, last: u64 }

pub const nowhere = Window { first: 1, last: 0 }

pub type Side = left | right

// A node at level n covers 2^n offsets.
pub type Level = Int where 0 <= it <= 64

pub fn Window.is_empty(self) -> Bool { @first > @last }

pub fn Window.has(self, offset: u64) -> Bool { @first <= offset <= @last }

pub fn Window.contains(self, other: Window) -> Bool {
  @first <= other.first and other.last <= @last
}

pub fn Window.overlap(self, other: Window) -> Window {
  Window { first: max(@first, other.first), last: min(@last, other.last) }
}

// The level of the smallest node that covers the window.
pub fn Window.level(self) -> Level {
  claim (result == 0) == (@first == @last)

  (@first ^ @last).bit_width()
}

// The node that covers an offset at a level, cut off where the range ends.
pub fn node_around(offset: u64, level: Level, range_last: u64) -> Window {
  claim result == node_at(offset, level, range_last)

  mask = low_bits(level)
  Window { first: offset & ~mask, last: min(offset | mask, range_last) }
}

pub fn low_bits(level: Level) -> u64 {
  if level == 64 { u64.max_value() } else { (u64(1) << level) - 1 }
}

// The last offset in the left half of the smallest node that covers the window.
pub fn Window.middle(self) -> u64 {
  require @first < @last
  claim @first <= result < @last
  claim result == last_in(@first, @level() - 1)

  @first | ((u64(1) << (@level() - 1)) - 1)
}

pub fn Window.half(self, side: Side) -> Window {
  require @first < @last
  claim result.level() < @level() by { halves_are_lower(self) }

  match side {
    :left => Window { first: @first, last: @middle() }
    :right => Window { first: @middle() + 1, last: @last }
  }
}
