// Where a page's slots, nodes and grains lie among its offsets.
part proofs/grid

import ./window { Window, first_in, last_in, low_bits, node_at }

pub const page_levels = 4
pub const slot_count = 16

pub type Slot = Int where 0 <= it < slot_count

// A page's slots are 2^shift offsets wide.
pub type Shift = Int where 0 <= it <= 60

// The nodes are numbered as in a heap: 1 covers the whole page, and n's halves are 2n and 2n + 1.
pub type Node = Int where 0 <= it < slot_count

// One of 65,536 equal parts of a page.
pub type Grain = u16

pub const last_grain = u16.max_value()

pub fn slot_of(offset: u64, shift: Shift) -> Slot {
  claim result == slot_at(offset, shift)

  Int((offset >> shift) & (slot_count - 1))
}

pub fn node_above(slot: Slot, height: Int) -> Node {
  require 1 <= height <= page_levels

  (slot_count + slot) >> height
}

// The first shift drops the bits that say which page it is.
pub fn grain_of(offset: u64, shift: Shift) -> Grain {
  claim result == grain_at(offset, shift)

  u16((offset <<% (60 - shift)) >> 48)
}

// The offsets from one grain to another. `offset` may be any that's in the page.
pub inline fn between(first_grain: Grain, end_grain: Grain, shift: Shift, offset: u64) -> Window {
  claim result.first == grain_start(first_grain, shift, offset)
  claim result.last == grain_end(end_grain, shift, offset)

  unused_bits = 60 - shift
  start = offset & ~(u64.max_value() >> unused_bits)
  (first, last) = (u64(first_grain) << 48, u64(end_grain) << 48 | ((1 << 48) - 1))
  Window { first: start | first >> unused_bits, last: start | last >> unused_bits }
}
