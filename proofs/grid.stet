// What a page's shifts and masks come to, in terms of windows.
part of grid

// These four repeat the code, so that other proofs can name its results without meeting its bits.
pub spec fn slot_at(offset: u64, shift: Shift) -> Slot {
  opaque

  Int((offset >> shift) & (slot_count - 1))
}

pub spec fn grain_at(offset: u64, shift: Shift) -> Grain {
  opaque

  u16((offset <<% (60 - shift)) >> 48)
}

pub spec fn grain_start(grain: Grain, shift: Shift, offset: u64) -> u64 {
  opaque

  (offset & ~(u64.max_value() >> (60 - shift))) | (u64(grain) << 48) >> (60 - shift)
}

pub spec fn grain_end(grain: Grain, shift: Shift, offset: u64) -> u64 {
  opaque

  (offset & ~(u64.max_value() >> (60 - shift)))
    | (u64(grain) << 48 | ((1 << 48) - 1)) >> (60 - shift)
}

pub spec fn share_page(a: u64, b: u64, shift: Shift) -> Bool {
  first_in(a, shift + page_levels) <= b <= last_in(a, shift + page_levels)
}

pub spec fn height_of(node: Node) -> Int {
  if node >= 8 { 1 } else if node >= 4 { 2 } else if node >= 2 { 3 } else { 4 }
}

pub spec fn is_above(node: Node, slot: Slot) -> Bool { node == node_above(slot, height_of(node)) }

// A node's first offset, in the page that has `offset`.
pub spec fn node_start(node: Node, shift: Shift, offset: u64) -> u64 {
  opaque

  first_in(offset, shift + page_levels) | u64((node << height_of(node)) & (slot_count - 1)) << shift
}

// Whether two grains can be the ends of a node's need. Between them there's nothing, or else a part
// of the node that starts at a whole offset.
pub spec fn are_grains_of(first: Grain, last: Grain, node: Node, shift: Shift) -> Bool {
  opaque

  (first == last_grain and last == 0)
    or (first <= last
      and is_above(node, Int(first >> 12))
      and is_above(node, Int(last >> 12))
      and grain_at(grain_start(first, shift, 0), shift) == first)
}

pub proof fn same_slot(a: u64, b: u64, shift: Shift) {
  require share_page(a, b, shift)
  claim (slot_at(a, shift) == slot_at(b, shift))
    == (first_in(a, shift) <= b <= last_in(a, shift)) by bits
}

pub proof fn heights_match(slot: Slot, height: Int) {
  require 1 <= height <= page_levels
  claim height_of(node_above(slot, height)) == height
}

// A node that's above an offset's slot is the one around that offset.
pub proof fn node_is_around(node: Node, page: u64, offset: u64, shift: Shift) {
  require share_page(page, offset, shift)

  spec level = shift + height_of(node)
  spec start = node_start(node, shift, page)
  claim if is_above(node, slot_at(offset, shift)) { first_in(offset, level) == start } by bits
  claim if node > 0 and first_in(start, level) <= offset <= last_in(start, level) {
    is_above(node, slot_at(offset, shift))
  } by bits
}

pub proof fn grains_rise(page: u64, a: u64, b: u64, shift: Shift) {
  require share_page(page, a, shift) and share_page(page, b, shift) and a <= b
  claim grain_at(a, shift) <= grain_at(b, shift)
}

proof fn grain_is_in_slot(offset: u64, shift: Shift) {
  claim grain_at(offset, shift) >> 12 == slot_at(offset, shift) by bits
  claim grain_at(grain_start(grain_at(offset, shift), shift, 0), shift)
    == grain_at(offset, shift) by bits
}

pub proof fn slots_rise(page: u64, a: u64, b: u64, shift: Shift) {
  require share_page(page, a, shift) and share_page(page, b, shift) and a <= b
  claim slot_at(a, shift) <= slot_at(b, shift)

  grains_rise(page, a, b, shift)
  grain_is_in_slot(a, shift)
  grain_is_in_slot(b, shift)
}

pub proof fn ends_are_grains_of_node(need: Window, node: Node, page: u64, shift: Shift) {
  require share_page(page, need.first, shift)
    and share_page(page, need.last, shift)
    and not need.is_empty()
  require is_above(node, slot_at(need.first, shift)) and is_above(node, slot_at(need.last, shift))
  claim are_grains_of(grain_at(need.first, shift), grain_at(need.last, shift), node, shift)

  grains_rise(page, need.first, need.last, shift)
  grain_is_in_slot(need.first, shift)
  grain_is_in_slot(need.last, shift)
}

// If a node's grains meet a part of a slot, then the node is above that slot.
pub proof fn grains_are_below_node(
  first: Grain,
  last: Grain,
  node: Node,
  shift: Shift,
  part: Window,
) {
  require are_grains_of(first, last, node, shift)
    and slot_at(part.first, shift) == slot_at(part.last, shift)
  require first <= grain_at(part.last, shift) and grain_at(part.first, shift) <= last
  claim first <= last and is_above(node, slot_at(part.first, shift))

  grain_is_in_slot(part.first, shift)
  grain_is_in_slot(part.last, shift)
}

proof fn grain_ends_are_exact(grain: Grain, shift: Shift, page: u64, x: u64) {
  claim share_page(page, grain_start(grain, shift, page), shift) by bits
  claim share_page(page, grain_end(grain, shift, page), shift) by bits
  claim grain_end(0, shift, page) < grain_start(last_grain, shift, page) by bits
  claim if share_page(page, x, shift) {
    (x <= grain_end(grain, shift, page)) == (grain_at(x, shift) <= grain)
  }

  claim if share_page(page, x, shift) and grain_at(grain_start(grain, shift, 0), shift) == grain {
    (grain_start(grain, shift, page) <= x) == (grain <= grain_at(x, shift))
  }
}

// The window between a node's grains has just the offsets that are in those grains.
pub proof fn between_is_exact(
  first: Grain,
  last: Grain,
  node: Node,
  shift: Shift,
  page: u64,
  x: u64,
) {
  require are_grains_of(first, last, node, shift)
  claim (grain_start(first, shift, page) <= x <= grain_end(last, shift, page))
    == (share_page(page, x, shift) and first <= grain_at(x, shift) <= last)

  grain_ends_are_exact(first, shift, page, x)
  grain_ends_are_exact(last, shift, page, x)
}
