// A page holds four levels of the tree side by side, so that a walk through them follows no links.
// Below those, its offsets fall into sixteen slots of equal width. A slot starts out as a leaf,
// where curves wait in a short list until there are enough of them to be worth a page of their own.
import ./window { Window }

pub const page_levels = 4
pub const slot_count = 16
pub const no_child = 0  // The root's page is nobody's child.

pub type Slot = Int where 0 <= it < slot_count

// A page's slots are 2^shift offsets wide.
pub type Shift = Int where 0 <= it <= 60

// The nodes are numbered as in a heap: 1 covers the whole page, and n's halves are 2n and 2n + 1.
pub type Node = Int where 0 <= it < slot_count

pub type Page<Curve: Owned> {
  pub readonly shift: Shift,
  pub readonly pieces: List<Piece<Curve>> = [],  // In order of slot, and then of where they end.
  starts: [u16; slot_count + 1] = [0; slot_count + 1],  // Where each slot's pieces start.
  slots_with_segments: u16 = 0,
  pub children: [Size; slot_count] = [no_child; slot_count],
  pub holders: [Curve?; slot_count] = [
    none,
    none,
    none,
    none,
    none,
    none,
    none,
    none,
    none,
    none,
    none,
    none,
    none,
    none,
    none,
    none,
  ],
}
  tested claim @starts[0] == 0 and @starts.is_sorted() and @starts[slot_count] == @pieces.size

// A curve that waits in a slot.
pub data Piece<Curve: Owned> { curve: Curve, extent: Extent }

// A part of a slot, measured from the slot's start.
pub data Extent { first: u32, last: u32 }

// This stands for all of a slot, however wide that is.
pub const whole_slot = Extent { first: 0, last: u32.max_value() }

// A slot takes this many pieces in any order.
const short_list = 16

// It takes more while each comes near the end of the page and overlaps few others, since then
// neither an insertion nor a query near it has to go through them all.
const long_list = 96
const max_neighbors = 32

pub fn Page.new(shift: Shift) -> Page<Curve> { Page { shift } }

pub fn slot_of(offset: u64, shift: Shift) -> Slot { Int((offset >> shift) & (slot_count - 1)) }

pub fn node_above(slot: Slot, height: Int) -> Node {
  require 1 <= height <= page_levels

  (slot_count + slot) >> height
}

// Only a whole slot reaches past what a u32 can count, so the offsets out there are all alike.
pub fn within_slot(offset: u64, shift: Shift) -> u32 {
  u32(min(offset & ((u64(1) << shift) - 1), whole_slot.last))
}

// Returns none if the slot is too wide for an extent to mark out a part of it.
pub fn extent_of(part: Window, shift: Shift) -> Extent? {
  if shift > 32 { return none }
  Extent { first: within_slot(part.first, shift), last: within_slot(part.last, shift) }
}

pub fn Extent.window(self, slot: Window) -> Window {
  if self == whole_slot { return slot }
  Window { first: slot.first + @first, last: slot.first + @last }
}

// A slot's pieces are those from its start up to its end.
pub fn Page.start(self, slot: Slot) -> Size { @starts[slot] }

pub fn Page.end(self, slot: Slot) -> Size { @starts[slot + 1] }

pub fn Page.first_curve(self, slot: Slot) -> edit Curve? {
  if @start(slot) < @end(slot) { @pieces[@start(slot)].curve } else { none }
}

// Returns the index that a new piece should have, or none if its slot is full.
pub inline fn Page.find_room(self, slot: Slot, extent: Extent) -> Size? {
  (start, end) = (@start(slot), @end(slot))
  var index = end
  while index > start and @pieces[index - 1].extent.last > extent.last { index -= 1 }
  if end - start < short_list { return index }

  overlaps_many =
    index - start > max_neighbors and @pieces[index - max_neighbors - 1].extent.last >= extent.first
  if end - start >= long_list or @pieces.size - index > max_neighbors or overlaps_many {
    return none
  }

  index
}

// The curve has to apply all over the slot, unless `mark_segments` is called too.
pub inline fn Page.add_piece(edit self, slot: Slot, index: Size, take piece: Piece<Curve>) {
  if index == @pieces.size { @pieces.push(piece) } else { @pieces.insert(index, piece) }
  for later in 0..slot_count { @starts[later + 1] += u16(later >= slot) }
}

// Notes that some of a slot's curves may apply only within their extents.
pub fn Page.mark_segments(edit self, slot: Slot) { @slots_with_segments |= u16(1) << slot }

pub fn Page.has_segments(self, slot: Slot) -> Bool { (@slots_with_segments >> slot) & 1 == 1 }

// Takes out those of a slot's pieces that are known to apply all over it.
pub fn Page.remove_all_but_segments(edit self, slot: Slot) -> List<Piece<Curve>> {
  has_segments = @has_segments(slot)
  @remove_where(slot, extent => not has_segments or extent == whole_slot)
}

pub fn Page.remove_all(edit self, slot: Slot) -> List<Piece<Curve>> {
  @slots_with_segments &= ~(u16(1) << slot)
  @remove_where(slot, _ => true)
}

fn Page.remove_where(edit self, slot: Slot, is_wanted: fn(Extent) -> Bool) -> List<Piece<Curve>> {
  (start, end) = (@start(slot), @end(slot))
  later_pieces = @pieces.split_off(end)
  candidates = @pieces.split_off(start)
  var removed = List<Piece<Curve>>()
  removed.reserve(candidates.size)
  for piece in take candidates {
    if is_wanted(piece.extent) { removed.push(piece) } else { @pieces.push(piece) }
  }

  @pieces.append(later_pieces)
  for later in slot..slot_count { @starts[later + 1] -= u16(removed.size) }
  removed
}

// Whether a node over the offset, or a piece that has it, holds a curve that's good enough.
pub spec fn Page.offers(self, offset: u64, is_good: fn(Curve) -> Bool) -> Bool {
  (slot, inside) = (slot_of(offset, @shift), within_slot(offset, @shift))
  (any height in 1..=page_levels {
    @holders[node_above(slot, height)] is some(curve) and is_good(curve)
  })
    or any index, piece in @pieces {
      @start(slot) <= index < @end(slot)
        and piece.extent.first <= inside <= piece.extent.last
        and is_good(piece.curve)
    }
}
