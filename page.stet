// A page holds four levels of the tree side by side, so that a walk through them follows no links.
// Below those, its offsets fall into sixteen slots of equal width. A slot starts out as a leaf,
// where curves wait in a short list until there are enough of them to be worth a page of their own.
import masks
import ./grid { Grain, Node, Shift, Slot, grain_of, last_grain, slot_count, slot_of }
import ./piece { Cheapest, Extent, Piece, lower, within_slot }
import ./window { Window }

pub const no_child = 0  // The root's page is nobody's child.

pub type Page<Curve: Owned> {
  pub readonly shift: Shift,
  pub readonly pieces: List<Piece<Curve>> = [],  // In order of slot, and then of where they end.
  starts: [u16; slot_count + 1] = [0; slot_count + 1],  // Where each slot's pieces start.

  // Where each node's curve is needed, rounded outward.
  first_grains: [Grain; slot_count] = [last_grain; slot_count],
  last_grains: [Grain; slot_count] = [0; slot_count],

  pub children: [Size; slot_count] = [no_child; slot_count],
  pub readonly holders: [Curve?; slot_count] = [
    none,
    none,
    none,
    none,
    none,
    none,
    none,
    none,
    none,
    none,
    none,
    none,
    none,
    none,
    none,
    none,
  ],
}
  tested claim @starts[0] == 0 and @starts.is_sorted() and @starts[slot_count] == @pieces.size
  claim every node, holder in @holders {
    holder is not none or @first_grains[node] > @last_grains[node]
  }

// A slot takes this many pieces in any order.
const short_list = 16

// It takes more while each comes near the end of the page and overlaps few others, since then
// neither an insertion nor a query near it has to go through them all.
const long_list = 96
const max_neighbors = 32

// Most pages stay small, and doubling their lists would leave a quarter of that memory unused.
const small_page = 256
const growth = 16

pub fn Page.new(shift: Shift) -> Page<Curve> { Page { shift } }

// Returns a bit for each node whose curve is needed at an offset.
pub inline fn Page.nodes_needed_at(self, offset: u64, shift: Shift) -> u16 {
  grain = grain_of(offset, shift)
  masks.bitmask_x16(node => (@first_grains[node] <= grain) & (grain <= @last_grains[node]))
}

// The same, for any part of a window that lies within the page.
pub inline fn Page.nodes_needed_in(self, window: Window) -> u64 {
  (first, last) = (grain_of(window.first, @shift), grain_of(window.last, @shift))
  masks.bitmask_x16(node => (@first_grains[node] <= last) & (first <= @last_grains[node]))
}

pub inline fn Page.needed_curve(self, node: Int) -> read Curve {
  @holders[node] else panic("a node that's needed has a curve")
}

// Widens a window until it meets a node's need, or the edge of `within`. Returns none if a node is
// needed in the window itself.
pub inline fn Page.quiet_around(self, window: Window, within: Window) -> Window? {
  var quiet = within, nodes = @nodes_needed_in(within)
  while nodes != 0 {
    need = @need_of(masks.first_set_bit(nodes), window.first)
    if need.last < window.first {
      quiet.first = max(quiet.first, need.last + 1)
    } else if need.first > window.last {
      quiet.last = min(quiet.last, need.first - 1)
    } else {
      return none
    }

    nodes = masks.clear_first_set_bit(nodes)
  }

  quiet
}

// Returns the cheapest of the page's own curves at an offset.
pub inline fn Page.cheapest<Curve: Owned, Cost: Ordered, E>(
  self,
  offset: u64,
  shift: Shift,
  cost_of: fn(Curve) -> Cost fails E,
) -> Cheapest<Curve, Cost>? fails E {
  slot = slot_of(offset, shift)
  var nodes = u64(@nodes_needed_at(offset, shift))
  var best = piece.cheapest(@pieces[@start(slot)..@end(slot)], within_slot(offset, shift), cost_of)
  while nodes != 0 {
    curve = @needed_curve(masks.first_set_bit(nodes))
    best = lower(Cheapest { curve, cost: cost_of(curve) }, best)
    nodes = masks.clear_first_set_bit(nodes)
  }

  best
}

// `offset` may be any that's in the page.
pub inline fn Page.need_of(self, node: Node, offset: u64) -> Window {
  grid.between(@first_grains[node], @last_grains[node], @shift, offset)
}

// Each node that an insertion visits decides the next, so it would wait for them one at a time.
pub inline fn Page.prefetch_holders(self) {
  for node in 1..slot_count by 2 { @holders.prefetch(node) }
}

pub inline fn Page.hold(edit self, node: Node, take curve: Curve, need: Window) {
  @holders[node] = curve
  @set_need(node, need)
}

pub inline fn Page.swap_holder(edit self, node: Node, edit curve: Curve) {
  if edit @holders[node] is some(holder) { swap(edit holder, edit curve) }
}

pub inline fn Page.set_need(edit self, node: Node, need: Window) {
  require @holders[node] is not none

  @first_grains[node] = if need.is_empty() { last_grain } else { grain_of(need.first, @shift) }
  @last_grains[node] = if need.is_empty() { 0 } else { grain_of(need.last, @shift) }
}

// A slot's pieces are those from its start up to its end.
pub fn Page.start(self, slot: Slot) -> Size { @starts[slot] }

pub fn Page.end(self, slot: Slot) -> Size { @starts[slot + 1] }

pub fn Page.replace_curve(edit self, index: Size, take curve: Curve) {
  @pieces[index].curve = curve
}

// Where a new piece should go.
pub type Room { slot: Slot, index: Size, extent: Extent }

// Finds room for a window that lies within one leaf, unless that's full.
pub inline fn Page.find_room(self, need: Window, applies_throughout: Bool) -> Room? {
  extent = try piece.extent_of(need, @shift, applies_throughout)
  slot = slot_of(need.first, @shift)
  (start, end) = (@start(slot), @end(slot))
  var index = end
  for other in reverse @pieces[start..end] {
    if other.last <= extent.last { break }
    index -= 1
  }

  if end - start >= short_list {
    if end - start >= long_list or @pieces.size - index > max_neighbors { return none }
    if index - start > max_neighbors and @pieces[index - max_neighbors - 1].last >= extent.first {
      return none
    }
  }

  Room { slot, index, extent }
}

pub inline fn Page.add_piece(edit self, room: Room, take curve: Curve, applies_throughout: Bool) {
  if 0 < @pieces.size < small_page and @pieces.size % growth == 0 { @pieces.reserve_exact(growth) }
  added = Piece.new(curve, room.extent, applies_throughout)
  if room.index == @pieces.size { @pieces.push(added) } else { @pieces.insert(room.index, added) }
  for each in 0..slot_count { @starts[each + 1] += u16(u16(each) >= u16(room.slot)) }
}

// Whether it has more pieces than would have fitted in its parent's slot.
pub fn Page.is_crowded(self) -> Bool { @pieces.size >= long_list }

pub fn Page.reserve(edit self, pieces: Size) { @pieces.reserve_exact(pieces) }

pub fn Page.shrink_to_fit(edit self) { @pieces.shrink_to_fit() }

pub fn Page.remove_pieces(
  edit self,
  slot: Slot,
  is_wanted: fn(Piece<Curve>) -> Bool,
) -> List<Piece<Curve>> {
  (start, end) = (@start(slot), @end(slot))
  later_pieces = @pieces.split_off(end)
  candidates = @pieces.split_off(start)
  var removed = List<Piece<Curve>>()
  removed.reserve(candidates.size)
  for each in take candidates {
    if is_wanted(each) { removed.push(each) } else { @pieces.push(each) }
  }

  @pieces.append(later_pieces)
  for later in slot..slot_count { @starts[later + 1] -= u16(removed.size) }
  removed
}

// Whether a curve that's good enough is marked as needed at the offset.
pub spec fn Page.offers(self, offset: u64, is_good: fn(Curve) -> Bool) -> Bool {
  (slot, grain, inside) =
    (slot_of(offset, @shift), grain_of(offset, @shift), within_slot(offset, @shift))
  (any node, holder in @holders {
    @first_grains[node] <= grain <= @last_grains[node] and holder is some(curve) and is_good(curve)
  })
    or any index, each in @pieces {
      @start(slot) <= index < @end(slot)
        and each.extent().first <= inside <= each.extent().last
        and is_good(each.curve)
    }
}
