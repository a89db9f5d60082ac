// A page holds four levels of the tree side by side, so that a walk through them follows no links.
// Below those, its offsets fall into sixteen slots of equal width. A slot starts out as a leaf,
// where curves wait in a short list until there are enough of them to be worth a page of their own.
part proofs/page

import masks
import ./grid {
  Grain, Node, Shift, Slot, grain_at, grain_of, last_grain, page_levels, slot_at, slot_count,
  slot_of,
}
import ./ledger { Ledger }
import ./piece { Cheapest, PackedNeed, Piece, PiecePlace, is_as_low, lower, within_slot }
import ./window { Window, node_at }

pub const no_child = 0  // The root's page is nobody's child.

pub type Page<Curve: Owned> {
  pub readonly shift: Shift,
  pub readonly place: ProofOnly<PagePlace>,
  pub readonly pieces: List<Piece<Curve>> = [],  // In order of slot, and then of where they end.
  starts: [u16; slot_count + 1] = [0; slot_count + 1],  // Where each slot's pieces start.

  // Where each node's curve is needed, rounded outward.
  first_grains: [Grain; slot_count] = [last_grain; slot_count],
  last_grains: [Grain; slot_count] = [0; slot_count],

  pub readonly children: [Size; slot_count] = [no_child; slot_count],
  pub readonly holders: [Curve?; slot_count] = [
    none,
    none,
    none,
    none,
    none,
    none,
    none,
    none,
    none,
    none,
    none,
    none,
    none,
    none,
    none,
    none,
  ],
}
  claim @place.is_page(@shift)
  claim are_starts(@starts) and @starts[slot_count] == @pieces.size
  claim are_in_slots(@pieces, @starts) and are_in_order(@pieces)
  claim every x: u64 { count_at(@pieces, x) <= max_overlap }
  claim every each in @pieces { @place.has_piece(each.place, each.packed(), @shift) }
  claim every node in 0..slot_count {
    grid.are_grains_of(@first_grains[node], @last_grains[node], node, @shift)
  }
  claim every node, holder in @holders {
    holder is not none or @first_grains[node] > @last_grains[node]
  }

// The offsets that a page covers, and the last of the whole range.
pub data PagePlace { area: Window, range_last: u64 }

// A slot takes this many pieces in any order.
const short_list = 16

// It takes more while each comes near the end of the page and overlaps few others, since then
// neither an insertion nor a query near it has to go through them all.
const long_list = 96
const max_neighbors = 32

// So this many can be needed at one offset: the last to come, and its neighbors on both sides.
const max_overlap = 65

// Most pages stay small, and doubling their lists would leave a quarter of that memory unused.
const small_page = 256
const growth = 16

internal fn Page.new(shift: Shift, place: ProofOnly<PagePlace>) -> Page<Curve> {
  proved require place.is_page(shift)
  claim result.shift == shift and result.place == place and result.is_blank()

  Page { shift, place }
}

pub fn Page.link(edit self, slot: Slot, child: Size) {
  claim @has_link(old self, slot, child)

  @children[slot] = child
}

// Returns a bit for each node whose curve is needed at an offset.
internal inline fn Page.nodes_needed_at(self, offset: u64, shift: Shift) -> u16 {
  proved require shift == @shift and @place.area.has(offset)
  claim every node in 0..slot_count { has_bit(result, node) == @is_needed(node, offset) }

  grain = grain_of(offset, shift)
  masks.bitmask_x16(node => (@first_grains[node] <= grain) & (grain <= @last_grains[node]))
}

// Returns a bit for each node whose curve is needed anywhere in a window that lies within one slot.
internal inline fn Page.nodes_needed_in(self, window: Window) -> u64 {
  proved require @covers(window) and window.level() <= @shift
  claim result <= u16.max_value()
  claim every node in 0..slot_count {
    if has_bit(result, node) {
      @holders[node] is not none and @node_area(node).contains(window)
    }
  } by {
    needed_node_is_above(self, node, window)
  }

  claim every node in 0..slot_count {
    every offset: u64 {
      if window.has(offset) and @is_needed(node, offset) { has_bit(result, node) }
    }
  }

  proof grains_cover(self, window)
  (first, last) = (grain_of(window.first, @shift), grain_of(window.last, @shift))
  masks.bitmask_x16(node => (@first_grains[node] <= last) & (first <= @last_grains[node]))
}

internal inline fn Page.needed_curve(self, node: Int) -> read Curve {
  proved require 0 <= node < slot_count and @holders[node] is not none
  claim @holds(node, result)

  @holders[node] else never
}

// Widens a window until it meets a node's need, or the edge of `within`. Returns none if a node is
// needed in the window itself.
internal inline fn Page.quiet_around(self, window: Window, within: Window) -> Window? {
  proved require @covers(window)
    and @covers(within)
    and within.level() <= @shift
    and within.contains(window)
  claim if result is some(quiet) {
    within.contains(quiet) and quiet.contains(window) and every node in 0..slot_count {
      every offset: u64 { not (quiet.has(offset) and @is_needed(node, offset)) }
    }
  }

  var quiet = within, nodes = @nodes_needed_in(within)
  while nodes != 0 {
    // It only ever gets narrower, and each node that's still needed in it has yet to be looked at.
    invariant within.contains(quiet) and quiet.contains(window)
    invariant every node in 0..slot_count {
      every offset: u64 {
        if quiet.has(offset) and @is_needed(node, offset) { has_bit(nodes, node) }
      }
    }

    need = @need_of(masks.first_set_bit(nodes), window.first)
    if need.last < window.first {
      quiet.first = max(quiet.first, need.last + 1)
    } else if need.first > window.last {
      quiet.last = min(quiet.last, need.first - 1)
    } else {
      return none
    }

    nodes = masks.clear_first_set_bit(nodes)
  }

  quiet
}

// Returns the cheapest of the page's own curves at an offset.
internal inline fn Page.cheapest<Curve: Owned, Cost: Ordered, E>(
  self,
  offset: u64,
  shift: Shift,
  cost_of: fn(Curve) -> Cost fails E,
) -> Cheapest<Curve, Cost>? fails E {
  proved require shift == @shift and @place.area.has(offset)
  claim if succeeds and result is some(found) {
    @needs(found.curve, offset) and found.is_exact(cost_of)
  }

  claim if succeeds {
    every curve: Curve {
      if @needs(curve, offset) { is_as_low(result, curve, cost_of) }
    }
  }

  slot = slot_of(offset, shift)
  proof pieces_are_found(self, offset)

  // Only pieces that are needed here are evaluated. `lowest_cost` in proved.stet rests on this, to
  // claim that a cost function is only asked about curves that apply.
  prove every each in @pieces[@start(slot)..@end(slot)] {
    if each.has(within_slot(offset, shift)) { @needs(each.curve, offset) }
  }

  var nodes = u64(@nodes_needed_at(offset, shift))
  var best = piece.cheapest(@pieces[@start(slot)..@end(slot)], within_slot(offset, shift), cost_of)
  while nodes != 0 {
    invariant nodes <= u16.max_value() and every node in 0..slot_count {
      if has_bit(nodes, node) { @is_needed(node, offset) }
    }

    invariant every each in @pieces {
      if each.place.need.has(offset) { is_as_low(best, each.curve, cost_of) }
    }

    invariant every node in 0..slot_count {
      if @is_needed(node, offset) and not has_bit(nodes, node) and @holders[node] is some(holder) {
        is_as_low(best, holder, cost_of)
      }
    }

    curve = @needed_curve(masks.first_set_bit(nodes))

    // Only nodes that are needed here are evaluated, which `lowest_cost` in proved.stet rests on.
    prove @needs(curve, offset)
    best = lower(Cheapest { curve, cost: cost_of(curve) }, best)
    nodes = masks.clear_first_set_bit(nodes)
  }

  best
}

// `offset` may be any that's in the page.
internal inline fn Page.need_of(self, node: Node, offset: u64) -> Window {
  proved require @place.area.has(offset)
  claim every x: u64 {
    if x <= @place.range_last { result.has(x) == @is_needed(node, x) }
  } by {
    grid.between_is_exact(@first_grains[node], @last_grains[node], node, @shift, offset, x)
  }

  proof window.same_node(@place.area.first, offset, @shift + page_levels)
  grid.between(@first_grains[node], @last_grains[node], @shift, offset)
}

// Each node that an insertion visits decides the next, so it would wait for them one at a time.
pub inline fn Page.prefetch_holders(self) {
  for node in 1..slot_count by 2 { @holders.prefetch(node) }
}

internal inline fn Page.hold(edit self, node: Node, take curve: Curve, need: Window) {
  proved require @can_set_need(node, need)
  claim @is_edit_of(old self, node) and @holds(node, curve) and @is_needed_all_over(node, need)

  @holders[node] = curve
  @set_need(node, need)
}

internal inline fn Page.swap_holder(edit self, node: Node, edit curve: Curve) {
  proved require @holders[node] is not none
  claim @is_edit_of(old self, node) and @holds(node, old curve) and (old self).holds(node, curve)
  claim every x: u64 { @is_needed(node, x) == (old self).is_needed(node, x) }

  if edit @holders[node] is some(holder) { swap(edit holder, edit curve) }
}

internal inline fn Page.set_need(edit self, node: Node, need: Window) {
  proved require @holders[node] is not none and @can_set_need(node, need)
  claim @is_edit_of(old self, node)
    and identical(@holders, old @holders)
    and @is_needed_all_over(node, need)

  proof if not need.is_empty() { need_fits_grains(self, node, need) }
  @first_grains[node] = if need.is_empty() { last_grain } else { grain_of(need.first, @shift) }
  @last_grains[node] = if need.is_empty() { 0 } else { grain_of(need.last, @shift) }
}

// A slot's pieces are those from its start up to its end.
pub fn Page.start(self, slot: Slot) -> Size { @starts[slot] }

pub fn Page.end(self, slot: Slot) -> Size { @starts[slot + 1] }

pub fn Page.has_pieces(self, slot: Slot) -> Bool { @start(slot) < @end(slot) }

internal fn Page.replace_curve(edit self, index: Size, take curve: Curve) {
  proved require index < @pieces.size
  claim @has_nodes_of(old self) and @pieces.size == old @pieces.size
  claim identical(@pieces[index].curve, curve) and @pieces[index].is_placed_as((old @pieces)[index])
  claim every other in 0..@pieces.size {
    other == index or identical(@pieces[other], (old @pieces)[other])
  }

  @pieces[index].curve = curve
}

// Where a new piece should go, in a leaf that isn't full.
pub type Room {
  slot: Slot,
  index: Size,
  packed: PackedNeed,
  pub readonly place: ProofOnly<PiecePlace>,
}

// Finds room for a window that lies within one leaf, unless that's full.
internal inline fn Page.find_room(self, need: Window, applies_throughout: Bool) -> Room? {
  proved require @covers(need) and need.level() <= @shift
  claim if result is some(room) { @is_room_for(room, need, applies_throughout) }
  claim if @shift == 0 and @start(slot_at(need.first, 0)) == @end(slot_at(need.first, 0)) {
    result is not none
  }

  proof piece_is_in_page(self, need, applies_throughout)
  packed = try piece.pack(need, @shift, applies_throughout)
  slot = slot_of(need.first, @shift)
  (start, end) = (@start(slot), @end(slot))
  var index = end
  for at, other in reverse @pieces[start..end] {
    invariant index == start + at
      and every later in index..end { @pieces[later].last > packed.last }

    if other.last <= packed.last { break }
    index -= 1
  }

  if end - start >= short_list {
    if end - start >= long_list or @pieces.size - index > max_neighbors { return none }
    if index - start > max_neighbors and @pieces[index - max_neighbors - 1].last >= packed.first {
      return none
    }
  }

  proof few_overlap(self, piece.place_of(need, @shift, @place.range_last), packed, index)
  Room { slot, index, packed, place: proof_only(piece.place_of(need, @shift, @place.range_last)) }
}

internal inline fn Page.add_piece(
  edit self,
  room: Room,
  take curve: Curve,
  applies_throughout: Bool,
) {
  proved require @has_room(room)
  claim @has_nodes_of(old self) and @has_added(old self, room)
  claim identical(@pieces[room.index].curve, curve)
    and @pieces[room.index].applies_throughout() == applies_throughout

  if 0 < @pieces.size < small_page and @pieces.size % growth == 0 { @pieces.reserve_exact(growth) }
  added = Piece.new(curve, room.packed, applies_throughout, room.place)
  if room.index == @pieces.size { @pieces.push(added) } else { @pieces.insert(room.index, added) }
  count_added(edit @starts, room.slot)
  prove every x: u64 { count_at(@pieces, x) <= max_overlap }
}

inline fn count_added(edit starts: [u16; slot_count + 1], slot: Slot) {
  proved require every start in starts { start < u16.max_value() }
  claim every each in 0..=slot_count { starts[each] == (old starts)[each] + Int(each > slot) }

  for each in 0..slot_count { starts[each + 1] += u16(u16(each) >= u16(slot)) }
}

// Whether it has more pieces than would have fitted in its parent's slot.
pub fn Page.is_crowded(self) -> Bool { @pieces.size >= long_list }

pub fn Page.reserve(edit self, pieces: Size) {
  claim identical(self, old self)

  @pieces.reserve_exact(pieces)
}

pub fn Page.shrink_to_fit(edit self) {
  claim identical(self, old self)

  @pieces.shrink_to_fit()
}

pub fn Page.remove_pieces(
  edit self,
  slot: Slot,
  is_wanted: fn(Piece<Curve>) -> Bool,
) -> List<Piece<Curve>> {
  claim @has_nodes_of(old self)
  claim every each in result {
    is_wanted(each) and each.place.slot == slot and is_among(each, old @pieces)
  }

  claim every each in @pieces { is_among(each, old @pieces) }
  claim every each in old @pieces { is_among(each, @pieces) or is_among(each, result) }

  (start, end) = (@start(slot), @end(slot))
  spec run = @pieces[start..end]
  prove every each in run { each.place.slot == slot }
  removed = take_out(edit @pieces, start, end, is_wanted)

  // The pieces that are left are those before the slot, some of its own, and those after it.
  prove every at in 0..start { identical(@pieces[at], (old @pieces)[at]) }
  prove every at in start..end - removed.size { @pieces[at].place.slot == slot }
  prove every at in end - removed.size..@pieces.size {
    identical(@pieces[at], (old @pieces)[at + removed.size])
  }

  count_removed(edit @starts, slot, removed.size)
  removed
}

fn take_out<Curve: Owned>(
  edit pieces: List<Piece<Curve>>,
  start: Size,
  end: Size,
  is_wanted: fn(Piece<Curve>) -> Bool,
) -> List<Piece<Curve>> {
  spec run = old pieces[start..end]
  require start <= end <= pieces.size
  claim pieces.size + result.size == old pieces.size and result.size <= end - start
  claim every x: u64 { count_at(pieces, x) <= count_at(old pieces, x) } by {
    count_shrinks(old pieces, start, end, x, is_wanted)
  }

  claim identical(result, run.filter(each => is_wanted(each)))
  claim identical(
    pieces,
    old pieces[..start] + run.filter(each => not is_wanted(each)) + old pieces[end..],
  )

  later_pieces = pieces.split_off(end)
  candidates = pieces.split_off(start)
  var removed = List<Piece<Curve>>()
  removed.reserve(candidates.size)
  for done, each in take candidates {
    invariant identical(removed, run[..done].filter(one => is_wanted(one)))
    invariant identical(pieces, old pieces[..start] + run[..done].filter(one => not is_wanted(one)))

    if is_wanted(each) { removed.push(each) } else { pieces.push(each) }
  }

  pieces.append(later_pieces)
  removed
}

inline fn count_removed(edit starts: [u16; slot_count + 1], slot: Slot, count: Size) {
  proved require every later in slot + 1..=slot_count { starts[later] >= count }
  claim every each in 0..=slot_count {
    starts[each] == (old starts)[each] - if each > slot { count } else { 0 }
  }

  for later in slot..slot_count { starts[later + 1] -= u16(count) }
}
