// The terms that a page's claims are written in, and the lemmas that their proofs use.
part of page

pub spec fn PagePlace.is_page(self, shift: Shift) -> Bool {
  not @area.is_empty() and @area == node_at(@area.first, shift + page_levels, @range_last)
}

spec fn PagePlace.has_piece(self, place: PiecePlace, packed: PackedNeed, shift: Shift) -> Bool {
  @area.contains(place.slot_area) and place.fits(packed, shift, @range_last)
}

// Both halves of a segment may find room in one slot, which takes it one past a long list.
spec fn are_starts(starts: [u16; slot_count + 1]) -> Bool {
  starts[0] == 0
    and (every slot in 0..slot_count { starts[slot + 1] - starts[slot] <= long_list + 1 })
    and every high in 0..=slot_count {
      every low in 0..high { starts[low] <= starts[high] }
    }
}

spec fn are_in_slots<Curve: Owned>(pieces: [Piece<Curve>], starts: [u16; slot_count + 1]) -> Bool {
  every index, each in pieces {
    starts[each.place.slot] <= index < starts[each.place.slot + 1]
  }
}

spec fn are_in_order<Curve: Owned>(pieces: [Piece<Curve>]) -> Bool {
  every j in 0..pieces.size {
    every i in 0..j {
      pieces[i].place.slot != pieces[j].place.slot or pieces[i].last <= pieces[j].last
    }
  }
}

// How many of the pieces a query at the offset would evaluate.
spec fn count_at<Curve: Owned>(pieces: [Piece<Curve>], offset: u64) -> Int {
  opaque

  pieces.count(each => each.place.need.has(offset))
}

pub spec fn Page.is_blank(self) -> Bool {
  @pieces.is_empty()
    and (every holder in @holders { holder is none })
    and every child in @children { child == no_child }
}

// Whether the window is a run of one or more of the page's offsets.
pub spec fn Page.covers(self, window: Window) -> Bool {
  not window.is_empty() and @place.area.contains(window)
}

pub spec fn Page.child_at(self, offset: u64) -> Size { @children[slot_at(offset, @shift)] }

pub spec fn Page.node_area(self, node: Node) -> Window {
  node_at(
    grid.node_start(node, @shift, @place.area.first),
    @shift + grid.height_of(node),
    @place.range_last,
  )
}

// Whether a node's curve is needed at an offset.
pub spec fn Page.is_needed(self, node: Node, offset: u64) -> Bool {
  @place.area.has(offset) and @first_grains[node] <= grain_at(offset, @shift) <= @last_grains[node]
}

// Whether a query at the offset would look at this curve.
pub spec fn Page.needs(self, curve: Curve, offset: u64) -> Bool {
  opaque

  claim if result { @place.area.has(offset) }

  (any node in 0..slot_count { @is_needed(node, offset) and @holds(node, curve) })
    or any each in @pieces { each.place.need.has(offset) and identical(each.curve, curve) }
}

pub spec fn Page.holds(self, node: Node, curve: Curve) -> Bool {
  @holders[node] is some(holder) and identical(holder, curve)
}

pub spec fn Page.can_set_need(self, node: Node, need: Window) -> Bool {
  node > 0 and (need.is_empty() or (@covers(need) and @node_area(node).contains(need)))
}

pub spec fn Page.is_needed_all_over(self, node: Node, window: Window) -> Bool {
  every x: u64 {
    if window.has(x) { @is_needed(node, x) }
  }
}

pub spec fn Page.has_place_of(self, other: Page<Curve>) -> Bool {
  @shift == other.shift and @place == other.place and @children == other.children
}

// Whether they differ at most in one node.
pub spec fn Page.is_edit_of(self, other: Page<Curve>, node: Node) -> Bool {
  @has_place_of(other) and identical(@pieces, other.pieces) and every each in 0..slot_count {
    each == node
      or (identical(@holders[each], other.holders[each])
        and @first_grains[each] == other.first_grains[each]
        and @last_grains[each] == other.last_grains[each])
  }
}

// Whether they differ at most in their pieces.
pub spec fn Page.has_nodes_of(self, other: Page<Curve>) -> Bool {
  @has_place_of(other)
    and identical(@holders, other.holders)
    and @first_grains == other.first_grains
    and @last_grains == other.last_grains
}

pub spec fn Page.has_room(self, room: Room) -> Bool {
  opaque

  (start, end) = (@starts[room.slot], @starts[room.slot + 1])
  room.slot == room.place.slot
    and @place.has_piece(room.place, room.packed, @shift)
    and start <= room.index <= end <= min(start + long_list, @pieces.size)
    and (every at in start..room.index { @pieces[at].last <= room.packed.last })
    and (every x: u64 {
      not room.place.need.has(x) or count_at(@pieces, x) < max_overlap
    })
    and every at in room.index..end { @pieces[at].last > room.packed.last }
}

// What `find_room` gives. Only a curve that applies throughout is ever kept for more than its need.
pub spec fn Page.is_room_for(self, room: Room, need: Window, applies_throughout: Bool) -> Bool {
  slot_area = node_at(need.first, @shift, @place.range_last)
  @has_room(room)
    and @has_spare_room(room.place.slot)
    and room.place.slot_area == slot_area
    and slot_area.contains(need)
    and (room.place.need == need or (applies_throughout and room.place.need == slot_area))
}

pub spec fn Page.has_spare_room(self, slot: Slot) -> Bool { @end(slot) - @start(slot) < long_list }

// Whether it has the other's pieces, and one more in the room.
pub spec fn Page.has_added(self, other: Page<Curve>, room: Room) -> Bool {
  @pieces.size == other.pieces.size + 1
    and room.index < @pieces.size
    and @pieces[room.index].place == room.place
    and @pieces[room.index].last == room.packed.last
    and identical(
      @pieces,
      other.pieces[..room.index] + [@pieces[room.index]] + other.pieces[room.index..],
    )
    and every each in 0..=slot_count { @starts[each] == other.starts[each] + Int(each > room.slot) }
}

pub spec fn is_among<Curve: Owned>(wanted: Piece<Curve>, pieces: [Piece<Curve>]) -> Bool {
  any each in pieces { identical(each, wanted) }
}

// The node that's above an offset's slot is the one around that offset.
pub proof fn node_around_offset<Curve: Owned>(page: Page<Curve>, node: Node, offset: u64) {
  require page.place.area.has(offset) and grid.is_above(node, slot_at(offset, page.shift))
  claim page.node_area(node)
    == node_at(offset, page.shift + grid.height_of(node), page.place.range_last)
  claim node > 0 and page.place.area.contains(page.node_area(node))

  level = page.shift + grid.height_of(node)
  grid.node_is_around(node, page.place.area.first, offset, page.shift)
  window.same_node(offset, window.first_in(offset, level), level)
  window.same_node(page.place.area.first, offset, page.shift + page_levels)
  window.nodes_nest(offset, level, page.shift + page_levels)
}

// A window that's no higher than a slot lies in one, and that's in the page.
pub proof fn slot_around<Curve: Owned>(page: Page<Curve>, part: Window) {
  require page.covers(part) and part.level() <= page.shift

  spec slot_area = node_at(part.first, page.shift, page.place.range_last)
  claim slot_area.contains(part) and page.place.area.contains(slot_area)
  claim slot_at(part.first, page.shift) == slot_at(part.last, page.shift)

  window.fits_node(part, page.shift)
  window.same_node(page.place.area.first, part.first, page.shift + page_levels)
  window.nodes_nest(part.first, page.shift, page.shift + page_levels)
  grid.same_slot(part.first, part.last, page.shift)
}

proof fn grains_cover<Curve: Owned>(page: Page<Curve>, part: Window) {
  require page.covers(part)
  claim every x: u64 {
    if part.has(x) {
      grain_at(part.first, page.shift) <= grain_at(x, page.shift) <= grain_at(part.last, page.shift)
    }
  } by {
    grid.grains_rise(page.place.area.first, part.first, x, page.shift)
  }
}

proof fn needed_node_is_above<Curve: Owned>(page: Page<Curve>, node: Node, part: Window) {
  require page.covers(part) and part.level() <= page.shift

  spec (first, last) = (page.first_grains[node], page.last_grains[node])
  claim if first <= grain_at(part.last, page.shift) and grain_at(part.first, page.shift) <= last {
    page.holders[node] is not none and page.node_area(node).contains(part)
  } by {
    slot_around(page, part)
    grid.grains_are_below_node(first, last, node, page.shift, part)
    node_around_offset(page, node, part.first)
    window.nodes_nest(part.first, page.shift, page.shift + grid.height_of(node))
  }
}

pub proof fn need_is_in_node<Curve: Owned>(page: Page<Curve>, node: Node) {
  claim every x: u64 {
    if page.is_needed(node, x) {
      page.holders[node] is not none and page.node_area(node).has(x)
    }
  } by {
    needed_node_is_above(page, node, Window { first: x, last: x })
  }
}

proof fn need_fits_grains<Curve: Owned>(page: Page<Curve>, node: Node, need: Window) {
  require page.can_set_need(node, need) and not need.is_empty()
  claim grid.are_grains_of(
    grain_at(need.first, page.shift),
    grain_at(need.last, page.shift),
    node,
    page.shift,
  )
  claim every x: u64 {
    if need.has(x) {
      grain_at(need.first, page.shift) <= grain_at(x, page.shift) <= grain_at(need.last, page.shift)
    }
  }

  grid.node_is_around(node, page.place.area.first, need.first, page.shift)
  grid.node_is_around(node, page.place.area.first, need.last, page.shift)
  grid.ends_are_grains_of_node(need, node, page.place.area.first, page.shift)
}

proof fn piece_is_in_page<Curve: Owned>(page: Page<Curve>, need: Window, applies_throughout: Bool) {
  require page.covers(need) and need.level() <= page.shift
  claim if piece.pack(need, page.shift, applies_throughout) is some(packed) {
    page.place.has_piece(
      piece.place_of(need, page.shift, page.place.range_last),
      packed,
      page.shift,
    )
  }

  slot_around(page, need)
  piece.packed_need_fits(need, page.shift, applies_throughout, page.place.range_last)
}

// The pieces that are in an offset's slot are those from the slot's start up to its end.
pub proof fn piece_is_in_slot<Curve: Owned>(page: Page<Curve>, index: Int, offset: u64) {
  require 0 <= index < page.pieces.size and page.place.area.has(offset)

  spec (slot, place) = (slot_at(offset, page.shift), page.pieces[index].place)
  claim (page.start(slot) <= index < page.end(slot)) == (place.slot == slot)
  claim (place.slot == slot) == place.slot_area.has(offset)
  claim if place.slot == slot {
    place.slot_area == node_at(offset, page.shift, page.place.range_last)
  }

  window.same_node(page.place.area.first, place.slot_area.first, page.shift + page_levels)
  grid.same_slot(place.slot_area.first, offset, page.shift)
  if place.slot_area.has(offset) { window.same_node(place.slot_area.first, offset, page.shift) }
}

proof fn pieces_are_found<Curve: Owned>(page: Page<Curve>, offset: u64) {
  require page.place.area.has(offset)

  spec slot = slot_at(offset, page.shift)
  claim every index, each in page.pieces {
    each.place.need.has(offset)
      == (page.start(slot) <= index < page.end(slot) and each.has(within_slot(offset, page.shift)))
  } by {
    piece_is_in_slot(page, index, offset)
  }

  claim every index in page.start(slot)..page.end(slot) { page.pieces[index].place.slot == slot }
}

// Each of its curves was inserted for all of the node, or the part of a slot, that it's kept for.
pub spec fn Page.is_backed(self, ledger: Ledger<Curve>) -> Bool {
  opaque

  (every node in 0..slot_count {
    if @holders[node] is some(holder) { ledger.has(holder, @node_area(node)) }
  }) and every each in @pieces { ledger.has(each.curve, each.segment()) }
}

// Its curves are needed in whole nodes, as a halving judge leaves them.
pub spec fn Page.is_coarse(self) -> Bool {
  opaque

  (every node in 0..slot_count {
    @holders[node] is none or @is_needed_all_over(node, @node_area(node))
  })
    and every each in @pieces {
      not each.applies_throughout() or each.place.need.is_node(@place.range_last)
    }
}

// The node or the slot that a curve has to apply all over, if it's to sink from this page.
pub spec fn Page.area_around(self, need: Window) -> Window {
  node_at(need.first, max(need.level(), @shift), @place.range_last)
}

// Whether the node is the smallest that covers the window.
pub spec fn Page.is_node_for(self, node: Node, need: Window) -> Bool {
  @covers(need)
    and node > 0
    and need.level() == @shift + grid.height_of(node)
    and @node_area(node) == @area_around(need)
    and @node_area(node).contains(need)
    and @place.area.contains(@node_area(node))
}

pub proof fn node_for<Curve: Owned>(page: Page<Curve>, need: Window) {
  require page.covers(need) and need.level() > page.shift
  claim need.level() <= page.shift + page_levels
  claim page.is_node_for(
    grid.node_above(slot_at(need.first, page.shift), need.level() - page.shift),
    need,
  )

  window.part_of_node(need, page.place.area.first, page.shift + page_levels)
  window.fits_node(need, need.level())
  (slot, height) = (slot_at(need.first, page.shift), need.level() - page.shift)
  node_around_offset(page, grid.node_above(slot, height), need.first)
}

pub proof fn node_was_edited<Curve: Owned>(
  before: Page<Curve>,
  after: Page<Curve>,
  node: Node,
  ledger: Ledger<Curve>,
) {
  require after.is_edit_of(before, node)
  claim every curve: Curve {
    every x: u64 {
      if before.needs(curve, x) {
        after.needs(curve, x) or (before.is_needed(node, x) and before.holds(node, curve))
      }
    }
  }

  claim if after.holders[node] is some(holder) {
    every x: u64 {
      if after.is_needed(node, x) { after.needs(holder, x) }
    }
  }

  claim if before.is_backed(ledger)
      and after.holders[node] is some(holder)
      and ledger.has(holder, after.node_area(node)) {
    after.is_backed(ledger)
  }

  claim if before.is_coarse() and after.is_needed_all_over(node, after.node_area(node)) {
    after.is_coarse()
  }
}

pub proof fn piece_was_added<Curve: Owned>(
  before: Page<Curve>,
  after: Page<Curve>,
  room: Room,
  ledger: Ledger<Curve>,
) {
  require after.has_nodes_of(before) and after.has_added(before, room)

  spec added = after.pieces[room.index]
  claim every curve: Curve {
    every x: u64 {
      if before.needs(curve, x) { after.needs(curve, x) }
    }
  }

  claim every x: u64 {
    if room.place.need.has(x) { after.needs(added.curve, x) }
  }

  claim if before.is_backed(ledger) and ledger.has(added.curve, added.segment()) {
    after.is_backed(ledger)
  }

  claim if before.is_coarse()
      and (not added.applies_throughout() or room.place.need.is_node(after.place.range_last)) {
    after.is_coarse()
  }
}

// Adding a piece doesn't spoil the room for one that's needed before it.
pub proof fn room_is_kept<Curve: Owned>(
  before: Page<Curve>,
  after: Page<Curve>,
  left: Room,
  right: Room,
) {
  require before.has_room(left)
    and before.has_room(right)
    and left.place.need.last < right.place.need.first
  require before.has_spare_room(left.place.slot)
  require after.has_nodes_of(before) and after.has_added(before, right)
  claim after.has_room(left)

  // The new piece isn't needed anywhere that the left one would be.
  prove every x: u64 {
    if left.place.need.has(x) { count_at(after.pieces, x) == count_at(before.pieces, x) }
  }

  (a, b) = (left.place.slot_area.first, right.place.slot_area.first)
  window.same_node(before.place.area.first, a, before.shift + page_levels)
  grid.same_slot(a, b, before.shift)
  if a <= b {
    grid.slots_rise(before.place.area.first, a, b, before.shift)
  } else {
    window.same_node(b, a, before.shift)
  }

  prove if left.slot == right.slot { left.packed.last < right.packed.last } by {
    window.same_node(a, b, before.shift)
  }
}

pub proof fn needed_curves_apply<Curve: Owned>(
  page: Page<Curve>,
  ledger: Ledger<Curve>,
  curve: Curve,
  offset: u64,
) {
  require page.is_backed(ledger)
    and page.needs(curve, offset)
    and page.place.range_last == ledger.last
  claim ledger.has_at(curve, offset)

  prove every node in 0..slot_count {
    if page.is_needed(node, offset) { page.node_area(node).has(offset) }
  } by {
    need_is_in_node(page, node)
  }
}

// If no node is needed at an offset, and its slot has no pieces, a query finds nothing in the page.
pub proof fn quiet_offsets<Curve: Owned>(page: Page<Curve>, offset: u64) {
  require page.start(slot_at(offset, page.shift)) == page.end(slot_at(offset, page.shift))
  require every node in 0..slot_count { not page.is_needed(node, offset) }
  claim every curve: Curve { not page.needs(curve, offset) }

  if page.place.area.has(offset) { pieces_are_found(page, offset) }
}

// Whether they differ only in that this one has a child at the slot.
pub spec fn Page.has_link(self, other: Page<Curve>, slot: Slot, child: Size) -> Bool {
  identical(self, Page { ..other, children: @children }) and every each in 0..slot_count {
    @children[each] == if each == slot { child } else { other.children[each] }
  }
}

// The offsets that share a slot are those of one node.
pub proof fn slot_offsets<Curve: Owned>(page: Page<Curve>, offset: u64) {
  require page.place.area.has(offset)

  spec slot_area = node_at(offset, page.shift, page.place.range_last)
  claim page.covers(slot_area)
    and slot_area.level() <= page.shift
    and slot_area == node_at(slot_area.first, page.shift, page.place.range_last)
  claim every x: u64 {
    slot_area.has(x)
      == (page.place.area.has(x) and slot_at(x, page.shift) == slot_at(offset, page.shift))
  } by {
    if page.place.area.has(x) { grid.same_slot(offset, x, page.shift) }
  }

  claim every x: u64 {
    if slot_area.has(x) { node_at(x, page.shift, page.place.range_last) == slot_area }
  } by {
    window.same_node(offset, x, page.shift)
  }

  slot_around(page, Window { first: offset, last: offset })
  window.same_node(page.place.area.first, offset, page.shift + page_levels)
  window.part_of_node(slot_area, offset, page.shift)
}

proof fn count_shrinks<Curve: Owned>(
  pieces: [Piece<Curve>],
  start: Int,
  end: Int,
  offset: u64,
  is_wanted: fn(Piece<Curve>) -> Bool,
) {
  require 0 <= start <= end <= pieces.size

  spec kept = pieces[start..end].filter(each => not is_wanted(each))
  claim count_at(pieces[..start] + kept + pieces[end..], offset) <= count_at(pieces, offset)

  prove count_at(kept, offset) <= count_at(pieces[start..end], offset)
}

proof fn count_is_within<Curve: Owned>(pieces: [Piece<Curve>], from: Int, to: Int, offset: u64) {
  require 0 <= from <= to <= pieces.size
  require every at, each in pieces { from <= at < to or not each.place.need.has(offset) }
  claim count_at(pieces, offset) <= to - from

  prove count_at(pieces[..from], offset) == 0 and count_at(pieces[to..], offset) == 0
}

// Where `find_room` takes a piece, only those near it in the list can overlap it.
proof fn few_overlap<Curve: Owned>(
  page: Page<Curve>,
  place: PiecePlace,
  packed: PackedNeed,
  index: Int,
) {
  spec (start, end) = (page.start(place.slot), page.end(place.slot))
  spec from = max(start, index - max_neighbors)

  require page.place.has_piece(place, packed, page.shift) and start <= index <= end
  require end - start < short_list
    or (end - index <= max_neighbors
      and (from == start or page.pieces[from - 1].last < packed.first))

  claim every x: u64 {
    if place.need.has(x) { count_at(page.pieces, x) < max_overlap }
  } by {
    pieces_are_found(page, x)
    piece.packed_need_covers(place, packed, page.shift, page.place.range_last, x)
    window.same_node(page.place.area.first, place.slot_area.first, page.shift + page_levels)
    grid.same_slot(place.slot_area.first, x, page.shift)
    count_is_within(page.pieces, if end - start < short_list { start } else { from }, end, x)
  }
}

pub proof fn pieces_were_removed<Curve: Owned>(
  before: Page<Curve>,
  after: Page<Curve>,
  removed: [Piece<Curve>],
  ledger: Ledger<Curve>,
) {
  require after.has_nodes_of(before)
  require every each in after.pieces { is_among(each, before.pieces) }
  require every each in removed { is_among(each, before.pieces) }
  require every each in before.pieces { is_among(each, after.pieces) or is_among(each, removed) }
  claim every curve: Curve {
    every x: u64 {
      if before.needs(curve, x) {
        after.needs(curve, x)
          or any each in removed { each.place.need.has(x) and identical(each.curve, curve) }
      }
    }
  }

  claim if before.is_backed(ledger) {
    after.is_backed(ledger) and every each in removed { ledger.has(each.curve, each.segment()) }
  }

  claim if before.is_coarse() {
    after.is_coarse() and every each in removed {
      not each.applies_throughout() or each.place.need.is_node(before.place.range_last)
    }
  }
}
