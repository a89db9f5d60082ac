// The single steps that the tree's insertions are made of. No other code changes a page.
part of tree

inline fn Tree.record(edit self, curve: Curve, span: Span) {
  claim @ledger.follows(old @ledger, curve, span)
    and identical(self, Tree { ..old self, ledger: @ledger })
  claim @keeps(old self) and @is_coarse() == (old self).is_coarse()

  @ledger.record(curve, span)
}

inline fn Tree.wait_above_root(edit self, take curve: Curve) {
  proved require @newest is none and @ledger.has(curve, @ledger.whole())
  claim @extends(old self)
  claim @keeps(old self)
  claim every x: u64 {
    if @ledger.whole().has(x) { @needs(old curve, x) }
  }

  @newest = Newest { curve, need: @ledger.whole() }
}

// Swaps a whole-range curve for the one that's waiting above the root, and returns where that one
// is still needed. If the new one isn't needed anywhere, nothing changes.
inline fn Tree.replace_newest(edit self, edit curve: Curve, judge: Judge<Curve>) -> Window {
  proved require @newest is not none and @ledger.has(curve, @ledger.whole())
  claim @extends(old self) and result.last <= @ledger.last and @ledger.has(curve, @ledger.whole())
  claim if is_exact(@ledger, judge) and (old self).serves_newest(@ledger, judge) {
    @passes_on(old self, old curve, @ledger.whole(), curve, result, judge)
  }

  edit newest = @newest else never
  spec (waiting, was_needed) = (newest.curve, newest.need)

  verdict = consult(@ledger, newest.curve, curve, @ledger.whole(), judge) else return nowhere
  if verdict.challenger.is_empty() { return nowhere }
  need = newest.need.overlap(verdict.holder)
  newest.need = verdict.challenger
  swap(edit newest.curve, edit curve)
  prove every other: Curve {
    every x: u64 {
      if (old self).needs(other, x) {
        @needs(other, x) or (was_needed.has(x) and identical(other, waiting))
      }
    }
  }

  need
}

inline fn Tree.hold(edit self, at: Size, node: Node, take curve: Curve, need: Window) {
  proved require @can_start(at, need) and @pages[at].is_node_for(node, need)
  proved require @pages[at].holders[node] is none
    and @ledger.has(curve, @pages[at].area_around(need))
  claim @extends(old self)
  claim @keeps(old self)
  claim every x: u64 {
    if need.has(x) { @needs(old curve, x) }
  }

  claim if (old self).is_coarse() and need.is_node(@ledger.last) { @is_coarse() }

  @pages[at].hold(node, curve, need)
  proof page.node_was_edited((old @pages)[at], @pages[at], node, @ledger)
  proof shape_is_kept(old @pages, @pages, at, @finger)
}

// A curve meets a node's holder. Whichever is needed across the middle stays. The other is left in
// `challenger`, and this returns where it's needed.
inline fn Tree.contest(
  edit self,
  at: Size,
  node: Node,
  edit challenger: Curve,
  need: Window,
  judge: Judge<Curve>,
) -> Window {
  proved require @can_contest(at, node, challenger, need)
  claim @extends(old self) and @can_go_on(at, challenger, result, need)
  claim if (old self).can_halve(need.is_node(@ledger.last), judge) {
    @is_coarse() and (result.is_empty() or result.is_node(@ledger.last))
  }

  claim if (old self).can_trust(need.is_node(@ledger.last), judge) {
    @passes_on(old self, old challenger, need, challenger, result, judge)
  }

  holder = @pages[at].needed_curve(node)
  prove @ledger.has(holder, @pages[at].node_area(node))
  prove if @is_coarse() { @pages[at].is_needed_all_over(node, need) }
  verdict = consult(@ledger, holder, challenger, need, judge) else {
    @widen(at, node, need)
    return nowhere
  }

  prove every x: u64 {
    if @pages[at].is_needed(node, x) or need.has(x) {
      @pages[at].node_area(node).has(x)
        and @ledger.has_at(holder, x)
        and @ledger.has_at(challenger, x)
    }
  } by {
    page.need_is_in_node(@pages[at], node)
  }

  @carry_out(verdict, at, node, edit challenger, need)
}

inline fn Tree.carry_out(
  edit self,
  verdict: Verdict,
  at: Size,
  node: Node,
  edit challenger: Curve,
  need: Window,
) -> Window {
  spec before = (old @pages)[at]
  proved require @can_contest(at, node, challenger, need)
    and verdict.is_decisive(need, @ledger.last)
  claim @extends(old self) and @can_go_on(at, challenger, result, need)
  claim if (old self).is_coarse() and need.is_node(@ledger.last) and verdict.halves(need) {
    @is_coarse() and (result.is_empty() or result.is_node(@ledger.last))
  }

  // The holder only loses what the verdict takes from it, and the same goes for the challenger.
  claim every curve: Curve {
    every x: u64 {
      if (old self).needs(curve, x) {
        @needs(curve, x)
          or (result.has(x) and identical(challenger, curve))
          or (before.is_needed(node, x) and before.holds(node, curve) and not verdict.holder.has(x))
      }
    }
  }

  claim every x: u64 {
    if before.is_needed(node, x)
        and verdict.holder.has(x)
        and before.holders[node] is some(holder) {
      @needs(holder, x) or (result.has(x) and identical(challenger, holder))
    }
  }

  claim every x: u64 {
    if need.has(x) and verdict.challenger.has(x) {
      @needs(old challenger, x) or (result.has(x) and identical(challenger, old challenger))
    }
  }

  edit here = @pages[at]
  old_need = here.need_of(node, need.first)
  var stays = old_need.overlap(verdict.holder), goes = need.overlap(verdict.challenger)
  proof page.need_is_in_node(here, node)
  proof window.halves_are_nodes(need, @ledger.last)
  prove if here.is_needed_all_over(node, need) {
    here.is_needed(node, need.first) and here.is_needed(node, need.last)
  }

  prove old_need.has(need.first) == here.is_needed(node, need.first)
  prove old_need.has(need.last) == here.is_needed(node, need.last)
  prove stays.is_empty() or (here.is_needed(node, stays.first) and here.is_needed(node, stays.last))
  proof judge_decides(verdict, stays, goes, need, here.shift, @ledger.last)
  if goes.level() == need.level() and not goes.is_empty() {
    here.swap_holder(node, edit challenger)
    swap(edit stays, edit goes)
  }

  if stays != old_need { here.set_need(node, stays) }
  prove here.is_edit_of(before, node) and here.is_needed_all_over(node, stays)
  prove if need.is_node(@ledger.last)
      and verdict.halves(need)
      and before.is_needed_all_over(node, need) {
    stays == need and (goes.is_empty() or goes.is_node(@ledger.last))
  }

  proof page.node_was_edited((old @pages)[at], @pages[at], node, @ledger)
  proof shape_is_kept(old @pages, @pages, at, @finger)
  goes
}

// When a curve comes to a node that has the same one, the holder stands for both, all over the
// node.
inline fn Tree.widen(edit self, at: Size, node: Node, need: Window) {
  proved require @can_start(at, need) and @pages[at].is_node_for(node, need)
  proved require @pages[at].holders[node] is not none
  claim @extends(old self)
  claim @keeps(old self)
  claim if (old self).is_coarse() { @is_coarse() }
  claim if (old @pages)[at].holders[node] is some(holder) {
    every x: u64 {
      if need.has(x) { @needs(holder, x) }
    }
  }

  proof page.need_is_in_node(@pages[at], node)
  @pages[at].set_need(node, node_around(need.first, need.level(), @ledger.last))
  proof page.node_was_edited((old @pages)[at], @pages[at], node, @ledger)
  proof shape_is_kept(old @pages, @pages, at, @finger)
}

// A single offset can't be divided, so its slot keeps just the cheaper curve.
inline fn Tree.keep_cheaper(
  edit self,
  at: Size,
  take curve: Curve,
  need: Window,
  judge: Judge<Curve>,
) {
  proved require @can_enter(at, need)
    and @pages[at].shift == 0
    and @pages[at].has_pieces(slot_at(need.first, 0))
  proved require @ledger.has(curve, need)
  claim @extends(old self)
  claim if (old self).is_coarse() { @is_coarse() }
  claim if (old self).can_trust(true, judge) { @takes_in(old self, old curve, need, judge) }

  here = @pages[at]
  index = here.start(slot_of(need.first, 0))
  proof page.piece_is_in_slot(here, index, need.first)
  proof window.fits_node(need, 0)
  prove here.pieces[index].place.need == need and here.pieces[index].segment() == need
  prove @ledger.has(here.pieces[index].curve, need)
  prove @needs(here.pieces[index].curve, need.first)
  verdict = consult(@ledger, here.pieces[index].curve, curve, need, judge) else return
  if verdict.challenger.has(need.first) { @replace_curve(at, index, curve) }
}

inline fn Tree.replace_curve(edit self, at: Size, index: Size, take curve: Curve) {
  spec replaced = (old @pages)[at].pieces[index]
  proved require at < @pages.size and @pages[at].shift <= @pages[@finger.page].shift
  proved require index < @pages[at].pieces.size and @ledger.has(curve, replaced.segment())
  claim @extends(old self)
  claim if (old self).is_coarse() { @is_coarse() }
  claim every x: u64 {
    if replaced.place.need.has(x) { @needs(old curve, x) }
  }

  claim every other: Curve {
    every x: u64 {
      if (old self).needs(other, x) {
        @needs(other, x) or (replaced.place.need.has(x) and identical(other, replaced.curve))
      }
    }
  }

  @pages[at].replace_curve(index, curve)
  proof shape_is_kept(old @pages, @pages, at, @finger)
}

// A segment meets the holder of a node that it doesn't cover. Returns where it's still needed.
inline fn Tree.pass_node(
  edit self,
  at: Size,
  node: Node,
  curve: Curve,
  need: Window,
  judge: Judge<Curve>,
) -> Window {
  proved require @can_start(at, need) and @pages[at].is_node_for(node, need)
  proved require @ledger.has(curve, need)
  claim @extends(old self)
  claim result.is_empty() or (need.contains(result) and result.level() <= need.level())
  claim if (old self).is_coarse() { @is_coarse() }
  claim if is_halving(@ledger, judge) { result.is_empty() or result.fills_as(need, @ledger.last) }
  claim if (old self).can_trust(true, judge) {
    @passes_on(old self, curve, need, curve, result, judge)
  }

  holder = @pages[at].holders[node] else return need
  proof holder_is_needed(self, at, node)
  proof window.halves_fill_as(need, @ledger.last)
  verdict = consult(@ledger, holder, curve, need, judge) else {
    @widen(at, node, need)
    return nowhere
  }

  rest = need.overlap(verdict.challenger)
  proof if not rest.is_empty() { window.parts_are_lower(rest, need) }
  rest
}

// A short segment skips the nodes above its slot, so it meets the curves that matter there at once.
inline fn Tree.pass_nodes_above(
  self,
  at: Size,
  curve: Curve,
  need: Window,
  judge: Judge<Curve>,
) -> Window {
  proved require @can_enter(at, need) and @ledger.has(curve, need)
  claim result.is_empty() or (need.contains(result) and result.level() <= need.level())
  claim if is_halving(@ledger, judge) { result.is_empty() or result.fills_as(need, @ledger.last) }
  claim if @can_trust(true, judge) { @passes_on(self, curve, need, curve, result, judge) }

  here = @pages[at]
  var rest = need, nodes = here.nodes_needed_in(need)
  while nodes != 0 {
    invariant need.contains(rest) and not rest.is_empty() and nodes <= u16.max_value()
    invariant every node in 0..grid.slot_count {
      if has_bit(nodes, node) {
        here.holders[node] is not none and here.node_area(node).contains(need)
      }
    }

    invariant if is_halving(@ledger, judge) { rest.fills_as(need, @ledger.last) }
    invariant if @can_trust(true, judge) { @passes_on(self, curve, need, curve, rest, judge) }

    proof holder_is_needed(self, at, masks.first_set_bit(nodes))
    proof window.halves_fill_as(rest, @ledger.last)
    holder = here.needed_curve(masks.first_set_bit(nodes))
    if consult(@ledger, holder, curve, rest, judge) is some(verdict) {
      rest = rest.overlap(verdict.challenger)
      if rest.is_empty() { return rest }
    }

    nodes = masks.clear_first_set_bit(nodes)
  }

  proof window.parts_are_lower(rest, need)
  rest
}

inline fn Tree.add_piece(
  edit self,
  at: Size,
  room: Room,
  take curve: Curve,
  applies_throughout: Bool,
) {
  proved require at < @pages.size
    and @pages[at].shift <= @pages[@finger.page].shift
    and @pages[at].has_room(room)
  proved require @ledger.has(
    curve,
    if applies_throughout { room.place.slot_area } else { room.place.need },
  )
  claim @extends(old self)
  claim @pages[at].has_nodes_of((old @pages)[at]) and @pages[at].has_added((old @pages)[at], room)
  claim @keeps(old self)
  claim every x: u64 {
    if room.place.need.has(x) { @needs(old curve, x) }
  }

  claim if (old self).is_coarse()
      and (not applies_throughout or room.place.need.is_node(@ledger.last)) {
    @is_coarse()
  }

  @pages[at].add_piece(room, curve, applies_throughout)
  proof page.piece_was_added((old @pages)[at], @pages[at], room, @ledger)
  proof shape_is_kept(old @pages, @pages, at, @finger)
}

// Takes pieces out of the slot that has a window.
inline fn Tree.remove_pieces(
  edit self,
  at: Size,
  within: Window,
  only_throughout: Bool,
) -> List<Piece<Curve>> {
  proved require @can_enter(at, within)
  claim @extends(old self)
  claim every each in result {
    @is_loose(each, node_at(within.first, @pages[at].shift, @ledger.last))
      and (each.applies_throughout() or not only_throughout)
  }

  claim every curve: Curve {
    every x: u64 {
      if (old self).needs(curve, x) {
        @needs(curve, x)
          or any each in result { each.place.need.has(x) and identical(each.curve, curve) }
      }
    }
  }

  claim if (old self).is_coarse() {
    @is_coarse() and every each in result {
      not each.applies_throughout() or each.place.need.is_node(@ledger.last)
    }
  }

  slot = slot_of(within.first, @pages[at].shift)
  removed = @pages[at].remove_pieces(slot, each => each.applies_throughout() or not only_throughout)
  spec before = (old @pages)[at]
  prove every index, each in before.pieces {
    if each.place.slot == slot {
      each.place.slot_area == node_at(within.first, before.shift, @ledger.last)
    }
  } by {
    page.piece_is_in_slot(before, index, within.first)
  }

  proof page.pieces_were_removed(before, @pages[at], removed, @ledger)
  proof shape_is_kept(old @pages, @pages, at, @finger)
  removed
}

// Takes pieces out of the slot that has stopped a curve, and returns what has to go down into the
// slot's page, with that curve last.
simd fn Tree.clear_slot(
  edit self,
  take stopped: Waiting<Curve>,
  only_throughout: Bool,
) -> List<Waiting<Curve>> {
  spec came = old stopped
  spec came_area = (old @pages)[came.page].area_around(came.need)
  proved require @can_walk(stopped.page, stopped.need, stopped.curve, stopped.segment)
  proved require stopped.need.level() <= @pages[stopped.page].shift
  proved require @pages[stopped.page].child_at(stopped.need.first) != no_child
  claim @extends(old self) and @are_below(result, @pages[came.page].shift)
  claim if (old self).is_coarse() and came.need.fills(came.segment, @ledger.last) {
    @is_coarse() and @are_aligned(result)
  }

  claim if only_throughout and came.segment == came_area {
    every each in result { each.segment == came_area }
  }

  claim every curve: Curve {
    every x: u64 {
      if (old self).needs(curve, x) or (came.need.has(x) and identical(curve, came.curve)) {
        @needs(curve, x) or any each in result { each.need.has(x) and identical(each.curve, curve) }
      }
    }
  }

  Waiting { page: parent, need, segment, curve } = take stopped
  proof follow_link(self, parent, need)
  shift = @pages[parent].shift
  child = @pages[parent].children[slot_of(need.first, shift)]
  slot_area = node_around(need.first, shift, @ledger.last)
  pieces = @remove_pieces(parent, need, only_throughout)
  spec removed = pieces
  var waiting = List<Waiting<Curve>>()
  waiting.reserve(pieces.size + 1)
  for done, moved in take pieces {
    invariant waiting.size == done and every at, each in waiting {
      each.need == removed[at].place.need and identical(each.curve, removed[at].curve)
    }

    part = moved.need_in(slot_area)
    proof window.fits_node(part, part.level())
    known = if moved.applies_throughout() { slot_area } else { part }
    waiting.push(Waiting { page: child, need: part, segment: known, curve: moved.curve })
  }

  waiting.push(Waiting { page: child, need, segment, curve })
  waiting
}

// When curves come in order, each slot fills much as the last one did. So if the slot that has a
// window is empty, and next to a crowded page, this gives it a page of that size at once.
inline fn Tree.follow_neighbor(edit self, parent: Size, within: Window) -> Size? {
  proved require @can_enter(parent, within) and @pages[parent].child_at(within.first) == no_child
  claim @extends(old self)
  claim if result is some(child) {
    @is_child(parent, child, within)
      and @pages[child].covers(within)
      and @pages[parent].child_at(within.first) != no_child
  } else {
    identical(self, old self)
  }

  claim @keeps(old self)
  claim if (old self).is_coarse() { @is_coarse() }

  slot = slot_of(within.first, @pages[parent].shift)
  if @pages[parent].has_pieces(slot) { return none }
  for beside in [slot - 1, slot + 1] {
    neighbor = @pages[parent].children.get(beside) else continue
    if neighbor == no_child or not @pages[neighbor].is_crowded() { continue }
    size = @pages[neighbor].pieces.size
    @pages[neighbor].shrink_to_fit()
    child = @add_child(parent, within)
    @pages[child].reserve(size + size / 8)
    return child
  }

  none
}

// Gives a page to the slot that has a window.
fn Tree.add_child(edit self, parent: Size, within: Window) -> Size {
  proved require @can_enter(parent, within) and @pages[parent].child_at(within.first) == no_child
  proved require @pages[parent].shift > 0
  claim @extends(old self) and @is_child(parent, result, within) and @pages[result].covers(within)
  claim @pages[parent].child_at(within.first) != no_child
  claim @keeps(old self)
  claim if (old self).is_coarse() { @is_coarse() }

  (child, shift) = (@pages.size, @pages[parent].shift)
  area = node_around(within.first, shift, @ledger.last)
  proof page.slot_around(@pages[parent], within)
  proof page.slot_offsets(@pages[parent], within.first)
  @pages.push(
    Page.new(shift - page_levels, proof_only(PagePlace { area, range_last: @ledger.last }))
  )
  @pages[parent].link(slot_of(within.first, shift), child)
  proof child_was_added(old @pages, @pages, parent, within.first, @finger)
  child
}
