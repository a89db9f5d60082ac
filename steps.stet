// The single steps that the tree's insertions are made of. No other code changes a page.
part of tree

inline fn Tree.wait_above_root(edit self, take curve: Curve) {
  @newest = Newest { curve, need: @ledger.whole() }
}

// Swaps a whole-range curve for the one that's waiting above the root, and returns where that one
// is still needed. If the new one isn't needed anywhere, nothing changes.
inline fn Tree.replace_newest(
  edit self,
  edit curve: Curve,
  judge: fn(Ledger<Curve>, Curve, Curve, Window) -> Verdict?,
) -> Window {
  edit newest = @newest else never
  verdict = consult(@ledger, newest.curve, curve, @ledger.whole(), judge) else return nowhere
  if verdict.challenger.is_empty() { return nowhere }
  need = newest.need.overlap(verdict.holder)
  newest.need = verdict.challenger
  swap(edit newest.curve, edit curve)
  need
}

inline fn Tree.hold(edit self, at: Size, node: Node, take curve: Curve, need: Window) {
  @pages[at].hold(node, curve, need)
}

// A curve meets a node's holder. Whichever is needed across the middle stays. The other is left in
// `challenger`, and this returns where it's needed.
inline fn Tree.contest(
  edit self,
  at: Size,
  node: Node,
  edit challenger: Curve,
  need: Window,
  judge: fn(Ledger<Curve>, Curve, Curve, Window) -> Verdict?,
) -> Window {
  verdict = consult(@ledger, @pages[at].needed_curve(node), challenger, need, judge) else {
    @widen(at, node, need)
    return nowhere
  }

  edit here = @pages[at]
  old_need = here.need_of(node, need.first)
  var stays = old_need.overlap(verdict.holder), goes = need.overlap(verdict.challenger)
  if goes.level() == need.level() and not goes.is_empty() {
    here.swap_holder(node, edit challenger)
    swap(edit stays, edit goes)
  }

  if stays != old_need { here.set_need(node, stays) }
  goes
}

// When a curve comes to a node that has the same one, the holder stands for both, all over the
// node.
inline fn Tree.widen(edit self, at: Size, node: Node, need: Window) {
  @pages[at].set_need(node, node_around(need.first, need.level(), @ledger.last))
}

// A single offset can't be divided, so its slot keeps just the cheaper curve.
inline fn Tree.keep_cheaper(
  edit self,
  at: Size,
  take curve: Curve,
  need: Window,
  judge: fn(Ledger<Curve>, Curve, Curve, Window) -> Verdict?,
) {
  edit here = @pages[at]
  index = here.start(slot_of(need.first, 0))
  verdict = consult(@ledger, here.pieces[index].curve, curve, need, judge) else return
  if verdict.challenger.has(need.first) { here.replace_curve(index, curve) }
}

// A segment meets the holder of a node that it doesn't cover. Returns where it's still needed.
inline fn Tree.pass_node(
  edit self,
  at: Size,
  node: Node,
  curve: Curve,
  need: Window,
  judge: fn(Ledger<Curve>, Curve, Curve, Window) -> Verdict?,
) -> Window {
  holder = @pages[at].holders[node] else return need
  verdict = consult(@ledger, holder, curve, need, judge) else {
    @widen(at, node, need)
    return nowhere
  }

  need.overlap(verdict.challenger)
}

// A short segment skips the nodes above its slot, so it meets the curves that matter there at once.
inline fn Tree.pass_nodes_above(
  self,
  at: Size,
  curve: Curve,
  need: Window,
  judge: fn(Ledger<Curve>, Curve, Curve, Window) -> Verdict?,
) -> Window {
  here = @pages[at]
  var rest = need, nodes = here.nodes_needed_in(need)
  while nodes != 0 {
    holder = here.needed_curve(masks.first_set_bit(nodes))
    if consult(@ledger, holder, curve, rest, judge) is some(verdict) {
      rest = rest.overlap(verdict.challenger)
      if rest.is_empty() { break }
    }

    nodes = masks.clear_first_set_bit(nodes)
  }

  rest
}

inline fn Tree.add_piece(
  edit self,
  at: Size,
  room: Room,
  take curve: Curve,
  applies_throughout: Bool,
) {
  @pages[at].add_piece(room, curve, applies_throughout)
}

// Takes pieces out of the slot that has a window.
inline fn Tree.remove_pieces(
  edit self,
  at: Size,
  within: Window,
  only_throughout: Bool,
) -> List<Piece<Curve>> {
  slot = slot_of(within.first, @pages[at].shift)
  @pages[at].remove_pieces(slot, each => each.applies_throughout() or not only_throughout)
}

// When curves come in order, each slot fills much as the last one did. So if the slot that has a
// window is empty, and next to a crowded page, this gives it a page of that size at once.
inline fn Tree.follow_neighbor(edit self, parent: Size, within: Window) -> Size? {
  slot = slot_of(within.first, @pages[parent].shift)
  if @pages[parent].has_pieces(slot) { return none }
  for beside in [slot - 1, slot + 1] {
    neighbor = @pages[parent].children.get(beside) else continue
    if neighbor == no_child or not @pages[neighbor].is_crowded() { continue }
    size = @pages[neighbor].pieces.size
    @pages[neighbor].shrink_to_fit()
    child = @add_child(parent, within)
    @pages[child].reserve(size + size / 8)
    return child
  }

  none
}

// Gives a page to the slot that has a window.
fn Tree.add_child(edit self, parent: Size, within: Window) -> Size {
  (child, shift) = (@pages.size, @pages[parent].shift)
  area = node_around(within.first, shift, @ledger.last)
  @pages.push(Page.new(shift - page_levels, proof_only(Place { area, range_last: @ledger.last })))
  @pages[parent].link(slot_of(within.first, shift), child)
  child
}
