// Inserts curves that apply over the whole range, or at least all over the node that they start
// from. These are never copied.
part of tree

// Adds a curve that applies over the whole range.
internal fn Tree.insert(edit self, take curve: Curve, judge: Judge<Curve>) {
  claim @ledger.follows(old @ledger, old curve, old @ledger.range)
  claim if is_halving(@ledger, judge) and (old self).is_coarse() {
    @is_coarse() and @takes_in(old self, old curve, @ledger.whole(), judge)
  }

  @record(curve, @ledger.range)
  whole = @ledger.whole()
  proof window.fits_node(whole, whole.level())
  @sink(@aim(whole), whole, curve, judge)
}

// Adds a whole-range curve, for a judge that finds exactly where curves cross. Each curve waits
// above the root until the next has come. If they come in order, its two neighbors leave it only a
// small window, so it can skip nearly every level.
internal inline fn Tree.insert_after_next(edit self, take curve: Curve, judge: Judge<Curve>) {
  claim @ledger.follows(old @ledger, old curve, old @ledger.range)
  claim if is_exact(@ledger, judge) and (old self).serves_own(@ledger, judge) {
    @takes_in(old self, old curve, @ledger.whole(), judge)
  }

  @record(curve, @ledger.range)
  whole = @ledger.whole()

  // When curves come in no order, the root's often beats them everywhere.
  if @finger.page == root
      and @root_curve() is some(holder)
      and consult(@ledger, holder, curve, whole, judge) is some(verdict)
      and verdict.challenger.is_empty() {
    return
  }

  if @newest is none { return @wait_above_root(curve) }
  var previous = take curve
  need = @replace_newest(edit previous, judge)
  if need.is_empty() { return }
  if @room_at_finger(need, applies_throughout: true) is some(room) {
    return @add_piece(@finger.page, room, previous, applies_throughout: true)
  }

  @sink(@aim(need), need, previous, judge)
}

// A range needn't fill its top page, so the root may be any node on that page's left edge.
fn Tree.root_curve(self) -> read Curve? {
  claim if result is some(holder) { @ledger.has(holder, @ledger.whole()) }

  proof top_node_is_whole(self)
  @pages[root].holders[node_above(0, max(@ledger.last.bit_width() - @pages[root].shift, 1))]
}

// Carries a curve down from the smallest node that covers where it's needed, all over which it has
// to apply. Any full leaf that it comes to is divided.
inline fn Tree.sink(
  edit self,
  top: Size,
  top_need: Window,
  take curve: Curve,
  judge: Judge<Curve>,
) {
  spec is_aligned = top_need.is_node(old @ledger.last)
  proved require @can_start(top, top_need) and @ledger.has(curve, @pages[top].area_around(top_need))
  claim terminates
  claim @extends(old self)
  claim if (old self).can_halve(is_aligned, judge) { @is_coarse() }
  claim if (old self).can_trust(is_aligned, judge) {
    @takes_in(old self, old curve, top_need, judge)
  }

  if @descend(top, top_need, curve, judge) is some(blocked) { @make_way(blocked, judge) }
}

// Each node keeps one curve and passes the other on, until that one finds room or isn't needed. If
// it comes to a full leaf, it's returned.
simd fn Tree.descend(
  edit self,
  top: Size,
  top_need: Window,
  take curve: Curve,
  judge: Judge<Curve>,
) -> Waiting<Curve>? {
  spec is_aligned = top_need.is_node(old @ledger.last)
  proved require @can_start(top, top_need) and @ledger.has(curve, @pages[top].area_around(top_need))
  claim terminates
  claim @extends(old self)
  claim if result is some(blocked) { @is_blocked(blocked) }
  claim if (old self).can_halve(is_aligned, judge) {
    @is_coarse() and (result is not some(blocked) or blocked.need.is_node(@ledger.last))
  }

  claim if (old self).can_trust(is_aligned, judge) {
    if result is some(blocked) {
      @passes_on(old self, old curve, top_need, blocked.curve, blocked.need, judge)
    } else {
      @takes_in(old self, old curve, top_need, judge)
    }
  }

  var at = top, shift = @pages[top].shift, need = top_need, challenger = take curve
  loop {
    invariant @extends(old self)
      and @can_start(at, need)
      and shift == @pages[at].shift <= @pages[top].shift
    invariant @ledger.has(challenger, @pages[at].area_around(need))
    invariant if (old self).can_halve(is_aligned, judge) {
      @is_coarse() and need.is_node(@ledger.last)
    }

    // The best curve at each offset is either in the tree, or still being carried down.
    invariant if (old self).can_trust(is_aligned, judge) {
      @passes_on(old self, old curve, top_need, challenger, need, judge)
    }

    decreases (shift, need.level())

    (level, slot) = (need.level(), slot_of(need.first, shift))
    if level > shift {
      proof page.node_for(@pages[at], need)
      node = node_above(slot, level - shift)
      if @pages[at].holders[node] is none {
        @hold(at, node, challenger, need)
        return none
      }

      need = @contest(at, node, edit challenger, need, judge)
      if need.is_empty() { return none }

      // The loser always goes to a lower node. That's proved, but `stet add` doesn't use claims,
      // and without this test it would warn that the loop may not end.
      if need.level() >= level { never }
      continue
    }

    proof follow_link(self, at, need)
    var child = @pages[at].children[slot]
    if child == no_child {
      if shift == 0 and @pages[at].has_pieces(slot) {
        @keep_cheaper(at, challenger, need, judge)
        return none
      }

      if @follow_neighbor(at, need) is some(added) {
        child = added
      } else if @pages[at].find_room(need, applies_throughout: true) is some(room) {
        proof window.nodes_are_nodes(need.first, shift, @ledger.last)
        @add_piece(at, room, challenger, applies_throughout: true)
        return none
      } else {
        slot_area = node_around(need.first, shift, @ledger.last)
        return Waiting { page: at, need, segment: slot_area, curve: challenger }
      }
    }

    proof window.areas_nest(need, shift - page_levels, need, shift, @ledger.last)
    at = child
    shift -= page_levels
    @pages[at].prefetch_holders()
  }
}

// Divides the leaf that blocked a curve, and carries its pieces down, and then the curve. They may
// fill other leaves in turn. They wait in a list, since a recursion could run out of stack.
//
// Segments have their own loop for this, `finish_in_rounds`, since they copy their curves, and a
// whole-range curve needn't be Copy.
simd fn Tree.make_way(edit self, take first: Waiting<Curve>, judge: Judge<Curve>) {
  spec is_aligned = (old first).need.is_node(old @ledger.last)
  proved require @is_blocked(first)
  claim terminates
  claim @extends(old self)
  claim if (old self).can_halve(is_aligned, judge) { @is_coarse() }
  claim if (old self).can_trust(is_aligned, judge) {
    @takes_in(old self, (old first).curve, (old first).need, judge)
  }

  var waiting = @divide_leaf(first)
  while not waiting.is_empty() {
    invariant @extends(old self) and every each in waiting { @can_sink(each) }
    invariant if (old self).can_halve(is_aligned, judge) {
      @is_coarse() and every each in waiting { each.need.is_node(@ledger.last) }
    }

    // The best curve at each offset is either in the tree, or waiting.
    invariant if (old self).can_trust(is_aligned, judge) {
      every x: u64 {
        if (old self).serves_with((old first).curve, (old first).need, x, judge) {
          @serves(@ledger, x, judge) or has_best(waiting, @ledger, x, judge)
        }
      }
    }

    // The list only grows when a page is added.
    decreases (Int.max_value() - @pages.size, waiting.size)

    (pages_before, waiting_before) = (@pages.size, waiting.size)
    spec listed = waiting
    next = waiting.pop() else never
    spec rest = waiting

    // These steps shorten a slow search. Only the curve that was taken leaves the list.
    prove every x: u64 {
      if has_best(listed, @ledger, x, judge) {
        has_best(rest, @ledger, x, judge)
          or (next.need.has(x) and is_best(@ledger, next.curve, x, judge))
      }
    }

    if @descend(next.page, next.need, next.curve, judge) is some(blocked) {
      spec stopped = self
      spec (curve, need) = (blocked.curve, blocked.need)
      added = @divide_leaf(blocked)

      // Whatever the leaf had, or blocked, joins it.
      prove every x: u64 {
        if stopped.serves_with(curve, need, x, judge) {
          @serves(@ledger, x, judge) or has_best(added, @ledger, x, judge)
        }
      }

      spec joined = added
      waiting.append(added)

      // And the longer list has all that either part did.
      prove every x: u64 {
        if has_best(rest, @ledger, x, judge) or has_best(joined, @ledger, x, judge) {
          has_best(waiting, @ledger, x, judge)
        }
      }
    }

    // Each pass adds a page or shortens the list. That's proved, but `stet add` doesn't use claims,
    // and without this test it would warn that the loop may not end.
    if @pages.size < pages_before + Int(waiting.size >= waiting_before) { never }
  }
}

// Gives a page to the leaf that blocked a curve, and returns what has to go down into it, last
// first. Pieces that don't apply throughout may have to be copied, which this curve's type needn't
// allow. So they stay in the slot, until a segment comes to it.
simd fn Tree.divide_leaf(edit self, take blocked: Waiting<Curve>) -> List<Waiting<Curve>> {
  spec came = (old blocked).curve
  spec came_need = (old blocked).need
  proved require @is_blocked(blocked)
  claim @extends(old self) and @pages.size > old @pages.size
  claim every each in result { @can_sink(each) }
  claim if (old self).is_coarse() and came_need.is_node(@ledger.last) {
    @is_coarse() and every each in result { each.need.is_node(@ledger.last) }
  }

  claim every curve: Curve {
    every x: u64 {
      if (old self).needs(curve, x) or (came_need.has(x) and identical(curve, came)) {
        @needs(curve, x) or any each in result { each.need.has(x) and identical(each.curve, curve) }
      }
    }
  }

  spec shift = @pages[blocked.page].shift
  _ = @add_child(blocked.page, blocked.need)
  var waiting = @clear_slot(blocked, only_throughout: true)
  prove every each in waiting {
    @can_sink(each)
      and (each.need.is_node(@ledger.last) or not each.need.fills(each.segment, @ledger.last))
  } by {
    can_sink_below_slot(self, each, came_need.first, shift)
  }

  waiting.reverse()
  waiting
}
