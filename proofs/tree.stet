// The terms that a tree's claims are written in, and the lemmas that their proofs use.
part of tree

// The first page covers the whole range, and no page is higher.
spec fn has_root<Curve: Owned>(pages: [Page<Curve>], last: u64) -> Bool {
  pages.size > 0
    and pages[root].place.area == Window { first: 0, last }
    and last.bit_width() <= pages[root].shift + page_levels
    and every each in pages {
      each.place.range_last == last
        and each.shift % page_levels == 0
        and each.shift <= pages[root].shift
    }
}

// Each child is a page lower than its parent, and covers just its own slot.
spec fn links_are_slots<Curve: Owned>(pages: [Page<Curve>]) -> Bool {
  opaque

  every parent in pages {
    (every child in parent.children {
      child == no_child or (child < pages.size and pages[child].shift == parent.shift - page_levels)
    })
      and every x: u64 {
        child = parent.child_at(x)
        if parent.place.area.has(x) and child != no_child and child < pages.size {
          pages[child].place.area == node_at(x, parent.shift, parent.place.range_last)
        }
      }
  }
}

// If two pages share an offset, then one is below the other. So a walk from the root toward an
// offset meets every page that covers it.
spec fn pages_are_nested<Curve: Owned>(pages: [Page<Curve>]) -> Bool {
  opaque

  every a, high in pages {
    every b, low in pages {
      every x: u64 {
        if a != b and high.place.area.has(x) and low.place.area.has(x) and high.shift >= low.shift {
          high.shift > low.shift and high.child_at(x) != no_child
        }
      }
    }
  }
}

// No page above the finger's has a curve that's needed where the finger says it's quiet.
spec fn Finger.is_true<Curve: Owned>(self, pages: [Page<Curve>]) -> Bool {
  opaque

  require @page < pages.size

  every above in pages {
    every curve: Curve {
      every x: u64 {
        not (above.shift > pages[@page].shift and @quiet.has(x) and above.needs(curve, x))
      }
    }
  }
}

// Whether an insertion for the window may start from this page, and leave the finger true.
spec fn Tree.can_start(self, at: Size, need: Window) -> Bool {
  at < @pages.size and @pages[at].covers(need) and @pages[at].shift <= @pages[@finger.page].shift
}

// Whether an insertion may start from this page, for a window that lies in one of its slots.
spec fn Tree.can_enter(self, at: Size, need: Window) -> Bool {
  @can_start(at, need) and need.level() <= @pages[at].shift
}

spec fn Tree.can_contest(self, at: Size, node: Node, challenger: Curve, need: Window) -> Bool {
  @can_start(at, need)
    and @pages[at].is_node_for(node, need)
    and @pages[at].holders[node] is not none
    and @ledger.has(challenger, @pages[at].area_around(need))
}

spec fn Tree.can_sink(self, each: Waiting<Curve>) -> Bool {
  @can_start(each.page, each.need)
    and @ledger.has(each.curve, @pages[each.page].area_around(each.need))
}

spec fn Tree.can_walk(self, at: Size, need: Window, curve: Curve, segment: Window) -> Bool {
  @can_start(at, need) and segment.contains(need) and @ledger.has(curve, segment)
}

// A fork has to be halved at its page, and a slot that stops a segment has a page of its own.
spec fn Tree.is_stopped_at(self, stop: Stop, curve: Curve, segment: Window) -> Bool {
  @can_walk(stop.page, stop.need, curve, segment) and match stop.obstacle {
    :fork => stop.need.level() > @pages[stop.page].shift
    :slot_with_pieces => stop.need.level() <= @pages[stop.page].shift
      and @pages[stop.page].child_at(stop.need.first) != no_child
  }
}

// Each waiting curve can be walked down from its page, which is at least a page below this shift.
spec fn Tree.are_below(self, parts: [Waiting<Curve>], shift: Int) -> Bool {
  every each in parts {
    @can_walk(each.page, each.need, each.curve, each.segment)
      and @pages[each.page].shift + page_levels <= shift
  }
}

spec fn Tree.are_aligned(self, parts: [Waiting<Curve>]) -> Bool {
  every each in parts { each.need.fills(each.segment, @ledger.last) }
}

// The curve has come to a leaf that can be divided.
spec fn Tree.is_blocked(self, each: Waiting<Curve>) -> Bool {
  @can_sink(each)
    and each.segment == @pages[each.page].area_around(each.need)
    and each.need.level() <= @pages[each.page].shift
    and @pages[each.page].shift > 0
    and @pages[each.page].child_at(each.need.first) == no_child
}

// The curve that has lost a contest is either done with, or can sink from a lower node.
spec fn Tree.can_go_on(self, at: Size, loser: Curve, rest: Window, need: Window) -> Bool {
  rest.is_empty()
    or (@can_start(at, rest)
      and rest.level() < need.level()
      and @ledger.has(loser, @pages[at].area_around(rest)))
}

spec fn Tree.is_child(self, parent: Size, child: Size, within: Window) -> Bool {
  parent < @pages.size
    and child < @pages.size
    and @pages[child].shift == @pages[parent].shift - page_levels
    and @pages[child].place.area == node_at(within.first, @pages[parent].shift, @ledger.last)
}

// Whether a piece that's been taken from a slot has all that it needs to be put back further down.
spec fn Tree.is_loose(self, each: Piece<Curve>, slot_area: Window) -> Bool {
  each.place.slot_area == slot_area
    and each.place.is_packed_as(each.packed())
    and not each.place.need.is_empty()
    and slot_area.contains(each.place.need)
    and @ledger.has(each.curve, each.segment())
}

// Every page of the earlier tree is still there, and covers the same offsets.
spec fn Tree.extends(self, earlier: Tree<Curve>) -> Bool {
  identical(@ledger, earlier.ledger)
    and @finger == earlier.finger
    and @pages.size >= earlier.pages.size
    and every at, each in earlier.pages {
      @pages[at].shift == each.shift and @pages[at].place == each.place
    }
}

// Whether a query at the offset would look at this curve.
pub spec fn Tree.needs(self, curve: Curve, offset: u64) -> Bool {
  opaque

  (@newest is some(newest) and newest.need.has(offset) and identical(newest.curve, curve))
    or any each in @pages { each.needs(curve, offset) }
}

// Whether a query at the offset would look at a curve that none of the ledger's entries beats.
pub spec fn Tree.serves(self, ledger: Ledger<Curve>, offset: u64, judge: Judge<Curve>) -> Bool {
  any curve: Curve {
    @needs(curve, offset) and is_best(ledger, curve, offset, judge)
  }
}

// Wherever one of its own entries is the best, a query would find it or one that's as good.
pub spec fn Tree.serves_own(self, ledger: Ledger<Curve>, judge: Judge<Curve>) -> Bool {
  every x: u64 {
    every curve: Curve {
      if @ledger.has_at(curve, x) and is_best(ledger, curve, x, judge) { @serves(ledger, x, judge) }
    }
  }
}

// Wherever the curve that waits above the root is the best, a query would find one that's as good.
spec fn Tree.serves_newest(self, ledger: Ledger<Curve>, judge: Judge<Curve>) -> Bool {
  every x: u64 {
    if @newest is some(newest) and is_best(ledger, newest.curve, x, judge) {
      @serves(ledger, x, judge)
    }
  }
}

// Whether it serves an offset, counting a curve that's on its way down.
spec fn Tree.serves_with(
  self,
  curve: Curve,
  need: Window,
  offset: u64,
  judge: Judge<Curve>,
) -> Bool {
  @serves(@ledger, offset, judge) or (need.has(offset) and is_best(@ledger, curve, offset, judge))
}

// Wherever the best curve was in the earlier tree, or was the new one, this tree has one as good.
pub spec fn Tree.takes_in(
  self,
  earlier: Tree<Curve>,
  curve: Curve,
  need: Window,
  judge: Judge<Curve>,
) -> Bool {
  @passes_on(earlier, curve, need, curve, nowhere, judge)
}

// Wherever the best curve was in the earlier tree, or was the one that came, one as good is either
// in this tree, or is the one that goes on down.
spec fn Tree.passes_on(
  self,
  earlier: Tree<Curve>,
  came: Curve,
  need: Window,
  goes: Curve,
  rest: Window,
  judge: Judge<Curve>,
) -> Bool {
  every x: u64 {
    if earlier.serves(@ledger, x, judge) or (need.has(x) and is_best(@ledger, came, x, judge)) {
      @serves_with(goes, rest, x, judge)
    }
  }
}

// Wherever the best curve was in the earlier tree, or was the one that came, one as good is either
// in this tree, or waiting.
spec fn Tree.passes_on_to(
  self,
  earlier: Tree<Curve>,
  came: Curve,
  need: Window,
  waiting: [Waiting<Curve>],
  judge: Judge<Curve>,
) -> Bool {
  every x: u64 {
    if earlier.serves_with(came, need, x, judge) { @serves_among(waiting, x, judge) }
  }
}

// Whether it serves an offset, counting some waiting curves.
spec fn Tree.serves_among(self, parts: [Waiting<Curve>], offset: u64, judge: Judge<Curve>) -> Bool {
  @serves(@ledger, offset, judge) or has_best(parts, @ledger, offset, judge)
}

spec fn has_best<Curve: Owned>(
  waiting: [Waiting<Curve>],
  ledger: Ledger<Curve>,
  offset: u64,
  judge: Judge<Curve>,
) -> Bool {
  any each in waiting {
    each.need.has(offset) and is_best(ledger, each.curve, offset, judge)
  }
}

// Every curve is still needed wherever it was.
spec fn Tree.keeps(self, earlier: Tree<Curve>) -> Bool {
  every curve: Curve {
    every x: u64 {
      if earlier.needs(curve, x) { @needs(curve, x) }
    }
  }
}

pub spec fn Tree.is_coarse(self) -> Bool {
  opaque

  every each in @pages { each.is_coarse() }
}

// A halving judge only speaks for the window that it's given, and lets a tie go either way. That's
// safe so long as every holder is needed all over its node, and so is each curve that comes to it.
spec fn Tree.can_halve(self, is_aligned: Bool, judge: Judge<Curve>) -> Bool {
  is_halving(@ledger, judge) and @is_coarse() and is_aligned
}

spec fn Tree.can_trust(self, is_aligned: Bool, judge: Judge<Curve>) -> Bool {
  is_exact(@ledger, judge) or @can_halve(is_aligned, judge)
}

// Changing a page's curves leaves the tree's shape as it was.
proof fn shape_is_kept<Curve: Owned>(
  before: [Page<Curve>],
  after: [Page<Curve>],
  at: Size,
  finger: Finger,
) {
  require at < before.size and finger.page < before.size and after.size == before.size
  require after[at].has_place_of(before[at]) and before[at].shift <= before[finger.page].shift
  require every other in 0..before.size { other == at or identical(after[other], before[other]) }
  require links_are_slots(before) and pages_are_nested(before) and finger.is_true(before)
  claim links_are_slots(after)
  claim pages_are_nested(after)
  claim finger.is_true(after)
}

proof fn follow_link<Curve: Owned>(curves: Tree<Curve>, at: Size, within: Window) {
  require at < curves.pages.size
    and curves.pages[at].covers(within)
    and within.level() <= curves.pages[at].shift

  spec child = curves.pages[at].child_at(within.first)
  claim child == no_child
    or (curves.is_child(at, child, within) and curves.pages[child].covers(within))

  page.slot_around(curves.pages[at], within)
}

// Only one page of each height has an offset, and a page with no child there is the lowest.
proof fn pages_at<Curve: Owned>(curves: Tree<Curve>, at: Size, offset: u64) {
  require at < curves.pages.size and curves.pages[at].place.area.has(offset)

  spec here = curves.pages[at]
  claim every other, each in curves.pages {
    if each.place.area.has(offset) and other != at {
      each.shift > here.shift
        or (each.shift <= here.shift - page_levels and here.child_at(offset) != no_child)
    }
  }
}

pub proof fn needed_curves_apply<Curve: Owned>(curves: Tree<Curve>, offset: u64) {
  claim every curve: Curve {
    if curves.needs(curve, offset) { curves.ledger.has_at(curve, offset) }
  } by {
    prove every each in curves.pages {
      if each.needs(curve, offset) { curves.ledger.has_at(curve, offset) }
    } by {
      page.needed_curves_apply(each, curves.ledger, curve, offset)
    }
  }
}

proof fn top_node_is_whole<Curve: Owned>(curves: Tree<Curve>) {
  spec height = max(curves.ledger.last.bit_width() - curves.pages[root].shift, 1)
  claim height <= page_levels
    and curves.pages[root].node_area(node_above(0, height)) == curves.ledger.whole()

  top = curves.pages[root]
  grid.heights_match(0, height)
  page.node_around_offset(top, node_above(0, height), 0)
}

// A new page for a slot that had none keeps the tree's shape.
proof fn child_was_added<Curve: Owned>(
  before: [Page<Curve>],
  after: [Page<Curve>],
  parent: Size,
  offset: u64,
  finger: Finger,
) {
  require parent < before.size and finger.page < before.size and after.size == before.size + 1

  spec (was, now, added) = (before[parent], after[parent], after[before.size])

  require has_root(before, was.place.range_last)
    and links_are_slots(before)
    and pages_are_nested(before)
  require finger.is_true(before) and was.shift <= before[finger.page].shift
  require was.place.area.has(offset) and was.child_at(offset) == no_child
  require every other in 0..before.size {
    other == parent or identical(after[other], before[other])
  }

  require now.has_link(was, slot_at(offset, was.shift), before.size)
  require added.is_blank() and added.shift == was.shift - page_levels
  require added.place.area == node_at(offset, was.shift, was.place.range_last)

  claim links_are_slots(after)
  claim pages_are_nested(after)
  claim finger.is_true(after)

  page.slot_offsets(was, offset)
}

// A curve that applies all over a slot also applies all over each node below that slot.
proof fn can_sink_below_slot<Curve: Owned>(
  curves: Tree<Curve>,
  each: Waiting<Curve>,
  offset: u64,
  shift: Shift,
) {
  spec last = curves.ledger.last

  require curves.can_walk(each.page, each.need, each.curve, each.segment)
  require each.segment == node_at(offset, shift, last) and curves.pages[each.page].shift <= shift

  claim curves.can_sink(each)
  claim if each.need.fills(each.segment, last) { each.need.is_node(last) }

  window.part_of_node(each.need, offset, shift)
  window.nodes_nest(each.need.first, each.need.level(), shift)
  window.nodes_nest(each.need.first, max(each.need.level(), curves.pages[each.page].shift), shift)
}

proof fn finger_moves_down<Curve: Owned>(curves: Tree<Curve>, moved: Finger) {
  spec here = curves.pages[curves.finger.page]

  require moved.page < curves.pages.size
    and curves.pages[moved.page].shift == here.shift - page_levels
  require curves.finger.quiet.contains(moved.quiet)
  require every x: u64 {
    if moved.quiet.has(x) {
      not here.has_pieces(slot_at(x, here.shift))
        and every node in 0..grid.slot_count { not here.is_needed(node, x) }
    }
  }

  claim moved.is_true(curves.pages)

  prove every x: u64 {
    if moved.quiet.has(x) {
      every above in curves.pages {
        every curve: Curve { not (above.shift == here.shift and above.needs(curve, x)) }
      }
    }
  } by {
    page.quiet_offsets(here, x)
  }
}

// Of two curves that have met in a node, one goes on to a lower node, or isn't needed at all.
proof fn judge_decides(
  verdict: Verdict,
  stays: Window,
  goes: Window,
  need: Window,
  shift: Shift,
  last: u64,
) {
  spec node = node_at(need.first, need.level(), last)

  require verdict.is_decisive(need, last) and need.level() > shift
  require stays.is_empty() or (verdict.holder.contains(stays) and node.contains(stays))
  require goes.is_empty() or (verdict.challenger.contains(goes) and node.contains(goes))

  claim stays.is_empty()
    or (stays.level() <= need.level()
      and node.contains(node_at(stays.first, max(stays.level(), shift), last)))
  claim goes.is_empty()
    or (goes.level() <= need.level()
      and node.contains(node_at(goes.first, max(goes.level(), shift), last)))
  claim stays.is_empty() or goes.is_empty() or min(stays.level(), goes.level()) < need.level()

  if not stays.is_empty() {
    window.part_of_node(stays, need.first, need.level())
    window.nodes_nest(stays.first, max(stays.level(), shift), need.level())
    window.parts_are_lower(stays, verdict.holder)
  }

  if not goes.is_empty() {
    window.part_of_node(goes, need.first, need.level())
    window.nodes_nest(goes.first, max(goes.level(), shift), need.level())
    window.parts_are_lower(goes, verdict.challenger)
  }

  if stays.first < stays.last
      and goes.first < goes.last
      and stays.level() == goes.level() == need.level() {
    window.crossers_overlap(stays, goes)
  }
}

proof fn holder_is_needed<Curve: Owned>(curves: Tree<Curve>, at: Size, node: Node) {
  require at < curves.pages.size

  spec here = curves.pages[at]
  claim if curves.is_coarse() and here.holders[node] is some(holder) {
    every x: u64 {
      if here.node_area(node).has(x) { curves.needs(holder, x) }
    }
  }

  if curves.is_coarse() and here.holders[node] is some(holder) {
    page.node_was_edited(here, here, node, curves.ledger)
  }
}
