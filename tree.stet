// The Li Chao tree, over the offsets of a range. It never evaluates a curve itself.
//
// A node holds at most one curve, which applies all over it. Every curve has a window where it's
// needed, which shrinks as it meets others. One of the cheapest at an offset is always needed
// there. The nodes are stored in pages, and a leaf is a slot of a page, which holds pieces.
part steps, proofs/tree

import masks
import ./grid { Node, Shift, Slot, node_above, page_levels, slot_at, slot_of }
import ./judge { Judge, Verdict, consult, is_best, is_exact, is_halving }
import ./ledger { Entry, Ledger }
import ./page { Page, PagePlace, Room, no_child }
import ./piece { Cheapest, Piece, lower }
import ./span { Span }
import ./window { Window, node_around, node_at, nowhere }

pub type Tree<Curve: Owned> {
  pub readonly ledger: Ledger<Curve>,
  newest: Newest<Curve>? = none,
  pages: List<Page<Curve>>,
  finger: Finger,
}
  claim has_root(@pages, @ledger.last)
  claim links_are_slots(@pages)
  claim pages_are_nested(@pages)
  claim @finger.page < @pages.size
    and @pages[@finger.page].covers(@finger.quiet)
    and @finger.is_true(@pages)

  // Each curve was inserted for all the offsets that it's kept for.
  claim every each in @pages { each.is_backed(@ledger) }
  claim if @newest is some(newest) {
    newest.need.last <= @ledger.last and @ledger.has(newest.curve, @ledger.whole())
  }

const root = 0

// A whole-range curve that waits above the root.
type Newest<Curve: Owned> { curve: Curve, need: Window }

// A curve that has yet to be carried down from a page.
type Sinking<Curve: Owned> { page: Size, need: Window, curve: Curve }

// The same for a curve that may apply only in a segment.
type Spreading<Curve: Owned> { page: Size, need: Window, segment: Window, curve: Curve }

// The page that the last insertion started from, and a part of it where no page above has a curve
// that's needed. Any call within that part can start there too.
type Finger { page: Size, quiet: Window }

pub fn Tree.new(range: Span) -> Tree<Curve> {
  claim result.ledger.range == range and result.ledger.entries.is_empty()
  claim result.is_coarse()

  ledger = Ledger<Curve>.new(range)
  place: ProofOnly<PagePlace> =
    proof_only(PagePlace { area: ledger.whole(), range_last: ledger.last })
  (top, finger) = (Page<Curve>.new(shift_for(ledger.last), place), root_finger(ledger.last))
  Tree { ledger, pages: [top], finger }
}

fn root_finger(last: u64) -> Finger { Finger { page: root, quiet: Window { first: 0, last } } }

fn shift_for(last: u64) -> Shift { max(last.bit_width() - 1, 0).round_down(page_levels) }

// `cost_of` is only given curves that apply at the offset.
internal inline fn Tree.cheapest<Curve: Owned, Cost: Ordered, E>(
  self,
  offset: u64,
  cost_of: fn(Curve) -> Cost fails E,
) -> Cheapest<Curve, Cost>? fails E {
  proved require offset <= @ledger.last
  claim if succeeds and result is some(found) {
    @ledger.has_at(found.curve, offset) and found.is_exact(cost_of)
  }

  claim if succeeds {
    every curve: Curve {
      if @needs(curve, offset) { piece.is_as_low(result, curve, cost_of) }
    }
  }

  proof needed_curves_apply(self, offset)

  // Whichever page's curves are evaluated, they apply here. A rule in proved.stet rests on this.
  prove every each in @pages {
    every curve: Curve {
      if each.needs(curve, offset) { @ledger.has_at(curve, offset) }
    }
  }

  var at: Size = if @finger.quiet.has(offset) { @finger.page } else { root }
  var shift = @pages[at].shift, best: Cheapest<Curve, Cost>? = none
  loop {
    // The walk is always at a page that has the offset.
    invariant at < @pages.size and shift == @pages[at].shift and @pages[at].place.area.has(offset)
    invariant if best is some(found) { @needs(found.curve, offset) and found.is_exact(cost_of) }

    // No page that the walk has passed, or skipped, has a cheaper curve than the best so far.
    invariant every above in @pages {
      every curve: Curve {
        if above.shift > shift and above.needs(curve, offset) {
          piece.is_as_low(best, curve, cost_of)
        }
      }
    }

    decreases shift

    proof pages_at(self, at, offset)
    proof follow_link(self, at, Window { first: offset, last: offset })
    here = @pages[at]
    slot = slot_of(offset, shift)
    child = here.children[slot]
    if child == no_child { break }
    if here.nodes_needed_at(offset, shift) != 0 or here.has_pieces(slot) {
      best = lower(here.cheapest(offset, shift, cost_of), best)
    } else {
      proof page.quiet_offsets(here, offset)
    }

    at = child
    shift -= page_levels
  }

  if @newest is some(newest) and newest.need.has(offset) {
    best = lower(Cheapest { curve: newest.curve, cost: cost_of(newest.curve) }, best)
  }

  lower(@pages[at].cheapest(offset, shift, cost_of), best)
}

// Adds a curve that applies over the whole range.
internal fn Tree.insert(edit self, take curve: Curve, judge: Judge<Curve>) {
  claim @ledger.follows(old @ledger, old curve, old @ledger.range)
  claim if is_halving(@ledger, judge) and (old self).is_coarse() {
    @is_coarse() and @takes_in(old self, old curve, @ledger.whole(), judge)
  }

  @record(curve, @ledger.range)
  whole = @ledger.whole()
  proof window.fits_node(whole, whole.level())
  @sink(@aim(whole), whole, curve, judge)
}

// The same, for a judge that finds exactly where curves cross. Each curve waits above the root
// until the next has come. If they come in order, its two neighbors leave it only a small window,
// so it can skip nearly every level.
internal inline fn Tree.insert_after_next(edit self, take curve: Curve, judge: Judge<Curve>) {
  claim @ledger.follows(old @ledger, old curve, old @ledger.range)
  claim if is_exact(@ledger, judge) and (old self).serves_own(@ledger, judge) {
    @takes_in(old self, old curve, @ledger.whole(), judge)
  }

  @record(curve, @ledger.range)
  whole = @ledger.whole()

  // When curves come in no order, the root's often beats them everywhere.
  if @finger.page == root
      and @root_curve() is some(holder)
      and consult(@ledger, holder, curve, whole, judge) is some(verdict)
      and verdict.challenger.is_empty() {
    return
  }

  if @newest is none { return @wait_above_root(curve) }
  var previous = take curve
  need = @replace_newest(edit previous, judge)
  if need.is_empty() { return }
  if @room_at_finger(need, applies_throughout: true) is some(room) {
    return @add_piece(@finger.page, room, previous, applies_throughout: true)
  }

  @sink(@aim(need), need, previous, judge)
}

// A range needn't fill its top page, so the root may be any node on that page's left edge.
fn Tree.root_curve(self) -> read Curve? {
  claim if result is some(holder) { @ledger.has(holder, @ledger.whole()) }

  proof top_node_is_whole(self)
  @pages[root].holders[node_above(0, max(@ledger.last.bit_width() - @pages[root].shift, 1))]
}

// Adds a curve that applies only in a span, which may reach past the range.
internal inline fn Tree.insert_segment<Curve: Owned + Copy>(
  edit self,
  curve: Curve,
  segment: Span,
  judge: Judge<Curve>,
) {
  claim @ledger.follows(old @ledger, curve, segment)
  claim if is_halving(@ledger, judge) and (old self).is_coarse() { @is_coarse() }
  claim if is_exact(@ledger, judge) or (is_halving(@ledger, judge) and (old self).is_coarse()) {
    @takes_in(old self, curve, @ledger.range.window_of(segment) else nowhere, judge)
  }

  @record(curve, segment)
  part = @ledger.range.window_of(segment) else return
  proof window.fits_node(part, part.level())
  if @room_at_finger(part, applies_throughout: false) is some(room) {
    return @add_piece(@finger.page, room, curve, applies_throughout: false)
  }

  // It may reach into the next leaf. Adding that half first leaves the other's room where it was.
  if part.first < part.last
      and @room_at_finger(part.half(:left), applies_throughout: false) is some(left)
      and @room_at_finger(part.half(:right), applies_throughout: false) is some(right) {
    spec before = @pages[@finger.page]
    @add_piece(@finger.page, right, curve, applies_throughout: false)
    proof page.room_is_kept(before, @pages[@finger.page], left, right)
    return @add_piece(@finger.page, left, curve, applies_throughout: false)
  }

  (at, need) = @advance(@aim(part), part, curve, part, judge) else return
  @spread(at, need, curve, part, judge)
}

// A shortcut for curves that come in order, most of which join a leaf in the finger's page.
inline fn Tree.room_at_finger(self, need: Window, applies_throughout: Bool) -> Room? {
  proved require not need.is_empty()
  claim if result is some(room) {
    @can_enter(@finger.page, need)
      and @pages[@finger.page].is_room_for(room, need, applies_throughout)
  }

  if not @finger.quiet.contains(need) { return none }
  here = @pages[@finger.page]
  slot = slot_of(need.first, here.shift)
  if need.level() > here.shift
      or here.shift == 0
      or here.children[slot] != no_child
      or not here.has_pieces(slot) {
    return none
  }

  here.find_room(need, applies_throughout)
}

// Moves the finger down past each page that has nothing needed in a window, and returns the page
// that it stops at. An insertion that starts there changes no page above it, so the finger stays
// true.
simd fn Tree.aim(edit self, need: Window) -> Size {
  proved require need.is_within(@ledger.last)
  claim identical(self, Tree { ..old self, finger: @finger }) and @can_start(result, need)
  claim @keeps(old self) and @is_coarse() == (old self).is_coarse()

  if not @finger.quiet.contains(need) { @finger = root_finger(@ledger.last) }
  level = need.level()
  var shift: Shift = @pages[@finger.page].shift
  loop {
    invariant @finger.page < @pages.size and shift == @pages[@finger.page].shift
    invariant @pages[@finger.page].covers(@finger.quiet)
      and @finger.quiet.contains(need)
      and @finger.is_true(@pages)
    decreases shift

    here = @pages[@finger.page]
    slot = slot_of(need.first, shift)
    child = here.children[slot]
    if child == no_child or level > shift or here.has_pieces(slot) { return @finger.page }

    proof follow_link(self, @finger.page, need)
    proof page.slot_offsets(here, need.first)
    within = @finger.quiet.overlap(node_around(need.first, shift, @ledger.last))
    proof window.parts_are_lower(within, node_at(need.first, shift, @ledger.last))
    quiet = here.quiet_around(need, within) else return @finger.page
    proof finger_moves_down(self, Finger { page: child, quiet })
    @finger = Finger { page: child, quiet }
    shift -= page_levels
  }
}

// Carries a curve down from the smallest node that covers where it's needed, all over which it has
// to apply. Any full leaf that it comes to is divided.
simd fn Tree.sink(edit self, top: Size, top_need: Window, take curve: Curve, judge: Judge<Curve>) {
  spec is_aligned = top_need.is_node(old @ledger.last)
  proved require @can_start(top, top_need) and @ledger.has(curve, @pages[top].area_around(top_need))
  claim terminates
  claim @extends(old self)
  claim if (old self).can_halve(is_aligned, judge) { @is_coarse() }
  claim if (old self).can_trust(is_aligned, judge) {
    @takes_in(old self, old curve, top_need, judge)
  }

  if @descend(top, top_need, curve, judge) is some(blocked) { @make_way(blocked, judge) }
}

// Each node keeps one curve and passes the other on, until that one finds room or isn't needed. If
// it comes to a full leaf, it's returned.
simd fn Tree.descend(
  edit self,
  top: Size,
  top_need: Window,
  take curve: Curve,
  judge: Judge<Curve>,
) -> Sinking<Curve>? {
  spec is_aligned = top_need.is_node(old @ledger.last)
  proved require @can_start(top, top_need) and @ledger.has(curve, @pages[top].area_around(top_need))
  claim terminates
  claim @extends(old self)
  claim if result is some(blocked) { @is_blocked(blocked) }
  claim if (old self).can_halve(is_aligned, judge) {
    @is_coarse() and (result is not some(blocked) or blocked.need.is_node(@ledger.last))
  }

  claim if (old self).can_trust(is_aligned, judge) {
    if result is some(blocked) {
      @passes_on(old self, old curve, top_need, blocked.curve, blocked.need, judge)
    } else {
      @takes_in(old self, old curve, top_need, judge)
    }
  }

  var at = top, shift = @pages[top].shift, need = top_need, challenger = take curve
  loop {
    invariant @extends(old self)
      and @can_start(at, need)
      and shift == @pages[at].shift <= @pages[top].shift
    invariant @ledger.has(challenger, @pages[at].area_around(need))
    invariant if (old self).can_halve(is_aligned, judge) {
      @is_coarse() and need.is_node(@ledger.last)
    }

    // The best curve at each offset is either in the tree, or still being carried down.
    invariant if (old self).can_trust(is_aligned, judge) {
      @passes_on(old self, old curve, top_need, challenger, need, judge)
    }

    decreases (shift, need.level())

    (level, slot) = (need.level(), slot_of(need.first, shift))
    if level > shift {
      proof page.node_for(@pages[at], need)
      node = node_above(slot, level - shift)
      if @pages[at].holders[node] is none {
        @hold(at, node, challenger, need)
        return none
      }

      need = @contest(at, node, edit challenger, need, judge)
      if need.is_empty() { return none }

      // Proved not to happen. The test lets an importer's check see that the loop ends.
      if need.level() >= level { never }
      continue
    }

    proof follow_link(self, at, need)
    var child = @pages[at].children[slot]
    if child == no_child {
      if shift == 0 and @pages[at].has_pieces(slot) {
        @keep_cheaper(at, challenger, need, judge)
        return none
      }

      if @follow_neighbor(at, need) is some(added) {
        child = added
      } else if @pages[at].find_room(need, applies_throughout: true) is some(room) {
        proof window.nodes_are_nodes(need.first, shift, @ledger.last)
        @add_piece(at, room, challenger, applies_throughout: true)
        return none
      } else {
        return Sinking { page: at, need, curve: challenger }
      }
    }

    proof window.areas_nest(need, shift - page_levels, need, shift, @ledger.last)
    at = child
    shift -= page_levels
    @pages[at].prefetch_holders()
  }
}

// Divides the leaf that blocked a curve, and carries its pieces down, and then the curve. They may
// fill other leaves in turn. They wait in a list, since a recursion could run out of stack.
simd fn Tree.make_way(edit self, take first: Sinking<Curve>, judge: Judge<Curve>) {
  spec is_aligned = (old first).need.is_node(old @ledger.last)
  proved require @is_blocked(first)
  claim terminates
  claim @extends(old self)
  claim if (old self).can_halve(is_aligned, judge) { @is_coarse() }
  claim if (old self).can_trust(is_aligned, judge) {
    @takes_in(old self, (old first).curve, (old first).need, judge)
  }

  var waiting = @divide_leaf(first)
  while not waiting.is_empty() {
    invariant @extends(old self) and every each in waiting { @can_sink(each) }
    invariant if (old self).can_halve(is_aligned, judge) {
      @is_coarse() and every each in waiting { each.need.is_node(@ledger.last) }
    }

    // The best curve at each offset is either in the tree, or waiting.
    invariant if (old self).can_trust(is_aligned, judge) {
      every x: u64 {
        if (old self).serves_with((old first).curve, (old first).need, x, judge) {
          @serves(@ledger, x, judge) or has_best(waiting, @ledger, x, judge)
        }
      }
    }

    // The list only grows when a page is added.
    decreases (Int.max_value() - @pages.size, waiting.size)

    (pages_before, waiting_before) = (@pages.size, waiting.size)
    spec listed = waiting
    next = waiting.pop() else never
    spec rest = waiting

    // These steps shorten a slow search. Only the curve that was taken leaves the list.
    prove every x: u64 {
      if has_best(listed, @ledger, x, judge) {
        has_best(rest, @ledger, x, judge)
          or (next.need.has(x) and is_best(@ledger, next.curve, x, judge))
      }
    }

    if @descend(next.page, next.need, next.curve, judge) is some(blocked) {
      spec stopped = self
      spec (curve, need) = (blocked.curve, blocked.need)
      added = @divide_leaf(blocked)

      // Whatever the leaf had, or blocked, joins it.
      prove every x: u64 {
        if stopped.serves_with(curve, need, x, judge) {
          @serves(@ledger, x, judge) or has_best(added, @ledger, x, judge)
        }
      }

      spec joined = added
      waiting.append(added)

      // And the longer list has all that either part did.
      prove every x: u64 {
        if has_best(rest, @ledger, x, judge) or has_best(joined, @ledger, x, judge) {
          has_best(waiting, @ledger, x, judge)
        }
      }
    }

    // As in `descend`.
    if @pages.size < pages_before + Int(waiting.size >= waiting_before) { never }
  }
}

// Gives a page to the leaf that blocked a curve, and returns what has to go down into it, last
// first. Pieces that don't apply throughout may have to be copied, so they're left for `spread`.
simd fn Tree.divide_leaf(edit self, take blocked: Sinking<Curve>) -> List<Sinking<Curve>> {
  spec came = (old blocked).curve
  spec came_need = (old blocked).need
  proved require @is_blocked(blocked)
  claim @extends(old self) and @pages.size > old @pages.size
  claim every each in result { @can_sink(each) }
  claim if (old self).is_coarse() and came_need.is_node(@ledger.last) {
    @is_coarse() and every each in result { each.need.is_node(@ledger.last) }
  }

  claim every curve: Curve {
    every x: u64 {
      if (old self).needs(curve, x) or (came_need.has(x) and identical(curve, came)) {
        @needs(curve, x) or any each in result { each.need.has(x) and identical(each.curve, curve) }
      }
    }
  }

  (parent, within) = (blocked.page, blocked.need)
  shift = @pages[parent].shift
  slot_area = node_around(within.first, shift, @ledger.last)
  child = @add_child(parent, within)
  pieces = @remove_pieces(parent, within, only_throughout: true)
  spec removed = pieces
  var sinking = List<Sinking<Curve>>()
  sinking.reserve(pieces.size + 1)
  for done, moved in take pieces {
    invariant sinking.size == done and every at, each in sinking {
      each.need == removed[at].place.need and identical(each.curve, removed[at].curve)
    }

    invariant every each in sinking { @can_sink(each) }

    proof window.part_of_node(moved.place.need, within.first, shift)
    proof window.nodes_nest(
      moved.place.need.first,
      max(moved.place.need.level(), shift - page_levels),
      shift,
    )
    sinking.push(Sinking { page: child, need: moved.need_in(slot_area), curve: moved.curve })
  }

  proof window.areas_nest(within, shift - page_levels, within, shift, @ledger.last)
  last = Sinking { page: child, need: within, curve: blocked.curve }
  prove @can_sink(last)
  sinking.push(last)
  sinking.reverse()
  sinking
}

// Finishes a segment that `advance` has stopped, and carries down whatever pieces are in its way.
// They wait in a list, since a recursion would take stack for a curve or more on every level.
simd fn Tree.spread<Curve: Owned + Copy>(
  edit self,
  at: Size,
  need: Window,
  curve: Curve,
  segment: Window,
  judge: Judge<Curve>,
) {
  spec is_aligned = need.fills(segment, old @ledger.last)
  proved require @can_spread(at, need, curve, segment) and @is_stop(at, need)
  claim terminates
  claim @extends(old self)
  claim if (old self).can_halve(is_aligned, judge) { @is_coarse() }
  claim if (old self).can_trust(is_aligned, judge) { @takes_in(old self, curve, need, judge) }

  var waiting = @go_past(at, need, curve, segment, judge), above = @pages[at].shift
  while not waiting.is_empty() {
    invariant @extends(old self) and @are_below(waiting, above)
    invariant if (old self).can_halve(is_aligned, judge) { @is_coarse() and @are_aligned(waiting) }
    invariant if (old self).can_trust(is_aligned, judge) {
      @passes_on_to(old self, curve, need, waiting, judge)
    }

    // Each round starts a page lower than the last.
    decreases above

    prove @pages[waiting[0].page].shift + page_levels <= above
    if above < page_levels { never }  // As in `descend`.
    above -= page_levels
    waiting = @spread_all(waiting, proof_only(above), judge)
  }
}

// Carries each part down in turn, and returns what they leave waiting.
simd fn Tree.spread_all<Curve: Owned + Copy>(
  edit self,
  parts: [Spreading<Curve>],
  above: ProofOnly<Int>,
  judge: Judge<Curve>,
) -> List<Spreading<Curve>> {
  spec is_aligned = (old self).are_aligned(parts)
  proved require @are_below(parts, above + page_levels)
  claim terminates
  claim @extends(old self) and @are_below(result, above)
  claim if (old self).can_halve(is_aligned, judge) { @is_coarse() and @are_aligned(result) }
  claim if (old self).can_trust(is_aligned, judge) {
    every x: u64 {
      if (old self).serves_among(parts, x, judge) { @serves_among(result, x, judge) }
    }
  }

  var waiting = List<Spreading<Curve>>()
  for done, each in parts {
    invariant if (old self).can_halve(is_aligned, judge) { @is_coarse() and @are_aligned(waiting) }
    invariant if (old self).can_trust(is_aligned, judge) {
      every x: u64 {
        if (old self).serves_among(parts[..done], x, judge) { @serves_among(waiting, x, judge) }
      }
    }

    (at, need) = @advance(each.page, each.need, each.curve, each.segment, judge) else continue
    waiting.append(@go_past(at, need, each.curve, each.segment, judge))
  }

  waiting
}

// Deals with the fork or the slot that `advance` has stopped at, and returns what's left waiting.
simd fn Tree.go_past<Curve: Owned + Copy>(
  edit self,
  at: Size,
  need: Window,
  curve: Curve,
  segment: Window,
  judge: Judge<Curve>,
) -> List<Spreading<Curve>> {
  spec is_aligned = need.fills(segment, old @ledger.last)
  proved require @can_spread(at, need, curve, segment) and @is_stop(at, need)
  claim terminates
  claim @extends(old self) and @are_below(result, @pages[at].shift)
  claim if (old self).can_halve(is_aligned, judge) { @is_coarse() and @are_aligned(result) }
  claim if (old self).can_trust(is_aligned, judge) {
    @passes_on_to(old self, curve, need, result, judge)
  }

  if need.level() <= @pages[at].shift { return @clear_slot(at, need, curve, segment) }

  // Each half has only one of the segment's ends, so neither can fork again.
  proof window.halves_fill_as(need, @ledger.last)
  proof window.halves_lie_apart(need, 0, @ledger.last)
  var waiting = @spread_end(at, need.half(:left), curve, segment, judge)
  waiting.append(@spread_end(at, need.half(:right), curve, segment, judge))
  waiting
}

// Carries down one side of a fork, and returns what's left waiting.
inline fn Tree.spread_end<Curve: Owned + Copy>(
  edit self,
  top: Size,
  top_need: Window,
  curve: Curve,
  segment: Window,
  judge: Judge<Curve>,
) -> List<Spreading<Curve>> {
  spec is_aligned = top_need.fills(segment, old @ledger.last)
  proved require @can_spread(top, top_need, curve, segment)
  proved require not top_need.has_both_ends(segment, @ledger.last)
  claim terminates
  claim @extends(old self) and @are_below(result, @pages[top].shift)
  claim if (old self).can_halve(is_aligned, judge) { @is_coarse() and @are_aligned(result) }
  claim if (old self).can_trust(is_aligned, judge) {
    @passes_on_to(old self, curve, top_need, result, judge)
  }

  (at, need) = @advance(top, top_need, curve, segment, judge) else return []
  @clear_slot(at, need, curve, segment)
}

// Divides up where a segment is needed, until each part has a node that the segment covers, and
// sinks a copy from there. Its ends may be left in the slots that they fall in. It stops early at a
// fork, where the segment has an end in each half of a node, or at a slot whose pieces have to go
// down ahead of it. Then it returns that page, and where the segment is still needed.
simd fn Tree.advance<Curve: Owned + Copy>(
  edit self,
  top: Size,
  top_need: Window,
  curve: Curve,
  segment: Window,
  judge: Judge<Curve>,
) -> (Size, Window)? {
  spec is_aligned = top_need.fills(segment, old @ledger.last)
  proved require @can_spread(top, top_need, curve, segment)
  claim terminates
  claim @extends(old self)
  claim if result is some((stop, rest)) {
    @can_spread(stop, rest, curve, segment)
      and @is_stop(stop, rest)
      and @pages[stop].shift <= @pages[top].shift
      and (rest.level() <= @pages[stop].shift or top_need.has_both_ends(segment, @ledger.last))
  }

  claim if (old self).can_halve(is_aligned, judge) {
    @is_coarse() and (result is not some((_, rest)) or rest.fills(segment, @ledger.last))
  }

  claim if (old self).can_trust(is_aligned, judge) {
    if result is some((_, rest)) {
      @passes_on(old self, curve, top_need, curve, rest, judge)
    } else {
      @takes_in(old self, curve, top_need, judge)
    }
  }

  var at = top, shift = @pages[top].shift, need = top_need
  loop {
    invariant @extends(old self)
      and @can_start(at, need)
      and shift == @pages[at].shift <= @pages[top].shift
    invariant top_need.contains(need)
    invariant if (old self).can_halve(is_aligned, judge) {
      @is_coarse() and need.fills(segment, @ledger.last)
    }

    invariant if (old self).can_trust(is_aligned, judge) {
      @passes_on(old self, curve, top_need, curve, need, judge)
    }

    decreases (shift, need.level())

    (level, slot) = (need.level(), slot_of(need.first, shift))
    area = node_around(need.first, max(level, shift), @ledger.last)
    proof window.nodes_nest(need.first, level, max(level, shift))
    if segment.contains(area) {
      @sink(at, need, curve, judge)
      return none
    }

    if level > shift {
      proof page.node_for(@pages[at], need)
      spec came = need
      need = @pass_node(at, node_above(slot, level - shift), curve, need, judge)
      if need.is_empty() { return none }
      if need.level() < level { continue }
      proof window.areas_nest(need, 0, came, 0, @ledger.last)
      proof window.areas_nest(came, 0, top_need, 0, @ledger.last)
      if area.first < segment.first and segment.last < area.last { return (at, need) }
      proof window.halves_fill_as(need, @ledger.last)
      proof window.halves_lie_apart(need, shift, @ledger.last)
      (left, right) = (need.half(:left), need.half(:right))
      (covered, rest) = if segment.first <= area.first { (left, right) } else { (right, left) }
      prove if need.fills(segment, @ledger.last) { covered.is_node(@ledger.last) } by {
        window.halves_lie_apart(need, 0, @ledger.last)
      }

      @sink(at, covered, curve, judge)
      need = rest
      if need.level() >= level { never }  // As in `descend`.
      continue
    }

    // A segment covers any single offset that it's needed at, so this isn't the lowest page.
    proof window.lowest_nodes_are_single(need.first)
    proof page.slot_offsets(@pages[at], need.first)
    proof page.slot_around(@pages[at], need)
    need = @pass_nodes_above(at, curve, need, judge)
    if need.is_empty() { return none }

    proof follow_link(self, at, need)
    var child = @pages[at].children[slot]
    if child == no_child {
      // A piece is later divided as if it were the whole segment. If it ended just where its need
      // does, each end that another curve had cut would take more copies on every level below.
      part = segment.overlap(node_around(need.first, need.level(), @ledger.last))
      proof window.fits_node(need, need.level())
      proof window.part_of_node(part, need.first, need.level())
      proof window.nodes_nest(need.first, need.level(), shift)
      proof page.slot_around(@pages[at], need)
      prove part.contains(need) and @can_enter(at, part)
      if @follow_neighbor(at, need) is some(added) {
        child = added
      } else if @pages[at].find_room(part, applies_throughout: false) is some(room) {
        @add_piece(at, room, curve, applies_throughout: false)
        return none
      } else {
        child = @add_child(at, need)
      }
    }

    if @pages[at].has_pieces(slot) { return (at, need) }
    at = child
    shift -= page_levels
  }
}

// Takes all the pieces from the slot that has stopped a segment, and returns what has to go down
// into its page. The segment comes last.
simd fn Tree.clear_slot<Curve: Owned + Copy>(
  edit self,
  parent: Size,
  need: Window,
  curve: Curve,
  segment: Window,
) -> List<Spreading<Curve>> {
  proved require @can_spread(parent, need, curve, segment) and need.level() <= @pages[parent].shift
  proved require @pages[parent].child_at(need.first) != no_child
  claim @extends(old self) and @are_below(result, @pages[parent].shift)
  claim if (old self).is_coarse() and need.fills(segment, @ledger.last) {
    @is_coarse() and @are_aligned(result)
  }

  claim every other: Curve {
    every x: u64 {
      if (old self).needs(other, x) or (need.has(x) and identical(other, curve)) {
        @needs(other, x) or any each in result { each.need.has(x) and identical(each.curve, other) }
      }
    }
  }

  proof follow_link(self, parent, need)
  shift = @pages[parent].shift
  child = @pages[parent].children[slot_of(need.first, shift)]
  slot_area = node_around(need.first, shift, @ledger.last)
  pieces = @remove_pieces(parent, need, only_throughout: false)
  spec removed = pieces
  var parts = List<Spreading<Curve>>()
  parts.reserve(pieces.size + 1)
  for done, moved in take pieces {
    invariant parts.size == done and every at, each in parts {
      each.need == removed[at].place.need and identical(each.curve, removed[at].curve)
    }

    invariant if (old self).is_coarse() { @are_aligned(parts) }

    part = moved.need_in(slot_area)
    proof window.fits_node(part, part.level())
    known = if moved.applies_throughout() { slot_area } else { part }
    parts.push(Spreading { page: child, need: part, segment: known, curve: moved.curve })
  }

  parts.push(Spreading { page: child, need, segment, curve })
  parts
}
