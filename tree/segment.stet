// Inserts curves that apply only in a segment of the range. The functions are in the order that
// they first run:
// 1. `walk_segment` takes a segment down the tree, until it's all placed or it has to stop.
// 2. If it stops, `finish_in_rounds` takes over, and does the rest.
// 3. `resolve_stop` gets it past the stop, by `walk_half_of_fork` or by `clear_slot`. That may
//    leave curves waiting to go down.
// 4. `run_round` takes each of those through steps 1 and 3, which may leave more for a next round.
part of tree

// Where a segment's walk has stopped, and where the segment is still needed.
type Stop { page: Size, need: Window, obstacle: Obstacle }

type Obstacle =
  | fork  // The segment has an end in each half of a node, and a walk can only follow one.
  | slot_with_pieces  // They have to go down into the slot's page ahead of the segment.

// Adds a curve that applies only in a span, which may reach past the range.
internal inline fn Tree.insert_segment<Curve: Owned + Copy>(
  edit self,
  curve: Curve,
  segment: Span,
  judge: Judge<Curve>,
) {
  claim @ledger.follows(old @ledger, curve, segment)
  claim if is_halving(@ledger, judge) and (old self).is_coarse() { @is_coarse() }
  claim if is_exact(@ledger, judge) or (is_halving(@ledger, judge) and (old self).is_coarse()) {
    @takes_in(old self, curve, @ledger.range.window_of(segment) else nowhere, judge)
  }

  @record(curve, segment)
  part = @ledger.range.window_of(segment) else return
  proof window.fits_node(part, part.level())
  if @room_at_finger(part, applies_throughout: false) is some(room) {
    return @add_piece(@finger.page, room, curve, applies_throughout: false)
  }

  // It may reach into the next leaf. Adding that half first leaves the other's room where it was.
  if part.first < part.last
      and @room_at_finger(part.half(:left), applies_throughout: false) is some(left)
      and @room_at_finger(part.half(:right), applies_throughout: false) is some(right) {
    spec before = @pages[@finger.page]
    @add_piece(@finger.page, right, curve, applies_throughout: false)
    proof page.room_is_kept(before, @pages[@finger.page], left, right)
    return @add_piece(@finger.page, left, curve, applies_throughout: false)
  }

  stop = @walk_segment(@aim(part), part, curve, part, judge) else return
  @finish_in_rounds(stop, curve, part, judge)
}

// Divides up where a segment is needed, until each part has a node that the segment covers, and
// sinks a copy from there. Its ends may be left in the slots that they fall in. Returns none once
// that's all done, and otherwise what has stopped it.
simd fn Tree.walk_segment<Curve: Owned + Copy>(
  edit self,
  top: Size,
  top_need: Window,
  curve: Curve,
  segment: Window,
  judge: Judge<Curve>,
) -> Stop? {
  spec is_aligned = top_need.fills(segment, old @ledger.last)
  proved require @can_walk(top, top_need, curve, segment)
  claim terminates
  claim @extends(old self)
  claim if result is some(stop) {
    @is_stopped_at(stop, curve, segment)
      and @pages[stop.page].shift <= @pages[top].shift
      and (stop.obstacle is not :fork or top_need.has_both_ends(segment, @ledger.last))
  }

  claim if (old self).can_halve(is_aligned, judge) {
    @is_coarse() and (result is not some(stop) or stop.need.fills(segment, @ledger.last))
  }

  claim if (old self).can_trust(is_aligned, judge) {
    if result is some(stop) {
      @passes_on(old self, curve, top_need, curve, stop.need, judge)
    } else {
      @takes_in(old self, curve, top_need, judge)
    }
  }

  var at = top, shift = @pages[top].shift, need = top_need
  loop {
    invariant @extends(old self)
      and @can_start(at, need)
      and shift == @pages[at].shift <= @pages[top].shift
    invariant top_need.contains(need)
    invariant if (old self).can_halve(is_aligned, judge) {
      @is_coarse() and need.fills(segment, @ledger.last)
    }

    invariant if (old self).can_trust(is_aligned, judge) {
      @passes_on(old self, curve, top_need, curve, need, judge)
    }

    decreases (shift, need.level())

    (level, slot) = (need.level(), slot_of(need.first, shift))
    area = node_around(need.first, max(level, shift), @ledger.last)
    proof window.nodes_nest(need.first, level, max(level, shift))
    if segment.contains(area) {
      @sink(at, need, curve, judge)
      return none
    }

    if level > shift {
      proof page.node_for(@pages[at], need)
      spec came = need
      need = @pass_node(at, node_above(slot, level - shift), curve, need, judge)
      if need.is_empty() { return none }
      if need.level() < level { continue }
      proof window.part_of_node(need, came.first, level)
      proof window.areas_nest(need, 0, came, 0, @ledger.last)
      proof window.areas_nest(came, 0, top_need, 0, @ledger.last)
      if area.first < segment.first and segment.last < area.last {
        return Stop { page: at, need, obstacle: :fork }
      }

      need = @sink_covered_half(at, need, curve, segment, area, judge)

      // A half is always in a lower node. That's proved, but `stet add` doesn't use claims, and
      // without this test it would warn that the loop may not end.
      if need.level() >= level { never }
      continue
    }

    // A segment covers any single offset that it's needed at, so this isn't the lowest page.
    proof window.lowest_nodes_are_single(need.first)
    proof page.slot_offsets(@pages[at], need.first)
    proof page.slot_around(@pages[at], need)
    need = @pass_nodes_above(at, curve, need, judge)
    if need.is_empty() { return none }

    proof follow_link(self, at, need)
    var child = @pages[at].children[slot]
    if child == no_child {
      child = @join_or_pass_leaf(at, need, curve, segment) else return none
    }

    if @pages[at].has_pieces(slot) { return Stop { page: at, need, obstacle: :slot_with_pieces } }
    at = child
    shift -= page_levels
  }
}

// The segment covers one half of the node whose area this is, and ends in the other. Sinks a copy
// from the first, and returns where it's needed in the second.
inline fn Tree.sink_covered_half<Curve: Owned + Copy>(
  edit self,
  at: Size,
  need: Window,
  curve: Curve,
  segment: Window,
  area: Window,
  judge: Judge<Curve>,
) -> Window {
  spec is_aligned = need.fills(segment, old @ledger.last)
  proved require @can_walk(at, need, curve, segment) and need.level() > @pages[at].shift
  proved require area == @pages[at].area_around(need)
    and not need.has_both_ends(segment, @ledger.last)
  claim terminates
  claim @extends(old self) and (result == need.half(:left) or result == need.half(:right))
  claim if (old self).can_halve(is_aligned, judge) {
    @is_coarse() and result.fills(segment, @ledger.last)
  }

  claim if (old self).can_trust(is_aligned, judge) {
    @passes_on(old self, curve, need, curve, result, judge)
  }

  proof window.halves_fill_as(need, @ledger.last)
  proof window.halves_lie_apart(need, @pages[at].shift, @ledger.last)
  (left, right) = (need.half(:left), need.half(:right))
  (covered, rest) = if segment.first <= area.first { (left, right) } else { (right, left) }
  prove if need.fills(segment, @ledger.last) { covered.is_node(@ledger.last) } by {
    window.halves_lie_apart(need, 0, @ledger.last)
  }

  @sink(at, covered, curve, judge)
  rest
}

// A segment's end has come to a leaf. Either it joins the leaf's pieces, and this returns none, or
// the leaf is given a page for it to go on to, and this returns that.
inline fn Tree.join_or_pass_leaf<Curve: Owned + Copy>(
  edit self,
  at: Size,
  need: Window,
  curve: Curve,
  segment: Window,
) -> Size? {
  proved require @can_walk(at, need, curve, segment) and need.level() <= @pages[at].shift
  proved require @pages[at].shift > 0 and @pages[at].child_at(need.first) == no_child
  claim @extends(old self) and @keeps(old self)
  claim if (old self).is_coarse() { @is_coarse() }
  claim if result is some(child) {
    @is_child(at, child, need)
      and @pages[child].covers(need)
      and @pages[at].child_at(need.first) != no_child
  } else {
    every x: u64 {
      if need.has(x) { @needs(curve, x) }
    }
  }

  // A piece is later divided as if it were the whole segment. If it ended just where its need does,
  // each end that another curve had cut would take more copies on every level below.
  part = segment.overlap(node_around(need.first, need.level(), @ledger.last))
  proof window.fits_node(need, need.level())
  proof window.part_of_node(part, need.first, need.level())
  proof window.nodes_nest(need.first, need.level(), @pages[at].shift)
  proof page.slot_around(@pages[at], need)
  if @follow_neighbor(at, need) is some(added) { return added }
  room = @pages[at].find_room(part, applies_throughout: false) else return @add_child(at, need)
  @add_piece(at, room, curve, applies_throughout: false)
  none
}

// Finishes a segment whose walk has stopped, and carries down whatever pieces are in its way.
// They wait in a list, since a recursion would take stack for a curve or more on every level.
inline fn Tree.finish_in_rounds<Curve: Owned + Copy>(
  edit self,
  stop: Stop,
  curve: Curve,
  segment: Window,
  judge: Judge<Curve>,
) {
  spec is_aligned = stop.need.fills(segment, old @ledger.last)
  proved require @is_stopped_at(stop, curve, segment)
  claim terminates
  claim @extends(old self)
  claim if (old self).can_halve(is_aligned, judge) { @is_coarse() }
  claim if (old self).can_trust(is_aligned, judge) { @takes_in(old self, curve, stop.need, judge) }

  var waiting = @resolve_stop(stop, curve, segment, judge), above = @pages[stop.page].shift
  while not waiting.is_empty() {
    // All that's waiting is at least a page below `above`.
    invariant @extends(old self) and @are_below(waiting, above)
    invariant if (old self).can_halve(is_aligned, judge) { @is_coarse() and @are_aligned(waiting) }
    invariant if (old self).can_trust(is_aligned, judge) {
      @passes_on_to(old self, curve, stop.need, waiting, judge)
    }

    // Each round starts a page lower than the last.
    decreases above

    prove @pages[waiting[0].page].shift + page_levels <= above

    // Whatever is waiting has a lower page to go to. That's proved, but `stet add` doesn't use
    // claims, and without this test it would warn that the loop may not end.
    if above < page_levels { never }
    above -= page_levels
    waiting = @run_round(waiting, proof_only(above), judge)
  }
}

// Gets a segment past what has stopped it, and returns what's left waiting.
inline fn Tree.resolve_stop<Curve: Owned + Copy>(
  edit self,
  stop: Stop,
  curve: Curve,
  segment: Window,
  judge: Judge<Curve>,
) -> List<Waiting<Curve>> {
  spec is_aligned = stop.need.fills(segment, old @ledger.last)
  proved require @is_stopped_at(stop, curve, segment)
  claim terminates
  claim @extends(old self) and @are_below(result, @pages[stop.page].shift)
  claim if (old self).can_halve(is_aligned, judge) { @is_coarse() and @are_aligned(result) }
  claim if (old self).can_trust(is_aligned, judge) {
    @passes_on_to(old self, curve, stop.need, result, judge)
  }

  match stop.obstacle {
    :slot_with_pieces => @clear_slot(
      Waiting { page: stop.page, need: stop.need, segment, curve },
      only_throughout: false,
    )
    :fork => {
      proof window.halves_fill_as(stop.need, @ledger.last)
      proof window.halves_lie_apart(stop.need, 0, @ledger.last)
      var waiting = @walk_half_of_fork(stop.page, stop.need.half(:left), curve, segment, judge)
      waiting.append(@walk_half_of_fork(stop.page, stop.need.half(:right), curve, segment, judge))
      waiting
    }
  }
}

// Walks down one half of a fork, and returns what's left waiting. A half has only one of the
// segment's ends, so it can't fork again, and only a slot can stop it.
inline fn Tree.walk_half_of_fork<Curve: Owned + Copy>(
  edit self,
  top: Size,
  top_need: Window,
  curve: Curve,
  segment: Window,
  judge: Judge<Curve>,
) -> List<Waiting<Curve>> {
  spec is_aligned = top_need.fills(segment, old @ledger.last)
  proved require @can_walk(top, top_need, curve, segment)
  proved require not top_need.has_both_ends(segment, @ledger.last)
  claim terminates
  claim @extends(old self) and @are_below(result, @pages[top].shift)
  claim if (old self).can_halve(is_aligned, judge) { @is_coarse() and @are_aligned(result) }
  claim if (old self).can_trust(is_aligned, judge) {
    @passes_on_to(old self, curve, top_need, result, judge)
  }

  stop = @walk_segment(top, top_need, curve, segment, judge) else return []
  @clear_slot(Waiting { page: stop.page, need: stop.need, segment, curve }, only_throughout: false)
}

// Walks each waiting curve down in turn, and returns what they leave waiting for the next round.
simd fn Tree.run_round<Curve: Owned + Copy>(
  edit self,
  parts: [Waiting<Curve>],
  above: ProofOnly<Int>,
  judge: Judge<Curve>,
) -> List<Waiting<Curve>> {
  spec is_aligned = (old self).are_aligned(parts)
  proved require @are_below(parts, above + page_levels)
  claim terminates
  claim @extends(old self) and @are_below(result, above)
  claim if (old self).can_halve(is_aligned, judge) { @is_coarse() and @are_aligned(result) }
  claim if (old self).can_trust(is_aligned, judge) {
    every x: u64 {
      if (old self).serves_among(parts, x, judge) { @serves_among(result, x, judge) }
    }
  }

  var waiting = List<Waiting<Curve>>()
  for done, each in parts {
    invariant if (old self).can_halve(is_aligned, judge) { @is_coarse() and @are_aligned(waiting) }
    invariant if (old self).can_trust(is_aligned, judge) {
      every x: u64 {
        if (old self).serves_among(parts[..done], x, judge) { @serves_among(waiting, x, judge) }
      }
    }

    stop = @walk_segment(each.page, each.need, each.curve, each.segment, judge) else continue
    waiting.append(@resolve_stop(stop, each.curve, each.segment, judge))
  }

  waiting
}
