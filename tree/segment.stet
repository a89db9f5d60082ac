// Inserts curves that apply only in a segment of the range.
part of tree

// The same for a curve that may apply only in a segment.
type Spreading<Curve: Owned> { page: Size, need: Window, segment: Window, curve: Curve }

// Adds a curve that applies only in a span, which may reach past the range.
internal inline fn Tree.insert_segment<Curve: Owned + Copy>(
  edit self,
  curve: Curve,
  segment: Span,
  judge: Judge<Curve>,
) {
  claim @ledger.follows(old @ledger, curve, segment)
  claim if is_halving(@ledger, judge) and (old self).is_coarse() { @is_coarse() }
  claim if is_exact(@ledger, judge) or (is_halving(@ledger, judge) and (old self).is_coarse()) {
    @takes_in(old self, curve, @ledger.range.window_of(segment) else nowhere, judge)
  }

  @record(curve, segment)
  part = @ledger.range.window_of(segment) else return
  proof window.fits_node(part, part.level())
  if @room_at_finger(part, applies_throughout: false) is some(room) {
    return @add_piece(@finger.page, room, curve, applies_throughout: false)
  }

  // It may reach into the next leaf. Adding that half first leaves the other's room where it was.
  if part.first < part.last
      and @room_at_finger(part.half(:left), applies_throughout: false) is some(left)
      and @room_at_finger(part.half(:right), applies_throughout: false) is some(right) {
    spec before = @pages[@finger.page]
    @add_piece(@finger.page, right, curve, applies_throughout: false)
    proof page.room_is_kept(before, @pages[@finger.page], left, right)
    return @add_piece(@finger.page, left, curve, applies_throughout: false)
  }

  (at, need) = @advance(@aim(part), part, curve, part, judge) else return
  @spread(at, need, curve, part, judge)
}

// Finishes a segment that `advance` has stopped, and carries down whatever pieces are in its way.
// They wait in a list, since a recursion would take stack for a curve or more on every level.
simd fn Tree.spread<Curve: Owned + Copy>(
  edit self,
  at: Size,
  need: Window,
  curve: Curve,
  segment: Window,
  judge: Judge<Curve>,
) {
  spec is_aligned = need.fills(segment, old @ledger.last)
  proved require @can_spread(at, need, curve, segment) and @is_stop(at, need)
  claim terminates
  claim @extends(old self)
  claim if (old self).can_halve(is_aligned, judge) { @is_coarse() }
  claim if (old self).can_trust(is_aligned, judge) { @takes_in(old self, curve, need, judge) }

  var waiting = @go_past(at, need, curve, segment, judge), above = @pages[at].shift
  while not waiting.is_empty() {
    invariant @extends(old self) and @are_below(waiting, above)
    invariant if (old self).can_halve(is_aligned, judge) { @is_coarse() and @are_aligned(waiting) }
    invariant if (old self).can_trust(is_aligned, judge) {
      @passes_on_to(old self, curve, need, waiting, judge)
    }

    // Each round starts a page lower than the last.
    decreases above

    prove @pages[waiting[0].page].shift + page_levels <= above
    if above < page_levels { never }  // As in `descend`.
    above -= page_levels
    waiting = @spread_all(waiting, proof_only(above), judge)
  }
}

// Carries each part down in turn, and returns what they leave waiting.
simd fn Tree.spread_all<Curve: Owned + Copy>(
  edit self,
  parts: [Spreading<Curve>],
  above: ProofOnly<Int>,
  judge: Judge<Curve>,
) -> List<Spreading<Curve>> {
  spec is_aligned = (old self).are_aligned(parts)
  proved require @are_below(parts, above + page_levels)
  claim terminates
  claim @extends(old self) and @are_below(result, above)
  claim if (old self).can_halve(is_aligned, judge) { @is_coarse() and @are_aligned(result) }
  claim if (old self).can_trust(is_aligned, judge) {
    every x: u64 {
      if (old self).serves_among(parts, x, judge) { @serves_among(result, x, judge) }
    }
  }

  var waiting = List<Spreading<Curve>>()
  for done, each in parts {
    invariant if (old self).can_halve(is_aligned, judge) { @is_coarse() and @are_aligned(waiting) }
    invariant if (old self).can_trust(is_aligned, judge) {
      every x: u64 {
        if (old self).serves_among(parts[..done], x, judge) { @serves_among(waiting, x, judge) }
      }
    }

    (at, need) = @advance(each.page, each.need, each.curve, each.segment, judge) else continue
    waiting.append(@go_past(at, need, each.curve, each.segment, judge))
  }

  waiting
}

// Deals with the fork or the slot that `advance` has stopped at, and returns what's left waiting.
simd fn Tree.go_past<Curve: Owned + Copy>(
  edit self,
  at: Size,
  need: Window,
  curve: Curve,
  segment: Window,
  judge: Judge<Curve>,
) -> List<Spreading<Curve>> {
  spec is_aligned = need.fills(segment, old @ledger.last)
  proved require @can_spread(at, need, curve, segment) and @is_stop(at, need)
  claim terminates
  claim @extends(old self) and @are_below(result, @pages[at].shift)
  claim if (old self).can_halve(is_aligned, judge) { @is_coarse() and @are_aligned(result) }
  claim if (old self).can_trust(is_aligned, judge) {
    @passes_on_to(old self, curve, need, result, judge)
  }

  if need.level() <= @pages[at].shift { return @clear_slot(at, need, curve, segment) }

  // Each half has only one of the segment's ends, so neither can fork again.
  proof window.halves_fill_as(need, @ledger.last)
  proof window.halves_lie_apart(need, 0, @ledger.last)
  var waiting = @spread_end(at, need.half(:left), curve, segment, judge)
  waiting.append(@spread_end(at, need.half(:right), curve, segment, judge))
  waiting
}

// Carries down one side of a fork, and returns what's left waiting.
inline fn Tree.spread_end<Curve: Owned + Copy>(
  edit self,
  top: Size,
  top_need: Window,
  curve: Curve,
  segment: Window,
  judge: Judge<Curve>,
) -> List<Spreading<Curve>> {
  spec is_aligned = top_need.fills(segment, old @ledger.last)
  proved require @can_spread(top, top_need, curve, segment)
  proved require not top_need.has_both_ends(segment, @ledger.last)
  claim terminates
  claim @extends(old self) and @are_below(result, @pages[top].shift)
  claim if (old self).can_halve(is_aligned, judge) { @is_coarse() and @are_aligned(result) }
  claim if (old self).can_trust(is_aligned, judge) {
    @passes_on_to(old self, curve, top_need, result, judge)
  }

  (at, need) = @advance(top, top_need, curve, segment, judge) else return []
  @clear_slot(at, need, curve, segment)
}

// Divides up where a segment is needed, until each part has a node that the segment covers, and
// sinks a copy from there. Its ends may be left in the slots that they fall in. It stops early at a
// fork, where the segment has an end in each half of a node, or at a slot whose pieces have to go
// down ahead of it. Then it returns that page, and where the segment is still needed.
simd fn Tree.advance<Curve: Owned + Copy>(
  edit self,
  top: Size,
  top_need: Window,
  curve: Curve,
  segment: Window,
  judge: Judge<Curve>,
) -> (Size, Window)? {
  spec is_aligned = top_need.fills(segment, old @ledger.last)
  proved require @can_spread(top, top_need, curve, segment)
  claim terminates
  claim @extends(old self)
  claim if result is some((stop, rest)) {
    @can_spread(stop, rest, curve, segment)
      and @is_stop(stop, rest)
      and @pages[stop].shift <= @pages[top].shift
      and (rest.level() <= @pages[stop].shift or top_need.has_both_ends(segment, @ledger.last))
  }

  claim if (old self).can_halve(is_aligned, judge) {
    @is_coarse() and (result is not some((_, rest)) or rest.fills(segment, @ledger.last))
  }

  claim if (old self).can_trust(is_aligned, judge) {
    if result is some((_, rest)) {
      @passes_on(old self, curve, top_need, curve, rest, judge)
    } else {
      @takes_in(old self, curve, top_need, judge)
    }
  }

  var at = top, shift = @pages[top].shift, need = top_need
  loop {
    invariant @extends(old self)
      and @can_start(at, need)
      and shift == @pages[at].shift <= @pages[top].shift
    invariant top_need.contains(need)
    invariant if (old self).can_halve(is_aligned, judge) {
      @is_coarse() and need.fills(segment, @ledger.last)
    }

    invariant if (old self).can_trust(is_aligned, judge) {
      @passes_on(old self, curve, top_need, curve, need, judge)
    }

    decreases (shift, need.level())

    (level, slot) = (need.level(), slot_of(need.first, shift))
    area = node_around(need.first, max(level, shift), @ledger.last)
    proof window.nodes_nest(need.first, level, max(level, shift))
    if segment.contains(area) {
      @sink(at, need, curve, judge)
      return none
    }

    if level > shift {
      proof page.node_for(@pages[at], need)
      spec came = need
      need = @pass_node(at, node_above(slot, level - shift), curve, need, judge)
      if need.is_empty() { return none }
      if need.level() < level { continue }
      proof window.areas_nest(need, 0, came, 0, @ledger.last)
      proof window.areas_nest(came, 0, top_need, 0, @ledger.last)
      if area.first < segment.first and segment.last < area.last { return (at, need) }
      proof window.halves_fill_as(need, @ledger.last)
      proof window.halves_lie_apart(need, shift, @ledger.last)
      (left, right) = (need.half(:left), need.half(:right))
      (covered, rest) = if segment.first <= area.first { (left, right) } else { (right, left) }
      prove if need.fills(segment, @ledger.last) { covered.is_node(@ledger.last) } by {
        window.halves_lie_apart(need, 0, @ledger.last)
      }

      @sink(at, covered, curve, judge)
      need = rest
      if need.level() >= level { never }  // As in `descend`.
      continue
    }

    // A segment covers any single offset that it's needed at, so this isn't the lowest page.
    proof window.lowest_nodes_are_single(need.first)
    proof page.slot_offsets(@pages[at], need.first)
    proof page.slot_around(@pages[at], need)
    need = @pass_nodes_above(at, curve, need, judge)
    if need.is_empty() { return none }

    proof follow_link(self, at, need)
    var child = @pages[at].children[slot]
    if child == no_child {
      // A piece is later divided as if it were the whole segment. If it ended just where its need
      // does, each end that another curve had cut would take more copies on every level below.
      part = segment.overlap(node_around(need.first, need.level(), @ledger.last))
      proof window.fits_node(need, need.level())
      proof window.part_of_node(part, need.first, need.level())
      proof window.nodes_nest(need.first, need.level(), shift)
      proof page.slot_around(@pages[at], need)
      prove part.contains(need) and @can_enter(at, part)
      if @follow_neighbor(at, need) is some(added) {
        child = added
      } else if @pages[at].find_room(part, applies_throughout: false) is some(room) {
        @add_piece(at, room, curve, applies_throughout: false)
        return none
      } else {
        child = @add_child(at, need)
      }
    }

    if @pages[at].has_pieces(slot) { return (at, need) }
    at = child
    shift -= page_levels
  }
}

// Takes all the pieces from the slot that has stopped a segment, and returns what has to go down
// into its page. The segment comes last.
simd fn Tree.clear_slot<Curve: Owned + Copy>(
  edit self,
  parent: Size,
  need: Window,
  curve: Curve,
  segment: Window,
) -> List<Spreading<Curve>> {
  proved require @can_spread(parent, need, curve, segment) and need.level() <= @pages[parent].shift
  proved require @pages[parent].child_at(need.first) != no_child
  claim @extends(old self) and @are_below(result, @pages[parent].shift)
  claim if (old self).is_coarse() and need.fills(segment, @ledger.last) {
    @is_coarse() and @are_aligned(result)
  }

  claim every other: Curve {
    every x: u64 {
      if (old self).needs(other, x) or (need.has(x) and identical(other, curve)) {
        @needs(other, x) or any each in result { each.need.has(x) and identical(each.curve, other) }
      }
    }
  }

  proof follow_link(self, parent, need)
  shift = @pages[parent].shift
  child = @pages[parent].children[slot_of(need.first, shift)]
  slot_area = node_around(need.first, shift, @ledger.last)
  pieces = @remove_pieces(parent, need, only_throughout: false)
  spec removed = pieces
  var parts = List<Spreading<Curve>>()
  parts.reserve(pieces.size + 1)
  for done, moved in take pieces {
    invariant parts.size == done and every at, each in parts {
      each.need == removed[at].place.need and identical(each.curve, removed[at].curve)
    }

    invariant if (old self).is_coarse() { @are_aligned(parts) }

    part = moved.need_in(slot_area)
    proof window.fits_node(part, part.level())
    known = if moved.applies_throughout() { slot_area } else { part }
    parts.push(Spreading { page: child, need: part, segment: known, curve: moved.curve })
  }

  parts.push(Spreading { page: child, need, segment, curve })
  parts
}
