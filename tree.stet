// The Li Chao tree, over the offsets from 0 to `last`. It never evaluates a curve itself.
//
// A node holds at most one curve, which applies all over it. Every curve has a window where it's
// needed, which shrinks as it meets others. One of the cheapest at an offset is always needed
// there.
import masks
import ./page { Page, Piece, Shift, Slot, no_child, node_above, page_levels, slot_count, slot_of }
import ./window { Window, node_around }

pub type Tree<Curve: Owned> {
  pub readonly last: u64,
  newest: Newest<Curve>? = none,
  pages: List<Page<Curve>>,
}
  tested claim @pages.first()?.shift == shift_for(@last)
  tested claim every parent in @pages {
    every child in parent.children {
      child == no_child or @pages.get(child)?.shift == parent.shift - page_levels
    }
  }

const root = 0

// A whole-range curve that waits above the root.
type Newest<Curve: Owned> { curve: Curve, need: Window }

// Where each of two curves is still needed, now that they've met. At most one of these windows
// crosses the middle of the node that they met in.
pub data Verdict { holder: Window, challenger: Window }

// Where a curve is: its page's index, and below that a node's number or else a piece's, counted on
// from the nodes.
pub type Place = Int

const place_bits = 12
const newest_place = -1

pub fn Tree.new(last: u64) -> Tree<Curve> { Tree { last, pages: [Page.new(shift_for(last))] } }

fn shift_for(last: u64) -> Shift { max(last.bit_width() - 1, 0).round_down(page_levels) }

// Returns the lowest cost at an offset, and where its curve is. `cost_of` is only given curves that
// apply there.
pub inline fn Tree.cheapest<Curve: Owned, Cost: Ordered, E>(
  self,
  offset: u64,
  cost_of: fn(Curve) -> Cost fails E,
) -> (Cost, Place)? fails E {
  var at: Size = root, shift = @pages[root].shift, lowest: Cost? = none, best: Place = 0
  if @newest is some(newest) { (lowest, best) = (cost_of(newest.curve), newest_place) }
  loop {
    here = @pages[at]
    slot = slot_of(offset, shift)
    var needed = u64(here.nodes_needed_at(offset, shift))
    while needed != 0 {
      node = masks.first_set_bit(needed)
      needed = masks.clear_first_set_bit(needed)
      curve = here.holders[node] else panic("a node that's needed has a curve")
      keep_lower(edit lowest, edit best, cost_of(curve), (at << place_bits) + node)
    }

    inside = page.within_slot(offset, shift)
    for index in reverse here.start(slot)..here.end(slot) {
      piece = here.pieces[index]
      if piece.extent.last < inside { break }
      if piece.extent.first > inside { continue }
      keep_lower(
        edit lowest,
        edit best,
        cost_of(piece.curve),
        (at << place_bits) + slot_count + index,
      )
    }

    at = here.children[slot]
    if at == no_child { return (try lowest, best) }
    shift -= page_levels
  }
}

// Which cost is lower can't be predicted, so this chooses values, and doesn't branch.
inline fn keep_lower<Cost: Ordered>(
  edit lowest: Cost?,
  edit best: Place,
  take cost: Cost,
  place: Place,
) {
  if lowest.take() is some(known) {
    is_lower = cost < known
    best = if is_lower { place } else { best }
    lowest = some(if is_lower { cost } else { known })
  } else {
    (lowest, best) = (cost, place)
  }
}

pub inline fn Tree.curve_at(self, place: Place) -> read Curve {
  if place == newest_place and @newest is some(newest) { return newest.curve }
  here = @pages[place >> place_bits]
  index = place & ((1 << place_bits) - 1)
  if index >= slot_count { return here.pieces[index - slot_count].curve }
  here.holders[index] else panic("a place that was visited has a curve")
}

// Adds a curve that applies over the whole range.
//
// `judge` is given a node's curve, the one that has come to it, and where that one is needed. It
// returns none if they're the same curve.
pub fn Tree.insert(edit self, take curve: Curve, judge: fn(Curve, Curve, Window) -> Verdict?) {
  @sink(root, Window { first: 0, last: @last }, curve, judge)
}

// The same, for a judge that finds exactly where curves cross. Each curve waits above the root
// until the next has come. If they come in order, its two neighbors leave it only a small window,
// so it can skip nearly every level.
pub inline fn Tree.insert_after_next(
  edit self,
  take curve: Curve,
  judge: fn(Curve, Curve, Window) -> Verdict?,
) {
  whole = Window { first: 0, last: @last }
  edit newest = @newest else {
    @newest = Newest { curve, need: whole }
    return
  }

  verdict = judge(newest.curve, curve, whole) else return
  if verdict.challenger.is_empty() { return }
  need = newest.need.overlap(verdict.holder)
  newest.need = verdict.challenger
  previous = replace(edit newest.curve, curve)
  if not need.is_empty() { @sink(root, need, previous, judge) }
}

// Adds a curve that applies only in a window.
pub fn Tree.insert_segment<Curve: Owned + Copy>(
  edit self,
  curve: Curve,
  part: Window,
  judge: fn(Curve, Curve, Window) -> Verdict?,
) {
  // A short segment skips the nodes above it, so it's tried against the root's curve here.
  top = node_above(0, max(@last.bit_width() - @pages[root].shift, 1))
  if @pages[root].holders[top] is some(holder)
      and judge(holder, curve, part) is some(verdict)
      and part.overlap(verdict.challenger).is_empty() {
    return
  }

  @spread(root, part, curve, part, judge)
}

// Carries a curve down from the smallest node that covers where it's needed, all over which it has
// to apply. Each node keeps one curve and passes the other on, until that one finds room or isn't
// needed.
simd fn Tree.sink(
  edit self,
  top: Size,
  top_need: Window,
  take curve: Curve,
  judge: fn(Curve, Curve, Window) -> Verdict?,
) {
  var at = top, shift = @pages[top].shift, need = top_need, challenger = take curve
  loop {
    (level, slot) = (need.level(), slot_of(need.first, shift))
    edit here = @pages[at]
    if level > shift {
      node = node_above(slot, level - shift)
      holder = here.holders[node] else return here.hold(node, challenger, need)
      verdict = judge(holder, challenger, need)
        else return here.set_need(node, node_around(need.first, level, @last))

      old_need = here.need_of(node, need.first)
      var holders_need = old_need.overlap(verdict.holder)
      need = need.overlap(verdict.challenger)
      if need.level() == level and not need.is_empty() {
        here.swap_holder(node, edit challenger)
        swap(edit holders_need, edit need)
      }

      if holders_need != old_need { here.set_need(node, holders_need) }
      if need.is_empty() { return }
      continue
    }

    if here.children[slot] == no_child {
      // A single offset can't be divided, so it keeps just the cheaper curve.
      if shift == 0 and here.start(slot) < here.end(slot) {
        verdict = judge(here.pieces[here.start(slot)].curve, challenger, need) else return
        if verdict.challenger.has(need.first) { here.replace_curve(here.start(slot), challenger) }
        return
      }

      extent = page.extent_of(need, shift) else page.whole_slot
      if here.find_room(slot, extent) is some(index) {
        return here.add_piece(slot, index, Piece {
          curve: challenger,
          extent,
          applies_throughout: true,
        })
      }

      // The other pieces may have to be copied to go further down, so they're left for `spread`.
      child = @add_child(at, slot)
      span = node_around(need.first, shift, @last)
      for piece in take @pages[at].remove_pieces(slot, piece => piece.applies_throughout) {
        @sink(child, piece.extent.window(span), piece.curve, judge)
      }
    }

    at = @pages[at].children[slot]
    shift -= page_levels
  }
}

// Divides up where a segment is needed, until each part has a node that the segment covers, and
// sinks a copy from there. Its ends may be left in the slots that they fall in.
simd fn Tree.spread<Curve: Owned + Copy>(
  edit self,
  top: Size,
  top_need: Window,
  curve: Curve,
  segment: Window,
  judge: fn(Curve, Curve, Window) -> Verdict?,
) {
  var at = top, shift = @pages[top].shift, need = top_need
  loop {
    (level, slot) = (need.level(), slot_of(need.first, shift))
    span = node_around(need.first, max(level, shift), @last)
    if segment.contains(span) { return @sink(at, need, curve, judge) }

    edit here = @pages[at]
    if level > shift {
      node = node_above(slot, level - shift)
      if here.holders[node] is some(holder) {
        verdict = judge(holder, curve, need) else return here.set_need(node, span)
        need = need.overlap(verdict.challenger)
        if need.is_empty() { return }
        if need.level() < level { continue }
      }

      @spread(at, need.half(:left), curve, segment, judge)
      need = need.half(:right)
      continue
    }

    if here.children[slot] == no_child {
      if page.extent_of(need, shift) is some(extent)
          and here.find_room(slot, extent) is some(index) {
        return here.add_piece(slot, index, Piece { curve, extent, applies_throughout: false })
      }

      _ = @add_child(at, slot)
    }

    child = @pages[at].children[slot]
    if @pages[at].start(slot) < @pages[at].end(slot) {
      for piece in @pages[at].remove_pieces(slot, _ => true) {
        part = piece.extent.window(span)
        @spread(child, part, piece.curve, if piece.applies_throughout { span } else { part }, judge)
      }
    }

    at = child
    shift -= page_levels
  }
}

fn Tree.add_child(edit self, parent: Size, slot: Slot) -> Size {
  child = @pages.size
  @pages.push(Page.new(@pages[parent].shift - page_levels))
  @pages[parent].children[slot] = child
  child
}

// Whether one of the curves that a query at the offset would look at is good enough.
pub spec fn Tree.offers(self, offset: u64, is_good: fn(Curve) -> Bool) -> Bool {
  (@newest is some(newest) and newest.need.has(offset) and is_good(newest.curve))
    or (not @pages.is_empty() and @offers_from(root, offset, is_good))
}

spec fn Tree.offers_from(self, at: Int, offset: u64, is_good: fn(Curve) -> Bool) -> Bool {
  require 0 <= at < @pages.size
  decreases @pages.size - at

  child = @pages[at].children[slot_of(offset, @pages[at].shift)]
  @pages[at].offers(offset, is_good)
    or (at < child < @pages.size and @offers_from(child, offset, is_good))
}
