// The Li Chao tree, over the offsets from 0 to `last`. It never evaluates a curve itself.
//
// A node holds at most one curve, which applies all over it. The cheapest curve at an offset is
// held by a node that covers the offset, or is a piece in a slot that does.
import ./duel { Outcome }
import ./page { Page, Piece, Shift, Slot, no_child, node_above, page_levels, slot_count, slot_of }
import ./window { Window, node_around }

pub type Tree<Curve: Owned> { pub readonly last: u64, pages: List<Page<Curve>> }
  tested claim @pages.first()?.shift == shift_for(@last)
  tested claim every parent in @pages {
    every child in parent.children {
      child == no_child or @pages.get(child)?.shift == parent.shift - page_levels
    }
  }

const root = 0

// Where a curve is: its page's index, and below that a node's number or else a piece's, counted on
// from the nodes.
pub type Place = Int

const place_bits = 12

pub fn Tree.new(last: u64) -> Tree<Curve> { Tree { last, pages: [Page.new(shift_for(last))] } }

fn shift_for(last: u64) -> Shift { max(last.bit_width() - 1, 0).round_down(page_levels) }

// Returns the lowest cost at an offset, and where its curve is. `cost_of` is only given curves that
// apply there.
pub inline fn Tree.cheapest<Curve: Owned, Cost: Ordered>(
  self,
  offset: u64,
  cost_of: fn(Curve) -> Cost,
) -> (Cost, Place)? {
  var at: Size = root, shift = @pages[root].shift, lowest: Cost? = none, best: Place = 0
  loop {
    here = @pages[at]
    slot = slot_of(offset, shift)
    for height in 1..page_levels + 1 {
      node = node_above(slot, height)
      if here.holders[node] is some(curve) {
        keep_lower(edit lowest, edit best, cost_of(curve), (at << place_bits) + node)
      }
    }

    inside = page.within_slot(offset, shift)
    for index in reverse here.start(slot)..here.end(slot) {
      piece = here.pieces[index]
      if piece.extent.last < inside { break }
      if piece.extent.first > inside { continue }
      keep_lower(
        edit lowest,
        edit best,
        cost_of(piece.curve),
        (at << place_bits) + slot_count + index,
      )
    }

    at = here.children[slot]
    if at == no_child { return (try lowest, best) }
    shift -= page_levels
  }
}

// Which cost is lower can't be predicted, so this chooses values, and doesn't branch.
inline fn keep_lower<Cost: Ordered>(
  edit lowest: Cost?,
  edit best: Place,
  take cost: Cost,
  place: Place,
) {
  if lowest.take() is some(known) {
    is_lower = cost < known
    best = if is_lower { place } else { best }
    lowest = some(if is_lower { cost } else { known })
  } else {
    (lowest, best) = (cost, place)
  }
}

pub inline fn Tree.curve_at(self, place: Place) -> read Curve {
  here = @pages[place >> place_bits]
  index = place & ((1 << place_bits) - 1)
  if index >= slot_count { return here.pieces[index - slot_count].curve }
  here.holders[index] else panic("a place that was visited has a curve")
}

// Adds a curve that applies over the whole range. `settle` is given a node's curve, the one that
// has come to it, and a window where both apply.
pub fn Tree.insert(edit self, take curve: Curve, settle: fn(Curve, Curve, Window) -> Outcome) {
  @sink(root, Window { first: 0, last: @last }, curve, settle)
}

// Adds a curve that applies only in a window.
pub fn Tree.insert_segment<Curve: Owned + Copy>(
  edit self,
  curve: Curve,
  part: Window,
  settle: fn(Curve, Curve, Window) -> Outcome,
) {
  // A short segment skips the nodes above it, so it's tried against the root's curve here.
  top = node_above(0, max(@last.bit_width() - @pages[root].shift, 1))
  if @pages[root].holders[top] is some(holder) and settle(holder, curve, part).is_rout() { return }
  @spread(root, part, curve, settle)
}

// Carries a curve down from the smallest node that covers a window, all over which it has to apply.
// Each node keeps one curve and passes the other on, until that one finds room or can't be the
// cheapest anywhere.
fn Tree.sink(
  edit self,
  top: Size,
  top_window: Window,
  take curve: Curve,
  settle: fn(Curve, Curve, Window) -> Outcome,
) {
  var at = top, shift = @pages[top].shift, wanted = top_window, challenger = take curve
  loop {
    (level, slot) = (wanted.level(), slot_of(wanted.first, shift))
    if level > shift {
      node = node_above(slot, level - shift)
      edit holder = @pages[at].holders[node] else {
        @pages[at].holders[node] = challenger
        return
      }

      span = node_around(wanted.first, level, @last)
      outcome = settle(holder, challenger, span)
      if outcome.challenger_wins { swap(edit holder, edit challenger) }
      side = outcome.loser_goes else return
      wanted = span.half(side)
      continue
    }

    if @pages[at].children[slot] == no_child {
      edit leaf = @pages[at]
      if shift == 0 and edit leaf.first_curve(slot) is some(holder) {
        if settle(holder, challenger, wanted).challenger_wins { holder = challenger }
        return
      }

      if leaf.find_room(slot, page.whole_slot) is some(index) {
        return leaf.add_piece(slot, index, Piece { curve: challenger, extent: page.whole_slot })
      }

      // A segment may have to be copied to go further down, so those are left for `spread`.
      child = @add_child(at, slot)
      span = node_around(wanted.first, shift, @last)
      for piece in take @pages[at].remove_all_but_segments(slot) {
        @sink(child, piece.extent.window(span), piece.curve, settle)
      }
    }

    at = @pages[at].children[slot]
    shift -= page_levels
  }
}

// Sinks a copy of the curve from each of the largest nodes that lie within a window, and leaves its
// ends in the slots that they fall in.
fn Tree.spread<Curve: Owned + Copy>(
  edit self,
  top: Size,
  top_part: Window,
  curve: Curve,
  settle: fn(Curve, Curve, Window) -> Outcome,
) {
  var at = top, shift = @pages[top].shift, part = top_part
  loop {
    (level, slot) = (part.level(), slot_of(part.first, shift))
    if level >= shift and part == node_around(part.first, level, @last) {
      return @sink(at, part, curve, settle)
    }

    if level > shift {
      node = node_above(slot, level - shift)
      if @pages[at].holders[node] is some(holder) {
        outcome = settle(holder, curve, part)
        if not outcome.challenger_wins {
          part = part.half(outcome.loser_goes else return)
          continue
        }
      }

      @spread(at, part.half(:left), curve, settle)
      part = part.half(:right)
      continue
    }

    if @pages[at].children[slot] == no_child {
      edit leaf = @pages[at]
      if page.extent_of(part, shift) is some(extent)
          and leaf.find_room(slot, extent) is some(index) {
        leaf.mark_segments(slot)
        return leaf.add_piece(slot, index, Piece { curve, extent })
      }

      _ = @add_child(at, slot)
      @pages[at].mark_segments(slot)
    }

    child = @pages[at].children[slot]
    if @pages[at].has_segments(slot) {
      span = node_around(part.first, shift, @last)
      for piece in @pages[at].remove_all(slot) {
        @spread(child, piece.extent.window(span), piece.curve, settle)
      }
    }

    at = child
    shift -= page_levels
  }
}

fn Tree.add_child(edit self, parent: Size, slot: Slot) -> Size {
  child = @pages.size
  @pages.push(Page.new(@pages[parent].shift - page_levels))
  @pages[parent].children[slot] = child
  child
}

// Whether one of the curves that a query at the offset would look at is good enough.
pub spec fn Tree.offers(self, offset: u64, is_good: fn(Curve) -> Bool) -> Bool {
  not @pages.is_empty() and @offers_from(root, offset, is_good)
}

spec fn Tree.offers_from(self, at: Int, offset: u64, is_good: fn(Curve) -> Bool) -> Bool {
  require 0 <= at < @pages.size
  decreases @pages.size - at

  child = @pages[at].children[slot_of(offset, @pages[at].shift)]
  @pages[at].offers(offset, is_good)
    or (at < child < @pages.size and @offers_from(child, offset, is_good))
}
