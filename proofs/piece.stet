// The terms that a piece's claims are written in, and the lemmas that their proofs use.
part of piece

// Whether the answer has its own curve's cost.
pub spec fn Cheapest.is_exact<Curve, Cost: Ordered, E>(
  self,
  cost_of: fn(Curve) -> Cost fails E,
) -> Bool {
  cost = cost_of(@curve) catch _ { return false }
  @cost == cost
}

// Whether there's an answer, and the curve isn't cheaper than it.
pub spec fn is_as_low<Curve, Cost: Ordered, E>(
  answer: Cheapest<Curve, Cost>?,
  curve: Curve,
  cost_of: fn(Curve) -> Cost fails E,
) -> Bool {
  cost = cost_of(curve) catch _ { return false }
  answer is some(found) and found.cost <= cost
}

pub spec fn Piece.has(self, inside: Inside) -> Bool {
  @first_and_flag <= 2 * inside + 1 and inside <= @last
}

pub spec fn Piece.is_placed_as(self, other: Piece<Curve>) -> Bool {
  @first_and_flag == other.first_and_flag and @last == other.last and @berth == other.berth
}

// Where the curve is known to apply.
pub spec fn Piece.reach(self) -> Window {
  if @applies_throughout() { @berth.home } else { @berth.need }
}

// The berth of a curve that's needed in a window.
pub spec fn berth_of(need: Window, shift: Shift, range_last: u64) -> Berth {
  home = node_at(need.first, shift, range_last)
  Berth {
    slot: slot_at(need.first, shift),
    home,
    need: if shift > inside_bits { home } else { need },
  }
}

pub spec fn Berth.is_marked_by(self, extent: Extent) -> Bool {
  if extent == whole_slot {
    @need == @home
  } else {
    @need.first == @home.first + extent.first and @need.last == @home.first + extent.last
  }
}

// Whether it's in one of the slots of a page with this shift, and the extent says where.
pub spec fn Berth.fits(self, extent: Extent, shift: Shift, range_last: u64) -> Bool {
  @home.first <= @need.first <= @need.last <= @home.last
    and @home == node_at(@home.first, shift, range_last)
    and @slot == slot_at(@home.first, shift)
    and @is_marked_by(extent)
    and (shift <= inside_bits or extent == whole_slot)
}

pub proof fn extent_fits(need: Window, shift: Shift, applies_throughout: Bool, range_last: u64) {
  require need.is_within(range_last) and need.level() <= shift
  claim if extent_of(need, shift, applies_throughout) is some(extent) {
    berth_of(need, shift, range_last).fits(extent, shift, range_last)
  }

  start = first_in(need.first, shift)
  window.fits_node(need, shift)
  window.same_node(need.first, need.last, shift)
  window.same_node(need.first, start, shift)
  grid.same_slot(need.first, start, shift)
}

pub proof fn extent_has_need(
  berth: Berth,
  extent: Extent,
  shift: Shift,
  range_last: u64,
  offset: u64,
) {
  require berth.fits(extent, shift, range_last) and berth.need.has(offset)
  claim extent.first <= within_slot(offset, shift)

  window.same_node(berth.home.first, offset, shift)
}
