// The terms that a piece's claims are written in, and the lemmas that their proofs use.
part of piece

// Whether the answer has its own curve's cost.
pub spec fn Cheapest.is_exact<Curve, Cost: Ordered, E>(
  self,
  cost_of: fn(Curve) -> Cost fails E,
) -> Bool {
  cost = cost_of(@curve) catch _ { return false }
  @cost == cost
}

// Whether there's an answer, and the curve isn't cheaper than it.
pub spec fn is_as_low<Curve, Cost: Ordered, E>(
  answer: Cheapest<Curve, Cost>?,
  curve: Curve,
  cost_of: fn(Curve) -> Cost fails E,
) -> Bool {
  cost = cost_of(curve) catch _ { return false }
  answer is some(found) and found.cost <= cost
}

pub spec fn Piece.has(self, inside: Inside) -> Bool {
  @first_and_flag <= 2 * inside + 1 and inside <= @last
}

pub spec fn Piece.is_placed_as(self, other: Piece<Curve>) -> Bool {
  @first_and_flag == other.first_and_flag and @last == other.last and @place == other.place
}

// The part of its slot where the curve is known to apply.
pub spec fn Piece.segment(self) -> Window {
  if @applies_throughout() { @place.slot_area } else { @place.need }
}

// The place of a curve that's needed in a window.
pub spec fn place_of(need: Window, shift: Shift, range_last: u64) -> PiecePlace {
  slot_area = node_at(need.first, shift, range_last)
  PiecePlace {
    slot: slot_at(need.first, shift),
    slot_area,
    need: if shift > inside_bits { slot_area } else { need },
  }
}

pub spec fn PiecePlace.is_packed_as(self, packed: PackedNeed) -> Bool {
  if packed == whole_slot {
    @need == @slot_area
  } else {
    @need.first == @slot_area.first + packed.first and @need.last == @slot_area.first + packed.last
  }
}

// Whether it's in one of the slots of a page with this shift, and the packed need says where.
pub spec fn PiecePlace.fits(self, packed: PackedNeed, shift: Shift, range_last: u64) -> Bool {
  @slot_area.first <= @need.first <= @need.last <= @slot_area.last
    and @slot_area == node_at(@slot_area.first, shift, range_last)
    and @slot == slot_at(@slot_area.first, shift)
    and @is_packed_as(packed)
    and (shift <= inside_bits or packed == whole_slot)
}

pub proof fn packed_need_fits(
  need: Window,
  shift: Shift,
  applies_throughout: Bool,
  range_last: u64,
) {
  require need.is_within(range_last) and need.level() <= shift
  claim if pack(need, shift, applies_throughout) is some(packed) {
    place_of(need, shift, range_last).fits(packed, shift, range_last)
  }

  start = first_in(need.first, shift)
  window.fits_node(need, shift)
  window.same_node(need.first, need.last, shift)
  window.same_node(need.first, start, shift)
  grid.same_slot(need.first, start, shift)
}

pub proof fn packed_need_covers(
  place: PiecePlace,
  packed: PackedNeed,
  shift: Shift,
  range_last: u64,
  offset: u64,
) {
  require place.fits(packed, shift, range_last) and place.need.has(offset)
  claim packed.first <= within_slot(offset, shift)

  window.same_node(place.slot_area.first, offset, shift)
}
