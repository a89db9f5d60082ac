// The curves that wait in a leaf of the tree, and the search through them.
part proofs/piece

import ./grid { Shift, Slot, slot_at }
import ./window { Window, first_in, last_in, node_at }

// A curve that waits in a slot. It's needed in only a part of that, and may apply nowhere else. The
// flag shares a word with its packed need, since a field of its own would make a line's piece a
// quarter larger.
pub type Piece<Curve: Owned> {
  pub curve: Curve,
  first_and_flag: u32,  // Twice its first, plus 1 if the curve applies all over the slot.
  pub readonly last: Inside,
  pub readonly place: ProofOnly<PiecePlace>,
}

// Where a piece lies, in the whole range's offsets. Only proofs read this.
pub data PiecePlace { slot: Slot, slot_area: Window, need: Window }

// A piece's need as it's stored, which is measured from its slot's start to save memory.
pub data PackedNeed { first: Inside, last: Inside }

const inside_bits = 31
const max_inside = (1 << inside_bits) - 1
pub type Inside = u32 where it <= max_inside

// This stands for all of a slot, however wide that is.
const whole_slot = PackedNeed { first: 0, last: max_inside }

// Where an offset is in its slot, which is 2^shift wide. Only a need that's a whole slot goes
// past `max_inside`, so the offsets out there are all alike.
pub fn within_slot(offset: u64, shift: Shift) -> Inside {
  claim result == min(offset - first_in(offset, shift), max_inside)

  u32(min(offset & ((u64(1) << shift) - 1), max_inside))
}

// In a slot that's too wide to measure, a need is widened to the whole slot. So this returns none
// there unless the curve applies throughout.
pub inline fn pack(need: Window, shift: Shift, applies_throughout: Bool) -> PackedNeed? {
  claim (result is none) == (shift > inside_bits and not applies_throughout)

  if shift > inside_bits {
    return if applies_throughout { whole_slot } else { none }
  }

  PackedNeed { first: within_slot(need.first, shift), last: within_slot(need.last, shift) }
}

pub fn Piece.new(
  take curve: Curve,
  packed: PackedNeed,
  applies_throughout: Bool,
  place: ProofOnly<PiecePlace>,
) -> Piece<Curve> {
  claim identical(result.curve, curve) and result.place == place
  claim result.packed() == packed and result.applies_throughout() == applies_throughout

  Piece {
    curve,
    first_and_flag: 2 * packed.first + u32(applies_throughout),
    last: packed.last,
    place,
  }
}

pub fn Piece.packed(self) -> PackedNeed { PackedNeed { first: @first_and_flag >> 1, last: @last } }

pub fn Piece.applies_throughout(self) -> Bool { @first_and_flag & 1 == 1 }

fn Piece.starts_by(self, inside: Inside) -> Bool { @first_and_flag <= 2 * inside + 1 }

internal fn Piece.need_in(self, slot_area: Window) -> Window {
  proved require slot_area == @place.slot_area and @place.is_packed_as(@packed())
  claim result == @place.need

  packed = @packed()
  if packed == whole_slot { return slot_area }
  Window { first: slot_area.first + packed.first, last: slot_area.first + packed.last }
}

pub data Cheapest<Curve, Cost> { curve: read Curve, cost: Cost }

pub inline fn lower<Curve, Cost: Ordered>(
  take a: Cheapest<Curve, Cost>?,
  take b: Cheapest<Curve, Cost>?,
) -> Cheapest<Curve, Cost>? {
  if b is some(known) and (a is not some(found) or known.cost < found.cost) { b } else { a }
}

// The pieces have to be in order of where they end. The outer loop finds the first that's needed,
// so that the inner one always has a cost to beat.
internal inline fn cheapest<Curve: Owned, Cost: Ordered, E>(
  pieces: [Piece<Curve>],
  inside: Inside,
  cost_of: fn(Curve) -> Cost fails E,
) -> Cheapest<Curve, Cost>? fails E {
  proved require every j in 0..pieces.size {
    every i in 0..j { pieces[i].last <= pieces[j].last }
  }

  claim if succeeds and result is some(found) {
    found.is_exact(cost_of)
      and any each in pieces { each.has(inside) and identical(each.curve, found.curve) }
  }

  claim if succeeds {
    every each in pieces {
      if each.has(inside) { is_as_low(result, each.curve, cost_of) }
    }
  }

  for at, first_found in reverse pieces {
    if first_found.last < inside { break }
    if not first_found.starts_by(inside) { continue }
    var lowest = cost_of(first_found.curve), best = at
    for index, piece in reverse pieces[..at] {
      invariant 0 <= best <= at
        and pieces[best].has(inside)
        and lowest == cost_of(pieces[best].curve)

      // No piece that's been passed is cheaper here.
      invariant every i in index..pieces.size {
        if pieces[i].has(inside) { lowest <= cost_of(pieces[i].curve) }
      }

      if piece.last < inside { break }
      if not piece.starts_by(inside) { continue }
      cost = cost_of(piece.curve)

      // Written the other way round, this compiles to twice as much for an i128.
      if lowest < cost { continue }
      (lowest, best) = (cost, index)
    }

    return Cheapest { curve: pieces[best].curve, cost: lowest }
  }

  none
}
