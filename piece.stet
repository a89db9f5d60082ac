// The curves that wait in a leaf of the tree, and the search through them.
part proofs/piece

import ./grid { Shift, Slot, slot_at }
import ./window { Window, first_in, last_in, node_at }

// A curve that waits in a slot. It's needed only in its extent, and may apply nowhere else. The
// flag shares a word with the extent, since a field of its own would make a line's piece a quarter
// larger.
pub type Piece<Curve: Owned> {
  pub curve: Curve,
  first_and_flag: u32,  // Twice its first, plus 1 if the curve applies all over the slot.
  pub readonly last: Inside,
  pub readonly berth: ProofOnly<Berth>,
}

// What a piece's extent stands for: its slot, the slot's offsets, and those where it's needed.
pub data Berth { slot: Slot, home: Window, need: Window }

// A part of a slot, measured from the slot's start.
pub data Extent { first: Inside, last: Inside }

const inside_bits = 31
const max_inside = (1 << inside_bits) - 1
pub type Inside = u32 where it <= max_inside

// This stands for all of a slot, however wide that is.
const whole_slot = Extent { first: 0, last: max_inside }

// Where an offset is in its slot, which is 2^shift wide. Only a whole slot reaches past what an
// extent can count, so the offsets out there are all alike.
pub fn within_slot(offset: u64, shift: Shift) -> Inside {
  claim result == min(offset - first_in(offset, shift), max_inside)

  u32(min(offset & ((u64(1) << shift) - 1), max_inside))
}

// If the slot is too wide for an extent to mark out a part of it, there's only one for a curve that
// applies throughout.
pub inline fn extent_of(need: Window, shift: Shift, applies_throughout: Bool) -> Extent? {
  claim (result is none) == (shift > inside_bits and not applies_throughout)

  if shift > inside_bits {
    return if applies_throughout { whole_slot } else { none }
  }

  Extent { first: within_slot(need.first, shift), last: within_slot(need.last, shift) }
}

pub fn Piece.new(
  take curve: Curve,
  extent: Extent,
  applies_throughout: Bool,
  berth: ProofOnly<Berth>,
) -> Piece<Curve> {
  claim identical(result.curve, curve) and result.berth == berth
  claim result.extent() == extent and result.applies_throughout() == applies_throughout

  Piece {
    curve,
    first_and_flag: 2 * extent.first + u32(applies_throughout),
    last: extent.last,
    berth,
  }
}

pub fn Piece.extent(self) -> Extent { Extent { first: @first_and_flag >> 1, last: @last } }

pub fn Piece.applies_throughout(self) -> Bool { @first_and_flag & 1 == 1 }

fn Piece.starts_by(self, inside: Inside) -> Bool { @first_and_flag <= 2 * inside + 1 }

internal fn Piece.window(self, slot: Window) -> Window {
  proved require slot == @berth.home and @berth.is_marked_by(@extent())
  claim result == @berth.need

  extent = @extent()
  if extent == whole_slot { return slot }
  Window { first: slot.first + extent.first, last: slot.first + extent.last }
}

pub data Cheapest<Curve, Cost> { curve: read Curve, cost: Cost }

pub inline fn lower<Curve, Cost: Ordered>(
  take a: Cheapest<Curve, Cost>?,
  take b: Cheapest<Curve, Cost>?,
) -> Cheapest<Curve, Cost>? {
  if b is some(known) and (a is not some(found) or known.cost < found.cost) { b } else { a }
}

// The pieces have to be in order of where they end. The outer loop finds the first that's needed,
// so that the inner one always has a cost to beat.
internal inline fn cheapest<Curve: Owned, Cost: Ordered, E>(
  pieces: [Piece<Curve>],
  inside: Inside,
  cost_of: fn(Curve) -> Cost fails E,
) -> Cheapest<Curve, Cost>? fails E {
  proved require every j in 0..pieces.size {
    every i in 0..j { pieces[i].last <= pieces[j].last }
  }

  claim if succeeds and result is some(found) {
    found.is_exact(cost_of)
      and any each in pieces { each.has(inside) and identical(each.curve, found.curve) }
  }

  claim if succeeds {
    every each in pieces {
      if each.has(inside) { is_as_low(result, each.curve, cost_of) }
    }
  }

  for at, first_found in reverse pieces {
    if first_found.last < inside { break }
    if not first_found.starts_by(inside) { continue }
    var lowest = cost_of(first_found.curve), best = at
    for index, piece in reverse pieces[..at] {
      invariant 0 <= best <= at
        and pieces[best].has(inside)
        and lowest == cost_of(pieces[best].curve)

      // No piece that's been passed is cheaper here.
      invariant every i in index..pieces.size {
        if pieces[i].has(inside) { lowest <= cost_of(pieces[i].curve) }
      }

      if piece.last < inside { break }
      if not piece.starts_by(inside) { continue }
      cost = cost_of(piece.curve)

      // Written the other way round, this compiles to twice as much for an i128.
      if lowest < cost { continue }
      (lowest, best) = (cost, index)
    }

    return Cheapest { curve: pieces[best].curve, cost: lowest }
  }

  none
}
