// The curves that wait in a leaf of the tree, and the search through them.
import ./window { Window }

// A curve that waits in a slot. It's needed only in its extent, and may apply nowhere else. The
// flag shares a word with the extent, since a field of its own would make a line's piece a quarter
// larger.
pub type Piece<Curve: Owned> {
  pub curve: Curve,
  first_and_flag: u32,  // Twice its first, plus 1 if the curve applies all over the slot.
  pub readonly last: u32,
}

// A part of a slot, measured from the slot's start.
pub data Extent { first: Inside, last: Inside }

const inside_bits = 31
const max_inside = (1 << inside_bits) - 1
pub type Inside = u32 where it <= max_inside

// This stands for all of a slot, however wide that is.
const whole_slot = Extent { first: 0, last: max_inside }

// Where an offset is in its slot, which is 2^shift wide. Only a whole slot reaches past what an
// extent can count, so the offsets out there are all alike.
pub fn within_slot(offset: u64, shift: Int) -> Inside {
  u32(min(offset & ((u64(1) << shift) - 1), max_inside))
}

// If the slot is too wide for an extent to mark out a part of it, there's only one for a curve that
// applies throughout.
pub inline fn extent_of(need: Window, shift: Int, applies_throughout: Bool) -> Extent? {
  if shift > inside_bits {
    return if applies_throughout { whole_slot } else { none }
  }

  Extent { first: within_slot(need.first, shift), last: within_slot(need.last, shift) }
}

pub fn Piece.new(take curve: Curve, extent: Extent, applies_throughout: Bool) -> Piece<Curve> {
  Piece { curve, first_and_flag: 2 * extent.first + u32(applies_throughout), last: extent.last }
}

pub fn Piece.extent(self) -> Extent { Extent { first: @first_and_flag >> 1, last: @last } }

pub fn Piece.applies_throughout(self) -> Bool { @first_and_flag & 1 == 1 }

fn Piece.starts_by(self, inside: Inside) -> Bool { @first_and_flag <= 2 * inside + 1 }

pub fn Piece.window(self, slot: Window) -> Window {
  extent = @extent()
  if extent == whole_slot { return slot }
  Window { first: slot.first + extent.first, last: slot.first + extent.last }
}

pub data Cheapest<Curve, Cost> { curve: read Curve, cost: Cost }

pub inline fn lower<Curve, Cost: Ordered>(
  take a: Cheapest<Curve, Cost>?,
  take b: Cheapest<Curve, Cost>?,
) -> Cheapest<Curve, Cost>? {
  if b is some(known) and (a is not some(found) or known.cost < found.cost) { b } else { a }
}

// The pieces have to be in order of where they end. The outer loop finds the first that's needed,
// so that the inner one always has a cost to beat.
pub inline fn cheapest<Curve: Owned, Cost: Ordered, E>(
  pieces: [Piece<Curve>],
  inside: Inside,
  cost_of: fn(Curve) -> Cost fails E,
) -> Cheapest<Curve, Cost>? fails E {
  for at, first_found in reverse pieces {
    if first_found.last < inside { break }
    if not first_found.starts_by(inside) { continue }
    var lowest = cost_of(first_found.curve), best = at
    for index, piece in reverse pieces[..at] {
      if piece.last < inside { break }
      if not piece.starts_by(inside) { continue }
      cost = cost_of(piece.curve)

      // Written the other way round, this compiles to twice as much for an i128.
      if lowest < cost { continue }
      (lowest, best) = (cost, index)
    }

    return Cheapest { curve: pieces[best].curve, cost: lowest }
  }

  none
}
