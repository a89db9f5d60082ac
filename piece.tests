// Tests don't keep what only proofs can read.
fn no_place() -> ProofOnly<PiecePlace> {
  proof_only(PiecePlace { slot: 0, slot_area: window.nowhere, need: window.nowhere })
}

test "a list gives the cheapest of the pieces that have an offset" (
  drawn: [(u8, u8, u8)],
  offset: u8,
) {
  var pieces = drawn.map(((cost, a, b)) => {
    Piece.new(
      cost,
      PackedNeed { first: min(a, b), last: max(a, b) },
      applies_throughout: cost % 2 == 0,
      place: no_place(),
    )
  })

  pieces.sort_by(each => each.last)
  costs = drawn.filter(((_, a, b)) => min(a, b) <= offset <= max(a, b)).map(((cost, _, _)) => cost)
  found = cheapest(pieces, offset, cost => Int(cost))
  expect found?.cost == costs.min().map(cost => Int(cost))
  if found is some(best) { expect best.curve == best.cost }
}

test "a piece gives back its need, or all of a slot that's too wide" (start: u16, a: u16, b: u16) {
  shift = each(16, 28, 32, 44)
  slot = Window { first: u64(start) << shift, last: ((u64(start) + 1) << shift) - 1 }
  need = Window { first: slot.first + min(a, b), last: slot.last - max(a, b) / 2 }
  if need.is_empty() { return }
  made = Piece.new(
    0,
    try pack(need, shift, applies_throughout: true),
    applies_throughout: true,
    place: no_place(),
  )
  expect made.applies_throughout() and made.need_in(slot) == if shift < 32 { need } else { slot }
  expect (pack(need, shift, applies_throughout: false) is none) == (shift >= 32)
}
