// Tests don't keep what only proofs can read.
fn no_berth() -> ProofOnly<Berth> {
  proof_only(Berth { slot: 0, home: window.nowhere, need: window.nowhere })
}

test "a list gives the cheapest of the pieces that have an offset" (
  drawn: [(u8, u8, u8)],
  offset: u8,
) {
  var pieces = drawn.map(((cost, a, b)) => {
    Piece.new(
      cost,
      Extent { first: min(a, b), last: max(a, b) },
      applies_throughout: cost % 2 == 0,
      berth: no_berth(),
    )
  })

  pieces.sort_by(each => each.last)
  costs = drawn.filter(((_, a, b)) => min(a, b) <= offset <= max(a, b)).map(((cost, _, _)) => cost)
  found = cheapest(pieces, offset, cost => Int(cost))
  expect found?.cost == costs.min().map(cost => Int(cost))
  if found is some(best) { expect best.curve == best.cost }
}

test "a piece gives back its window, or all of a slot that's too wide" (
  start: u16,
  a: u16,
  b: u16,
) {
  shift = each(16, 28, 32, 44)
  slot = Window { first: u64(start) << shift, last: ((u64(start) + 1) << shift) - 1 }
  need = Window { first: slot.first + min(a, b), last: slot.last - max(a, b) / 2 }
  if need.is_empty() { return }
  made = Piece.new(
    0,
    try extent_of(need, shift, applies_throughout: true),
    applies_throughout: true,
    berth: no_berth(),
  )
  expect made.applies_throughout() and made.window(slot) == if shift < 32 { need } else { slot }
  expect (extent_of(need, shift, applies_throughout: false) is none) == (shift >= 32)
}
