// An envelope of the user's own curves, whose calls each take a cost function.
part of lichao

// Holds curves of the user's own type. Every call on one Envelope has to be given the same cost
// function. Any two curves may cross at most once, and be equal along at most one stretch.
pub type Envelope<Curve: Owned> {
  tree: Tree<Curve>,
  pub readonly entries: ProofOnly<List<Entry<Curve>>>,  // All that has ever been inserted.
}
  claim identical(@entries, @tree.ledger.entries)

// Makes an empty envelope for the positions from first to last, both included.
pub fn Envelope.new(first: Int, last: Int) -> Envelope<Curve> fails EmptyRange {
  claim fails == (first > last)
  claim if succeeds {
    result.range() == Span { first, last } and result.entries.is_empty()
  }

  Envelope { tree: Tree.new(checked_span(first, last)), entries: proof_only([]) }
}

// Adds a curve that applies over the whole range.
pub simd fn Envelope.insert<Curve: Owned, Cost: Ordered>(
  edit self,
  take curve: Curve,
  cost_at: fn(Curve, Int) -> Cost,
) {
  claim @range() == (old self).range()
  claim identical(
    @entries,
    old @entries + [Entry { curve: old curve, first: @range().first, last: @range().last }],
  )
  claim if (old self).is_complete(cost_at) and @curves_cross_at_most_once(cost_at) {
    @is_complete(cost_at)
  }

  @tree.insert(
    curve,
    (ledger, holder, challenger, need) => judge_curves(ledger, holder, challenger, need, cost_at),
  )
  @entries = proof_only(@tree.ledger.entries)
  prove_still_complete(
    proof_only(old @tree),
    @tree,
    proof_only(old curve),
    @tree.ledger.range,
    cost_at,
  )
}

// Adds a curve that applies only from first to last, both included. That may reach past the range.
// The curve is copied up to twice for each level of the tree, so wrap a large one in a Frozen.
pub simd fn Envelope.insert_segment<Curve: Owned + Copy, Cost: Ordered>(
  edit self,
  curve: Curve,
  first: Int,
  last: Int,
  cost_at: fn(Curve, Int) -> Cost,
) fails EmptyRange {
  claim fails == (first > last)
  claim if fails { identical(self, old self) }
  claim @range() == (old self).range()
  claim if succeeds {
    identical(@entries, old @entries + [Entry { curve, first, last }])
  }

  claim if (old self).is_complete(cost_at) and @curves_cross_at_most_once(cost_at) {
    @is_complete(cost_at)
  }

  segment = checked_span(first, last)
  @tree.insert_segment(
    curve,
    segment,
    (ledger, holder, challenger, need) => judge_curves(ledger, holder, challenger, need, cost_at),
  )
  @entries = proof_only(@tree.ledger.entries)
  prove_still_complete(proof_only(old @tree), @tree, proof_only(curve), segment, cost_at)
}

// Returns the lowest cost at a position, and a curve that has it. Returns none if no curve applies
// there, as none does outside the range.
pub simd fn Envelope.cheapest<Curve: Owned, Cost: Ordered>(
  self,
  position: Int,
  cost_at: fn(Curve, Int) -> Cost,
) -> Cheapest<Curve, Cost>? {
  // The curve is one that was inserted, applies here, and has this cost.
  claim if result is some(found) {
    found.cost == cost_at(found.curve, position) and any entry in @entries {
      @applies(entry, position) and identical(entry.curve, found.curve)
    }
  }

  // If any entry applies, there's an answer, and no entry is cheaper.
  claim if @is_complete(cost_at) {
    every entry in @entries {
      if @applies(entry, position) {
        result is some(found) and found.cost <= cost_at(entry.curve, position)
      }
    }
  }

  @tree.cheapest(try @tree.ledger.range.find(position), curve => cost_at(curve, position))
}

// An envelope's judge. Finding where two curves cross would take a search, so the winner stays
// needed all over its node, and the loser in a whole half.
//
// Each insertion gives this its cost function by a closure of its own, since a closure can't be
// stored or returned.
internal fn judge_curves<Curve: Owned, Cost: Ordered>(
  ledger: Ledger<Curve>,
  holder: Curve,
  challenger: Curve,
  need: Window,
  cost_at: fn(Curve, Int) -> Cost,
) -> Verdict? {
  proved require ledger.can_compare(holder, challenger, need)
  claim result is some(verdict) and verdict.is_decisive(need, ledger.last) and verdict.halves(need)
  claim if need.first == need.last and result is some(verdict) {
    position = ledger.range.first + need.first
    verdict.challenger.has(need.first)
      == (cost_at(challenger, position) < cost_at(holder, position))
  }

  // Each offset is left to a curve that's at least as cheap there as the other.
  claim if result is some(verdict)
      and duel.are_compatible(
        ledger.range.part_at(need),
        x => duel.lead(cost_at(holder, x), cost_at(challenger, x)),
      ) {
    every x: u64 {
      if need.has(x) {
        position = ledger.range.first + x
        (verdict.holder.has(x) and cost_at(holder, position) <= cost_at(challenger, position))
          or (verdict.challenger.has(x)
            and cost_at(challenger, position) <= cost_at(holder, position))
      }
    }
  }

  span = ledger.range.part_at(need)
  outcome = if span.is_single() {
    challenger_wins = cost_at(challenger, span.first) < cost_at(holder, span.first)
    duel.Outcome { challenger_wins, loser_goes: none }
  } else {
    duel.settle(span, ledger.range.position_at(need.middle()), position => {
      duel.lead(cost_at(holder, position), cost_at(challenger, position))
    })
  }

  rest = if outcome.loser_goes is some(side) { need.half(side) } else { nowhere }
  if outcome.challenger_wins {
    Verdict { holder: rest, challenger: need }
  } else {
    Verdict { holder: need, challenger: rest }
  }
}
