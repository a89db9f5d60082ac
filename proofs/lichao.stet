// Ties what the tree proves about its judge to what the curves cost.
part of lichao

// Whether the judge takes a curve for the best just where it costs the least.
spec fn goes_by<Curve: Owned, Cost: Ordered>(
  ledger: Ledger<Curve>,
  judge: Judge<Curve>,
  cost_at: fn(Curve, Int) -> Cost,
) -> Bool {
  every curve: Curve {
    every x: u64 {
      if ledger.has_at(curve, x) {
        is_best(ledger, curve, x, judge)
          == is_lowest(ledger, curve, ledger.range.first + x, cost_at)
      }
    }
  }
}

// The cheapest entry at a position is either the new one, or the one that was the cheapest before.
proof fn stays_complete<Curve: Owned, Cost: Ordered>(
  before: Tree<Curve>,
  after: Tree<Curve>,
  curve: Curve,
  span: Span,
  judge: Judge<Curve>,
  cost_at: fn(Curve, Int) -> Cost,
) {
  spec ledger = after.ledger

  require ledger.follows(before.ledger, curve, span) and has_cheapest(before, cost_at)
  require goes_by(ledger, judge, cost_at)
  require after.takes_in(before, curve, ledger.range.window_of(span) else nowhere, judge)

  claim has_cheapest(after, cost_at)

  prove every x: u64 {
    if x <= ledger.last and has_entry_at(ledger, ledger.range.first + x) {
      after.serves(ledger, x, judge)
    }
  } by {
    position = ledger.range.first + x
    tree.needed_curves_apply(before, x)
    lowest_of_one_more(before.ledger, ledger, curve, span, position, cost_at)

    // Both the new curve and those that were needed before are entries here.
    prove if span.has(position) { ledger.has_at(curve, x) }
    prove every other: Curve {
      if before.needs(other, x) { ledger.has_at(other, x) }
    }
  }
}

proof fn lowest_of_one_more<Curve: Owned, Cost: Ordered>(
  before: Ledger<Curve>,
  after: Ledger<Curve>,
  curve: Curve,
  span: Span,
  position: Int,
  cost_at: fn(Curve, Int) -> Cost,
) {
  require after.follows(before, curve, span) and before.range.has(position)
  claim has_entry_at(after, position) == (has_entry_at(before, position) or span.has(position))
  claim every other: Curve {
    is_lowest(after, other, position, cost_at)
      == (is_lowest(before, other, position, cost_at)
        and (not span.has(position) or cost_at(other, position) <= cost_at(curve, position)))
  }
}

proof fn lines_are_judged_exactly<Label: Owned>(ledger: Ledger<Line<Label>>) {
  claim goes_by(ledger, judge_lines, Line.rank_at)
  claim is_exact(ledger, judge_lines)
}

// The line that waits above the root is an entry, so wherever it's the best, so is one in the tree.
proof fn newest_is_served<Label: Owned>(
  before: Tree<Line<Label>>,
  ledger: Ledger<Line<Label>>,
  line: Line<Label>,
) {
  require ledger.follows(before.ledger, line, ledger.range) and has_cheapest(before, Line.rank_at)
  require goes_by(ledger, judge_lines, Line.rank_at)
  claim before.serves_own(ledger, judge_lines)

  prove every x: u64 {
    every waiting: Line<Label> {
      if before.ledger.has_at(waiting, x) and is_best(ledger, waiting, x, judge_lines) {
        before.serves(ledger, x, judge_lines)
      }
    }
  } by {
    if x <= ledger.last {
      tree.needed_curves_apply(before, x)
      lowest_of_one_more(
        before.ledger,
        ledger,
        line,
        ledger.range,
        ledger.range.first + x,
        Line.rank_at,
      )
      prove every other: Line<Label> {
        if before.needs(other, x) { ledger.has_at(other, x) }
      }
    }
  }
}

// Ends each of an Envelope's insertions, and compiles to nothing. It's inline code and not a lemma,
// so that the caller learns what's proved of this closure, which has to match the one that it gave
// the tree.
inline fn prove_still_complete<Curve: Owned, Cost: Ordered>(
  before: ProofOnly<Tree<Curve>>,
  after: Tree<Curve>,
  curve: ProofOnly<Curve>,
  span: Span,
  cost_at: fn(Curve, Int) -> Cost,
) {
  proved require after.ledger.follows(before.ledger, curve, span)

  proof if has_cheapest(before, cost_at) and all_are_compatible(after.ledger, cost_at) {
    curves_stay_complete(
      before,
      after,
      curve,
      span,
      (ledger, holder, challenger, need) => judge_curves(ledger, holder, challenger, need, cost_at),
      cost_at,
    )
  }
}

// `judge` is `judge_curves`, with this cost function.
proof fn curves_stay_complete<Curve: Owned, Cost: Ordered>(
  before: Tree<Curve>,
  after: Tree<Curve>,
  curve: Curve,
  span: Span,
  judge: Judge<Curve>,
  cost_at: fn(Curve, Int) -> Cost,
) {
  spec ledger = after.ledger

  require ledger.follows(before.ledger, curve, span) and has_cheapest(before, cost_at)
  require all_are_compatible(ledger, cost_at)

  require every holder: Curve {
    every challenger: Curve {
      every need: Window {
        if ledger.can_compare(holder, challenger, need) {
          judge(ledger, holder, challenger, need)
            == judge_curves(ledger, holder, challenger, need, cost_at)
        }
      }
    }
  }

  claim is_halving(ledger, judge)
  claim if after.takes_in(before, curve, ledger.range.window_of(span) else nowhere, judge) {
    has_cheapest(after, cost_at)
  }

  prove goes_by(ledger, judge, cost_at)
  prove every holder: Curve {
    every challenger: Curve {
      every need: Window {
        if ledger.can_compare(holder, challenger, need) {
          keeps_one_best(
            judge(ledger, holder, challenger, need),
            ledger,
            holder,
            challenger,
            need,
            judge,
          )
        }
      }
    }
  } by {
    prove duel.are_compatible(
      ledger.range.part_at(need),
      x => duel.lead(cost_at(holder, x), cost_at(challenger, x)),
    )
    prove every x: u64 {
      if need.has(x) { ledger.has_at(holder, x) and ledger.has_at(challenger, x) }
    }
  }

  if after.takes_in(before, curve, ledger.range.window_of(span) else nowhere, judge) {
    stays_complete(before, after, curve, span, judge, cost_at)
  }
}
