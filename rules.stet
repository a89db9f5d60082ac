// The terms that the claims are written in. None of this is compiled.
part of lichao

pub spec fn Envelope.applies(self, entry: Entry<Curve>, position: Int) -> Bool {
  @tree.ledger.applies(entry, position)
}

spec fn Envelope.range(self) -> Span { @tree.ledger.range }

// What the user has to ensure. Wherever two entries both apply, they cross at most once, and are
// also equal along at most one stretch.
pub spec fn Envelope.curves_cross_at_most_once<Curve: Owned, Cost: Ordered>(
  self,
  cost_at: fn(Curve, Int) -> Cost,
) -> Bool {
  all_are_compatible(@tree.ledger, cost_at)
}

spec fn all_are_compatible<Curve: Owned, Cost: Ordered>(
  ledger: Ledger<Curve>,
  cost_at: fn(Curve, Int) -> Cost,
) -> Bool {
  every a in ledger.entries {
    every b in ledger.entries {
      every span: Span {
        if ledger.range.contains(span) and covers(a, span) and covers(b, span) {
          duel.are_compatible(span, x => duel.lead(cost_at(a.curve, x), cost_at(b.curve, x)))
        }
      }
    }
  }
}

// Nothing that matters has been dropped. A new envelope is complete, and each insertion keeps it
// so.
pub spec fn Envelope.is_complete<Curve: Owned, Cost: Ordered>(
  self,
  cost_at: fn(Curve, Int) -> Cost,
) -> Bool {
  has_cheapest(@tree, cost_at) and @tree.is_coarse()
}

// Wherever an entry applies, a query would look at a curve that no entry there is cheaper than.
spec fn has_cheapest<Curve: Owned, Cost: Ordered>(
  curves: Tree<Curve>,
  cost_at: fn(Curve, Int) -> Cost,
) -> Bool {
  ledger = curves.ledger
  every x: u64 {
    if x <= ledger.last and has_entry_at(ledger, ledger.range.first + x) {
      any curve: Curve {
        curves.needs(curve, x) and is_lowest(ledger, curve, ledger.range.first + x, cost_at)
      }
    }
  }
}

spec fn has_entry_at<Curve: Owned>(ledger: Ledger<Curve>, position: Int) -> Bool {
  any entry in ledger.entries { ledger.applies(entry, position) }
}

spec fn is_lowest<Curve: Owned, Cost: Ordered>(
  ledger: Ledger<Curve>,
  curve: Curve,
  position: Int,
  cost_at: fn(Curve, Int) -> Cost,
) -> Bool {
  every entry in ledger.entries {
    if ledger.applies(entry, position) {
      cost_at(curve, position) <= cost_at(entry.curve, position)
    }
  }
}

// Lines are ranked by cost, and then by slope, so that each position has one winner.
spec fn Line.rank_at(self, position: Int) -> (i128, Int) { (@cost_at(position), @slope) }

spec fn covers<Curve: Owned>(entry: Entry<Curve>, span: Span) -> Bool {
  entry.first <= span.first and span.last <= entry.last
}

spec fn Book.range(self) -> Span { @chart.range() }

// Whether any plan applies at a quantity.
pub spec fn Book.has_offer(self, quantity: Int) -> Bool {
  @range().first <= quantity <= @range().last and any each in @plans { each.is_on_offer(quantity) }
}

// The plan is on offer, and each other that is costs more, or costs the same and was added later.
pub spec fn Book.is_best(self, number: Size, quantity: Int) -> Bool {
  number < @plans.size and @plans[number].is_on_offer(quantity) and every at, other in @plans {
    if other.is_on_offer(quantity) {
      @plans[number].cost(quantity) < other.cost(quantity)
        or (@plans[number].cost(quantity) == other.cost(quantity) and number <= at)
    }
  }
}

// Whether any one plan applies in every month.
pub spec fn Book.has_offer_throughout(self, months: [Int]) -> Bool {
  (every quantity in months { @range().first <= quantity <= @range().last })
    and any each in @plans { each.is_always_on_offer(months) }
}

// The plan is on offer in every month, and each other that is has a higher total, or has the same
// and was added later.
pub spec fn is_best_overall<Label: Owned>(
  plans: [Plan<Label>],
  number: Size,
  months: [Int],
) -> Bool {
  number < plans.size and plans[number].is_always_on_offer(months) and every at, other in plans {
    if other.is_always_on_offer(months) {
      plans[number].total(months) < other.total(months)
        or (plans[number].total(months) == other.total(months) and number <= at)
    }
  }
}

// The row's plan is the best at each of its quantities, and has that label and those costs.
pub spec fn Book.is_true(self, row: Row<Label>) -> Bool {
  row.first <= row.last
    and row.plan < @plans.size
    and identical(row.label, @plans[row.plan].label)
    and row.first_cost == @plans[row.plan].cost(row.first)
    and row.last_cost == @plans[row.plan].cost(row.last)
    and every quantity: Int {
      if row.first <= quantity <= row.last { @has_offer(quantity) and @is_best(row.plan, quantity) }
    }
}

// The rows rise, and no two that touch have the same plan, so none could be any longer.
pub spec fn are_apart<Label: Owned>(rows: [Row<Label>]) -> Bool {
  every at in 1..rows.size {
    rows[at - 1].last + Int(rows[at - 1].plan == rows[at].plan) < rows[at].first
  }
}

pub spec fn has_row<Label: Owned>(rows: [Row<Label>], quantity: Int) -> Bool {
  any row in rows { row.first <= quantity <= row.last }
}
