// A book of price plans, which needs no cost function and no promises about crossings or ties.
part of lichao

// Has a `label`, a `fee`, `tiers`, a way of `charging`, a `minimum`, a `cap` and an `offer`. Only
// the label and the tiers have to be given.
pub type Plan<Label: Owned> = plan.Plan<Label>

// Has a `first_unit`, and a `rate` for each unit.
pub type Tier = plan.Tier

// Is `:graduated` or `:volume`.
pub type Charging = plan.Charging

// Has the `first` and `last` quantities that a plan is sold for. Either may be left out.
pub type Offer = plan.Offer

// Is `:no_tiers`, `:first_tier_not_at_one`, `:tiers_not_rising`, `:minimum_above_cap` or
// `:empty_offer`.
pub type PlanFault = plan.PlanFault

pub type Book<Label: Owned> { pub readonly plans: List<Plan<Label>>, chart: Chart }
  claim is_chart_of(@plans, @chart)
  claim every each in @plans { each.is_valid() }

// `plan` is an index in the book's `plans`, which tells two with equal labels apart.
pub data Quote<Label: Owned> { plan: Size, label: Label, cost: i128 }

// One plan is the best from the first quantity to the last, both included.
pub data Row<Label: Owned> {
  first: Int,
  last: Int,
  plan: Size,
  label: Label,
  first_cost: i128,
  last_cost: i128,
}

// One plan for a whole history. Its total is a big integer, since that may not fit an i128.
pub data Choice<Label: Owned> { plan: Size, label: Label, total: big.Integer }

// A history has to have at least one month.
pub data EmptyHistory {}

EmptyHistory is Shown {
  fn text(self) -> Text { "the history has no months" }
}

// Makes an empty book for the quantities from first to last, both included.
pub fn Book.new(first: Int, last: Int) -> Book<Label> fails EmptyRange {
  claim never panics
  claim fails == (first > last)
  claim if succeeds {
    result.range() == Span { first, last } and result.plans.is_empty()
  }

  Book { plans: [], chart: Chart.new(first, last) }
}

// If the plan has several faults, this fails with the first that PlanFault lists.
pub fn Book.add(edit self, take added: Plan<Label>) fails PlanFault {
  claim never panics
  claim terminates
  claim fails == not (old added).is_valid()
  claim if fails { identical(self, old self) }
  claim @range() == (old self).range()
  claim if succeeds { identical(@plans, old @plans + [old added]) }

  if added.fault() is some(fault) { fail fault }
  @chart.add_all(band.cut(added, @plans.size))
  @plans.push(added)
}

// Returns the lowest cost of a quantity, and the earliest plan that has it. Returns none if no plan
// is on offer there, as none is outside the range.
pub fn Book.quote<Label: Owned + Copy>(self, quantity: Int) -> Quote<Label>? {
  claim never panics
  claim terminates
  claim (result is not none) == @has_offer(quantity)
  claim if result is some(found) {
    @is_best(found.plan, quantity)
      and found.cost == @plans[found.plan].cost(quantity)
      and identical(found.label, @plans[found.plan].label)
  }

  best = try @chart.leader(quantity)
  proof leader_is_best(self, best, quantity)
  Quote { plan: best.plan, label: @plans[best.plan].label, cost: best.cost_at(quantity) }
}

// Lists the plans that are quoted from first to last, both included, in rising order. Each row is
// as long as it can be, and quantities that have no quote have no row.
pub fn Book.break_even_table<Label: Owned + Copy>(self, first: Int, last: Int) -> List<Row<Label>>
    fails EmptyRange {
  claim never panics
  claim terminates
  claim fails == (first > last)
  claim if succeeds {
    every row in result { first <= row.first and row.last <= last and @is_true(row) }
  }

  claim if succeeds { are_apart(result) }
  claim if succeeds {
    every quantity: Int {
      if first <= quantity <= last and @has_offer(quantity) { has_row(result, quantity) }
    }
  }

  var rows = List<Row<Label>>()
  runs = @chart.runs(checked_span(first, last))
  for done, run in runs {
    invariant every row in rows { first <= row.first and row.last <= last and @is_true(row) }
    invariant are_apart(rows)
    invariant if rows.last() is some(row) { done > 0 and row.last == runs[done - 1].last }
    invariant every quantity: Int {
      if any one in runs[..done] { one.first <= quantity <= one.last } { has_row(rows, quantity) }
    }

    prove every quantity: Int {
      if run.first <= quantity <= run.last {
        @is_best(run.leader.plan, quantity)
          and run.leader.cost(quantity) == @plans[run.leader.plan].cost(quantity)
      }
    } by {
      leader_is_best(self, run.leader, quantity)
    }

    (number, last_cost) = (run.leader.plan, run.leader.cost_at(run.last))
    if edit rows.last() is some(row) and row.plan == number and row.last == run.first - 1 {
      (row.last, row.last_cost) = (run.last, last_cost)
    } else {
      rows.push(Row {
        first: run.first,
        last: run.last,
        plan: number,
        label: @plans[number].label,
        first_cost: run.leader.cost_at(run.first),
        last_cost,
      })
    }
  }

  rows
}

// Takes a quantity for each month, and returns the earliest plan whose bills have the lowest total.
// Returns none if no plan is on offer in every month, as none is outside the range.
pub fn Book.choose_plan<Label: Owned + Copy>(self, months: [Int]) -> Choice<Label>?
    fails EmptyHistory {
  claim never panics
  claim terminates
  claim fails == months.is_empty()
  claim if succeeds { (result is not none) == @has_offer_throughout(months) }
  claim if succeeds and result is some(found) {
    is_best_overall(@plans, found.plan, months)
      and found.total.value() == @plans[found.plan].total(months)
      and identical(found.label, @plans[found.plan].label)
  }

  if months.is_empty() { fail EmptyHistory {} }
  if not months.all(quantity => @chart.is_in_range(quantity)) { return none }

  // The winner needn't lead at any quantity, so the chart can't narrow the search.
  var best: (Size, big.Integer)? = none
  for number, sold in @plans {
    invariant (best is not none) == any each in @plans[..number] { each.is_always_on_offer(months) }
    invariant if best is some((leader, lowest)) {
      is_best_overall(@plans[..number], leader, months)
        and lowest.value() == @plans[leader].total(months)
    }

    total = history.total_bill(sold, months) else continue
    if best is not some((_, lowest)) or total.compare(lowest) < 0 { best = (number, total) }
  }

  (number, total) = try best
  Choice { plan: number, label: @plans[number].label, total }
}
