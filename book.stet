// A book of price plans, which needs no cost function and no promises about crossings or ties.
part of lichao

// Has a `label`, a `fee`, `tiers`, a way of `charging`, a `minimum`, a `cap` and an `offer`. Only
// the label and the tiers have to be given.
pub type Plan<Label: Owned> = plan.Plan<Label>

// Has a `first_unit`, and a `rate` for each unit.
pub type Tier = plan.Tier

// Is `:graduated` or `:volume`.
pub type Charging = plan.Charging

// Has the `first` and `last` quantities that a plan is sold for. Either may be left out.
pub type Offer = plan.Offer

// Is `:no_tiers`, `:first_tier_not_at_one`, `:tiers_not_rising`, `:minimum_above_cap` or
// `:empty_offer`.
pub type PlanFault = plan.PlanFault

pub type Book<Label: Owned> { pub readonly plans: List<Plan<Label>>, chart: Chart }
  claim is_chart_of(@plans, @chart)

// `plan` is an index in the book's `plans`, which tells two with equal labels apart.
pub data Quote<Label: Owned> { plan: Size, label: Label, cost: i128 }

// Makes an empty book for the quantities from first to last, both included.
pub fn Book.new(first: Int, last: Int) -> Book<Label> fails EmptyRange {
  claim never panics
  claim fails == (first > last)
  claim if succeeds {
    result.range() == Span { first, last } and result.plans.is_empty()
  }

  Book { plans: [], chart: Chart.new(first, last) }
}

// If the plan has several faults, this fails with the first that PlanFault lists.
pub fn Book.add(edit self, take added: Plan<Label>) fails PlanFault {
  claim never panics except ["deep recursion"]
  claim terminates
  claim fails == not (old added).is_valid()
  claim if fails { identical(self, old self) }
  claim @range() == (old self).range()
  claim if succeeds { identical(@plans, old @plans + [old added]) }

  if added.fault() is some(fault) { fail fault }
  @chart.add_all(band.cut(added, @plans.size))
  @plans.push(added)
}

// Returns the lowest cost of a quantity, and the earliest plan that has it. Returns none if no plan
// is on offer there, as none is outside the range.
pub fn Book.quote<Label: Owned + Copy>(self, quantity: Int) -> Quote<Label>? {
  claim never panics
  claim terminates
  claim (result is not none) == @has_offer(quantity)
  claim if result is some(found) {
    @is_best(found.plan, quantity)
      and found.cost == @plans[found.plan].cost(quantity)
      and identical(found.label, @plans[found.plan].label)
  }

  best = try @chart.leader(quantity)
  proof leader_is_best(self, best, quantity)
  Quote { plan: best.plan, label: @plans[best.plan].label, cost: best.cost_at(quantity) }
}
