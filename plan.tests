fn starting_at(first_units: [Int]) -> Plan<Text> {
  Plan { label: "plan", tiers: first_units.map(first_unit => Tier { first_unit, rate: 1 }) }
}

test "a plan with several faults is refused for the first" {
  var plan = Plan { ..starting_at([]), minimum: 10, cap: 9, offer: Offer { first: 5, last: 4 } }
  expect plan.fault() == :no_tiers
  plan.tiers = starting_at([each(Int.min_value(), 0, 2), 50, 50]).tiers
  expect plan.fault() == :first_tier_not_at_one
  plan.tiers = starting_at([1, 50, each(Int.min_value(), 49, 50)]).tiers
  expect plan.fault() == :tiers_not_rising
  plan.tiers = starting_at([1, 50, 51]).tiers
  expect plan.fault() == :minimum_above_cap
  plan.cap = 10
  expect plan.fault() == :empty_offer
  plan.offer.last = 5
  expect plan.fault() is none
}

test "an offer that's all below 0 isn't empty" {
  expect Plan { ..starting_at([1]), offer: Offer { last: -5 } }.fault() is none
}
