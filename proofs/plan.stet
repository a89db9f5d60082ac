// Shows that charging a unit at a time comes to a straight line within each tier.
part of plan

// The last tier runs on to the largest Int.
pub spec fn units_before(tiers: [Tier], at: Int) -> Int {
  if tiers.get(at) is some(tier) { tier.first_unit - 1 } else { Int.max_value() }
}

pub proof fn tier_is_straight(tiers: [Tier], at: Size) {
  require are_tiers(tiers) and at < tiers.size

  spec before = units_before(tiers, at)
  spec last = units_before(tiers, at + 1)
  claim 0 <= before < last
  claim every unit in before + 1..=last { rate_of(tiers, unit) == tiers[at].rate }
  claim every units in before..=last {
    graduated_charges(tiers, units)
      == graduated_charges(tiers, before) + tiers[at].rate * (units - before)
  }

  prove every unit in before + 1..=last { rate_of(tiers, unit) == tiers[at].rate } by {
    unit_is_in_tier(tiers, at, unit)
  }

  prove every units in before..=last {
    graduated_charges(tiers, units)
      == graduated_charges(tiers, before) + tiers[at].rate * (units - before)
  } by {
    equal_rates_add_up(tiers, before, units, tiers[at].rate)
  }
}

proof fn unit_is_in_tier(tiers: [Tier], at: Size, unit: Int) {
  require at < tiers.size and tiers[at].first_unit <= unit
  require every later in at + 1..tiers.size { unit < tiers[later].first_unit }
  decreases tiers.size
  claim rate_of(tiers, unit) == tiers[at].rate

  if at < tiers.size - 1 { unit_is_in_tier(tiers[..tiers.size - 1], at, unit) }
}

proof fn equal_rates_add_up(tiers: [Tier], before: Int, units: Int, rate: Int) {
  require 0 <= before <= units and every unit in before + 1..=units { rate_of(tiers, unit) == rate }
  decreases units
  claim graduated_charges(tiers, units)
    == graduated_charges(tiers, before) + rate * (units - before)

  if before < units { equal_rates_add_up(tiers, before, units - 1, rate) }
}
