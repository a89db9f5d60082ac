// Shows that charging a unit at a time comes to a straight line within each tier.
part of plan

// The last tier runs on to the largest Int.
pub spec fn units_before(tiers: [Tier], at: Int) -> Int {
  if tiers.get(at) is some(tier) { tier.first_unit - 1 } else { Int.max_value() }
}

pub proof fn tier_is_straight(tiers: [Tier], at: Size) {
  require are_tiers(tiers) and at < tiers.size

  spec before = units_before(tiers, at)
  spec last = units_before(tiers, at + 1)
  claim 0 <= before < last
  claim every unit in before + 1..=last { rate_of(tiers, unit) == tiers[at].rate }
  claim every units in before..=last {
    graduated_charges(tiers, units)
      == graduated_charges(tiers, before) + tiers[at].rate * (units - before)
  }
}
