// A price plan, as it's sold.
part proofs/plan

// The rate is for each unit, from this tier's first up to where the next tier starts.
pub data Tier { first_unit: Int, rate: Int }

// A graduated plan charges each unit at its own tier's rate, and a volume plan charges them all at
// the rate of the last one's tier.
pub type Charging = graduated | volume

// The quantities that a plan is sold for, both included.
pub data Offer { first: Int = Int.min_value(), last: Int = Int.max_value() }

// Its cost is the fee plus the units' charges, raised to the minimum and lowered to the cap.
pub data Plan<Label: Owned> {
  label: Label,
  fee: Int = 0,
  tiers: List<Tier>,
  charging: Charging = :graduated,
  minimum: Int? = none,
  cap: Int? = none,
  offer: Offer = Offer {},
}

pub type PlanFault =
  | no_tiers
  | first_tier_not_at_one
  | tiers_not_rising
  | minimum_above_cap
  | empty_offer

PlanFault is Shown {
  fn text(self) -> Text {
    match self {
      :no_tiers => "the plan has no tiers"
      :first_tier_not_at_one => "the plan's first tier doesn't start at unit 1"
      :tiers_not_rising => "each of the plan's tiers has to start after the one before it"
      :minimum_above_cap => "the plan's minimum is more than its cap"
      :empty_offer => "the plan's offer ends before it starts"
    }
  }
}

// The first reason to refuse the plan, if there's any.
pub fn Plan.fault(self) -> PlanFault? {
  claim (result is none) == @is_valid()

  if @tiers.is_empty() { return :no_tiers }
  if @tiers[0].first_unit != 1 { return :first_tier_not_at_one }
  for at in 1..@tiers.size {
    invariant are_rising(@tiers[..at])

    if @tiers[at].first_unit <= @tiers[at - 1].first_unit { return :tiers_not_rising }
  }

  if @minimum is some(minimum) and @cap is some(cap) and minimum > cap { return :minimum_above_cap }
  if @offer.first > @offer.last { return :empty_offer }
  none
}

pub spec fn Plan.is_valid(self) -> Bool {
  are_tiers(@tiers)
    and not (@minimum is some(minimum) and @cap is some(cap) and minimum > cap)
    and @offer.first <= @offer.last
}

pub spec fn are_tiers(tiers: [Tier]) -> Bool {
  tiers.size > 0 and tiers[0].first_unit == 1 and are_rising(tiers)
}

spec fn are_rising(tiers: [Tier]) -> Bool {
  every later in 0..tiers.size {
    every earlier in 0..later { tiers[earlier].first_unit < tiers[later].first_unit }
  }
}

pub spec fn Plan.is_on_offer(self, quantity: Int) -> Bool {
  0 <= quantity and @offer.first <= quantity <= @offer.last
}

pub spec fn Plan.is_always_on_offer(self, months: [Int]) -> Bool {
  every quantity in months { @is_on_offer(quantity) }
}

// Each month is billed by itself.
pub spec fn Plan.total(self, months: [Int]) -> Int { months.sum(quantity => @cost(quantity)) }

// What a plan costs, worked out a unit at a time. The claims measure every quote against this.
pub spec fn Plan.cost(self, quantity: Int) -> Int {
  raised = @uncapped_cost(quantity)
  if @cap is some(cap) { min(raised, cap) } else { raised }
}

pub spec fn Plan.uncapped_cost(self, quantity: Int) -> Int {
  total = @fee + @charges(quantity)
  if @minimum is some(minimum) { max(total, minimum) } else { total }
}

pub spec fn Plan.charges(self, quantity: Int) -> Int {
  match @charging {
    :graduated => graduated_charges(@tiers, quantity)
    :volume => quantity * rate_of(@tiers, quantity)
  }
}

pub spec fn graduated_charges(tiers: [Tier], units: Int) -> Int {
  claim if units >= 0 { units * Int.min_value() <= result <= units * Int.max_value() }

  if units <= 0 { 0 } else { graduated_charges(tiers, units - 1) + rate_of(tiers, units) }
}

// A unit is in the last tier that has started by then.
pub spec fn rate_of(tiers: [Tier], unit: Int) -> Int {
  claim Int.min_value() <= result <= Int.max_value()

  last = tiers.last() else return 0
  if last.first_unit <= unit { last.rate } else { rate_of(tiers[..tiers.size - 1], unit) }
}
