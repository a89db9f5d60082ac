// Cuts a plan into bands, along each of which its cost is a straight line.
part proofs/band

import ./plan { Plan }

pub type Quantity = Int where it >= 0

// It costs `first_cost` at its first quantity, and `rate` more for each unit after that.
pub type Band {
  pub readonly plan: Size,  // How many plans were added before its own.
  pub readonly first: Quantity,
  pub readonly last: Quantity,
  rate: Int,
  first_cost: i128,
} where first <= last and is_possible_cost(first_cost, first)

// A cost is at most a fee, and a rate for each unit. So an i128 holds the difference of any two.
fn is_possible_cost(cost: i128, quantity: Quantity) -> Bool {
  terms = i128(quantity) + 1
  terms * Int.min_value() <= cost <= terms * Int.max_value()
}

pub fn Band.cost_at(self, quantity: Quantity) -> i128 {
  claim result == @cost(quantity)

  @first_cost + i128(@rate) * (quantity - @first)
}

// The earlier plan wins a tie. So two bands cross at most once, however often their plans do. An
// Envelope's proofs need this to return for any Int, though it's never asked below 0.
pub fn Band.rank_at(self, quantity: Int) -> (i128, Size) { (@cost_at(max(quantity, 0)), @plan) }

// The last quantity at which the rival hasn't passed it, given that it does so from `from` to `to`.
internal fn Band.last_lead_over(self, rival: Band, from: Quantity, to: Quantity) -> Quantity {
  proved require @has(from) and rival.has(from) and from < to
  proved require not rival.beats(self, from) and rival.beats(self, to)
  claim from <= result < to and not rival.beats(self, result) and rival.beats(self, result + 1)

  lead = rival.cost_at(from) - @cost_at(from) - Int(rival.plan < @plan)
  from + Int(lead / (i128(@rate) - rival.rate))
}

// Wherever the plan is on offer, its cost is that of the cheapest of these. The cap is just one
// more band, so it needs no cutting.
internal fn cut<Label: Owned>(sold: Plan<Label>, number: Size) -> List<Band> {
  proved require sold.is_valid()
  claim every each in result { each.plan == number and each.never_undercuts(sold) }
  claim every quantity: Int {
    if sold.is_on_offer(quantity) { has_cost(result, quantity, sold.cost(quantity)) }
  }

  var bands = List<Band>()
  tiers = tier_bands(sold, number)
  for done, each in tiers {
    invariant every one in bands { one.plan == number and one.is_uncapped(sold) }
    invariant every quantity: Int {
      if any one in tiers[..done] { one.has(quantity) } {
        any one in bands { one.has(quantity) }
      }
    }

    if sold.minimum is some(minimum) {
      bands.append(each.raised_to(minimum))
    } else {
      bands.push(each)
    }
  }

  if sold.cap is some(cap) and sold.offer.last >= 0 {
    bands.push(flat_band(number, max(sold.offer.first, 0), sold.offer.last, cap))
  }

  bands
}

// One band for each tier that's on offer, with no minimum or cap.
fn tier_bands<Label: Owned>(sold: Plan<Label>, number: Size) -> List<Band> {
  proved require sold.is_valid()
  claim every each in result { each.plan == number and each.follows(sold) }
  claim every quantity: Int {
    if sold.is_on_offer(quantity) {
      any each in result { each.has(quantity) }
    }
  }

  var bands = List<Band>(), earlier_charges = i128(0)
  for at, tier in sold.tiers {
    invariant every each in bands { each.plan == number and each.follows(sold) }
    invariant earlier_charges
      == plan.graduated_charges(sold.tiers, plan.units_before(sold.tiers, at))
    invariant every quantity: Int {
      if sold.is_on_offer(quantity) and at > 0 and quantity <= plan.units_before(sold.tiers, at) {
        any each in bands { each.has(quantity) }
      }
    }

    proof plan.tier_is_straight(sold.tiers, at)
    earlier_units = tier.first_unit - 1
    last_unit = if sold.tiers.get(at + 1) is some(next) {
      next.first_unit - 1
    } else {
      Int.max_value()
    }

    // The first tier takes in a quantity of 0, where it charges nothing.
    first = max(sold.offer.first, if at == 0 { 0 } else { tier.first_unit })
    last = min(sold.offer.last, last_unit)
    if first <= last {
      charges = match sold.charging {
        :graduated => earlier_charges + i128(tier.rate) * (first - earlier_units)
        :volume => i128(tier.rate) * first
      }

      bands.push(Band {
        plan: number,
        first,
        last,
        rate: tier.rate,
        first_cost: sold.fee + charges,
      })
    }

    earlier_charges += i128(tier.rate) * (last_unit - earlier_units)
  }

  bands
}

fn Band.raised_to(self, minimum: Int) -> List<Band> {
  claim every each in result {
    each.plan == @plan and every quantity: Int {
      if each.has(quantity) {
        @has(quantity) and each.cost(quantity) == max(@cost(quantity), minimum)
      }
    }
  }

  claim every quantity: Int {
    if @has(quantity) {
      any each in result { each.has(quantity) }
    }
  }

  floor = flat_band(@plan, @first, @last, minimum)
  (low, high) = if @first_cost < minimum { (self, floor) } else { (floor, self) }
  if low.cost_at(@last) <= high.cost_at(@last) { return [high] }
  turn = low.last_lead_over(high, @first, @last)
  [high.part(@first, turn), low.part(turn + 1, @last)]
}

fn flat_band(number: Size, first: Quantity, last: Quantity, cost: Int) -> Band {
  Band { plan: number, first, last, rate: 0, first_cost: cost }
}

fn Band.part(self, first: Quantity, last: Quantity) -> Band {
  proved require @first <= first <= last <= @last
  claim result.plan == @plan and result.first == first and result.last == last
  claim every quantity: Int { result.cost(quantity) == @cost(quantity) }

  Band { ..self, first, last, first_cost: @cost_at(first) }
}
