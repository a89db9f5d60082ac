// The plain version of a book, which prices every plan. It shares no code with the real one.
import big
import lichao { Plan }

// Works in numbers of any size. Each tier charges for the units that have reached it, less those
// that have gone on to the next.
fn plain_cost(sold: Plan<Text>, quantity: Int) -> big.Integer? {
  if quantity < 0 or not sold.offer.first <= quantity <= sold.offer.last { return none }
  reached = sold.tiers.filter(tier => tier.first_unit <= quantity)
  var cost = big.Integer.from_int(sold.fee)
  for at, tier in reached {
    is_last = at == reached.size - 1
    units = match sold.charging {
      :graduated if is_last => quantity - tier.first_unit + 1
      :graduated => reached[at + 1].first_unit - tier.first_unit
      :volume => if is_last { quantity } else { 0 }
    }

    cost = cost.add(big.Integer.from_int(tier.rate).mul_int(units))
  }

  if sold.minimum is some(minimum) and cost.compare(big.Integer.from_int(minimum)) < 0 {
    cost = big.Integer.from_int(minimum)
  }

  if sold.cap is some(cap) and cost.compare(big.Integer.from_int(cap)) > 0 {
    cost = big.Integer.from_int(cap)
  }

  cost
}

// The index of the earliest of the cheapest plans, and its cost.
pub fn plain_quote(plans: [Plan<Text>], quantity: Int) -> (Int, Text)? {
  var best: (Int, big.Integer)? = none
  for at, sold in plans {
    cost = plain_cost(sold, quantity) else continue
    if best is not some((_, lowest)) or cost.compare(lowest) < 0 { best = (at, cost) }
  }

  best.map(((at, cost)) => (at, "{cost}"))
}

// The index of the earliest plan with the lowest total, and that total. Only plans that have a bill
// for every month count.
pub fn plain_choice(plans: [Plan<Text>], months: [Int]) -> (Int, Text)? {
  var totals = List<(Int, big.Integer)>()
  for at, sold in plans {
    bills = months.filter_map(quantity => plain_cost(sold, quantity))
    var total = big.Integer.from_int(0)
    for bill in bills { total = total.add(bill) }
    if bills.size == months.size { totals.push((at, total)) }
  }

  totals.sort_with((a, b) => a.1.compare(b.1) < 0)
  totals.first().map(((at, total)) => (at, "{total}"))
}
