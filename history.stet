// Bills a plan for a history, which has a quantity for each month.
import big
import ./band { Band }
import ./plan { Plan }

// The sum of the months' bills, or none if the plan isn't on offer in one of them. A single bill
// can reach 2^126, so a few of them may not fit an i128.
//
// A month's bill is the cost of the cheapest band that has its quantity. That's because the cap is
// a flat band of its own, which overlaps the tiers' bands, and a plan charges the lower of the two.
internal fn total_bill<Label: Owned>(sold: Plan<Label>, months: [Int]) -> big.Integer? {
  proved require sold.is_valid()
  claim (result is not none) == sold.is_always_on_offer(months)
  claim if result is some(found) { found.value() == sold.total(months) }

  // A band's plan number only breaks ties with other plans' bands. This compares just one plan's,
  // and only by cost, so it never reads the number.
  bands = band.cut(sold, number: 0)
  var total = big.Integer.from_int(0)
  for done, quantity in months {
    invariant sold.is_always_on_offer(months[..done])
    invariant total.value() == sold.total(months[..done])

    total = total.add(big.Integer.from_i128(try lowest_cost(bands, quantity)))
  }

  total
}

// The cost of the cheapest band that applies at a quantity, if any does.
fn lowest_cost(bands: [Band], quantity: Int) -> i128? {
  claim if result is some(found) { band.has_cost(bands, quantity, found) }
  claim every each in bands {
    if each.has(quantity) { result is some(found) and found <= each.cost(quantity) }
  }

  var lowest: i128? = none
  for each in bands {
    if not each.first <= quantity <= each.last { continue }
    cost = each.cost_at(quantity)
    if lowest is not some(so_far) or cost < so_far { lowest = cost }
  }

  lowest
}
