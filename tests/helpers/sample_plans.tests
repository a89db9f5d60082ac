// Makes plans and books for the tests.
import lichao { Book, Charging, Offer, Plan, Tier }
import random

// Each tier is its first unit and its rate.
pub fn plan(label: Str, fee: Int, tiers: [(Int, Int)]) -> Plan<Text> {
  Plan { label, fee, tiers: tiers.map(((first_unit, rate)) => Tier { first_unit, rate }) }
}

pub fn book_of(first: Int, last: Int, plans: [Plan<Text>]) -> Book<Text> {
  var book = Book<Text>.new(first, last)
  for each in plans { book.add(each) }
  book
}

// The README's three plans.
pub fn phone_book() -> Book<Text> {
  book_of(0, 1_000_000, [
    plan("casual", 0, [(1, 10)]),
    plan("bundle", 600, [(1, 0), (101, 25)]),
    plan("unlimited", 3000, [(1, 0)]),
  ])
}

// The numbers are small, so that plans often cross and tie, and there are only two labels.
pub fn draw_plan(edit rng: random.Rng) -> Plan<Text> {
  var tiers = List<(Int, Int)>(), first_unit = 1
  for _ in 0..=rng.below(4) {
    tiers.push((first_unit, rng.below(7) - 2))
    first_unit += 1 + rng.below(12)
  }

  (low, first) = (rng.below(40) - 10, rng.below(50) - 10)
  Plan {
    ..plan("{rng.below(2)}", rng.below(20) - 5, tiers),
    charging: Charging.all[rng.below(2)],
    minimum: if rng.below(2) == 0 { low } else { none },
    cap: if rng.below(2) == 0 { low + rng.below(20) } else { none },
    offer: if rng.below(2) == 0 { Offer { first, last: first + rng.below(30) } } else { Offer {} },
  }
}

// Puts a generated plan's numbers in order, so that it's accepted. They stay as large as they were.
pub fn mended(sold: Plan<Text>, first_rate: Int) -> Plan<Text> {
  var later = sold.tiers.filter(tier => tier.first_unit > 1).sorted_by(tier => tier.first_unit)
  later.dedup_by(tier => tier.first_unit)
  var valid = Plan { ..sold, tiers: [Tier { first_unit: 1, rate: first_rate }] + later }
  if valid.offer.first > valid.offer.last { swap(edit valid.offer.first, edit valid.offer.last) }
  if valid.minimum is some(minimum) and valid.cap is some(cap) and minimum > cap {
    swap(edit valid.minimum, edit valid.cap)
  }

  valid
}

// The quantities where a slip by one would show.
pub fn edges(sold: Plan<Text>) -> List<Int> {
  turns = sold.tiers.map(tier => tier.first_unit) + [sold.offer.first, sold.offer.last]
  turns.flat_map(turn => [-1, 0, 1].filter_map(step => turn.checked_add(step)))
}
