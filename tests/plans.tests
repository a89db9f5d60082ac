// Plans for the tests of a book, and a plain version to check it against.
import big
import lichao { Book, Charging, Offer, Plan, Tier }
import random

// Each tier is its first unit and its rate.
pub fn plan(label: Str, fee: Int, tiers: [(Int, Int)]) -> Plan<Text> {
  Plan { label, fee, tiers: tiers.map(((first_unit, rate)) => Tier { first_unit, rate }) }
}

pub fn book_of(first: Int, last: Int, plans: [Plan<Text>]) -> Book<Text> {
  var book = Book<Text>.new(first, last)
  for each in plans { book.add(each) }
  book
}

// The README's three plans.
pub fn phone_book() -> Book<Text> {
  book_of(0, 1_000_000, [
    plan("casual", 0, [(1, 10)]),
    plan("bundle", 600, [(1, 0), (101, 25)]),
    plan("unlimited", 3000, [(1, 0)]),
  ])
}

// Works in numbers of any size. Each tier charges for the units that have reached it, less those
// that have gone on to the next.
fn plain_cost(sold: Plan<Text>, quantity: Int) -> big.Integer? {
  if quantity < 0 or not sold.offer.first <= quantity <= sold.offer.last { return none }
  reached = sold.tiers.filter(tier => tier.first_unit <= quantity)
  var cost = big.Integer.from_int(sold.fee)
  for at, tier in reached {
    is_last = at == reached.size - 1
    units = match sold.charging {
      :graduated if is_last => quantity - tier.first_unit + 1
      :graduated => reached[at + 1].first_unit - tier.first_unit
      :volume => if is_last { quantity } else { 0 }
    }

    cost = cost.add(big.Integer.from_int(tier.rate).mul_int(units))
  }

  if sold.minimum is some(minimum) and cost.compare(big.Integer.from_int(minimum)) < 0 {
    cost = big.Integer.from_int(minimum)
  }

  if sold.cap is some(cap) and cost.compare(big.Integer.from_int(cap)) > 0 {
    cost = big.Integer.from_int(cap)
  }

  cost
}

// The index of the earliest of the cheapest plans, and its cost.
pub fn plain_quote(plans: [Plan<Text>], quantity: Int) -> (Int, Text)? {
  var best: (Int, big.Integer)? = none
  for at, sold in plans {
    cost = plain_cost(sold, quantity) else continue
    if best is not some((_, lowest)) or cost.compare(lowest) < 0 { best = (at, cost) }
  }

  best.map(((at, cost)) => (at, "{cost}"))
}

// The index of the earliest plan with the lowest total, and that total. Only plans that have a bill
// for every month count.
pub fn plain_choice(plans: [Plan<Text>], months: [Int]) -> (Int, Text)? {
  var totals = List<(Int, big.Integer)>()
  for at, sold in plans {
    bills = months.filter_map(quantity => plain_cost(sold, quantity))
    var total = big.Integer.from_int(0)
    for bill in bills { total = total.add(bill) }
    if bills.size == months.size { totals.push((at, total)) }
  }

  totals.sort_with((a, b) => a.1.compare(b.1) < 0)
  totals.first().map(((at, total)) => (at, "{total}"))
}

// The numbers are small, so that plans often cross and tie, and there are only two labels.
pub fn draw_plan(edit rng: random.Rng) -> Plan<Text> {
  var tiers = List<(Int, Int)>(), first_unit = 1
  for _ in 0..=rng.below(4) {
    tiers.push((first_unit, rng.below(7) - 2))
    first_unit += 1 + rng.below(12)
  }

  (low, first) = (rng.below(40) - 10, rng.below(50) - 10)
  Plan {
    ..plan("{rng.below(2)}", rng.below(20) - 5, tiers),
    charging: Charging.all[rng.below(2)],
    minimum: if rng.below(2) == 0 { low } else { none },
    cap: if rng.below(2) == 0 { low + rng.below(20) } else { none },
    offer: if rng.below(2) == 0 { Offer { first, last: first + rng.below(30) } } else { Offer {} },
  }
}

// Puts a generated plan's numbers in order, so that it's accepted. They stay as large as they were.
pub fn mended(sold: Plan<Text>, first_rate: Int) -> Plan<Text> {
  var later = sold.tiers.filter(tier => tier.first_unit > 1).sorted_by(tier => tier.first_unit)
  later.dedup_by(tier => tier.first_unit)
  var valid = Plan { ..sold, tiers: [Tier { first_unit: 1, rate: first_rate }] + later }
  if valid.offer.first > valid.offer.last { swap(edit valid.offer.first, edit valid.offer.last) }
  if valid.minimum is some(minimum) and valid.cap is some(cap) and minimum > cap {
    swap(edit valid.minimum, edit valid.cap)
  }

  valid
}

// The quantities where a slip by one would show.
pub fn edges(sold: Plan<Text>) -> List<Int> {
  turns = sold.tiers.map(tier => tier.first_unit) + [sold.offer.first, sold.offer.last]
  turns.flat_map(turn => [-1, 0, 1].filter_map(step => turn.checked_add(step)))
}

type Work = adding | quoting | tabling | choosing

// test/plans.sh measures this. Each plan is the cheapest around its own point, where its second
// tier starts. The points are spread over the whole range, so wider ranges have longer rows.
fn fill_and_use(work: Work, bits: Int, count: Int) {
  (last, gap) = ((1 << bits) - 1, (1 << bits) / (count + 1))
  var points = List.filled_by(count, at => at + 1), rng = random.new(1)
  rng.shuffle(edit points)
  book = book_of(0, last, points.map(k => plan("", k * k * gap, [(1, -2 * k), (k * gap, -2 * k)])))
  match work {
    :adding => {}
    :quoting => for at, k in points { expect book.quote(k * gap)?.plan == at }
    :tabling => { expect book.break_even_table(0, last).size == count }
    :choosing => {
      // Each plan is straight, so the one for the middle month wins.
      months = List.filled_by(11, month => (count - month) * gap)
      expect book.choose_plan(months)?.plan == points.find(count - 5)
    }
  }
}

expect fill_and_use(each(Work.all), 20, 50) succeeds
