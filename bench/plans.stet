// Times large books of plans, and checks their tables and their choices.
import lichao { Book, Charging, Offer, Plan, Row, Tier }
import random

const count = 100_000
const highest = Int.max_value()

type Order = rising | falling | shuffled

// Prints how long the book takes to fill, and to give its whole table, which it returns.
fn measure(name: Str, plans: [Plan<Int>]) -> List<Row<Int>> {
  started = Clock.monotonic()
  var book = Book<Int>.new(0, highest)
  for each in plans { book.add(each) }

  added = Clock.monotonic()
  rows = book.break_even_table(0, highest)
  tabled = Clock.monotonic()
  for row in rows {
    for (quantity, cost) in [(row.first, row.first_cost), (row.last, row.last_cost)] {
      if book.quote(quantity) is not some(best) or (best.plan, best.cost) != (row.plan, cost) {
        panic("the table and the quote differ at {quantity}")
      }
    }
  }

  Console.print(
    "{name}: {added - started} to add, {tabled - added} for {rows.size} rows, {Clock.monotonic() - tabled} to quote their ends"
  )

  rows
}

// Plan k is the cheapest just around k times the gap.
fn tangents(order: Order, gap: Int) -> List<Plan<Int>> {
  var plans = List.filled_by(count, at => {
    k = at + 1
    Plan { label: k, fee: k * k * gap, tiers: [Tier { first_unit: 1, rate: 2 * (count - k) }] }
  })

  var rng = random.new(1)
  match order {
    :rising => {}
    :falling => plans.reverse()
    :shuffled => rng.shuffle(edit plans)
  }

  plans
}

fn check_tangents(order: Order, gap: Int) {
  rows = measure("{order.name}, {gap} apart", tangents(order, gap))
  if rows.size != count { panic("there are {rows.size} rows") }
  for at, row in rows {
    k = at + 1
    first = if k == 1 { 0 } else { k * gap - gap / 2 }
    last = if k == count { highest } else { k * gap + gap / 2 }
    if (row.label, row.first, row.last) != (k, first, last) { panic("row {k} is wrong") }
  }

  flat = i128(count) * count * gap
  if (rows[count - 1].first_cost, rows[count - 1].last_cost) != (flat, flat) {
    panic("the last row's costs are wrong")
  }
}

// Its tiers start anywhere in the range, so each of them takes many levels of the tree.
fn draw_tiered(label: Int, edit rng: random.Rng) -> Plan<Int> {
  var starts = List.filled_by(4, _ => 2 + rng.below(highest - 2)).sorted()
  starts.dedup()
  (first, minimum) = (rng.below(highest / 2), -rng.below(highest))
  Plan {
    label,
    fee: rng.below(highest),
    tiers: ([1] + starts).map(first_unit => Tier { first_unit, rate: rng.below(21) - 10 }),
    charging: Charging.all[rng.below(2)],
    minimum,
    cap: rng.below(highest),
    offer: Offer { first, last: first + rng.below(highest / 2) },
  }
}

// Prints how long it takes to choose a plan, which has to have this label and total.
fn check_choice(name: Str, last: Int, plans: [Plan<Int>], months: [Int], label: Int, total: i128) {
  var book = Book<Int>.new(0, last)
  for each in plans { book.add(each) }

  started = Clock.monotonic()
  best = book.choose_plan(months) else panic("nothing applies")
  Console.print("{name}: {Clock.monotonic() - started} to choose for {months.size} months")
  if best.label != label or best.total.to_i128() != total {
    panic("it chose plan {best.label}, for {best.total}")
  }
}

fn main() {
  // An odd gap leaves no ties, so the rows are the same in any order.
  for gap in [1, 100_000_001] {
    for order in Order.all { check_tangents(order, gap) }
  }

  var rng = random.new(1)
  _ = measure("five tiers", List.filled_by(count, label => draw_tiered(label, edit rng)))

  // The first plan rises and falls in turn, so it crosses the second in every tier.
  zigzag = List.filled_by(count, at => Tier {
    first_unit: 1 + at * (highest / count),
    rate: 1 - 2 * (at % 2),
  })

  rival = Plan { label: 1, fee: highest / count / 2, tiers: [Tier { first_unit: 1, rate: 0 }] }
  _ = measure("one plan of {count} tiers", [Plan { label: 0, tiers: zigzag }, rival])

  // The zigzag is back at 0 after each pair of tiers, so the next unit costs 1.
  troughs = List.filled_by(100, month => zigzag[month * (count / 100)].first_unit)
  check_choice("{count} tiers", highest, [rival, Plan { label: 0, tiers: zigzag }], troughs, 0, 100)

  many = List.filled_by(10_000, at => {
    k = at + 1
    Plan { label: k, fee: k * k, tiers: [Tier { first_unit: 1, rate: 20_000 - 2 * k }] }
  })

  near_5000 = List.filled_by(101, month => 4950 + month)
  check_choice("{many.size} plans", 1_000_000, many, near_5000, 5000, 7_575_000_000)
}
