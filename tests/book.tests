// A Book's plans, quotes and tables, through its public calls.
import lichao { Book, EmptyRange, Offer, Plan, Quote, Row }
import random
import ./helpers/plain_book { plain_quote }
import ./helpers/sample_plans { book_of, draw_plan, edges, mended, phone_book, plan }

const million = 1_000_000
const lowest = Int.min_value()
const highest = Int.max_value()

fn quotes(book: Book<Text>, quantities: [Int]) -> Text {
  quantities
    .map(quantity => book.quote(quantity).map(best => "{best.label} {best.cost}") else "none")
    .join(", ")
}

fn rows(book: Book<Text>, first: Int = lowest, last: Int = highest) -> List<Text> {
  book.break_even_table(first, last)
    .map(row => "{row.first}-{row.last} {row.label} ({row.first_cost}, {row.last_cost})")
}

test "an empty range is refused, and an empty book has no quote" {
  expect Book<Text>.new(1, 0) fails EmptyRange { first: 1, last: 0 }
  expect Book<Text>.new(0, 0).quote(0) is none
  expect rows(Book<Text>.new(0, 0)).is_empty()
}

test "plans may cross twice" {
  book = phone_book()
  expect quotes(book, [60, 61, 126, 127, 300, 301])
    == "casual 600, bundle 600, bundle 1250, casual 1270, casual 3000, unlimited 3000"
  expect rows(book) == [
    "0-60 casual (0, 600)",
    "61-126 bundle (600, 1250)",
    "127-300 casual (1270, 3000)",
    "301-1000000 unlimited (3000, 3000)",
  ]
  expect rows(book, 100, 200) == ["100-126 bundle (600, 1250)", "127-200 casual (1270, 2000)"]
}

test "plans may tie at both ends" {
  a = Plan { ..plan("A", 0, [(1, 0), (101, 5)]), cap: 5000 }
  b = Plan { ..plan("B", 0, [(1, 0), (101, 2)]), cap: 5000 }
  (a_first, b_first) = (book_of(0, million, [a, b]), book_of(0, million, [b, a]))
  expect quotes(a_first, [100, 600, 2600]) == "A 0, B 1000, A 5000"
  expect quotes(b_first, [100, 600, 2600]) == "B 0, B 1000, B 5000"
  expect rows(a_first) == ["0-100 A (0, 0)", "101-2599 B (2, 4998)", "2600-1000000 A (5000, 5000)"]
  expect rows(b_first) == ["0-1000000 B (0, 5000)"]
}

test "a volume plan charges every unit at the last one's rate" {
  g = plan("G", 500, [(1, 10), (101, 8), (1001, 5)])
  v = Plan { ..g, label: "V", charging: :volume }
  quantities = [0, 100, 101, 1000, 1001]
  expect quotes(book_of(0, million, [g]), quantities) == "G 500, G 1500, G 1508, G 8700, G 8705"
  expect quotes(book_of(0, million, [v]), quantities) == "V 500, V 1500, V 1308, V 8500, V 5505"
  expect rows(book_of(0, million, [g, v]))
    == ["0-100 G (500, 1500)", "101-1000000 V (1308, 5000500)"]
}

test "a plan applies only where it's on offer, and in the book's range" {
  book = book_of(50, 500, [
    Plan { ..plan("P", 0, [(1, 10), (21, 1)]), minimum: 250, offer: Offer { first: 0, last: 100 } },
    Plan { ..plan("Q", 0, [(1, 2)]), offer: Offer { first: 200, last: 900 } },
  ])

  expect quotes(book, [70, 71, 49, 150, 501]) == "P 250, P 251, none, none, none"
  expect rows(book, -5, 1000) == ["50-100 P (250, 280)", "200-500 Q (400, 1000)"]
  expect rows(book, 101, 199).is_empty() and rows(book, 501, 600).is_empty()
  expect book.break_even_table(200, 199) fails EmptyRange { first: 200, last: 199 }
}

test "a cost may rise to its cap, and then fall to its minimum" {
  var book =
    book_of(0, 1000, [Plan { ..plan("R", 100, [(1, 10), (21, -10)]), minimum: 0, cap: 250 }])
  expect quotes(book, [15, 20, 26, 50, 60]) == "R 250, R 250, R 240, R 0, R 0"
  expect rows(book) == ["0-1000 R (100, 0)"]
  book.add(plan("F", 200, [(1, 0)]))
  expect rows(book) == ["0-10 R (100, 200)", "11-29 F (200, 200)", "30-1000 R (200, 0)"]
}

test "the largest costs are exact" {
  half = 1 << 62
  book = book_of(lowest, highest, [plan("X", highest, [(1, 0), (half + 1, highest)])])
  (fee, top) = (i128(highest), (i128(1) << 125) - half)
  expect quotes(book, [-1, 0, half, half + 1, highest])
    == "none, X {fee}, X {fee}, X {2 * fee}, X {top}"
  expect rows(book) == ["0-{highest} X ({fee}, {top})"]
}

test "a refused plan changes nothing" {
  var book = phone_book()
  cheap = plan("cheap", -1, [(1, 1)])
  expect book.add(plan("cheap", -1, [])) fails :no_tiers
  expect book.add(plan("cheap", -1, [(0, 1)])) fails :first_tier_not_at_one
  expect book.add(plan("cheap", -1, [(1, 1), (50, 1), (50, 0)])) fails :tiers_not_rising
  expect book.add(Plan { ..cheap, minimum: 10, cap: 9 }) fails :minimum_above_cap
  expect book.add(Plan { ..cheap, offer: Offer { first: 5, last: 4 } }) fails :empty_offer
  expect book.plans == phone_book().plans
  expect quotes(book, [0, 5, 200]) == "casual 0, casual 50, casual 2000"
  expect rows(book) == rows(phone_book())
}

test "each fault has a message" {
  var book = Book<Text>.new(0, 100)
  valid = plan("valid", 0, [(1, 1)])
  expect refusal(edit book, plan("late", 0, [(2, 1)]))
    == "the plan's first tier doesn't start at unit 1"
  expect refusal(edit book, plan("twice", 0, [(1, 1), (1, 2)]))
    == "each of the plan's tiers has to start after the one before it"
  expect refusal(edit book, Plan { ..valid, minimum: 10, cap: 9 })
    == "the plan's minimum is more than its cap"
  expect refusal(edit book, Plan { ..valid, offer: Offer { first: 5, last: 4 } })
    == "the plan's offer ends before it starts"
}

fn refusal(edit book: Book<Text>, sold: Plan<Text>) -> Text {
  book.add(sold) catch fault { return "{fault}" }
  "accepted"
}

test "a plan that can never apply takes an index, and a refused one doesn't" {
  var book = book_of(0, 100, [
    Plan { ..plan("below", 0, [(1, 1)]), offer: Offer { first: -9, last: -1 } },
    Plan { ..plan("beyond", 0, [(1, 1)]), offer: Offer { first: 101, last: 200 } },
  ])

  expect book.add(plan("empty", 0, [])) fails :no_tiers
  book.add(plan("here", 0, [(1, 2)]))
  expect book.quote(10) == Quote { plan: 2, label: "here", cost: 20 }
  expect rows(book) == ["0-100 here (0, 200)"]
  expect book.choose_plan([10, 20]) is some(best) and best.plan == 2 and "{best.total}" == "60"
}

test "a book and its copy take plans separately" {
  var original = book_of(0, 100, [plan("casual", 0, [(1, 10)])])
  var copied = copy original
  copied.add(plan("promo", 0, [(1, 1)]))
  original.add(plan("regular", 100, [(1, 4)]))
  expect original.quote(50) == Quote { plan: 1, label: "regular", cost: 300 }
  expect copied.quote(50) == Quote { plan: 1, label: "promo", cost: 50 }
}

test "a row may be a single quantity" {
  book = book_of(0, 100, [
    plan("base", 100, [(1, 1)]),
    Plan { ..plan("idle", 0, [(1, 1)]), offer: Offer { first: 0, last: 0 } },
    Plan { ..plan("pack", 100, [(1, 2), (50, 0), (51, 2)]), charging: :volume },
  ])

  expect rows(book) == [
    "0-0 idle (0, 0)",
    "1-49 base (101, 149)",
    "50-50 pack (100, 100)",
    "51-100 base (151, 200)",
  ]
}

test "two plans with equal labels have a row each" {
  book = book_of(0, 100, [plan("same", 0, [(1, 10)]), plan("same", 50, [(1, 5)])])
  expect rows(book) == ["0-10 same (0, 100)", "11-100 same (105, 550)"]
}

// These bands tie everywhere, so a search that tried to tell them apart would never end.
test "a plan may run flat along its own cap, over any width" {
  flat = Plan { ..plan("flat", 7, [(1, 0), (1000, 0)]), minimum: 7, cap: 7 }
  expect rows(book_of(lowest, highest, [flat, flat])) == ["0-{highest} flat (7, 7)"]
}

test "a book that's all below 0 has no rows" {
  expect rows(book_of(lowest, -1, [plan("any", 0, [(1, 1)])])).is_empty()
}

fn expect_quote(book: Book<Text>, plans: [Plan<Text>], quantity: Int) {
  best = book.quote(quantity)
  expect best.map(found => (Int(found.plan), "{found.cost}")) == plain_quote(plans, quantity)
  if best is some(found) { expect found.label == plans[found.plan].label }
}

// Asks for a quote at every quantity.
fn plain_table(book: Book<Text>, first: Int, last: Int) -> List<Row<Text>> {
  var found = List<Row<Text>>(), previous: Int? = none
  for quantity in first..=last {
    best = book.quote(quantity) else {
      previous = none
      continue
    }

    var row = Row {
      first: quantity,
      last: quantity,
      plan: best.plan,
      label: best.label,
      first_cost: best.cost,
      last_cost: best.cost,
    }

    if previous == best.plan and found.pop() is some(so_far) {
      (row.first, row.first_cost) = (so_far.first, so_far.first_cost)
    }

    found.push(row)
    previous = best.plan
  }

  found
}

test "it agrees with the plain version on plans that often cross and tie" (seed: u32) {
  set_time_limit(120s)
  var rng = random.new(seed)
  (first, last) = (rng.below(20) - 10, 10 + rng.below(50))
  var book = Book<Text>.new(first, last), plans = List<Plan<Text>>()
  for _ in 0..=rng.below(8) {
    plans.push(draw_plan(edit rng))
    book.add(plans[plans.size - 1])
    expect book.quote(first - 1) is none and book.quote(last + 1) is none
    for quantity in first..=last { expect_quote(book, plans, quantity) }
    from = rng.below(70) - 15
    for (start, end) in [(first, last), (from, from + rng.below(30))] {
      expect book.break_even_table(start, end) == plain_table(book, start, end)
    }
  }
}

test "it agrees with the plain version on any Ints" (
  drawn: [(Plan<Text>, Int)],
  quantities: [Int],
) {
  set_time_limit(120s)
  plans = drawn.first_items(6).map(((sold, first_rate)) => mended(sold, first_rate))
  book = book_of(lowest, highest, plans)
  whole = book.break_even_table(lowest, highest)
  for row in whole {
    expect plain_quote(plans, row.first) == (Int(row.plan), "{row.first_cost}")
    expect plain_quote(plans, row.last) == (Int(row.plan), "{row.last_cost}")
    for beside in [-1, 1].filter_map(
      step => (if step < 0 { row.first } else { row.last }).checked_add(step)
    ) {
      expect plain_quote(plans, beside)?.0 != row.plan
    }
  }

  for quantity in plans.flat_map(sold => edges(sold)) + quantities + [highest] {
    expect_quote(book, plans, quantity)
    expect whole.first_where(row => row.first <= quantity <= row.last)?.plan
      == book.quote(quantity)?.plan
  }
}
