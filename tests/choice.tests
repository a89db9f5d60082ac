// A Book's choice of one plan for a history of months, through its public calls.
import lichao { Book, EmptyHistory, Offer, Plan }
import random
import ./helpers/plain_book { plain_choice }
import ./helpers/sample_plans { book_of, draw_plan, edges, mended, phone_book, plan }

const million = 1_000_000
const lowest = Int.min_value()
const highest = Int.max_value()

fn chosen(book: Book<Text>, months: [Int]) -> Text {
  book.choose_plan(months).map(best => "{best.label} {best.total}") else "none"
}

test "histories with the same average may get different plans" {
  book = phone_book()
  expect chosen(book, [110]) == "bundle 850"
  expect chosen(book, [110, 110, 110]) == "bundle 2550"
  expect chosen(book, [20, 20, 290]) == "casual 3300"
  expect chosen(book, [290, 20, 20]) == "casual 3300"
  expect chosen(book, [0, 500, 500]) == "unlimited 9000"
}

test "of plans with equal totals, the one added first wins" {
  var plans = copy phone_book().plans
  expect chosen(book_of(0, million, plans), [30, 90]) == "casual 1200"
  plans.swap(0, 1)
  expect chosen(book_of(0, million, plans), [30, 90]) == "bundle 1200"
}

test "the winner needn't be the cheapest in any month" {
  book = book_of(0, million, [
    plan("casual", 0, [(1, 10)]),
    plan("unlimited", 3000, [(1, 0)]),
    plan("middle", 700, [(1, 4)]),
  ])

  expect book.quote(100) is some(low) and low.label == "casual" and low.cost == 1000
  expect book.quote(600) is some(high) and high.label == "unlimited" and high.cost == 3000
  expect chosen(book, [100, 600]) == "middle 4200"
  expect book.choose_plan([100, 600])?.plan == 2
}

test "the fee, the minimum and the cap apply afresh each month" {
  k = Plan { ..plan("K", 100, [(1, 10)]), minimum: 250, cap: 1000 }
  expect chosen(book_of(0, million, [k]), [0, 50, 200, 200]) == "K 2850"
}

test "a total may be negative" {
  book = book_of(0, million, [plan("R", 100, [(1, -10)]), plan("F", -50, [(1, 0)])])
  expect chosen(book, [0, 40]) == "R -200"
  expect chosen(book, [0, 20]) == "F -100"
}

test "a volume plan's rate is set by each month's own quantity" {
  g = plan("G", 500, [(1, 10), (101, 8)])
  book = book_of(0, million, [g, Plan { ..g, label: "V", charging: :volume }])
  expect chosen(book, [100, 100]) == "G 3000"
  expect chosen(book, [99, 101]) == "V 2798"
}

test "a plan has to be on offer, and in the book's range, in every month" {
  var book = book_of(50, 500, [
    Plan { ..plan("P", 0, [(1, 1)]), offer: Offer { first: 0, last: 100 } },
    Plan { ..plan("Q", 0, [(1, 2)]), offer: Offer { first: 200, last: 900 } },
  ])

  expect chosen(book, [50, 100]) == "P 150"
  expect chosen(book, [200, 500]) == "Q 1400"
  for months in [[100, 200], [49, 100], [200, 501]] { expect book.choose_plan(months) is none }
  book.add(plan("W", 0, [(1, 3)]))
  expect chosen(book, [100, 200]) == "W 900"
}

test "nothing applies below 0, or in a book with no plans" {
  expect phone_book().choose_plan([110, -1]) is none
  expect book_of(lowest, highest, phone_book().plans).choose_plan([110, -1]) is none
  expect book_of(0, million, []).choose_plan([110]) is none
}

test "an empty history is refused" {
  expect phone_book().choose_plan([]) fails EmptyHistory {}
  expect book_of(0, million, []).choose_plan([]) fails EmptyHistory {}
}

test "totals that don't fit an i128 are exact, and are told apart" {
  dear = book_of(0, highest, [
    plan("A", highest, [(1, highest)]),
    plan("B", highest - 1, [(1, highest)]),
  ])

  expect chosen(dear, [highest; 12]) == "B 1020847100762815390279443357853047324660"
  cheap =
    book_of(0, highest, [plan("C", lowest + 1, [(1, lowest)]), plan("D", lowest, [(1, lowest)])])
  expect chosen(cheap, [highest; 12]) == "D -1020847100762815390390123822295304634368"
}

test "a total gives a plain number only if it fits" {
  flat = book_of(0, highest, [plan("flat", highest, [(1, 0)])])
  one = (try flat.choose_plan([0])).total
  expect one.to_int() == 9_223_372_036_854_775_807 and one.to_i128() == 9_223_372_036_854_775_807
  two = (try flat.choose_plan([0, 0])).total
  expect two.to_int() is none and two.to_i128() == 18_446_744_073_709_551_614

  steep = book_of(0, highest, [plan("steep", highest, [(1, highest)])])
  three = (try steep.choose_plan([highest; 3])).total
  expect three.to_int() is none and three.to_i128() is none
}

test "a small total may pass through huge ones, in any order" {
  swing = Plan { ..plan("S", 1, [(1, highest), (highest, 1 - highest)]), charging: :volume }
  (book, up, down) = (book_of(0, highest, [swing]), highest - 1, highest)
  expect chosen(book, [up, up, up, down, down, down]) == "S 6"
  expect chosen(book, [down, down, down, up, up, up]) == "S 6"
  expect chosen(book, [up, down, up, down, up, down]) == "S 6"
}

// The months have to be in the book's range, which the plain version doesn't know.
fn expect_choice(book: Book<Text>, plans: [Plan<Text>], months: [Int]) {
  best = book.choose_plan(months)
  expect best.map(found => (Int(found.plan), "{found.total}")) == plain_choice(plans, months)
  if best is some(found) { expect found.label == plans[found.plan].label }
  expect book.choose_plan(months.reversed()) == best and book.choose_plan(months.sorted()) == best
  if months is [quantity] {
    expect best.map(found => (found.plan, "{found.total}"))
      == book.quote(quantity).map(found => (found.plan, "{found.cost}"))
  }
}

test "it agrees with the plain version on plans that often cross and tie" (seed: u32) {
  set_time_limit(120s)
  var rng = random.new(seed)
  (first, last) = (rng.below(12) - 2, 10 + rng.below(50))
  var book = Book<Text>.new(first, last), plans = List<Plan<Text>>()
  for _ in 0..=rng.below(8) {
    plans.push(draw_plan(edit rng))
    book.add(plans[plans.size - 1])
    for count in [1, 2, 3, 12] {
      months = List.filled_by(count, _ => first + rng.below(last - first + 1))
      expect_choice(book, plans, months)
      expect book.choose_plan(months + [first - 1]) is none
      expect book.choose_plan([last + 1] + months) is none
    }
  }
}

test "it agrees with the plain version on any Ints" (
  drawn: [(Plan<Text>, Int)],
  quantities: [Int],
) {
  set_time_limit(120s)
  plans = drawn.first_items(4).map(((sold, first_rate)) => mended(sold, first_rate))
  book = book_of(lowest, highest, plans)
  for sold in plans {
    months = edges(sold) + quantities
    expect_choice(book, plans, months)
    expect_choice(book, plans, [sold.offer.last])

    // Most of those have no answer, so this one keeps to a plan's offer.
    offered = months.filter(quantity => max(sold.offer.first, 0) <= quantity <= sold.offer.last)
    if not offered.is_empty() { expect_choice(book, plans, offered) }
  }
}
