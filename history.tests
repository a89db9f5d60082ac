import ./plan { Offer, Tier }

fn one_rate(fee: Int, rate: Int) -> Plan<Text> {
  Plan { label: "plan", fee, tiers: [Tier { first_unit: 1, rate }] }
}

fn billed(sold: Plan<Text>, months: [Int]) -> Text {
  total_bill(sold, months).map(total => "{total}") else "none"
}

test "the fee is charged in a month of 0, and in each month that's repeated" {
  expect billed(one_rate(100, 10), [0, 5, 5]) == "400"
}

test "a plan has no total if it's not on offer in some month, even with a cap" {
  sold = Plan { ..one_rate(0, 1), cap: 15, offer: Offer { first: 10, last: 20 } }
  expect billed(sold, [10, 20]) == "25"
  expect billed(sold, [10, each(Int.min_value(), -1, 9, 21), 20]) == "none"
}

test "a total is exact past either end of an i128" {
  (lowest, highest) = (Int.min_value(), Int.max_value())
  expect billed(one_rate(highest, highest), [highest; 3])
    == "255211775190703847569860839463261831168"
  expect billed(one_rate(lowest, lowest), [highest; 3])
    == "-255211775190703847597530955573826158592"
}
