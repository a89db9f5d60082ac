// The answers of Lines, through its public calls.
import big
import lichao { EmptyRange, Line, Lines }
import random
import ./helpers/entries { Ends, Insertion, add_line, in_order, tangent }

const lowest = Int.min_value()
const highest = Int.max_value()

test "the cheapest line is named by its label" {
  var plans = Lines<Text>.new(0, 1_000_000)
  plans.insert(Line { slope: 10, intercept: 0, label: "casual" })
  plans.insert(Line { slope: 4, intercept: 300, label: "regular" })
  plans.insert_segment(Line { slope: 3, intercept: 0, label: "bulk" }, 5000, 20_000)

  best = try plans.cheapest(100)
  expect best.curve.label == "regular" and best.cost == 700
  expect plans.cheapest(5000)?.curve.label == "bulk"
  expect plans.cheapest(-1) is none
}

test "lines and their copy take entries separately" {
  var original = Lines<Text>.new(0, 100)
  original.insert(Line { slope: 10, intercept: 0, label: "casual" })
  var copied = copy original
  copied.insert(Line { slope: 1, intercept: 0, label: "promo" })
  original.insert(Line { slope: 4, intercept: 100, label: "regular" })
  expect original.cheapest(50)?.cost == 300 and copied.cheapest(50)?.cost == 50
}

test "empty ranges are refused" {
  expect Lines<Int>.new(highest, lowest) fails EmptyRange { .. }
  var lines = Lines<Int>.new(0, 9)
  expect lines.insert_segment(Line { slope: 0, intercept: 0, label: 0 }, 1, 0) fails EmptyRange {
    ..,
  }
}

test "the most extreme costs are exact" {
  var lines = Lines<Text>.new(lowest, highest)
  lines.insert(Line { slope: lowest, intercept: highest, label: "falling" })
  expect "{(try lines.cheapest(lowest)).cost}" == "85070591730234615875067023894796828671"
  lines.insert(Line { slope: highest, intercept: lowest, label: "rising" })
  expect "{(try lines.cheapest(lowest)).cost}" == "-85070591730234615865843651857942052864"
  expect lines.cheapest(highest)?.curve.label == "falling"
}

// The plain version: a list that's searched in full, in numbers of any size.
fn plain_cost(entry: Insertion<Line<Int>>, position: Int) -> big.Integer? {
  if not entry.applies_at(position) { return none }
  big.Integer.from_int(entry.curve.slope).mul_int(position).add_int(entry.curve.intercept)
}

// Each line is inserted with its index for a label.
fn expect_agreement(entries: [Insertion<Line<Int>>], positions: [Int]) {
  var lines = Lines<Int>.new(lowest, highest)
  for label, entry in entries {
    add_line(edit lines, Line { ..entry.curve, label }, entry.ends)
  }

  for position in positions {
    var costs = entries.filter_map(entry => plain_cost(entry, position))
    costs.sort_with((a, b) => a.compare(b) < 0)
    expected = costs.first()
    best = lines.cheapest(position)
    expect best.map(found => "{found.cost}") == expected.map(cost => "{cost}")
    if best is some(found) {
      expect plain_cost(entries[found.curve.label], position) == expected
    }
  }
}

test "it agrees with the plain version on any Ints" (drawn: [(Int, Int, Ends)], positions: [Int]) {
  entries = drawn.map(((slope, intercept, ends)) => {
    Insertion { curve: Line { slope, intercept, label: 0 }, ends: in_order(ends) }
  })

  edges = entries.flat_map(entry => {
    (first, last) = entry.ends else (lowest, highest)
    [first.checked_sub(1), first, last, last.checked_add(1)].filter_map(x => x)
  })

  expect_agreement(entries, positions + edges)
}

// Each tangent of a parabola is the cheapest somewhere, so these fill many levels of the tree.
test "it agrees with the plain version on lines that all matter" {
  var rng = random.new(each(1, 2))
  var entries = List.filled_by(200, i => {
    touch = i - 100
    ends: Ends = if i % 3 == 0 { (touch - rng.below(40), touch + rng.below(40)) } else { none }
    Insertion { curve: tangent(touch, 0), ends }
  })

  rng.shuffle(edit entries)
  expect_agreement(entries, List.filled_by(220, i => i - 110))
}

// Small numbers make lines tie, repeat and run parallel. A line is only kept for where it wins, so
// a tie that each of two lines left to the other would lose the answer.
test "it agrees with the plain version on lines that often tie" {
  var rng = random.new(each(0..30))
  entries = List.filled_by(60, _ => {
    (touch, a, b) = (rng.below(24) - 12, rng.below(40) - 20, rng.below(40) - 20)
    ends = if rng.below(3) == 0 { in_order((a, b)) } else { none }
    Insertion { curve: tangent(touch, 0, extra: rng.below(2)), ends }
  })

  expect_agreement(entries, List.filled_by(44, i => i - 22))
}
