// An Envelope's answers, through its public calls.
import lichao { EmptyRange, Envelope }
import random
import ./helpers/entries { Insertion, add_curve, in_order }

data Tariff { name: Text, fee: Int = 0, free_units: Int = 0, rate: Int }

fn price(tariff: Tariff, units: Int) -> Int {
  tariff.fee + max(units - tariff.free_units, 0) * tariff.rate
}

fn quote(tariffs: Envelope<Tariff>, units: Int) -> Text {
  best = tariffs.cheapest(units, price) else return "nothing"
  "{best.curve.name} {best.cost}"
}

test "each quantity gets its cheapest tariff" {
  var tariffs = Envelope<Tariff>.new(0, 1000)
  expect quote(tariffs, 5) == "nothing"
  tariffs.insert(Tariff { name: "casual", rate: 10 }, price)
  tariffs.insert(Tariff { name: "flat", fee: 2000, rate: 0 }, price)
  tariffs.insert(Tariff { name: "regular", fee: 300, rate: 4 }, price)
  expect quote(tariffs, 0) == "casual 0" and quote(tariffs, 49) == "casual 490"
  expect quote(tariffs, 51) == "regular 504" and quote(tariffs, 1000) == "flat 2000"
  expect quote(tariffs, -1) == "nothing" and quote(tariffs, 1001) == "nothing"
}

test "tariffs that are both free at first, and cross later" {
  small = Tariff { name: "small", free_units: 100, rate: 2 }
  large = Tariff { name: "large", free_units: 130, rate: 5 }
  last = each(150, 151, 199, 240, 300, 1000)
  var tariffs = Envelope<Tariff>.new(0, last)
  for tariff in each([small, large], [large, small]) { tariffs.insert(tariff, price) }
  for units in 0..=last {
    expect tariffs.cheapest(units, price)?.cost == min(price(small, units), price(large, units))
  }
}

// These never cross, but they're equal along two stretches, so they can't be inserted whole.
test "tariffs with the same allowance and cap can each be inserted as two segments" {
  (cap, last) = (5000, 10_000)
  dear = Tariff { name: "dear", free_units: 100, rate: 5 }
  cheap = Tariff { name: "cheap", free_units: 100, rate: 2 }
  var tariffs = Envelope<Tariff>.new(0, last)
  for tariff in each([dear, cheap], [cheap, dear]) {
    reaches_cap = tariff.free_units + cap / tariff.rate
    tariffs.insert_segment(tariff, 0, reaches_cap - 1, (one, units) => min(price(one, units), cap))
    tariffs.insert_segment(tariff, reaches_cap, last, (one, units) => min(price(one, units), cap))
  }

  for units in 0..=last {
    best = tariffs.cheapest(units, (one, at) => min(price(one, at), cap))
    expect best?.cost == min(price(cheap, units), cap)
  }
}

// Rounded to cents first, these would be equal along many stretches.
test "costs can be compared in thousandths of a cent, and the answer rounded" {
  (dear, cheap) = (Tariff { name: "dear", rate: 23 }, Tariff { name: "cheap", rate: 22 })
  var tariffs = Envelope<Tariff>.new(0, 1000)
  for tariff in each([dear, cheap], [cheap, dear]) { tariffs.insert(tariff, price) }
  expect quote(tariffs, 44) == "cheap 968"
  for units in 0..=1000 {
    cents = tariffs.cheapest(units, price).map(best => best.cost / 1000)
    expect cents == min(23 * units / 1000, 22 * units / 1000)
  }
}

test "a range needs a position, and one is enough" {
  expect Envelope<Tariff>.new(3, 2) fails EmptyRange { first: 3, last: 2 }
  expect "{EmptyRange { first: 3, last: 2 }}" == "there are no positions from 3 to 2"
  var tariffs = Envelope<Tariff>.new(3, 3)
  for rate in [5, 2, 7] { tariffs.insert(Tariff { name: "at {rate}", rate }, price) }
  expect quote(tariffs, 3) == "at 2 6"
}

test "a segment applies from its first position to its last, within the range" {
  var tariffs = Envelope<Tariff>.new(0, 100)
  tariffs.insert_segment(Tariff { name: "trial", rate: 1 }, -50, 10, price)
  tariffs.insert_segment(Tariff { name: "bulk", rate: 2 }, 40, 500, price)
  tariffs.insert_segment(Tariff { name: "lucky", rate: 0 }, 77, 77, price)
  tariffs.insert_segment(Tariff { name: "beyond", rate: 0 }, 101, 200, price)
  expect [-1, 10, 11, 39, 40, 76, 77, 100, 101].map(units => quote(tariffs, units)) == [
    "nothing", "trial 10", "nothing", "nothing", "bulk 80", "bulk 152", "lucky 0", "bulk 200",
    "nothing",
  ]
}

test "a cost can be any ordered value, so a tuple can break ties" {
  var tariffs = Envelope<Tariff>.new(0, 20)
  for name in each(["a", "b"], ["b", "a"]) {
    tariffs.insert(Tariff { name, rate: 1 }, price_then_name)
  }

  expect tariffs.cheapest(each(0..=20), price_then_name)?.curve.name == "a"
}

fn price_then_name(tariff: Tariff, units: Int) -> (Int, Text) {
  (price(tariff, units), tariff.name)
}

type Slope = rising | falling

fn float_cost(slope: Slope, x: Int) -> F64 {
  match slope {
    :rising => F64(x) / 2.0
    :falling => 1.5 - F64(x) / 4.0
  }
}

test "a cost can be a float" {
  var envelope = Envelope<Slope>.new(-10, 10)
  for slope in each([Slope.rising, :falling], [Slope.falling, :rising]) {
    envelope.insert(slope, float_cost)
  }

  answers = [-9, 1, 3, 10].filter_map(x => {
    envelope.cheapest(x, float_cost).map(best => "{best.curve.name} {best.cost}")
  })

  expect answers == ["rising -4.5", "rising 0.5", "falling 0.75", "falling -1"]
  expect envelope.cheapest(2, float_cost)?.cost == 1.0
}

// The numbers are small, so that curves often tie.
type Small = Int where -12 <= it <= 12

// Any two curves of one shape cross at most once. Two vees may be equal along a whole arm, and two
// ramps along their flat parts.
type Shape = line | parabola | vee | ramp
data Sample { a: Small, b: Small }

fn sample_cost(shape: Shape, sample: Sample, x: Int) -> Int {
  match shape {
    :line => sample.a * x + sample.b
    :parabola => (x - sample.a) * (x - sample.a) + sample.b
    :vee => (x - sample.a).abs() + sample.b
    :ramp => max(x - sample.a, 0) * sample.b.abs()
  }
}

// A sample, and its ends in either order if it has any.
type Drawn = (Sample, (Small, Small)?)

fn entries_of(drawn: [Drawn]) -> List<Insertion<Sample>> {
  drawn.map(((curve, ends)) => {
    Insertion { curve, ends: in_order(ends.map(((a, b)) => (Int(a), Int(b)))) }
  })
}

// The envelope holds each sample with its ends, so that this can tell where it's asked.
fn checked_cost(shape: Shape, entry: Insertion<Sample>, x: Int) -> Int {
  if not entry.applies_at(x) { panic("a curve was evaluated where it doesn't apply") }
  sample_cost(shape, entry.curve, x)
}

test "it agrees with evaluating every entry" (shape: Shape, a: Small, b: Small, drawn: [Drawn]) {
  (first, last, entries) = (min(a, b), max(a, b), entries_of(drawn))
  var envelope = Envelope<Insertion<Sample>>.new(first, last)
  for done, entry in entries {
    add_curve(edit envelope, entry, entry.ends, (curve, at) => checked_cost(shape, curve, at))
    for x in first - 1..=last + 1 {
      applying = entries[..=done].filter(each => first <= x <= last and each.applies_at(x))
      best = envelope.cheapest(x, (curve, at) => checked_cost(shape, curve, at))
      expect best?.cost == applying.map(each => sample_cost(shape, each.curve, x)).min()
      if best is some(found) {
        expect applying.has(found.curve) and found.cost == checked_cost(shape, found.curve, x)
      }
    }
  }
}

test "insertion order never changes a cost" (shape: Shape, drawn: [Drawn], seed: u32) {
  var shuffled = copy drawn, rng = random.new(seed)
  rng.shuffle(edit shuffled)
  expect lowest_costs(shape, shuffled) == lowest_costs(shape, drawn)
}

fn lowest_costs(shape: Shape, drawn: [Drawn]) -> List<Int?> {
  var envelope = Envelope<Insertion<Sample>>.new(-12, 12)
  for entry in entries_of(drawn) {
    add_curve(edit envelope, entry, entry.ends, (curve, at) => checked_cost(shape, curve, at))
  }

  List.filled_by(
    25,
    i => envelope.cheapest(i - 12, (curve, at) => checked_cost(shape, curve, at))?.cost,
  )
}
