data Tariff { name: Text, fee: Int = 0, free_units: Int = 0, rate: Int }

fn price(tariff: Tariff, units: Int) -> Int {
  tariff.fee + max(units - tariff.free_units, 0) * tariff.rate
}

fn quote(tariffs: Envelope<Tariff>, units: Int) -> Text {
  best = tariffs.cheapest(units, price) else return "nothing"
  "{best.curve.name} {best.cost}"
}

test "each quantity gets its cheapest tariff" {
  var tariffs = Envelope<Tariff>.new(0, 1000)
  expect quote(tariffs, 5) == "nothing"
  tariffs.insert(Tariff { name: "casual", rate: 10 }, price)
  tariffs.insert(Tariff { name: "flat", fee: 2000, rate: 0 }, price)
  tariffs.insert(Tariff { name: "regular", fee: 300, rate: 4 }, price)
  expect quote(tariffs, 0) == "casual 0" and quote(tariffs, 49) == "casual 490"
  expect quote(tariffs, 51) == "regular 504" and quote(tariffs, 1000) == "flat 2000"
  expect quote(tariffs, -1) == "nothing" and quote(tariffs, 1001) == "nothing"
}

test "tariffs that are both free at first, and cross later" {
  small = Tariff { name: "small", free_units: 100, rate: 2 }
  large = Tariff { name: "large", free_units: 130, rate: 5 }
  var tariffs = Envelope<Tariff>.new(0, each(150, 151, 199, 240, 300, 1000))
  for tariff in each([small, large], [large, small]) { tariffs.insert(tariff, price) }
  for units in 0..=tariffs.range.last {
    expect tariffs.cheapest(units, price)?.cost == min(price(small, units), price(large, units))
  }
}

test "a range needs a position, and one is enough" {
  expect Envelope<Tariff>.new(3, 2) fails EmptyRange { first: 3, last: 2 }
  expect "{EmptyRange { first: 3, last: 2 }}" == "there are no positions from 3 to 2"
  var tariffs = Envelope<Tariff>.new(3, 3)
  for rate in [5, 2, 7] { tariffs.insert(Tariff { name: "at {rate}", rate }, price) }
  expect quote(tariffs, 3) == "at 2 6"
}

test "a cost can be any ordered value, so a tuple can break ties" {
  var tariffs = Envelope<Tariff>.new(0, 20)
  for name in each(["a", "b"], ["b", "a"]) {
    tariffs.insert(Tariff { name, rate: 1 }, price_then_name)
  }

  expect tariffs.cheapest(each(0..=20), price_then_name)?.curve.name == "a"
}

fn price_then_name(tariff: Tariff, units: Int) -> (Int, Text) {
  (price(tariff, units), tariff.name)
}

// The numbers are small, so that curves often tie.
type Small = Int where -12 <= it <= 12

// Any two curves of one shape cross at most once. Two vees may be equal along a whole arm, and two
// ramps along their flat parts.
type Shape = line | parabola | vee | ramp
data Sample { a: Small, b: Small }

fn sample_cost(shape: Shape, sample: Sample, x: Int) -> Int {
  match shape {
    :line => sample.a * x + sample.b
    :parabola => (x - sample.a) * (x - sample.a) + sample.b
    :vee => (x - sample.a).abs() + sample.b
    :ramp => max(x - sample.a, 0) * sample.b.abs()
  }
}

test "it agrees with evaluating every curve" (shape: Shape, a: Small, b: Small, samples: [Sample]) {
  (first, last) = (min(a, b), max(a, b))
  var envelope = Envelope<Sample>.new(first, last)
  for done, sample in samples {
    envelope.insert(sample, (curve, x) => sample_cost(shape, curve, x))
    inserted = samples[..=done]
    for x in first..=last {
      best = try envelope.cheapest(x, (curve, at) => sample_cost(shape, curve, at))
      expect best.cost == inserted.map(curve => sample_cost(shape, curve, x)).min()
      expect inserted.has(best.curve) and best.cost == sample_cost(shape, best.curve, x)
    }
  }
}
