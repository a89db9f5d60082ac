// Curves that are equal along one stretch, wherever that lies.
import lichao { Envelope }
import random
import ./helpers/patterns { are_allowed_together }

type Curve =
  | steady          // The next two are each equal to this from 400 to 599.
  | crosses_after   // It's cheaper on both sides of that stretch, and dearer from 800.
  | crosses_before  // It's cheaper below 200, and dearer on both sides of the stretch.
  | zero            // The next two are each compared with this.
  | flickers        // It's equal at even positions, and from 400 to 600. It crosses at 800.
  | dips_once       // It's equal from 2^60 until its dip, and dearer after that.

const dip = 3 << 60

fn cost(curve: Curve, x: Int) -> Int {
  match curve {
    :steady => 10 * x
    :crosses_after => x * if x < 400 { 8 } else if x < 600 { 10 } else if x < 800 { 9 } else { 12 }
    :crosses_before => x
      * if x < 200 { 8 } else if x < 400 { 12 } else if x < 600 { 10 } else { 11 }
    :zero => 0
    :flickers => if x % 2 == 0 or 400 <= x <= 600 { 0 } else if x < 800 { -1 } else { 1 }
    :dips_once => if x < 1 << 60 or x == dip { -1 } else if x < dip { 0 } else { 1 }
  }
}

// A test that calls this runs once for each order of insertion.
fn envelope_of(one: Curve, other: Curve, last: Int = 1000) -> Envelope<Curve> {
  var envelope = Envelope<Curve>.new(0, last)
  for curve in each([one, other], [other, one]) { envelope.insert(curve, cost) }
  envelope
}

fn answer(envelope: Envelope<Curve>, x: Int) -> Text {
  best = envelope.cheapest(x, cost) else return "nothing"
  "{best.curve.name} {best.cost}"
}

test "a stretch before the crossing" {
  envelope = envelope_of(:steady, :crosses_after)
  expect [399, 600, 700, 799, 800].map(x => answer(envelope, x)) == [
    "crosses_after 3192", "crosses_after 5400", "crosses_after 6300", "crosses_after 7191",
    "steady 8000",
  ]
  expect envelope.cheapest(500, cost)?.cost == 5000
}

test "a stretch after the crossing" {
  envelope = envelope_of(:steady, :crosses_before)
  expect [100, 300, 700].map(x => answer(envelope, x))
    == ["crosses_before 800", "steady 3000", "steady 7000"]
  expect envelope.cheapest(500, cost)?.cost == 5000
}

test "a stretch between two segments" {
  var envelope = Envelope<Curve>.new(0, 1000)
  for curve in each([Curve.steady, :crosses_after], [Curve.crosses_after, :steady]) {
    envelope.insert_segment(curve, 100, 900, cost)
  }

  expect [99, 100, 700, 900, 901].map(x => answer(envelope, x))
    == ["nothing", "crosses_after 800", "crosses_after 6300", "steady 9000", "nothing"]
}

test "a stretch among ties at single positions" {
  envelope = envelope_of(:zero, :flickers)
  expect [399, 601, 799, 801].map(x => answer(envelope, x))
    == ["flickers -1", "flickers -1", "flickers -1", "zero 0"]
  expect envelope.cheapest(500, cost)?.cost == 0
}

test "a single cheaper position at the end of a huge stretch" {
  envelope = envelope_of(:zero, :dips_once, (1 << 62) - 1)
  expect [0, dip, dip + 1].map(x => answer(envelope, x))
    == ["dips_once -1", "dips_once -1", "zero 0"]
  expect envelope.cheapest(1 << 61, cost)?.cost == 0
}

const positions = 40

// A curve with a cost for each position, which applies from first to last.
data Steps { costs: List<Int>, first: Int, last: Int }

fn Steps.cost_at(self, x: Int) -> Int {
  expect @first <= x <= @last
  @costs[x]
}

// There are few costs, so two of these are often equal, along a stretch or at a single position.
fn draw_steps(edit rng: random.Rng) -> Steps {
  var cost = rng.below(5)
  costs = List.filled_by(positions, _ => {
    if rng.below(8) == 0 { cost = rng.below(5) }
    cost
  })

  if rng.below(3) > 0 { return Steps { costs, first: 0, last: positions - 1 } }
  (a, b) = (rng.below(positions), rng.below(positions))
  Steps { costs, first: min(a, b), last: max(a, b) }
}

fn Steps.goes_with(self, other: Steps) -> Bool {
  (first, last) = (max(@first, other.first), min(@last, other.last))
  first > last or are_allowed_together(@costs[first..=last], other.costs[first..=last])
}

test "any curves that are allowed together give the lowest cost" (seed: u32) {
  var rng = random.new(seed), curves = List<Steps>()
  var envelope = Envelope<Steps>.new(0, positions - 1)
  for _ in 0..60 {
    added = draw_steps(edit rng)
    if not curves.all(other => added.goes_with(other)) { continue }
    curves.push(added)
    if added.last - added.first == positions - 1 {
      envelope.insert(added, Steps.cost_at)
    } else {
      envelope.insert_segment(added, added.first, added.last, Steps.cost_at)
    }

    for x in 0..positions {
      applying = curves.filter(each => each.first <= x <= each.last)
      expect envelope.cheapest(x, Steps.cost_at)?.cost == applying.map(each => each.costs[x]).min()
    }
  }
}
