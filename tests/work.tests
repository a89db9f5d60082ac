// Counts the calls of the cost function, to check the times that README.md promises.
import lichao { Envelope, Line }
import random
import ./helpers/entries { Ends, add_curve }
import ./helpers/limits { query_limit }

// The distance from a point. Each of these is the cheapest at its own point, so none is dropped,
// and points that are close together have to go all the way down the tree to be told apart.
fn distance(point: Int, position: Int) -> i128 { (i128(position) - point).abs() }

// When curves come as they do in the first two tests, a leaf's list is full at this many. They all
// go down together, so one insertion may do the work that was put off by that many.
const waiting = 33

fn count_insertion(edit envelope: Envelope<Int>, point: Int, ends: Ends) -> Int {
  var calls = 0
  add_curve(edit envelope, point, ends, (curve, x) => {
    calls += 1
    distance(curve, x)
  })

  calls
}

fn count_query<Curve: Owned>(
  envelope: Envelope<Curve>,
  position: Int,
  cost_at: fn(Curve, Int) -> i128,
) -> Int {
  var calls = 0
  _ = envelope.cheapest(position, (curve, x) => {
    calls += 1
    cost_at(curve, x)
  })

  calls
}

test "the work is bounded by the number of levels, however many curves there are" {
  (first, last, levels) =
    each((0, 1023, 11), (0, 999_999_999, 31), (Int.min_value(), Int.max_value(), 65))

  var points = List.filled_by(300, i => i), rng = random.new(1)
  if each(false, true) { rng.shuffle(edit points) }
  var envelope = Envelope<Int>.new(first, last)
  var longest_query = 0
  var all_inserting = 0
  var all_segments = 0
  for done, point in points {
    inserting = count_insertion(edit envelope, point, none)
    all_inserting += inserting
    expect inserting <= 12 * levels * (waiting + 1) and all_inserting <= 12 * levels * (done + 1)

    segment = count_insertion(edit envelope, point + 300, (first + 1, last - 1))
    all_segments += segment
    expect segment <= 12 * levels * (levels + waiting)
    expect all_segments <= 12 * levels * levels * (done + 1)

    expect envelope.cheapest(point, distance)?.cost == 0
    querying = count_query(envelope, point, distance)
    expect querying <= levels + waiting
    longest_query = max(longest_query, querying)
  }

  // The bounds would show little if the tree had stayed shallow.
  expect longest_query >= levels - 2
}

test "a query's work is bounded however many sliding segments overlap" {
  (width, levels) = (each(10, 70, 500), 11)
  var envelope = Envelope<Int>.new(0, 1023)
  for start in 0..600 {
    envelope.insert_segment(start + width / 2, start, start + width, distance)
    expect envelope.cheapest(start, distance) is not none
    expect count_query(envelope, start, distance) <= levels + waiting
  }
}

test "65 segments can overlap in a leaf, and one more divides it" {
  var envelope = Envelope<Int>.new(0, 1023)
  for last in 200..=231 { envelope.insert_segment(last, 10, last, distance) }
  for point in 0..33 { envelope.insert_segment(point, 10, 190, distance) }
  expect count_query(envelope, 100, distance) == 65
  envelope.insert_segment(33, 10, 190, distance)
  expect count_query(envelope, 100, distance) < 11
}

// Each of these is cheaper than those before it at 0, and dearer everywhere else.
fn spike(number: Int) -> Line<Int> {
  Line { slope: 1000 * number, intercept: -number, label: number }
}

test "a query can reach the limit" {
  range_last = (1 << 20) - 1
  var envelope = Envelope<Line<Int>>.new(0, range_last)
  flat = Line { slope: 0, intercept: -1000, label: 0 }

  // The first of these make the pages down to the slot from 0 to 255, and the rest fill that slot.
  for _ in 0..34 { envelope.insert_segment(flat, 300, 400, Line.cost_at) }
  for count in 0..65 {
    envelope.insert_segment(flat, 0, if count < 32 { 200 } else { 190 }, Line.cost_at)
  }

  // Whole-range curves leave those where they are. They take 16 nodes, and half fill a leaf below.
  for number in 1..=48 { envelope.insert(spike(number), Line.cost_at) }

  // These lose all but 0 and 1 on their way down, so they fit in front.
  for number in 49..=81 { envelope.insert_segment(spike(number), 0, 256, Line.cost_at) }
  expect count_query(envelope, 0, Line.cost_at) == query_limit(0, range_last)

  // Whatever comes next, the count can't go up.
  last = each(0, 1, 180, 256, 5000, Int.max_value())
  for number in 82..300 {
    envelope.insert_segment(spike(number), 0, last, Line.cost_at)
    expect count_query(envelope, 0, Line.cost_at) <= query_limit(0, range_last)
  }
}

// Runs of about 32 curves, with nearly the same ends, are what crowd a slot the most.
test "no query passes the limit, however curves pile up on one position" (seed: u32) {
  set_time_limit(120s)
  var rng = random.new(seed)
  levels = 6 + rng.below(35)
  (last, point) = ((1 << (levels - 1)) - 1, rng.below(1 << rng.below(levels)))
  var envelope = Envelope<Int>.new(0, last)
  for _ in 0..8 {
    (before, after) = (rng.below(1 << rng.below(levels)), rng.below(1 << rng.below(levels)))
    is_whole = rng.below(3) == 0
    for step in 0..30 + rng.below(5) {
      curve = point + rng.below(1 + before + after) - before
      if is_whole {
        envelope.insert(curve, distance)
      } else {
        envelope.insert_segment(curve, point - before, point + after + step % 2, distance)
      }

      expect count_query(envelope, point, distance) <= query_limit(0, last)
    }
  }
}

// This is equal to a cost of 0 from -radius to radius. It's cheaper before that and just after, and
// dearer from there on.
fn terrace(radius: Int, x: Int) -> Int {
  if x < -radius or x == radius + 1 { -1 } else if x <= radius { 0 } else { 1 }
}

test "a stretch takes one search, however long it is" {
  (radius, levels) = (1 << each(0..=62), 65)
  var envelope = Envelope<Bool>.new(Int.min_value(), Int.max_value()), calls = 0
  for is_flat in each([true, false], [false, true]) {
    envelope.insert(is_flat, (flat, x) => {
      calls += 1
      if flat { 0 } else { terrace(radius, x) }
    })
  }

  expect calls <= 12 + 4 * levels
  for x in [-radius - 1, -radius, radius, radius + 1, radius + 2] {
    best = envelope.cheapest(x, (flat, at) => if flat { 0 } else { terrace(radius, at) })
    expect best?.cost == min(terrace(radius, x), 0)
  }
}

test "inserting the same curve again stops at the root" {
  var envelope = Envelope<Int>.new(Int.min_value(), Int.max_value()), calls = 0
  for _ in 0..100 { calls += count_insertion(edit envelope, 7, none) }
  expect calls <= 12 * 100
}
