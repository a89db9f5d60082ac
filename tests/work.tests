// Counts the calls of the cost function, to check the times that README.md promises.
import lichao { Envelope }
import random

// The distance from a point. Each of these is the cheapest at its own point, so none is dropped,
// and points that are close together have to go all the way down the tree to be told apart.
fn distance(point: Int, position: Int) -> i128 { (i128(position) - point).abs() }

fn counted(edit calls: Int, point: Int, position: Int) -> i128 {
  calls += 1
  distance(point, position)
}

// A leaf keeps a list, in which this many curves may overlap. They all go down together when it's
// full, so one insertion may do the work that was put off by that many.
const waiting = 33

test "the work is bounded by the number of levels, however many curves there are" {
  (first, last, levels) =
    each((0, 1023, 11), (0, 999_999_999, 31), (Int.min_value(), Int.max_value(), 65))

  var points = List.filled_by(300, i => i), rng = random.new(1)
  if each(false, true) { rng.shuffle(edit points) }
  var envelope = Envelope<Int>.new(first, last)
  var longest_query = 0
  var all_inserting = 0
  var all_segments = 0
  for done, point in points {
    var inserting = 0, segment = 0, querying = 0
    envelope.insert(point, (curve, x) => counted(edit inserting, curve, x))
    all_inserting += inserting
    expect inserting <= 12 * levels * (waiting + 1) and all_inserting <= 12 * levels * (done + 1)

    envelope.insert_segment(
      point + 300,
      first + 1,
      last - 1,
      (curve, x) => counted(edit segment, curve, x),
    )
    all_segments += segment
    expect segment <= 12 * levels * (levels + waiting)
    expect all_segments <= 12 * levels * levels * (done + 1)

    expect envelope.cheapest(point, (curve, x) => counted(edit querying, curve, x))?.cost == 0
    expect querying <= levels + waiting
    longest_query = max(longest_query, querying)
  }

  // The bounds would show little if the tree had stayed shallow.
  expect longest_query >= levels - 2
}

test "a query's work is bounded however many sliding segments overlap" {
  (width, levels) = (each(10, 70, 500), 11)
  var envelope = Envelope<Int>.new(0, 1023)
  for start in 0..600 {
    var querying = 0
    envelope.insert_segment(start + width / 2, start, start + width, distance)
    expect envelope.cheapest(start, (curve, x) => counted(edit querying, curve, x)) is not none
    expect querying <= levels + waiting
  }
}

test "inserting the same curve again stops at the root" {
  var envelope = Envelope<Int>.new(Int.min_value(), Int.max_value()), calls = 0
  for _ in 0..100 {
    envelope.insert(7, (curve, x) => counted(edit calls, curve, x))
  }

  expect calls <= 12 * 100
}
