// Compares envelopes of hundreds of entries with the plain version, a list that's searched in full.
// What a tree does depends on how its entries crowd together, and on the order that they come in.
import lichao { Envelope, Lines }
import random
import ./helpers/entries { Insertion, Length, Order, add_curve, add_line, tangent }

// A curve is at its cheapest around its point, and an extra cost raises all of it.
data Dip { point: Int, extra: Int }
data Crowd { first: Int, last: Int, entries: List<Insertion<Dip>> }

// The range may hug the points, cut some of them off, or be far wider than they are.
fn draw_crowd(order: Order, length: Length, edit rng: random.Rng) -> Crowd {
  (count, gap) = (20 + rng.below(400), 1 + rng.below(1 << rng.below(21)))
  (width, noise) = (count * gap, 1 + rng.below(1 + gap * gap * 4.pow(rng.below(4))))
  entries = List.filled_by(count, i => {
    point = gap * order.draw_rank(i, count, edit rng)
      + if order is :scattered | :roughly_rising { rng.below(gap) } else { 0 }
    kind = length.draw_one(edit rng)
    radius = 1 + if kind is :short { 6 * gap } else { rng.below(width) }
    ends = (point - rng.below(radius), point + rng.below(radius))
    curve = Dip { point, extra: rng.below(noise) }
    Insertion { curve, ends: if kind is :whole { none } else { ends } }
  })

  first = [0, width / 4, -rng.below(1 << rng.below(62)), Int.min_value()][rng.below(4)]
  last =
    [width - gap, width / 2, width + rng.below(1 << rng.below(62)), Int.max_value()][rng.below(4)]
  Crowd { first, last, entries }
}

// The places where an answer is likeliest to go wrong, once `done` has been inserted.
fn Crowd.draw_positions(self, done: Int, edit rng: random.Rng) -> List<Int> {
  var positions = List<Int>()
  for entry in [@entries[done], @entries[rng.below(done + 1)]] {
    point = entry.curve.point
    round = point.round_down(1 << rng.below(30))
    (first, last) = entry.ends else (round, round - 1)
    positions.push([point, round, round - 1, first - 1, first, last, last + 1][rng.below(7)])
  }

  if rng.below(20) == 0 { positions.extend([@first, @last]) }
  positions
}

// `found` has the answer's index among the entries, and its cost.
fn Crowd.expect_answer(
  self,
  done: Int,
  x: Int,
  found: (Int, i128)?,
  cost_at: fn(Dip, Int) -> i128,
) {
  var lowest: i128? = none
  for entry in @entries[..=done] {
    if not (@first <= x <= @last and entry.applies_at(x)) { continue }
    cost = cost_at(entry.curve, x)
    if lowest is not some(known) or cost < known { lowest = cost }
  }

  expect found.map(((_, cost)) => cost) == lowest
  if found is some((index, cost)) {
    expect index <= done and @entries[index].applies_at(x)
    expect cost_at(@entries[index].curve, x) == cost
  }
}

test "crowds of lines agree with the plain version" (order: Order, length: Length, seed: u32) {
  set_time_limit(120s)
  var rng = random.new(seed)
  crowd = draw_crowd(order, length, edit rng)
  var lines = Lines<Int>.new(crowd.first, crowd.last)
  for done, entry in crowd.entries {
    add_line(edit lines, tangent(entry.curve.point, done, entry.curve.extra), entry.ends)
    for x in crowd.draw_positions(done, edit rng) {
      found = lines.cheapest(x).map(best => (best.curve.label, best.cost))
      crowd.expect_answer(done, x, found, (dip, at) => tangent(dip.point, 0, dip.extra).cost_at(at))
    }
  }
}

// Two of these may be equal along a whole arm.
fn vee(dip: Dip, x: Int) -> i128 { (i128(x) - dip.point).abs() + dip.extra.isqrt() }

fn Crowd.checked_vee(self, index: Int, x: Int) -> i128 {
  expect @first <= x <= @last and @entries[index].applies_at(x)
  vee(@entries[index].curve, x)
}

test "crowds of curves agree with the plain version" (order: Order, length: Length, seed: u32) {
  set_time_limit(120s)
  var rng = random.new(seed)
  crowd = draw_crowd(order, length, edit rng)
  var envelope = Envelope<Int>.new(crowd.first, crowd.last)
  for done, entry in crowd.entries {
    add_curve(edit envelope, done, entry.ends, (index, x) => crowd.checked_vee(index, x))
    for x in crowd.draw_positions(done, edit rng) {
      best = envelope.cheapest(x, (index, at) => crowd.checked_vee(index, at))
      crowd.expect_answer(done, x, best.map(found => (copy found.curve, found.cost)), vee)
    }
  }
}

unique type Voucher { point: Int }

fn distance(voucher: Voucher, x: Int) -> Int { (x - voucher.point).abs() }

test "a whole-range entry needn't be something that can be copied" {
  var envelope = Envelope<Voucher>.new(0, 999), lines = Lines<Voucher>.new(0, 999)
  for point in 0..200 {
    envelope.insert(Voucher { point }, distance)
    lines.insert(tangent(point, Voucher { point }))
  }

  for x in 0..200 {
    expect envelope.cheapest(x, distance)?.curve.point == x
    expect lines.cheapest(x)?.curve.label.point == x
  }
}
