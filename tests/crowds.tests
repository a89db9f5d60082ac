// Compares envelopes of hundreds of entries with the plain version, a list that's searched in full.
// What a tree does depends on how its entries crowd together, and on the order that they come in.
import lichao { Envelope, Line, Lines }
import random

type Order = scattered | rising | falling | roughly_rising
type Mix = whole | short | any_length | everything

// An entry is at its cheapest around its point. A whole-range one has no ends.
data Entry { point: Int, extra: Int, ends: (Int, Int)? }
data Crowd { first: Int, last: Int, entries: List<Entry> }

fn Entry.applies_at(self, x: Int) -> Bool {
  (first, last) = @ends else return true
  first <= x <= last
}

// The range may hug the points, cut some of them off, or be far wider than they are.
fn draw_crowd(order: Order, mix: Mix, edit rng: random.Rng) -> Crowd {
  (count, gap) = (20 + rng.below(400), 1 + rng.below(1 << rng.below(21)))
  (width, noise) = (count * gap, 1 + rng.below(1 + gap * gap * 4.pow(rng.below(4))))
  entries = List.filled_by(count, i => {
    point = match order {
      :scattered => rng.below(width)
      :rising => i * gap
      :falling => width - i * gap
      :roughly_rising => (i + rng.below(8)) * gap + rng.below(gap)
    }

    kind = if mix is :everything { Mix.all[rng.below(3)] } else { mix }
    length = 1 + if kind is :short { 6 * gap } else { rng.below(width) }
    ends = (point - rng.below(length), point + rng.below(length))
    Entry { point, extra: rng.below(noise), ends: if kind is :whole { none } else { ends } }
  })

  first = [0, width / 4, -rng.below(1 << rng.below(62)), Int.min_value()][rng.below(4)]
  last = [width, width / 2, width + rng.below(1 << rng.below(62)), Int.max_value()][rng.below(4)]
  Crowd { first, last, entries }
}

// The places where an answer is likeliest to go wrong, once `done` has been inserted.
fn Crowd.draw_positions(self, done: Int, edit rng: random.Rng) -> List<Int> {
  var positions = List<Int>()
  for entry in [@entries[done], @entries[rng.below(done + 1)]] {
    round = entry.point.round_down(1 << rng.below(30))
    (first, last) = entry.ends else (round, round - 1)
    positions.push([entry.point, round, round - 1, first - 1, first, last, last + 1][rng.below(7)])
  }

  if rng.below(20) == 0 { positions.extend([@first, @last]) }
  positions
}

// `found` has the answer's index among the entries, and its cost.
fn Crowd.expect_answer(
  self,
  done: Int,
  x: Int,
  found: (Int, i128)?,
  cost_at: fn(Entry, Int) -> i128,
) {
  var lowest: i128? = none
  for entry in @entries[..=done] {
    if not (@first <= x <= @last and entry.applies_at(x)) { continue }
    cost = cost_at(entry, x)
    if lowest is not some(known) or cost < known { lowest = cost }
  }

  expect found.map(((_, cost)) => cost) == lowest
  if found is some((index, cost)) {
    expect index <= done and @entries[index].applies_at(x) and cost_at(@entries[index], x) == cost
  }
}

fn tangent(entry: Entry, label: Int) -> Line<Int> {
  Line { slope: -2 * entry.point, intercept: entry.point * entry.point + entry.extra, label }
}

test "crowds of lines agree with the plain version" (order: Order, mix: Mix, seed: u32) {
  set_time_limit(120s)
  var rng = random.new(seed)
  crowd = draw_crowd(order, mix, edit rng)
  var lines = Lines<Int>.new(crowd.first, crowd.last)
  for done, entry in crowd.entries {
    if entry.ends is some((first, last)) {
      lines.insert_segment(tangent(entry, done), first, last)
    } else {
      lines.insert(tangent(entry, done))
    }

    for x in crowd.draw_positions(done, edit rng) {
      found = lines.cheapest(x).map(best => (best.curve.label, best.cost))
      crowd.expect_answer(done, x, found, (each, at) => tangent(each, 0).cost_at(at))
    }
  }
}

// Two of these may be equal along a whole arm.
fn vee(entry: Entry, x: Int) -> i128 { (i128(x) - entry.point).abs() + entry.extra.isqrt() }

fn Crowd.checked_vee(self, index: Int, x: Int) -> i128 {
  expect @first <= x <= @last and @entries[index].applies_at(x)
  vee(@entries[index], x)
}

test "crowds of curves agree with the plain version" (order: Order, mix: Mix, seed: u32) {
  set_time_limit(120s)
  var rng = random.new(seed)
  crowd = draw_crowd(order, mix, edit rng)
  var envelope = Envelope<Int>.new(crowd.first, crowd.last)
  for done, entry in crowd.entries {
    if entry.ends is some((first, last)) {
      envelope.insert_segment(done, first, last, (index, x) => crowd.checked_vee(index, x))
    } else {
      envelope.insert(done, (index, x) => crowd.checked_vee(index, x))
    }

    for x in crowd.draw_positions(done, edit rng) {
      best = envelope.cheapest(x, (index, at) => crowd.checked_vee(index, at))
      crowd.expect_answer(done, x, best.map(found => (copy found.curve, found.cost)), vee)
    }
  }
}

unique type Voucher { point: Int }

fn distance(voucher: Voucher, x: Int) -> Int { (x - voucher.point).abs() }

test "a whole-range entry needn't be something that can be copied" {
  var envelope = Envelope<Voucher>.new(0, 999), lines = Lines<Voucher>.new(0, 999)
  for point in 0..200 {
    envelope.insert(Voucher { point }, distance)
    lines.insert(Line { slope: -2 * point, intercept: point * point, label: Voucher { point } })
  }

  for x in 0..200 {
    expect envelope.cheapest(x, distance)?.curve.point == x
    expect lines.cheapest(x)?.curve.label.point == x
  }
}
