#!/bin/sh
# Makes every call with curves and labels up to the size that README.md says is safe. It builds
# programs, since their tasks may have less stack than a test does. How much they have depends on
# the program's largest frames, so each size gets its own. One more program has a far larger curve,
# in a Frozen.
set -e
mkdir -p tmp/stack

cat > tmp/stack/source.txt << 'END'
import lichao { Book, Envelope, Line, Lines, Offer, Plan, Tier }
import tasks

const size = SIZE

data Rates { point: Int, rates: [Int; size] = [0; size] }

fn distance(curve: Rates, x: Int) -> i128 { (i128(x) - curve.point).abs() }

fn add_wide_segments(last: Int) {
  var envelope = Envelope<Rates>.new(0, last)
  for point in 1..=100 { envelope.insert_segment(Rates { point }, 1, last - 1, distance) }
  best = envelope.cheapest(150, distance) else panic("nothing applies at 150")
  if (best.curve.point, best.cost) != (100, 50) { panic("the answer at 150 is wrong") }
  if envelope.cheapest(0, distance) is not none { panic("something applies at 0") }
}

// A cost function may be inlined, with its locals, into whatever calls it.
fn distance_by_copy(curve: Rates, x: Int) -> i128 {
  if x != 0 { return distance(curve, x) }
  var rates = copy curve.rates
  rates[curve.point] += curve.point
  rates.sum()
}

// Each entry is the cheapest at its own point. The points are side by side, so leaves fill and are
// divided all the way down, by short segments, by the ends of long ones and by whole curves.
const points = 120

fn ends_of(point: Int, last: Int) -> (Int, Int)? {
  if point < 40 { (point, 200) } else if point < 80 { (point, last - 1) } else { none }
}

fn expect_point(point: Int, found: Int?) {
  if found != point { panic("the answer at {point} is wrong") }
}

fn use_envelope(first: Int, last: Int) {
  empty = Envelope<Rates>.new(first, last)
  var envelope = copy empty
  for point in 0..points {
    if ends_of(point, last) is some((from, to)) {
      envelope.insert_segment(Rates { point }, from, to, distance_by_copy)
    } else {
      envelope.insert(Rates { point }, distance_by_copy)
    }
  }

  for x in 0..points { expect_point(x, envelope.cheapest(x, distance_by_copy)?.curve.point) }
  if empty.cheapest(0, distance_by_copy) is not none { panic("the copy changed its original") }
}

fn use_lines(first: Int, last: Int) {
  var lines = Lines<Rates>.new(first, last)
  for point in 0..points {
    line = Line { slope: -2 * point, intercept: point * point, label: Rates { point } }
    if ends_of(point, last) is some((from, to)) {
      lines.insert_segment(line, from, to)
    } else {
      lines.insert(line)
    }
  }

  for x in 0..points { expect_point(x, lines.cheapest(x)?.curve.label.point) }
}

fn use_book(first: Int, last: Int) {
  var book = Book<Rates>.new(first, last)
  for point in 0..points {
    (from, to) = ends_of(point, last) else (first, last)
    book.add(Plan {
      label: Rates { point },
      fee: point * point,
      tiers: [Tier { first_unit: 1, rate: -2 * point }],
      offer: Offer { first: from, last: to },
    })
  }

  rows = book.break_even_table(first, last)
  for x in 0..points {
    expect_point(x, book.quote(x)?.label.point)
    expect_point(x, rows[x].label.point)
    expect_point(x, book.choose_plan([x])?.label.point)
  }
}

fn use_all(first: Int, last: Int) {
  add_wide_segments((1 << 40) - 1)
  add_wide_segments(last)
  use_envelope(first, last)
  use_lines(first, last)
  use_book(first, last)
}

fn main() {
  use_all(Int.min_value(), Int.max_value())
  _ = tasks.map([Int.max_value()], last => use_all(Int.min_value(), last))
}
END

cat > tmp/stack/frozen.stet << 'END'
import lichao { Envelope }
import tasks

data Rates { point: Int, rates: Frozen<List<Int>> }

fn distance(curve: Rates, x: Int) -> i128 { (i128(x) - curve.point).abs() }

fn add_wide_segments(last: Int) {
  var envelope = Envelope<Rates>.new(0, last)
  for point in 1..=100 {
    curve = Rates { point, rates: Frozen.of(List.filled(450_000, 0)) }
    envelope.insert_segment(curve, 1, last - 1, distance)
  }

  best = envelope.cheapest(150, distance) else panic("nothing applies at 150")
  if (best.curve.point, best.cost) != (100, 50) { panic("the answer at 150 is wrong") }
  if envelope.cheapest(0, distance) is not none { panic("something applies at 0") }
}

fn main() {
  add_wide_segments(Int.max_value())
  _ = tasks.map([Int.max_value()], last => add_wide_segments(last))
}
END

# Usage: check INTS_IN_A_CURVE [BUILD_FLAG]
check() {
  program=tmp/stack/of_$1${2:+_dev}
  sed "s/SIZE/$1/" tmp/stack/source.txt > $program.stet
  stet build $2 $program.stet -o $program
  $program
}

(check 17520; check 35040) & smaller=$!
check 65536 & largest=$!

# This keeps several times as many copies on the stack.
check 65536 --dev & unoptimized=$!

(stet build tmp/stack/frozen.stet -o tmp/stack/frozen; tmp/stack/frozen) & frozen=$!

failed=0
for each in $smaller $largest $unoptimized $frozen; do wait $each || failed=1; done
exit $failed
