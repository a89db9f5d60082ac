#!/bin/sh
# Runs curves that hold large fixed arrays through built programs, since a test has more stack than
# they may. A task's stack depends on the program that it's in, so each size gets its own.
set -e
mkdir -p tmp/stack

cat > tmp/stack/source.txt << 'END'
import lichao { Envelope }
import tasks

const size = SIZE

data Rates { point: Int, rates: [Int; size] = [0; size] }

fn distance(curve: Rates, x: Int) -> Int { (x - curve.point).abs() }

fn add_wide_segments(last: Int) {
  var envelope = Envelope<Rates>.new(0, last)
  for point in 1..=100 { envelope.insert_segment(Rates { point }, 1, last - 1, distance) }
  best = envelope.cheapest(150, distance) else panic("nothing applies at 150")
  if (best.curve.point, best.cost) != (100, 50) { panic("the answer at 150 is wrong") }
  if envelope.cheapest(0, distance) is not none { panic("something applies at 0") }
}

fn main() {
  for last in [(1 << 40) - 1, Int.max_value()] {
    add_wide_segments(last)
    _ = tasks.map([last], each => add_wide_segments(each))
  }
}
END

# Usage: check INTS_IN_A_CURVE
check() {
  program=tmp/stack/of_$1
  sed "s/SIZE/$1/" tmp/stack/source.txt > $program.stet
  stet build $program.stet -o $program
  $program
}

check 17520
check 35040
