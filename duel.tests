import random
import ./lichao { Envelope }

// A pattern has a lead for each position. This says whether the package allows two curves to have
// it.
fn is_allowed(pattern: [Lead]) -> Bool {
  // The condition that the proofs assume is this same one, and not something stricter.
  tested claim if not pattern.is_empty() {
    result == are_compatible(Span { first: 0, last: pattern.size - 1 }, x => pattern[x])
  }

  count_crossings(pattern) <= 1 and count_stretches(pattern) <= 1
}

fn count_crossings(pattern: [Lead]) -> Int {
  var leaders = pattern.filter(each => each != :tie)
  leaders.dedup()
  max(leaders.size - 1, 0)
}

// A stretch is a run of two or more ties.
fn count_stretches(pattern: [Lead]) -> Int {
  pattern.split_where(each => each != :tie).count(run => run.size >= 2)
}

fn numbered_pattern(size: Int, number: Int) -> List<Lead> {
  List.filled_by(size, at => Lead.all[number / 3.pow(at) % 3])
}

test "the loser follows every position where it's cheaper, for all short patterns" {
  size = each(2..=9)
  span = Span { first: 0, last: size - 1 }
  for number in 0..3.pow(size) {
    pattern = numbered_pattern(size, number)
    if not is_allowed(pattern) { continue }
    for middle in 0..span.last {
      result = settle(span, middle, position => pattern[position])
      loser: Lead = if result.challenger_wins { :holder } else { :challenger }
      for position, leader in pattern {
        side: Side = if position <= middle { :left } else { :right }
        if leader == loser { expect result.loser_goes == side }
      }
    }
  }
}

test "curves that aren't equal along a stretch are compared at six positions at most" {
  size = each(2..=8)
  for number in 0..3.pow(size) {
    pattern = numbered_pattern(size, number)
    if count_stretches(pattern) > 0 { continue }
    for middle in 0..size - 1 {
      var calls = 0
      _ = settle(Span { first: 0, last: size - 1 }, middle, position => {
        calls += 1
        pattern[position]
      })

      expect calls <= 6
    }
  }
}

test "a curve that's dearer everywhere, or equal everywhere, goes no further" {
  span = Span { first: Int.min_value(), last: Int.max_value() }
  expect settle(span, -1, _ => :holder) == keep(none)
  expect settle(span, -1, _ => :tie) == keep(none)
  expect settle(span, -1, _ => :challenger) == change(none)
}

const positions = 40

// A curve with a cost for each position, which applies from first to last.
data Steps { costs: List<Int>, first: Int, last: Int }

fn Steps.cost_at(self, x: Int) -> Int {
  expect @first <= x <= @last
  @costs[x]
}

// There are few costs, so two of these are often equal, along a stretch or at a single position.
fn draw_steps(edit rng: random.Rng) -> Steps {
  var cost = rng.below(5)
  costs = List.filled_by(positions, _ => {
    if rng.below(8) == 0 { cost = rng.below(5) }
    cost
  })

  if rng.below(3) > 0 { return Steps { costs, first: 0, last: positions - 1 } }
  (a, b) = (rng.below(positions), rng.below(positions))
  Steps { costs, first: min(a, b), last: max(a, b) }
}

fn pattern_of(a: Steps, b: Steps) -> List<Lead> {
  var pattern = List<Lead>()
  for x in max(a.first, b.first)..=min(a.last, b.last) {
    pattern.push(lead(a.costs[x], b.costs[x]))
  }

  pattern
}

test "any curves that are allowed together give the lowest cost" (seed: u32) {
  var rng = random.new(seed), curves = List<Steps>()
  var envelope = Envelope<Steps>.new(0, positions - 1)
  for _ in 0..60 {
    added = draw_steps(edit rng)
    if not curves.all(other => is_allowed(pattern_of(added, other))) { continue }
    curves.push(added)
    if added.last - added.first == positions - 1 {
      envelope.insert(added, Steps.cost_at)
    } else {
      envelope.insert_segment(added, added.first, added.last, Steps.cost_at)
    }

    for x in 0..positions {
      applying = curves.filter(each => each.first <= x <= each.last)
      expect envelope.cheapest(x, Steps.cost_at)?.cost == applying.map(each => each.costs[x]).min()
    }
  }
}

expect lead(1, 2) == :holder and lead(2, 2) == :tie and lead(3, 2) == :challenger
expect is_allowed([:tie, :tie, :holder, :tie, :challenger, :tie])
expect is_allowed([:challenger, :tie, :tie, :challenger, :holder])
expect not is_allowed([:tie, :tie, :holder, :tie, :tie])
