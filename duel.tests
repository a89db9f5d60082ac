// A pattern has a lead for each position. This says whether the package allows two curves to have
// it.
fn is_allowed(pattern: [Lead]) -> Bool {
  // The condition that the proofs assume is this same one, and not something stricter.
  tested claim if not pattern.is_empty() {
    result == crosses_at_most_once(Span { first: 0, last: pattern.size - 1 }, x => pattern[x])
  }

  crossings = count_crossings(pattern)
  stretches = find_stretches(pattern)
  if crossings > 1 or stretches.size > 1 { return false }
  [(from, to)] = stretches else return true
  crossings == 0 or from == 0 or to == pattern.size or pattern[from - 1] != pattern[to]
}

fn count_crossings(pattern: [Lead]) -> Int {
  var leaders = pattern.filter(each => each != :tie)
  leaders.dedup()
  max(leaders.size - 1, 0)
}

// Where each run of two or more ties starts and ends.
fn find_stretches(pattern: [Lead]) -> List<(Int, Int)> {
  var stretches = List<(Int, Int)>(), from = 0
  for to in 0..=pattern.size {
    if pattern.get(to) == Lead.tie { continue }
    if to - from >= 2 { stretches.push((from, to)) }
    from = to + 1
  }

  stretches
}

fn numbered_pattern(size: Int, number: Int) -> List<Lead> {
  List.filled_by(size, at => Lead.all[number / 3.pow(at) % 3])
}

test "the loser follows every position where it's cheaper, for all short patterns" {
  size = each(2..=9)
  span = Span { first: 0, last: size - 1 }
  for number in 0..3.pow(size) {
    pattern = numbered_pattern(size, number)
    if not is_allowed(pattern) { continue }
    for middle in 0..span.last {
      result = settle(span, middle, position => pattern[position])
      loser: Lead = if result.challenger_wins { :holder } else { :challenger }
      for position, leader in pattern {
        side: Side = if position <= middle { :left } else { :right }
        if leader == loser { expect result.loser_goes == side }
      }
    }
  }
}

test "a curve that's dearer everywhere, or equal everywhere, goes no further" {
  span = Span { first: Int.min_value(), last: Int.max_value() }
  expect settle(span, -1, _ => :holder) == keep(none)
  expect settle(span, -1, _ => :tie) == keep(none)
  expect settle(span, -1, _ => :challenger) == change(none)
}

expect lead(1, 2) == :holder and lead(2, 2) == :tie and lead(3, 2) == :challenger
expect is_allowed([:tie, :tie, :holder, :tie, :challenger, :tie])
expect not is_allowed([:tie, :tie, :holder, :tie, :tie])
