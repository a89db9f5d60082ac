import ./tests/helpers/patterns { count_stretches, is_allowed }

fn numbered_pattern(size: Int, number: Int) -> List<Lead> {
  List.filled_by(size, at => Lead.all[number / 3.pow(at) % 3])
}

test "the loser follows every position where it's cheaper, for all short patterns" {
  size = each(2..=9)
  span = Span { first: 0, last: size - 1 }
  for number in 0..3.pow(size) {
    pattern = numbered_pattern(size, number)
    if not is_allowed(pattern) { continue }
    for middle in 0..span.last {
      result = settle(span, middle, position => pattern[position])
      loser: Lead = if result.challenger_wins { :holder } else { :challenger }
      for position, leader in pattern {
        side: Side = if position <= middle { :left } else { :right }
        if leader == loser { expect result.loser_goes == side }
      }
    }
  }
}

test "curves that aren't equal along a stretch are compared at six positions at most" {
  size = each(2..=8)
  for number in 0..3.pow(size) {
    pattern = numbered_pattern(size, number)
    if count_stretches(pattern) > 0 { continue }
    for middle in 0..size - 1 {
      var calls = 0
      _ = settle(Span { first: 0, last: size - 1 }, middle, position => {
        calls += 1
        pattern[position]
      })

      expect calls <= 6
    }
  }
}

test "a curve that's dearer everywhere, or equal everywhere, goes no further" {
  span = Span { first: Int.min_value(), last: Int.max_value() }
  expect settle(span, -1, _ => :holder) == keep(none)
  expect settle(span, -1, _ => :tie) == keep(none)
  expect settle(span, -1, _ => :challenger) == change(none)
}

expect lead(1, 2) == :holder and lead(2, 2) == :tie and lead(3, 2) == :challenger
