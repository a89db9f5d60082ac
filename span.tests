test "the halves share out a span evenly" (a: Int, b: Int) {
  if a == b { return }
  span = Span { first: min(a, b), last: max(a, b) }
  (left, right) = (span.half(:left), span.half(:right))
  expect left.first == span.first and left.last + 1 == right.first and right.last == span.last
  expect 0 <= (left.last - left.first) - (right.last - right.first) <= 1
}

expect Span { first: Int.min_value(), last: Int.max_value() }.middle() == -1
expect Span { first: Int.max_value() - 1, last: Int.max_value() }.middle() == Int.max_value() - 1
expect Span { first: -2, last: -1 }.middle() == -2
