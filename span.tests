test "a position's offset leads back to it" (a: Int, b: Int, c: Int) {
  [first, position, last] = [a, b, c].sorted() else return
  span = Span { first, last }
  expect span.position_at(span.offset_of(position)) == position
  expect span.part_at(try span.window_of(span)) == span and span.offset_of(first) == 0
}

const all_ints = Span { first: Int.min_value(), last: Int.max_value() }

expect all_ints.offset_of(Int.max_value()) == u64.max_value()
