test "a window's node is the smallest that covers it" (a: u64, b: u64) {
  window = Window { first: min(a, b), last: max(a, b) }
  level = window.level()
  node = node_around(a, level, u64.max_value())
  expect node.has(a) and node.has(b) and node.level() == level
  if level > 0 { expect not node_around(a, level - 1, u64.max_value()).has(b) }
}

test "the halves share out a node evenly" (offset: u64) {
  node = node_around(offset, each(1..=64), u64.max_value())
  middle = node.middle()
  (left, right) = (node.half(:left), node.half(:right))
  expect left.first == node.first and left.last == middle
  expect right.first == middle + 1 and right.last == node.last
  expect left.last - left.first == right.last - right.first
}

expect node_around(9, 3, 12) == Window { first: 8, last: 12 }
expect Window { first: 8, last: 12 }.middle() == 11
