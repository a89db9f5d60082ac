// The tests that look inside `Lines` and an `Envelope`, at their judges and their trees. Those that
// only make public calls are in tests/.
import random
import ./tests/helpers/entries {
  Insertion, Length, Order, add_line, draw_tangents, point_of_tangent, tangent,
}
import ./tests/helpers/limits { query_limit }

test "two lines share out a range, and each gets where it's the cheaper" (
  holder: Line<Bool>,
  challenger: Line<Bool>,
  range: Span,
  anywhere: Int,
) {
  ledger = Ledger<Line<Bool>>.new(range)
  verdict = judge_lines(ledger, holder, challenger, ledger.whole()) else {
    expect holder.slope == challenger.slope and holder.intercept == challenger.intercept
    return
  }

  var offsets: List<u64> = [range.offset_of(anywhere.clamp(range.first, range.last))]
  for side in [verdict.holder, verdict.challenger] {
    if not side.is_empty() { offsets.extend([side.first, side.last]) }
  }

  for offset in offsets {
    x = range.position_at(offset)
    holder_wins = (holder.cost_at(x), holder.slope) < (challenger.cost_at(x), challenger.slope)
    expect verdict.holder.has(offset) == holder_wins
    expect verdict.challenger.has(offset) != holder_wins
  }
}

test "a backward segment is refused, and changes nothing" {
  var envelope = Envelope<Line<Text>>.new(0, 100)
  before = copy envelope
  line = Line { slope: 1, intercept: 0, label: "backward" }
  expect envelope.insert_segment(line, 9, 8, Line.cost_at) fails EmptyRange { first: 9, last: 8 }
  expect tree.are_same(envelope.tree, before.tree)
}

test "an entry that the root's curve always beats takes no memory" {
  var envelope = Envelope<Line<Text>>.new(0, 1 << 40)
  envelope.insert(Line { slope: 1, intercept: 0, label: "cheap" }, Line.cost_at)
  before = copy envelope
  dear = Line { slope: 2, intercept: 1, label: "dear" }
  envelope.insert(dear, Line.cost_at)
  envelope.insert_segment(dear, 12_345, 1 << 39, Line.cost_at)
  expect tree.are_same(envelope.tree, before.tree)
}

// Lines take no function that could count their work. So this makes their calls on a bare tree, and
// returns how many pairs were compared.
fn add_counting(edit bare: Tree<Line<Int>>, insertion: Insertion<Line<Int>>) -> Int {
  var pairs = 0
  if insertion.ends is some((first, last)) {
    bare.insert_segment(
      insertion.curve,
      Span { first, last },
      (ledger, holder, challenger, need) => {
        pairs += 1
        judge_lines(ledger, holder, challenger, need)
      },
    )
  } else {
    bare.insert_after_next(insertion.curve, (ledger, holder, challenger, need) => {
      pairs += 1
      judge_lines(ledger, holder, challenger, need)
    })
  }

  pairs
}

fn count_evaluated(bare: Tree<Line<Int>>, position: Int) -> Int {
  var lines = 0
  _ = bare.cheapest(bare.ledger.range.offset_of(position), line => {
    lines += 1
    line.cost_at(position)
  })

  lines
}

test "lines take work and room by the number of levels, however many there are" (
  order: Order,
  length: Length,
  seed: u32,
) {
  set_time_limit(120s)
  var rng = random.new(seed)
  (count, gap) = (300, 1 << rng.below(20))
  last = max(count * gap, Int.max_value() >> rng.below(63))
  first = if rng.below(2) == 0 { 0 } else { -last }
  var lines = Lines<Int>.new(first, last)
  var bare = copy lines.tree, pairs = 0, allowed_pairs = 0, allowed_copies = 0
  levels = bare.ledger.last.bit_width() + 1
  for insertion in draw_tangents(order, length, count, gap, seed) {
    add_line(edit lines, insertion.curve, insertion.ends)

    // A line meets the root's, the one above the root, and then one for each level. It may be put
    // off, along with a list of others.
    is_whole = insertion.ends is none
    compared = add_counting(edit bare, insertion)
    pairs += compared
    allowed_pairs += if is_whole { levels + 2 } else { levels * levels }
    expect pairs <= allowed_pairs
    if length is :whole { expect compared <= 100 * (levels + 2) }

    allowed_copies += if is_whole { 1 } else { 2 * levels }
    point = point_of_tangent(insertion.curve)

    // Lines evaluates one more than an Envelope may, which is the line above the root.
    expect count_evaluated(bare, point) <= query_limit(first, last) + 1
    expect tree.count_lists(bare, bare.ledger.range.offset_of(point)) <= 2
  }

  // What was counted is what Lines does.
  expect tree.are_same(bare, lines.tree)
  expect tree.count_curves(bare) <= allowed_copies
  expect tree.count_pages(bare) <= levels + count
}

test "lines that come in order meet only their neighbors, however deep the tree is" {
  var bare = Tree<Line<Int>>.new(Span { first: 0, last: each(1 << 20, Int.max_value()) })
  insertions = draw_tangents(each(Order.rising, :falling), :whole, 3000, 100, seed: 1)
  var pairs = 0
  for insertion in insertions { pairs += add_counting(edit bare, insertion) }
  expect pairs <= 3 * insertions.size
}

test "a line that's repeated, or always beaten, takes no more room" {
  var lines = Lines<Int>.new(Int.min_value(), Int.max_value())
  for insertion in draw_tangents(:rising, :whole, 3, 10, seed: 1) {
    add_line(edit lines, insertion.curve, insertion.ends)
  }

  (curves, pages) = (tree.count_curves(lines.tree), tree.count_pages(lines.tree))
  extra = each(0, 1)
  for label in 0..500 { lines.insert(tangent(20, label, extra * label)) }

  expect (tree.count_curves(lines.tree), tree.count_pages(lines.tree)) == (curves, pages)
}

// A slot that's wider than 2^31 can't hold a part of a segment, so each end needs the pages above.
test "a short segment that's alone in the widest range takes at most 16 pages" (starts: [Int]) {
  var lines = Lines<Int>.new(Int.min_value(), Int.max_value())
  for done, start in starts {
    line = Line { slope: 0, intercept: done, label: done }
    lines.insert_segment(line, start, start.checked_add(100) else start)
    expect tree.count_pages(lines.tree) <= 1 + 16 * (done + 1)
  }
}

test "a segment that's cut short in every page is stored at most twice for each level" {
  var lines = Lines<Text>.new(0, (1 << 32) - 1)
  lines.insert_segment(Line { slope: 0, intercept: 0, label: "long" }, 1, (1 << 28) - 2)

  // Each of these covers the first two slots of a page, and wins from the first one's last offset.
  for shift in 4..28 by 4 {
    last = (2 << shift) - 1
    lines.insert_segment(Line { slope: -2, intercept: last - 2, label: "rival" }, 0, last)
  }

  // These divide the leaves at its start, a page at a time, and then those where it was cut.
  point = Line { slope: 0, intercept: -1, label: "point" }
  for shift in reverse 0..28 by 4 {
    for count in 0..98 {
      at = (2 + count % 14) << shift
      lines.insert_segment(point, at, at)
    }
  }

  for shift in 4..=28 by 4 {
    for _ in 0..98 {
      lines.insert_segment(point, (1 << shift) - 2, (1 << shift) - 2)
    }
  }

  levels = 33
  expect tree.list_curves(lines.tree).count(line => line.label == "long") <= 2 * levels
}

// The fewest nodes that make up a window, which is at most two for each level. A plain Li Chao tree
// puts a copy of a segment in each.
fn count_nodes(part: Window) -> Int {
  if part == window.node_around(part.first, part.level(), u64.max_value()) { return 1 }
  count_nodes(part.half(:left)) + count_nodes(part.half(:right))
}

// The ends are often round numbers, so that a segment has few nodes, and a spare copy shows.
fn draw_segment(bits: Int, edit rng: random.Rng) -> Span {
  step = 1 << rng.below(bits)
  first = rng.below(1 << bits).round_down(step)
  Span { first, last: min(first + step * (1 + rng.below(4)), 1 << bits) - 1 }
}

test "no entry is stored more often than it would be in a plain tree" (seed: u32) {
  set_time_limit(120s)
  var rng = random.new(seed), allowed = List<Int>()
  bits = 5 + rng.below(12)
  range = Span { first: 0, last: (1 << bits) - 1 }
  var lines = Lines<Int>.new(0, range.last), curves = Envelope<Line<Int>>.new(0, range.last)
  for label in 0..400 {
    is_whole = rng.below(8) == 0
    span = if is_whole { range } else { draw_segment(bits, edit rng) }
    point = span.first + rng.below(span.last - span.first + 1)
    line = tangent(point, label)
    if is_whole {
      lines.insert(line)
      curves.insert(line, Line.cost_at)
      allowed.push(1)
    } else {
      lines.insert_segment(line, span.first, span.last)
      curves.insert_segment(line, span.first, span.last, Line.cost_at)

      // A segment that's just one node may be kept as its two halves.
      allowed.push(max(count_nodes(try range.window_of(span)), 2))
    }
  }

  for stored in [tree.list_curves(lines.tree), tree.list_curves(curves.tree)] {
    var copies = List.filled(allowed.size, 0)
    for line in stored { copies[line.label] += 1 }
    for label, count in copies { expect count <= allowed[label] }
  }
}
