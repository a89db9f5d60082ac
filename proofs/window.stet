// How nodes lie in each other. A few facts are proved by bits, and the rest follow from those.
part of window

// Whether the window is a run of one or more of the offsets up to `range_last`.
pub spec fn Window.is_within(self, range_last: u64) -> Bool { @first <= @last <= range_last }

// The same as `node_around`, with the bits out of sight.
pub spec fn node_at(offset: u64, level: Level, range_last: u64) -> Window {
  Window { first: first_in(offset, level), last: min(last_in(offset, level), range_last) }
}

pub spec fn first_in(offset: u64, level: Level) -> u64 {
  opaque

  claim result <= offset

  offset & ~low_bits(level)
}

pub spec fn last_in(offset: u64, level: Level) -> u64 {
  opaque

  claim result >= offset

  offset | low_bits(level)
}

// Whether the window is all that a segment has of the smallest node that covers it.
pub spec fn Window.fills(self, segment: Window, range_last: u64) -> Bool {
  self == segment.overlap(node_at(@first, @level(), range_last))
}

// Whether it's all that another window has of some node.
pub spec fn Window.fills_as(self, whole: Window, range_last: u64) -> Bool {
  every segment: Window {
    if whole.fills(segment, range_last) { @fills(segment, range_last) }
  }
}

pub spec fn Window.is_node(self, range_last: u64) -> Bool {
  self == node_at(@first, @level(), range_last)
}

// Whether a segment stops short of both ends of the smallest node that covers the window.
pub spec fn Window.has_both_ends(self, segment: Window, range_last: u64) -> Bool {
  node = node_at(@first, @level(), range_last)
  node.first < segment.first and segment.last < node.last
}

// Any of a node's offsets leads to that same node.
pub proof fn same_node(a: u64, b: u64, level: Level) {
  require first_in(a, level) <= b <= last_in(a, level)
  claim first_in(b, level) == first_in(a, level) and last_in(b, level) == last_in(a, level) by bits
}

pub proof fn nodes_nest(offset: u64, low: Level, high: Level) {
  require low <= high
  claim first_in(offset, high) <= first_in(offset, low) by bits
  claim last_in(offset, low) <= last_in(offset, high) by bits
}

pub proof fn fits_node(window: Window, level: Level) {
  require not window.is_empty()
  claim (window.level() <= level) == (window.last <= last_in(window.first, level))

  prove if window.first <= window.last {
    (window.first ^ window.last <= low_bits(level)) == (window.last <= last_in(window.first, level))
  } by bits
}

// A part of a node is no higher than that node, and leads back to it.
pub proof fn part_of_node(part: Window, offset: u64, level: Level) {
  require first_in(offset, level) <= part.first <= part.last <= last_in(offset, level)
  claim part.level() <= level
  claim first_in(part.first, level) == first_in(offset, level)
  claim last_in(part.first, level) == last_in(offset, level)

  same_node(offset, part.first, level)
  fits_node(part, level)
}

pub proof fn parts_are_lower(part: Window, whole: Window) {
  require whole.contains(part) and not part.is_empty()
  claim part.level() <= whole.level()

  fits_node(whole, whole.level())
  part_of_node(part, whole.first, whole.level())
}

// A node is its two halves, side by side.
proof fn halves_meet(offset: u64, level: Level) {
  require level < 64 and last_in(offset, level) < last_in(offset, level + 1)
  claim first_in(offset, level) == first_in(offset, level + 1) by bits
  claim first_in(last_in(offset, level) + 1, level) == last_in(offset, level) + 1 by bits
  claim last_in(last_in(offset, level) + 1, level) == last_in(offset, level + 1) by bits
}

proof fn halves_are_lower(window: Window) {
  require window.first < window.last
  claim Window { first: window.first, last: window.middle() }.level() < window.level()
  claim Window { first: window.middle() + 1, last: window.last }.level() < window.level()

  level = window.level() - 1
  fits_node(window, level + 1)
  halves_meet(window.first, level)
  fits_node(Window { first: window.first, last: window.middle() }, level)
  fits_node(Window { first: window.middle() + 1, last: window.last }, level)
}

// The node around each of a window's halves, at some lower level or higher, keeps to its own side
// of the middle.
pub proof fn halves_lie_apart(window: Window, low: Level, range_last: u64) {
  require window.first < window.last <= range_last and low < window.level()

  spec (left, right) = (window.half(:left), window.half(:right))
  spec node = node_at(window.first, window.level(), range_last)
  spec left_node = node_at(left.first, max(left.level(), low), range_last)
  spec right_node = node_at(right.first, max(right.level(), low), range_last)
  claim node.first <= left_node.first and left_node.last <= left.last
  claim right.first <= right_node.first and right_node.last <= node.last

  level = window.level() - 1
  halves_meet(window.first, level)
  nodes_nest(left.first, max(left.level(), low), level)
  nodes_nest(right.first, max(right.level(), low), level)
}

// Two parts of a node that are as high as it is both cross its middle.
pub proof fn crossers_overlap(a: Window, b: Window) {
  require a.first < a.last and b.first < b.last and a.level() == b.level()
  require first_in(a.first, a.level()) == first_in(b.first, a.level())
  claim not a.overlap(b).is_empty()

  level = a.level() - 1
  fits_node(a, level)
  fits_node(b, level)
  halves_meet(a.first, level)
  halves_meet(b.first, level)
  same_node(a.first, first_in(a.first, level), level)
  same_node(b.first, first_in(b.first, level), level)
}

pub proof fn halves_fill(window: Window, segment: Window, range_last: u64) {
  require window.first < window.last <= range_last and window.fills(segment, range_last)
  claim window.half(:left).fills(segment, range_last)
  claim window.half(:right).fills(segment, range_last)

  level = window.level() - 1
  (left, right) = (window.half(:left), window.half(:right))
  fits_node(window, level + 1)
  halves_meet(window.first, level)
  nodes_nest(left.first, left.level(), level)
  nodes_nest(right.first, right.level(), level)
}

pub proof fn nodes_are_nodes(offset: u64, level: Level, range_last: u64) {
  require offset <= range_last
  claim node_at(offset, level, range_last).is_node(range_last)

  node = node_at(offset, level, range_last)
  part_of_node(node, offset, level)
  fits_node(node, node.level())
  nodes_nest(node.first, node.level(), level)
}

pub proof fn lowest_nodes_are_single(offset: u64) {
  claim first_in(offset, 0) == offset and last_in(offset, 0) == offset
}

// The node around a window, at some level or higher, only shrinks as they do.
pub proof fn areas_nest(part: Window, low: Level, whole: Window, high: Level, range_last: u64) {
  require whole.contains(part) and not part.is_empty() and low <= high
  claim part.level() <= whole.level()
  claim node_at(whole.first, max(whole.level(), high), range_last)
    .contains(node_at(part.first, max(part.level(), low), range_last))

  level = max(whole.level(), high)
  parts_are_lower(part, whole)
  fits_node(whole, level)
  same_node(whole.first, part.first, level)
  nodes_nest(part.first, max(part.level(), low), level)
}

pub proof fn halves_fill_as(window: Window, range_last: u64) {
  claim if window.first < window.last <= range_last {
    window.half(:left).fills_as(window, range_last)
      and window.half(:right).fills_as(window, range_last)
  } by {
    prove every segment: Window {
      if window.fills(segment, range_last) {
        window.half(:left).fills(segment, range_last)
          and window.half(:right).fills(segment, range_last)
      }
    } by {
      halves_fill(window, segment, range_last)
    }
  }
}

pub proof fn halves_are_nodes(window: Window, range_last: u64) {
  claim if window.first < window.last and window.is_node(range_last) {
    window.half(:left).is_node(range_last) and window.half(:right).is_node(range_last)
  } by {
    halves_fill(window, Window { first: 0, last: range_last }, range_last)
  }
}
