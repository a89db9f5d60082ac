// Makes entries for the tests of Lines and Envelope, and inserts them.
import lichao { Envelope, Line, Lines }
import random

// A segment's first and last positions. A whole-range entry has none.
pub type Ends = (Int, Int)?

pub data Insertion<Curve: Owned> { curve: Curve, ends: Ends }

pub fn Insertion.applies_at(self, x: Int) -> Bool {
  (first, last) = @ends else return true
  first <= x <= last
}

// Puts two generated ends in order.
pub fn in_order(drawn: Ends) -> Ends { drawn.map(((a, b)) => (min(a, b), max(a, b))) }

pub fn add_line(edit lines: Lines<Int>, line: Line<Int>, ends: Ends) {
  (first, last) = ends else return lines.insert(line)
  lines.insert_segment(line, first, last)
}

pub fn add_curve<Curve: Owned + Copy, Cost: Ordered>(
  edit envelope: Envelope<Curve>,
  curve: Curve,
  ends: Ends,
  cost_at: fn(Curve, Int) -> Cost,
) {
  (first, last) = ends else return envelope.insert(curve, cost_at)
  envelope.insert_segment(curve, first, last, cost_at)
}

// Each tangent of a parabola is the cheapest at its own point, so none can be dropped, unless it's
// raised by an extra cost.
pub fn tangent<Label: Owned>(point: Int, take label: Label, extra: Int = 0) -> Line<Label> {
  Line { slope: -2 * point, intercept: point * point + extra, label }
}

pub fn point_of_tangent(line: Line<Int>) -> Int { -line.slope / 2 }

// The order that entries' points come in.
pub type Order = scattered | rising | falling | inward | repeated | roughly_rising

// Which of `count` points the entry at an index gets.
pub fn Order.draw_rank(self, index: Int, count: Int, edit rng: random.Rng) -> Int {
  match self {
    :scattered => rng.below(count)
    :rising => index
    :falling => count - 1 - index
    :inward => if index % 2 == 0 { index / 2 } else { count - 1 - index / 2 }
    :repeated => index % 40
    :roughly_rising => min(index + rng.below(8), count - 1)
  }
}

// How much of the range entries cover.
pub type Length = whole | short | long | mixed

// One entry's length, which is never `:mixed`.
pub fn Length.draw_one(self, edit rng: random.Rng) -> Length {
  if self is :mixed { Length.all[rng.below(3)] } else { self }
}

// The points are a fixed gap apart, which makes a wide range mostly empty, and its tree deep.
pub fn draw_tangents(
  order: Order,
  length: Length,
  count: Int,
  gap: Int,
  seed: u32,
) -> List<Insertion<Line<Int>>> {
  var rng = random.new(seed)
  List.filled_by(count, i => {
    point = gap * order.draw_rank(i, count, edit rng)
    kind = length.draw_one(edit rng)
    radius = gap * if kind is :short { 40 } else { count }
    ends = (point - rng.below(radius), point + rng.below(radius))
    Insertion { curve: tangent(point, i), ends: if kind is :whole { none } else { ends } }
  })
}
