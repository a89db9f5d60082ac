// Loads of lines, for the checks of how much work and memory they take.
import lichao { Line, Lines }
import random

pub type Order = scattered | rising | falling | inward | repeated
pub type Length = whole | short | long | mixed

// A whole-range line has no ends.
pub data Insertion { line: Line<Int>, ends: (Int, Int)?, point: Int }

// Each tangent of a parabola is the cheapest at its own point, so none can be dropped. The points
// are a fixed gap apart, which makes a wide range mostly empty, and its tree deep.
pub fn draw_tangents(
  order: Order,
  length: Length,
  count: Int,
  gap: Int,
  seed: u32,
) -> List<Insertion> {
  var rng = random.new(seed)
  List.filled_by(count, i => {
    point = gap * match order {
      :scattered => rng.below(count)
      :rising => i
      :falling => count - 1 - i
      :inward => if i % 2 == 0 { i / 2 } else { count - 1 - i / 2 }
      :repeated => i % 40
    }

    kind = if length is :mixed { Length.all[rng.below(3)] } else { length }
    reach = gap * if kind is :short { 40 } else { count }
    ends = (point - rng.below(reach), point + rng.below(reach))
    line = Line { slope: -2 * point, intercept: point * point, label: i }
    Insertion { line, ends: if kind is :whole { none } else { ends }, point }
  })
}

pub fn add_line(edit lines: Lines<Int>, insertion: Insertion) {
  (first, last) = insertion.ends else return lines.insert(insertion.line)
  lines.insert_segment(insertion.line, first, last)
}
