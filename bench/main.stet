// Times a million insertions and a million queries, and checks some answers against every entry.
import lichao { Line, Lines }
import random

const count = 1_000_000
const reach = 1_000_000_000
const checked_queries = 50

data Entry { line: Line<Int>, first: Int = -reach, last: Int = reach }

// Few random lines are ever the cheapest. Every tangent of a parabola is, which is the worst case.
type Workload = random_lines | tangents | random_segments | tangent_segments | short_segments

fn draw_position(edit rng: random.Rng) -> Int { rng.below(2 * reach + 1) - reach }

fn draw_entry(workload: Workload, label: Int, edit rng: random.Rng) -> Entry {
  (a, b, c) = (draw_position(edit rng), draw_position(edit rng), draw_position(edit rng))
  any_line = Line { slope: a, intercept: rng.below(reach * reach), label }
  tangent = Line { slope: -2 * a, intercept: a * a, label }
  match workload {
    :random_lines => Entry { line: any_line }
    :tangents => Entry { line: tangent }
    :random_segments => Entry { line: any_line, first: min(b, c), last: max(b, c) }
    :tangent_segments => Entry { line: tangent, first: min(b, c), last: max(b, c) }
    :short_segments => Entry { line: any_line, first: b, last: b + rng.below(4000) }
  }
}

fn plain_cost(entries: [Entry], position: Int) -> i128? {
  var lowest: i128? = none
  for entry in entries {
    if not entry.first <= position <= entry.last { continue }
    cost = i128(entry.line.slope) * position + entry.line.intercept
    if lowest is not some(found) or cost < found { lowest = cost }
  }

  lowest
}

fn measure(workload: Workload) {
  var rng = random.new(1)
  entries = List.filled_by(count, label => draw_entry(workload, label, edit rng))
  positions = List.filled_by(count, _ => draw_position(edit rng))

  started = Clock.monotonic()
  var lines = Lines<Int>.new(-reach, reach)
  for entry in entries {
    if workload is :random_lines | :tangents {
      lines.insert(entry.line)
    } else {
      lines.insert_segment(entry.line, entry.first, entry.last)
    }
  }

  inserted = Clock.monotonic()
  var label_sum = 0
  for position in positions {
    if lines.cheapest(position) is some(best) { label_sum += best.curve.label }
  }

  queried = Clock.monotonic()
  Console.print(
    "{workload.name}: {inserted - started} to insert, {queried - inserted} to query (checksum {label_sum})"
  )

  for position in positions[..checked_queries] {
    if lines.cheapest(position)?.cost != plain_cost(entries, position) {
      panic("the cost at {position} is wrong")
    }
  }
}

fn main() {
  for workload in Workload.all { measure(workload) }
}
