// Times three jobs, written as any caller would write them, and prints a checksum of their costs.
// Usage: jobs book|search|typeset [SIZE [ROUNDS]]
import lichao { Envelope, Line, Lines }
import random

const quantities = 1_000_000_000
const row_width = 70

table Job | usual_size: Int {
  book    | 1_000_000
  search  | 5_000_000
  typeset | 5_000_000
}

// Each tangent of a parabola is the cheapest near the point that it touches.
fn tangent(touch: Int, discount: Int, label: Int) -> Line<Int> {
  Line { slope: -2 * touch, intercept: touch * touch - discount, label }
}

// Fills a price book in no order, and then asks five scattered quantities for each entry.
fn price_book(size: Int, edit rng: random.Rng) -> i128 {
  var book = Lines<Int>.new(0, quantities - 1), total = i128(0)
  for label in 0..size {
    (a, b) = (rng.below(quantities), rng.below(quantities))
    kind = rng.below(3)
    if kind == 0 {
      book.insert(tangent(a, 0, label))
    } else {
      (first, last) = if kind == 1 { (min(a, b), max(a, b)) } else { (a, a + rng.below(4000)) }
      offer = tangent(first + rng.below(last - first + 1), rng.below(500_000), label)
      book.insert_segment(offer, first, last)
    }
  }

  for _ in 0..5 * size {
    if book.cheapest(rng.below(quantities)) is some(best) { total += best.cost }
  }

  total
}

// Finds the cheapest way along a row of stops, where a hop costs a fee and its length squared.
fn search(size: Int, edit rng: random.Rng) -> i128 {
  gap = quantities / size
  var hops = Lines<Int>.new(0, quantities), here = 0, cost = 0
  for stop in 0..size {
    hops.insert(Line { slope: -2 * here, intercept: cost + here * here, label: stop })
    here = stop * gap + 1 + rng.below(gap)
    best = hops.cheapest(here) else panic("every line applies")
    cost = Int(best.cost) + here * here + 25 * gap * gap
  }

  cost
}

// A word that a row could start with, as in demo/main.stet.
data Start { word: Int, margin: Size, cost_before: Int }

fn cost_of_ending(start: Start, end_offset: Int) -> i128 {
  room = i128(start.margin) - end_offset
  start.cost_before + room * room
}

// Returns the least that a paragraph's rows can cost, and notes where each word's row starts.
fn break_rows(word_sizes: [Int], edit row_starts: List<Int>) -> Int {
  var starts = Envelope<Start>.new(0, word_sizes.sum(size => size + 1)), offset = 0, cost = 0
  row_starts.clear()
  for word, size in word_sizes {
    start = Start { word, margin: offset + row_width, cost_before: cost }
    starts.insert_segment(start, offset, start.margin, cost_of_ending)
    best = starts.cheapest(offset + size, cost_of_ending) else panic("every word fits in a row")
    row_starts.push(best.curve.word)
    cost = Int(best.cost)
    offset += size + 1
  }

  cost
}

fn typeset(size: Int, edit rng: random.Rng) -> i128 {
  var words_left = size, row_starts = List<Int>(), total = i128(0)
  while words_left > 0 {
    words = min(50 + rng.below(4951), words_left)
    total += break_rows(List.filled_by(words, _ => 1 + rng.below(9)), edit row_starts)
    words_left -= words
  }

  total
}

fn main() -> u8 {
  args = Env.args()
  job = Job.all.first_where(each => args.first() is some(name) and name == each.name) else {
    Log.line("usage: jobs book|search|typeset [SIZE [ROUNDS]]")
    return 2
  }

  size = args.get(1)?.to_int() else job.usual_size
  rounds = args.get(2)?.to_int() else 1
  var rng = random.new(1), checksum = i128(0)
  for _ in 0..rounds {
    checksum += match job {
      :book => price_book(size, edit rng)
      :search => search(size, edit rng)
      :typeset => typeset(size, edit rng)
    }
  }

  Console.print("{checksum}")
  0
}
