// Three uses of the package: picking a tariff, comparing plans, and breaking a paragraph into
// lines.
import lichao { Book, Envelope, Line, Lines, Plan, Tier }

// Tariffs with a fee and a price per unit are lines, so they need no cost function.
fn print_best_tariffs() {
  var tariffs = Lines<Text>.new(0, 1_000_000)
  tariffs.insert(Line { slope: 10, intercept: 0, label: "casual" })
  tariffs.insert(Line { slope: 4, intercept: 300, label: "regular" })
  tariffs.insert_segment(Line { slope: 3, intercept: 0, label: "bulk" }, 5000, 20_000)

  for units in [20, 100, 8000, 2_000_000] {
    if tariffs.cheapest(units) is some(best) {
      Console.print("{units} units: {best.curve.label}, for {best.cost} cents")
    } else {
      Console.print("{units} units: no tariff applies")
    }
  }
}

// Plans with tiers may cross any number of times, so they go in a book.
fn print_plan_comparison() {
  var book = Book<Text>.new(0, 1_000_000)
  book.add(Plan { label: "casual", tiers: [Tier { first_unit: 1, rate: 10 }] })
  book.add(Plan {
    label: "bundle",
    fee: 600,
    tiers: [Tier { first_unit: 1, rate: 0 }, Tier { first_unit: 101, rate: 25 }],
  })

  book.add(Plan { label: "unlimited", fee: 3000, tiers: [Tier { first_unit: 1, rate: 0 }] })

  if book.quote(110) is some(best) { Console.print("110 units: {best.label}, for {best.cost}") }
  for row in book.break_even_table(0, 1_000_000) {
    Console.print("{row.first} to {row.last}: {row.label}, {row.first_cost} to {row.last_cost}")
  }

  // The first two have the same average, but not the same plan.
  for months in [[110, 110, 110], [20, 20, 290], [0, 500, 500]] {
    if book.choose_plan(months) is some(best) {
      Console.print("{months}: {best.label}, for {best.total}")
    }
  }
}

// A word that a row could start with, the offset in the text where that row would reach the margin,
// and the least that the rows before it can cost.
data Start { word: Int, margin: Size, cost_before: Int }

// A row costs the square of the room that it leaves, which an i128 keeps exact. These curves are
// all one parabola, moved about, so any two of them cross at most once.
fn cost_of_ending(start: Start, end_offset: Int) -> i128 {
  room = i128(start.margin) - end_offset
  start.cost_before + room * room
}

// Breaks the words into the most even rows. Returns none if a word is wider than a row.
fn break_rows(words: [Str], width: Size) -> List<Text>? {
  var starts = Envelope<Start>.new(0, words.sum(word => word.size + 1))
  var row_starts = List<Int>(), offset = 0, cost = 0
  for index, word in words {
    // A row can't pass the margin, so each start applies only to a segment of the text.
    start = Start { word: index, margin: offset + width, cost_before: cost }
    starts.insert_segment(start, offset, start.margin, cost_of_ending)

    best = try starts.cheapest(offset + word.size, cost_of_ending)
    row_starts.push(best.curve.word)
    cost = Int(best.cost)
    offset += word.size + 1
  }

  var rows = List<Text>(), end_word = words.size
  while end_word > 0 {
    first_word = row_starts[end_word - 1]
    rows.push(words[first_word..end_word].join(" "))
    end_word = first_word
  }

  rows.reverse()
  rows
}

fn main() {
  print_best_tariffs()
  Console.print("")
  print_plan_comparison()

  text =
    "A typesetter who fills each row in turn may leave a gap that a little foresight would avoid."
  rows = break_rows(text.words().list(), 26) else panic("every word fits in a row")
  Console.print("")
  for row in rows { Console.print("|{row.pad_end(26)}|") }
}
