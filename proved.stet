// This file is only here for its claims, and the package's users can't import it.
//
// Generic code is proved for the types and functions that it's given. So this gives an Envelope a
// cost function about which nothing is known, except that it always gives the same answer.
import ./ledger { Ledger }
import ./window { Window }
import ./lichao { Book, Envelope, Line, Lines, Plan }

pub port Costs {
  at(curve: Int, position: Int) pure -> Int
}

fn any_cost(curve: Int, position: Int) -> Int { Costs.at(curve, position) }

pub fn new(first: Int, last: Int) -> Envelope<Int> {
  claim never panics
  claim if succeeds { result.is_complete(any_cost) }

  Envelope.new(first, last)
}

pub fn insert(edit envelope: Envelope<Int>, curve: Int) {
  claim never panics
  claim terminates

  envelope.insert(curve, any_cost)
}

pub fn insert_segment(edit envelope: Envelope<Int>, curve: Int, first: Int, last: Int) {
  claim never panics
  claim terminates

  envelope.insert_segment(curve, first, last, any_cost)
}

pub fn lowest_cost(envelope: Envelope<Int>, position: Int) -> Int? {
  claim never panics
  claim terminates

  // The cost function is only asked about entries that apply at the position.
  claim before any_cost(curve, asked) {
    asked == position
      and any entry in envelope.entries { entry.curve == curve and envelope.applies(entry, asked) }
  }

  envelope.cheapest(position, any_cost)?.cost
}

// An insertion only uses the cost function to compare two curves. The tree proves that it meets
// this condition whenever it does, and then they're only asked about where they apply.
internal fn compare(ledger: Ledger<Int>, holder: Int, challenger: Int, need: Window) {
  proved require ledger.can_compare(holder, challenger, need)
  claim before any_cost(curve, position) {
    any entry in ledger.entries { entry.curve == curve and ledger.applies(entry, position) }
  }

  _ = lichao.judge_curves(ledger, holder, challenger, need, any_cost)
}

// Two envelopes that were given the same entries, in any order, give the same cost.
pub proof fn order_is_ignored(a: Envelope<Int>, b: Envelope<Int>, position: Int) {
  require a.is_complete(any_cost), b.is_complete(any_cost)
  require has_all_that_apply(a, b, position), has_all_that_apply(b, a, position)
  claim lowest_cost(a, position) == lowest_cost(b, position)
}

spec fn has_all_that_apply(a: Envelope<Int>, b: Envelope<Int>, position: Int) -> Bool {
  every entry in b.entries {
    if b.applies(entry, position) { a.entries.has(entry) and a.applies(entry, position) }
  }
}

// Has the claims of Lines proved here too, and not only for the demo and the benchmarks.
pub fn use_lines(first: Int, last: Int, line: Line<Int>, position: Int) -> i128? {
  var lines = Lines<Int>.new(first, last)
  lines.insert(line)
  lines.insert_segment(line, first, last)
  lines.cheapest(position)?.cost
}

// Has the claims of a Book proved here too, and not only for the demo and the benchmarks.
pub fn use_book(first: Int, last: Int, sold: Plan<Int>, quantity: Int) -> i128? {
  var book = Book<Int>.new(first, last)
  book.add(sold)
  _ = book.break_even_table(first, last)
  _ = book.choose_plan([quantity])
  book.quote(quantity)?.cost
}

// Wherever a table is asked for, it has a row just where there's a quote, and names the same plan.
pub proof fn table_agrees_with_quotes(book: Book<Int>, first: Int, last: Int, quantity: Int) {
  require first <= quantity <= last
  claim if book.break_even_table(first, last) returns rows {
    lichao.has_row(rows, quantity) == (book.quote(quantity) is not none) and every row in rows {
      if row.first <= quantity <= row.last {
        book.quote(quantity) is some(best) and best.plan == row.plan and best.label == row.label
      }
    }
  }
}

// A history of one month gets the same plan and cost as a quote, or neither has an answer.
pub proof fn one_month_agrees_with_quote(book: Book<Int>, quantity: Int) {
  claim book.choose_plan([quantity]) returns choice and match book.quote(quantity) {
    some(best) => choice is some(found)
      and found.plan == best.plan
      and found.label == best.label
      and found.total.value() == best.cost
    none => choice is none
  }
}

// The same months, in any order, get the same answer.
pub proof fn order_of_months_is_ignored(book: Book<Int>, a: [Int], b: [Int]) {
  require is_permutation(a, b)
  claim if book.choose_plan(a) returns one { book.choose_plan(b) returns other and one == other }

  // The same plans apply, with the same totals, so the same one wins.
  prove every sold in book.plans {
    sold.total(a) == sold.total(b) and sold.is_always_on_offer(a) == sold.is_always_on_offer(b)
  } by {
    // A sum doesn't depend on the order of its terms.
    permutation_sum(a, b, quantity => sold.cost(quantity))
  }

  // A big integer has only one form for each value.
  if book.choose_plan(a) returns some(one) and book.choose_plan(b) returns some(other) {
    one.total.equals_by_value(other.total)
  }
}
