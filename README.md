# lichao
Which of many options is cheapest at a given position? This Stet package answers with a Li Chao tree
over a range of integers that you choose up front. It holds lines, segments that apply over part of
the range, or cost curves of your own type. It also compares price plans as they're sold.

Add it to your project with `stet add PATH_TO_THIS_FOLDER local/lichao`.

## Price plans
A `Book` needs no cost function, and its plans may cross and tie in any way.
```stet
import local/lichao { Book, Plan, Tier }

fn main() {
  var book = Book<Text>.new(0, 1_000_000)
  book.add(Plan { label: "casual", tiers: [Tier { first_unit: 1, rate: 10 }] })
  book.add(Plan {
    label: "bundle",
    fee: 600,
    tiers: [Tier { first_unit: 1, rate: 0 }, Tier { first_unit: 101, rate: 25 }],
  })
  book.add(Plan { label: "unlimited", fee: 3000, tiers: [Tier { first_unit: 1, rate: 0 }] })

  if book.quote(110) is some(best) { Console.print("110 units: {best.label}, for {best.cost}") }
  for row in book.break_even_table(0, 1_000_000) {
    Console.print("{row.first} to {row.last}: {row.label}, {row.first_cost} to {row.last_cost}")
  }
}
```
```text
110 units: bundle, for 850
0 to 60: casual, 0 to 600
61 to 126: bundle, 600 to 1250
127 to 300: casual, 1270 to 3000
301 to 1000000: unlimited, 3000 to 3000
```
A plan costs its fee plus its units' charges, raised to its minimum and lowered to its cap. Its
numbers may be any Ints, negative ones too, and a cost is an exact `i128`.

| A plan's field | What it is | If it's left out |
|-|-|-|
| `label` | Yours, of any type. Each quote, row and choice gets a copy. | |
| `tiers` | Each has a `first_unit` and a `rate`, and lasts until the next. The first starts at unit 1. An allowance is a tier at rate 0. | |
| `fee` | What a quantity of 0 costs, before the minimum and the cap. | 0 |
| `charging` | `:graduated` charges each unit at its own tier's rate. `:volume` charges them all at the last one's. | `:graduated` |
| `minimum`, `cap` | The least and the most that it costs. | none |
| `offer` | `Offer { first, last }` is the quantities that it's sold for. Either end may be left out. | all |

A plan never applies below 0 or outside the book's range. Units count from 1, wherever its offer or
the book starts. **Billing by started blocks isn't covered,** such as 50 for each 100 units or part
of them. A rate is always for a single unit.

Every range includes both of its ends. W is the number of quantities in the book's range.

| Call | What it does | Time |
|-|-|-|
| `new(first, last)` | Makes an empty book. | constant |
| `add(plan)` | Adds a plan, at any time. | log² W for each tier, on average |
| `quote(quantity)` | Returns the lowest `cost` and its plan's `label`, or none if nothing applies. Of plans that tie, the one added first wins. | log W |
| `break_even_table(first, last)` | Returns rows in rising order, each as long as it can be, with its `first`, `last`, `label`, `first_cost` and `last_cost`. Quantities with no quote have no row. | a sort of the book's tiers, and a few quotes for each |
| `choose_plan(months)` | Returns the lowest `total` of any one plan over those months, and its `label`, or none if no plan applies in all of them. Of plans that tie, the one added first wins. | the number of months times the book's tiers |

Each answer also has a `plan`, which is its index in `book.plans`. Two plans with equal labels
are still two plans. `new` and `break_even_table` fail with `EmptyRange` if `first > last`. `add`
fails with the first `PlanFault` that applies, and then changes nothing: `:no_tiers`,
`:first_tier_not_at_one`, `:tiers_not_rising`, `:minimum_above_cap` or `:empty_offer`.

### One plan for several months
If a customer stays on one plan while their usage changes, a quote for their average month may name
the wrong one. Give `choose_plan` their history, which is a quantity for each month, in any order.
With the three plans above:
```stet
for months in [[110, 110, 110], [20, 20, 290], [0, 500, 500]] {
  if book.choose_plan(months) is some(best) {
    Console.print("{months}: {best.label}, for {best.total}")
  }
}
```
```text
[110, 110, 110]: bundle, for 2550
[20, 20, 290]: casual, for 3300
[0, 500, 500]: unlimited, for 9000
```
Each month is billed by itself, even one of 0. So the fee, tiers, minimum and cap apply afresh, and
no allowance carries over. The winner needn't be the cheapest in any one month. Nothing applies if
a quantity is below 0 or outside the book's range, and an empty history fails with `EmptyHistory`.

A total is an exact `big.Integer`, since a few of the largest bills add up to more than an `i128`
holds. It prints as it is. Its `to_int()` and `to_i128()` give a plain number, or none if it doesn't
fit.

## Lines
```stet
import local/lichao { Line, Lines }

fn main() {
  var tariffs = Lines<Text>.new(0, 1_000_000)
  tariffs.insert(Line { slope: 10, intercept: 0, label: "casual" })
  tariffs.insert(Line { slope: 4, intercept: 300, label: "regular" })
  tariffs.insert_segment(Line { slope: 3, intercept: 0, label: "bulk" }, 5000, 20_000)

  if tariffs.cheapest(100) is some(best) {
    Console.print("{best.curve.label} costs {best.cost}")  // regular costs 700
  }
}
```
Positions, slopes and intercepts may be any Ints. A cost is an exact `i128`, so it never overflows.

## Your own curves
An `Envelope` has the same calls, and each takes a function that gives a curve's cost at a position.
```stet
import local/lichao { Envelope }

data Plan { name: Text, free_units: Int, rate: Int }

fn price(plan: Plan, units: Int) -> Int { max(units - plan.free_units, 0) * plan.rate }

fn main() {
  var plans = Envelope<Plan>.new(0, 1_000_000)
  plans.insert(Plan { name: "small", free_units: 100, rate: 2 }, price)
  plans.insert(Plan { name: "large", free_units: 130, rate: 5 }, price)

  if plans.cheapest(140, price) is some(best) {
    Console.print("{best.curve.name} costs {best.cost}")  // large costs 50
  }
}
```
A cost can be of any ordered type. The function is only called where the curve applies, but that
includes positions you never ask about, such as the range's ends. You have to ensure three things.
Nothing checks them, and if one is broken, a query may miss the cheapest entry.
- **Every call on one envelope gets the same function,** and that computes costs exactly.
- **Any two curves cross at most once** where both apply. To cross is to go from cheaper to dearer,
  so a tie isn't a crossing.
- **Any two curves are equal along at most one stretch** of two or more positions. It may lie
  anywhere, whether or not they cross. Ties at single positions never matter.

Curves that never cross can still break that last rule, and the answer can then be far too high:
- Two plans with the same free allowance and the same cap are equal at both ends. So put them in a
  `Book`. Or insert each as two segments, one where it's below the cap and one for the rest.
- The same goes for curves that cost infinity, or some huge number, where they're not on offer.
  Insert each as a segment for just where it is.
- **Rounding breaks it too, even to whole cents.** Rates of 23 and 22 thousandths of a cent, each
  rounded down, are equal along many stretches. At 44 units you may be told 1 cent, where the lowest
  is 0. So compare unrounded costs, such as thousandths of a cent, and round the answer.

demo/main.stet picks tariffs, compares plans, and breaks a paragraph into even rows.

## The calls of Lines and Envelope
Every range includes both of its ends. W is the number of positions in the envelope's range.

| Call | What it does | Time |
|-|-|-|
| `new(first, last)` | Makes an empty envelope. | constant |
| `insert(curve)` | Adds an entry for the whole range. | log W |
| `insert_segment(curve, first, last)` | Adds an entry for those positions. Any that are outside the range are ignored. | log² W |
| `cheapest(position)` | Returns the lowest `cost` and a `curve` that has it, or none if nothing applies, as outside the range. | log W |

**An insertion into an `Envelope` may take a further factor of log W, but only when it meets two
curves that are equal along a stretch,** since it may have to search for where that starts.

`new` and `insert_segment` fail with `EmptyRange` if `first > last`. If several entries tie, you get
any one of them. Entries can't be removed.

Nodes are made as they're needed, so a range can be as wide as all of Int. The insertions' times are
amortized.

### Large curves
**No call runs out of stack with a curve of up to 512 KB,** which is a fixed array of 65,536 Ints.
That holds at any width, in a task or not, and for a line's or a plan's label too. It assumes a
program's default stack, so it doesn't cover a smaller `--stack`, or a call from another language.

Only what's stored in the curve itself counts, and not what it keeps in a `List`, a `Text` or a
`Frozen`. **For a larger curve, put its array in a `Frozen`,** as in `rates: Frozen<List<Int>>`.
That saves time and memory well below the limit too, since a segment may be copied twice for each
level of the tree, and room for curves is set aside sixteen at a time.

## How it's stored, and how fast it is
- The tree is kept in pages of four levels (page.stet).
- Curves wait in a short list at each leaf, until there are enough to divide it (piece.stet). Up to
  65 in one list can apply at a position. Segments may stay behind when a leaf is divided, so a
  query can meet two lists, but never three. **It evaluates at most log₂ W + 126 curves,** with the
  logarithm rounded up, and tests/work.tests builds an envelope where it evaluates just that many.
  `Lines` has one more, which waits above the root, and starts again if a cost doesn't fit an Int.
- Each curve has a window where it's still needed, and skips the levels that don't divide that
  (tree.stet). Lines find their windows exactly, with one division for each pair that meets.
- A call starts from the page that the last insertion did, if it can. So entries that come in order,
  with queries near them, are the quickest.
- A `Book` cuts each plan into straight bands (band.stet), and keeps those in an `Envelope`. A table
  only asks where a band starts or stops, or where two leading bands cross (chart.stet). A choice
  doesn't use the tree. It cuts each plan again, and bills every month by its bands (history.stet).

bench/jobs.stet has three jobs, and takes a number of rounds. These are the times for one round, on
one core of a quiet machine. They nearly doubled when its neighbors were busy.

| Job | Time | Memory |
|-|-|-|
| `book`: a million lines and segments in no order, then five million scattered queries | 1.1 s | 55 MB |
| `search`: five million lines, each followed by a query, at rising positions | 0.22 s | 166 MB |
| `typeset`: five million words, each with a segment of a curve and a query | 0.31 s | 1 MB |

bench/main.stet times other kinds of entry. A million short segments that seldom overlap take about
150 bytes each.

bench/plans.stet times books from 0 to the largest Int. Adding 100,000 plans that each have a row
takes about 0.2 s, and so does their whole table. Choosing among 10,000 plans for 101 months takes
about 0.02 s.

### Memory in wide ranges
**A tier can take about 10 KB in a very wide book.** These are the peaks for 100,000 plans of one
tier, each with a lower fee than the last, and an offer whose ends are drawn at random.

| The book's range | Where the offers end | Memory | For each tier |
|-|-|-|-|
| 2³⁰ quantities | anywhere in it | about 50 MB | 0.5 KB |
| 0 to the largest Int | anywhere in it | about 950 MB | 10 KB |
| 0 to the largest Int | below 2³⁰ | about 50 MB | 0.5 KB |

What makes the difference is how far apart the ends are, and not the width itself. A tier is stored
as a segment or two, and a segment's end can only wait in a leaf of at most 2²⁸ positions. So an
end that's billions from any other needs pages of its own to get down to one, and one more each time
that the gaps grow sixteen times wider. A plan that's dearer than the earlier ones is dropped on the
way, but each of these was the cheapest when it was added.

The same goes for the segments of `Lines` and an `Envelope`. 100,000 such lines took about 20 MB in
the first range, and 540 MB in the second.

## What's proved, and what's tested
Proved of `Lines`, for all Ints, and of an `Envelope` that keeps the three rules under "Your own
curves":
- If any entry applies at a position, a query gives an answer, and no entry there is cheaper.
- The order of insertion never changes a cost.

Proved of both, even if your curves cross more than once:
- An answer is an entry that was inserted and applies there, with that entry's exact cost.
- A range is refused exactly when it's empty, and a refused segment changes nothing.
- Insertions and queries end, and never panic or overflow, within the limits below.
- A query only asks your cost function about entries that apply at its position.
- When an insertion compares two curves, it only asks your function about positions where both
  apply. That it calls the function for nothing else is only tested.
- At most 65 of the curves that wait in any one of the tree's lists are needed at one position.

Proved of a `Book`, for all Ints, however its plans cross or tie:
- There's a quote exactly where a plan is on offer in the range. It's the lowest cost of any such
  plan, and names the earliest plan with that cost.
- At every quantity that it's asked for, the table names the plan that a quote names, and has no row
  exactly where there's no quote. Its rows rise, stay within what was asked, are as long as they
  can be, and have the right costs at both ends.
- There's a choice exactly when every month is in the range, and some one plan is on offer in them
  all. It names the earliest of those plans that has the lowest total, and gives that exact total.
  A history is refused exactly when it's empty.
- A history of one month gets the same plan and cost as a quote, and the order of the months never
  changes the answer.
- A plan is refused exactly when it has one of the five faults, and then nothing changes. Which
  fault is given is only tested. A range or a table is refused exactly when it's empty.
- Adding, quotes, tables and choices end, and never panic or overflow, within the limits below.

Where the proofs stop:
- **They assume that your cost function always returns,** and has no effects. If it overflows or
  panics, even at a position that you never ask about, then so does the call.
- **Running out of memory or stack isn't ruled out.** No call recurses, so the stack that one takes
  doesn't grow with the range. But a curve that's too large can fill it in any call. The safe size,
  under "Large curves", is only tested.
- **They cover only some types:** `Lines` and a `Book` with Int or Text labels, and an `Envelope`
  with Int curves and Int costs, under any cost function (proved.stet). An `Envelope`'s answers are
  also proved for the curves and cost function of the demo and the benchmarks. Other types are only
  tested, unless you put a claim on your own code that calls these.
- Totals rely on the claims of Stet's `big` package, which are proved separately.
- `stet add` doesn't use claims, so it warns of 70 unproved guards. Those are the indexes, sums and
  other tests that are proved here never to fail. They stay in your build, and `stet prove deps`
  repeats the proofs.

Only tested:
- **The times in the tables, and the limit of log₂ W + 126 curves for a query.** tests/work.tests
  and duel.tests count an `Envelope`'s calls of the cost function, with a stretch and without.
  lines.tests counts the pairs of lines that `Lines` compares and the lines that it evaluates, and
  test/work.sh counts all of its work. test/plans.sh counts a `Book`'s.
- **The stack.** test/stack.sh makes every call with curves and labels of up to 512 KB, in a range
  as wide as all of Int, in a task and outside one.
- **Memory.** A whole-range line is stored at most once, and a segment at most twice for each level.
  lines.tests counts each entry's copies, in `Lines` and in an `Envelope`. test/work.sh limits the
  bytes that `Lines` takes for each entry, in several orders and widths. An `Envelope` has the same
  tree, but its bytes aren't measured.

The tests also compare answers with a search of every entry, on generated lines of any Ints, on
curves that often tie, and on crowds of hundreds in several orders. Books are compared with a plain
version that prices every plan, and their tables with a quote at every quantity. test/ runs millions
through an optimized build.

To read the proofs, start with the claims in lichao.stet, lines.stet and book.stet, whose terms are
in rules.stet and plan.stet. judge.stet says what the tree needs of a comparison, and the lemmas are
in proofs/.
