# lichao
Which of many options is cheapest at a given position? This Stet package answers that quickly, with
a Li Chao tree. A billing program could pick the best tariff for a quantity, and a typesetter could
speed up its search for line breaks. You choose a range of integers up front, which may be as wide
as all of Int. Every range includes both of its ends, and entries can't be removed.

| If you have | Choose | What you have to ensure |
|-|-|-|
| Price plans with tiers, minimums or caps | `Book` | Nothing. Plans may cross and tie in any way. |
| Straight lines, or segments of them | `Lines` | Nothing. |
| Curves of any other shape | `Envelope` | The three rules under "Your own curves". |

To try it, run `stet add PATH_TO_THIS_FOLDER local/lichao` in your project. Then save any example
below as src/main.stet, and run `stet run`. In this folder, `stet run demo/main.stet` picks tariffs,
compares plans and breaks a paragraph into even rows.

## Price plans
A `Book` quotes the cheapest plan for a quantity, lists where each plan wins, and chooses one plan
for several months.
```stet
import local/lichao { Book, Plan, Tier }

fn main() {
  var book = Book<Text>.new(0, 1_000_000)
  book.add(Plan { label: "casual", tiers: [Tier { first_unit: 1, rate: 10 }] })
  book.add(Plan {
    label: "bundle",
    fee: 600,
    tiers: [Tier { first_unit: 1, rate: 0 }, Tier { first_unit: 101, rate: 25 }],
  })
  book.add(Plan { label: "unlimited", fee: 3000, tiers: [Tier { first_unit: 1, rate: 0 }] })

  if book.quote(110) is some(best) { Console.print("110 units: {best.label}, for {best.cost}") }
  for row in book.break_even_table(0, 1_000_000) {
    Console.print("{row.first} to {row.last}: {row.label}, {row.first_cost} to {row.last_cost}")
  }

  for months in [[110, 110, 110], [20, 20, 290]] {
    if book.choose_plan(months) is some(best) {
      Console.print("{months}: {best.label}, for {best.total}")
    }
  }
}
```
```text
110 units: bundle, for 850
0 to 60: casual, 0 to 600
61 to 126: bundle, 600 to 1250
127 to 300: casual, 1270 to 3000
301 to 1000000: unlimited, 3000 to 3000
[110, 110, 110]: bundle, for 2550
[20, 20, 290]: casual, for 3300
```
A plan costs its fee plus its units' charges, raised to its minimum and lowered to its cap. Its
numbers may be any Ints, negative ones too, and a cost is an exact `i128`.

| A plan's field | What it is | If it's left out |
|-|-|-|
| `label` | Yours, of any type. Each answer gets a copy. | |
| `tiers` | Each has a `first_unit` and a `rate`, and lasts until the next. The first starts at unit 1. An allowance is a tier at rate 0. | |
| `fee` | What a quantity of 0 costs, before the minimum and the cap. | 0 |
| `charging` | `:graduated` charges each unit at its own tier's rate. `:volume` charges them all at the last one's. | `:graduated` |
| `minimum`, `cap` | The least and the most that it costs. | none |
| `offer` | `Offer { first, last }` is the quantities that it's sold for. Either end may be left out. | all |

A plan never applies below 0 or outside the book's range. Units count from 1, wherever its offer or
the book starts. **Billing by started blocks isn't covered,** such as 50 for each 100 units or part
of them.

In the times below, W is the number of positions in the range.

| Call | What it does | Time |
|-|-|-|
| `new(first, last)` | Makes an empty book. | constant |
| `add(plan)` | Adds a plan, at any time. | log² W for each tier, on average |
| `quote(quantity)` | Returns the lowest `cost` and its plan's `label`, or none if nothing applies. | log W |
| `break_even_table(first, last)` | Returns rows in rising order, each as long as it can be. Quantities with no quote have no row. | a sort of the book's tiers, and a few quotes for each |
| `choose_plan(months)` | Returns the lowest `total` of any one plan and its `label`, or none if no plan applies in every month. | the months times the book's tiers |

Of plans that tie, the one added first wins. Each answer also has a `plan`, which is its index in
`book.plans`, so two plans with equal labels are still two plans.

`new` and `break_even_table` fail with `EmptyRange` if `first > last`, and `choose_plan` fails with
`EmptyHistory` if there are no months. `add` fails with the first `PlanFault` that applies, and then
changes nothing: `:no_tiers`, `:first_tier_not_at_one`, `:tiers_not_rising`, `:minimum_above_cap` or
`:empty_offer`.

**A quote for the average month may name the wrong plan,** as the example's last two lines show. So
give `choose_plan` a quantity for each month, in any order. Each month is billed by itself, even one
of 0, so the fee, tiers, minimum and cap apply afresh, and no allowance carries over. The winner
needn't be the cheapest in any one month. A total is an exact `big.Integer`, whose `to_int()` and
`to_i128()` give none if it doesn't fit.

## Lines
Positions, slopes and intercepts may be any Ints. A cost is an exact `i128`, so it never overflows.
```stet
import local/lichao { Line, Lines }

fn main() {
  var tariffs = Lines<Text>.new(0, 1_000_000)
  tariffs.insert(Line { slope: 10, intercept: 0, label: "casual" })
  tariffs.insert(Line { slope: 4, intercept: 300, label: "regular" })
  tariffs.insert_segment(Line { slope: 3, intercept: 0, label: "bulk" }, 5000, 20_000)

  if tariffs.cheapest(100) is some(best) { Console.print("{best.curve.label} costs {best.cost}") }
}
```
```text
regular costs 700
```

| Call | What it does | Time |
|-|-|-|
| `new(first, last)` | Makes an empty collection. | constant |
| `insert(curve)` | Adds an entry for the whole range. | log W, on average |
| `insert_segment(curve, first, last)` | Adds an entry for those positions. Any that are outside the range are ignored. | log² W, on average |
| `cheapest(position)` | Returns the lowest `cost` and a `curve` that has it, or none if nothing applies, as outside the range. | log W |

If several entries tie, you get any one of them. `new` and `insert_segment` fail with `EmptyRange`
if `first > last`.

## Your own curves
An `Envelope` has the same calls as `Lines`. Its insertions and queries also take a function that
gives a curve's cost at a position, which can be of any ordered type.
```stet
import local/lichao { Envelope }

data Plan { name: Text, free_units: Int, rate: Int }

fn price(plan: Plan, units: Int) -> Int { max(units - plan.free_units, 0) * plan.rate }

fn main() {
  var plans = Envelope<Plan>.new(0, 1_000_000)
  plans.insert(Plan { name: "small", free_units: 100, rate: 2 }, price)
  plans.insert(Plan { name: "large", free_units: 130, rate: 5 }, price)

  if plans.cheapest(140, price) is some(best) {
    Console.print("{best.curve.name} costs {best.cost}")
  }
}
```
```text
large costs 50
```
The function is only called where the curve applies, but that includes positions you never ask
about, such as the range's ends. **If it overflows or panics there, so does the call.**

You have to ensure three things. Nothing checks them, and if one is broken, a query may miss the
cheapest entry.
1. **Every call on one envelope gets the same function,** and that computes costs exactly.
2. **Any two curves cross at most once** where both apply. To cross is to go from cheaper to dearer,
   so a tie isn't a crossing.
3. **Any two curves are equal along at most one stretch** of two or more positions. It may lie
   anywhere, whether or not they cross. Ties at single positions never matter.

Curves that never cross can still break the third rule, and the answer can then be far too high:
- Two plans with the same free allowance and the same cap are equal at both ends. Put them in a
  `Book`, or insert each as two segments, one where it's below the cap and one for the rest.
- Curves that cost infinity, or some huge number, where they're not on offer are equal on both sides
  of their offers. Insert each as a segment for just where it's on offer.
- **Rounding breaks it too, even to whole cents.** Rates of 23 and 22 thousandths of a cent, each
  rounded down, are equal along many stretches. At 44 units you may be told 1 cent, where the lowest
  is 0. Compare unrounded costs, and round the answer.

## Limits
**One insertion may be slow.** It may do the work that was put off for about a hundred others, or
grow the tree's storage. An insertion into an `Envelope` may also take a further factor of log W,
but only when it meets two curves that are equal along a stretch. Entries that come in order, with
queries near them, are the quickest.

**A query of an `Envelope` evaluates at most log₂ W + 126 curves,** with the logarithm rounded up.
`Lines` may look at one more.

**A curve or a label of more than 512 KB may run out of stack.** Up to that size, which is a fixed
array of 65,536 Ints, no call does, at any width, in a task or not. That assumes a program's default
stack, so it doesn't cover a smaller `--stack`, or a call from another language. What a curve keeps
in a `List`, a `Text` or a `Frozen` doesn't count. So put a large array in a `Frozen`, as in
`rates: Frozen<List<Int>>`. That saves time and memory well below the limit too, since a segment may
be copied twice for each level of the tree, and space for curves is set aside sixteen at a time.

**In a very wide range, a tier can take about 10 KB, and a segment about half that.** What matters
is how far apart their ends are, and not the width itself. 100,000 plans of one tier took about
50 MB when their offers ended below 2³⁰, and about 950 MB when they ended anywhere up to the largest
Int.

## What's proved, and what's only tested
This is proved of `Lines`, for all Ints, and of an `Envelope` that keeps the three rules:
- If any entry applies at a position, a query gives an answer, and no entry there is cheaper.
- The order of insertion never changes a cost.

This is proved of both, even if your curves break the second and third rules:
- An answer is an entry that was inserted and applies there, with that entry's exact cost.
- A range is refused exactly when it's empty, and a refused segment changes nothing.
- Insertions and queries end, and never panic or overflow.
- A query, or an insertion's comparison of two curves, only asks your function about a curve where
  it applies. That an insertion calls it for nothing else is only tested.

This is proved of a `Book`, for all Ints, however its plans cross or tie:
- There's a quote exactly where a plan is on offer in the range. It has the lowest cost, and names
  the earliest plan with that cost.
- A table names the plan that a quote names, and has no row exactly where there's no quote. Its rows
  rise, stay within what was asked, are as long as they can be, and have the right costs at both
  ends.
- There's a choice exactly when every month is in the range, and some one plan is on offer in them
  all. It names the earliest such plan with the lowest total, and gives that exact total. One month
  gets the same answer as a quote, and the order of the months never matters.
- A plan is refused exactly when it has one of the five faults, and then nothing changes. Which
  fault is given is only tested. A range, a table or a history is refused exactly when it's empty.
- Adding, quotes, tables and choices end, and never panic or overflow.

The proofs have limits:
- **They assume that your cost function always returns,** and has no effects.
- **They don't rule out running out of memory or stack.**
- **They cover only some types:** `Lines` and a `Book` with Int or Text labels, and an `Envelope`
  with Int curves and Int costs, under any cost function. An `Envelope`'s answers are also proved
  for the demo's and the benchmarks' curves. Other types are only tested, unless you put a claim on
  your own code that calls these.
- Totals rely on the claims of Stet's `big` package, which are proved separately.
- `stet add` doesn't use claims, so it warns of 68 unproved guards. Those are proved here never to
  fail. They stay in your build, and `stet prove deps` repeats the proofs.

**The times, the limit on a query and the safe size for the stack are only tested.** So is the
memory that `Lines` takes, and how often an entry is copied. An `Envelope`'s bytes aren't tested,
and the figures for wide ranges were measured by hand. The tests also compare answers with plain
versions that look at every entry.

DESIGN.md is for whoever changes the package. It explains the tree, and has the benchmarks and a
guide to the tests and the proofs.
