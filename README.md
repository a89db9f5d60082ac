# lichao
Which of many options is cheapest at a given position? This Stet package answers with a Li Chao tree
over a range of integers that you choose up front. It holds lines, segments that apply over part of
the range, or cost curves of your own type.

Add it to your project with `stet add PATH_TO_THIS_FOLDER local/lichao`.

## Lines
```stet
import local/lichao { Line, Lines }

fn main() {
  var tariffs = Lines<Text>.new(0, 1_000_000)
  tariffs.insert(Line { slope: 10, intercept: 0, label: "casual" })
  tariffs.insert(Line { slope: 4, intercept: 300, label: "regular" })
  tariffs.insert_segment(Line { slope: 3, intercept: 0, label: "bulk" }, 5000, 20_000)

  if tariffs.cheapest(100) is some(best) {
    Console.print("{best.curve.label} costs {best.cost}")  // regular costs 700
  }
}
```
Positions, slopes and intercepts may be any Ints. A cost is an exact `i128`, so it never overflows.

## Your own curves
An `Envelope` has the same calls, and each takes a function that gives a curve's cost at a position.
```stet
import local/lichao { Envelope }

data Plan { name: Text, free_units: Int, rate: Int }

fn price(plan: Plan, units: Int) -> Int { max(units - plan.free_units, 0) * plan.rate }

fn main() {
  var plans = Envelope<Plan>.new(0, 1_000_000)
  plans.insert(Plan { name: "small", free_units: 100, rate: 2 }, price)
  plans.insert(Plan { name: "large", free_units: 130, rate: 5 }, price)

  if plans.cheapest(140, price) is some(best) {
    Console.print("{best.curve.name} costs {best.cost}")  // large costs 50
  }
}
```
A cost can be of any ordered type. The function is only called where the curve applies, but that
includes positions you never ask about, such as the range's ends. You have to ensure three things.
Nothing checks them, and if one is broken, a query may miss the cheapest entry.
- **Every call on one envelope gets the same function,** and that computes costs exactly.
- **Any two curves cross at most once** where both apply. To cross is to go from cheaper to dearer,
  so a tie isn't a crossing.
- **Any two curves are equal along at most one stretch** of two or more positions. If they also
  cross, that stretch comes first (as in the example), comes last, or is where they cross. Ties at
  single positions never matter. Two plans that share both a free allowance and a cap, and differ in
  between, break this rule, so insert the capped parts as segments of their own.

demo/main.stet picks tariffs, and breaks a paragraph into even rows.

## The calls
Every range includes both of its ends. W is the number of positions in the envelope's range.

| Call | What it does | Time |
|-|-|-|
| `new(first, last)` | Makes an empty envelope. | constant |
| `insert(curve)` | Adds an entry for the whole range. | log W |
| `insert_segment(curve, first, last)` | Adds an entry for those positions. Any that are outside the range are ignored. | log² W |
| `cheapest(position)` | Returns the lowest `cost` and a `curve` that has it, or none if nothing applies, as outside the range. | log W |

`new` and `insert_segment` fail with `EmptyRange` if `first > last`. If several entries tie, you get
any one of them. Entries can't be removed.

Nodes are made as they're needed, so a range can be as wide as all of Int. They're kept in a list
that grows, which makes the insertions' times amortized. An `insert` adds at most one node. A segment
may add a few for each level of the tree, and is copied into up to two of those, so wrap a
large curve in a `Frozen`.

bench/main.stet inserts a million lines over two billion positions. On one core, an insertion or a
query took 20 ns with random lines, and under 1 µs when every line was the cheapest somewhere. A
million short segments that seldom overlap took 2 µs and 1 KB each.

## What's proved, and what's tested
Proved of `Lines`, for all Ints, and of `Envelope`, if you ensure the three things above:
- If any entry applies at a position, a query gives an answer, and no entry there is cheaper.
- The answer is an entry that was inserted and applies there, with that entry's exact cost.
- So the order of insertion never changes a cost.
- A range is refused exactly when it's empty, and a refused segment changes nothing.
- No call panics or overflows, given stack for a recursion 65 calls deep. Insertions and queries end.

The proofs are checked with Int labels, and for an `Envelope` with Int curves and Int costs, under
any cost function that always returns and has no effects (proved.stet). Other types are only tested.

Only tested: the times in the table, by counting calls of the cost function, and that the function
is only called where a curve applies. The tests also compare answers with a search of every entry,
and try every allowed pattern of leads and ties on up to nine positions.
