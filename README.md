# lichao
Which of many options is cheapest at a given position? This Stet package answers with a Li Chao tree
over a range of integers that you choose up front. It holds lines, segments that apply over part of
the range, or cost curves of your own type.

Add it to your project with `stet add PATH_TO_THIS_FOLDER local/lichao`.

## Lines
```stet
import local/lichao { Line, Lines }

fn main() {
  var tariffs = Lines<Text>.new(0, 1_000_000)
  tariffs.insert(Line { slope: 10, intercept: 0, label: "casual" })
  tariffs.insert(Line { slope: 4, intercept: 300, label: "regular" })
  tariffs.insert_segment(Line { slope: 3, intercept: 0, label: "bulk" }, 5000, 20_000)

  if tariffs.cheapest(100) is some(best) {
    Console.print("{best.curve.label} costs {best.cost}")  // regular costs 700
  }
}
```
Positions, slopes and intercepts may be any Ints. A cost is an exact `i128`, so it never overflows.

## Your own curves
An `Envelope` has the same calls, and each takes a function that gives a curve's cost at a position.
```stet
import local/lichao { Envelope }

data Plan { name: Text, free_units: Int, rate: Int }

fn price(plan: Plan, units: Int) -> Int { max(units - plan.free_units, 0) * plan.rate }

fn main() {
  var plans = Envelope<Plan>.new(0, 1_000_000)
  plans.insert(Plan { name: "small", free_units: 100, rate: 2 }, price)
  plans.insert(Plan { name: "large", free_units: 130, rate: 5 }, price)

  if plans.cheapest(140, price) is some(best) {
    Console.print("{best.curve.name} costs {best.cost}")  // large costs 50
  }
}
```
A cost can be of any ordered type. The function is only called where the curve applies, but that
includes positions you never ask about, such as the range's ends. You have to ensure three things.
Nothing checks them, and if one is broken, a query may miss the cheapest entry.
- **Every call on one envelope gets the same function,** and that computes costs exactly.
- **Any two curves cross at most once** where both apply. To cross is to go from cheaper to dearer,
  so a tie isn't a crossing.
- **Any two curves are equal along at most one stretch** of two or more positions. If they also
  cross, that stretch comes first (as in the example), comes last, or is where they cross. Ties at
  single positions never matter.

Curves that never cross can still break that last rule, and the answer can then be far too high:
- Two plans with the same free allowance and the same cap are equal at both ends. So insert each as
  two segments, one where it's below the cap and one for the rest, and don't insert it whole.
- The same goes for curves that cost infinity, or some huge number, where they're not on offer.
  Insert each as a segment for just where it is.

demo/main.stet picks tariffs, and breaks a paragraph into even rows.

## The calls
Every range includes both of its ends. W is the number of positions in the envelope's range.

| Call | What it does | Time |
|-|-|-|
| `new(first, last)` | Makes an empty envelope. | constant |
| `insert(curve)` | Adds an entry for the whole range. | log W |
| `insert_segment(curve, first, last)` | Adds an entry for those positions. Any that are outside the range are ignored. | log² W |
| `cheapest(position)` | Returns the lowest `cost` and a `curve` that has it, or none if nothing applies, as outside the range. | log W |

`new` and `insert_segment` fail with `EmptyRange` if `first > last`. If several entries tie, you get
any one of them. Entries can't be removed.

Nodes are made as they're needed, so a range can be as wide as all of Int. The insertions' times are
amortized. A segment may be copied twice for each level of the tree, and room for curves is set
aside sixteen at a time, so wrap a large curve in a `Frozen`.

## How it's stored, and how fast it is
- The tree is kept in pages of four levels (page.stet).
- Curves wait in a short list at each leaf, until there are enough to divide it (piece.stet). Up to
  65 in one list can apply at a position. Segments may stay behind when a leaf is divided, so a
  query can meet two lists, but never three. **It evaluates at most log₂ W + 126 curves,** with the
  logarithm rounded up, and tests/work.tests builds an envelope where it evaluates just that many.
  `Lines` has one more, which waits above the root, and starts again if a cost doesn't fit an Int.
- Each curve has a window where it's still needed, and skips the levels that don't divide that
  (tree.stet). Lines find their windows exactly, with one division for each pair that meets.
- A call starts from the page that the last insertion did, if it can. So entries that come in order,
  with queries near them, are the quickest.

bench/jobs.stet has three jobs, and takes a number of rounds. These are the times for one round, on
one core of a quiet machine. They nearly doubled when its neighbors were busy.

| Job | Time | Memory |
|-|-|-|
| `book`: a million lines and segments in no order, then five million scattered queries | 1.1 s | 55 MB |
| `search`: five million lines, each followed by a query, at rising positions | 0.22 s | 166 MB |
| `typeset`: five million words, each with a segment of a curve and a query | 0.31 s | 1 MB |

bench/main.stet times other kinds of entry. A million short segments that seldom overlap take about
150 bytes each. In a range as wide as all of Int, a segment whose ends are far from any other's
takes a few KB.

## What's proved, and what's tested
Proved of `Lines`, for all Ints, and of `Envelope`, if you ensure the three things above:
- If any entry applies at a position, a query gives an answer, and no entry there is cheaper.
- So, with the first point below, the order of insertion never changes a cost.

Proved of both, even if your curves cross more than once:
- An answer is an entry that was inserted and applies there, with that entry's exact cost.
- A range is refused exactly when it's empty, and a refused segment changes nothing.
- Insertions and queries end. No call panics or overflows, except that running out of stack in
  `insert_segment` isn't ruled out. That recurses, but only to go down the tree's 65 levels or
  fewer. A whole-range insertion doesn't recurse, and has no such exception.
- A query only asks your cost function about entries that apply at its position.
- An insertion only compares two curves over positions where both apply, and a comparison only asks
  your function about those positions. That it has no other use for the function is only tested.
- No list has more than 65 curves that are needed at one position.

Where the proofs stop:
- They're checked for the types and cost functions in the demo and the benchmarks, and for Int
  curves and Int costs under any cost function (proved.stet). That an `Envelope`'s calls end and
  never panic, and the two points on what your function is asked, are proved only for that last
  case. A cost function is taken to always return, and to have no effects. Other types are only
  tested, unless you put a claim on your own code that calls these.
- `stet add` doesn't use claims, so it warns of 45 unproved guards. Those are the indexes, sums and
  other tests that are proved here never to fail. They stay in your build, and `stet prove deps`
  repeats the proofs.

Only tested:
- **The times in the table, and the limit of log₂ W + 126 curves for a query.** tests/work.tests
  counts an `Envelope`'s calls of the cost function. lines.tests counts the pairs of lines that
  `Lines` compares and the lines that it evaluates, and test/work.sh counts all of its work.
- **Memory.** A whole-range line is stored at most once, and a segment at most twice for each level.
  lines.tests counts each entry's copies, in `Lines` and in an `Envelope`. test/work.sh limits the
  bytes that `Lines` takes for each entry, in several orders and widths. An `Envelope` has the same
  tree, but its bytes aren't measured.

The tests also compare answers with a search of every entry, on generated lines of any Ints, on
curves that often tie, and on crowds of hundreds in several orders. test/ runs millions through an
optimized build.

To read the proofs, start with the claims in lichao.stet and lines.stet, whose terms are in
rules.stet. judge.stet says what the tree needs of a comparison, and the lemmas are in proofs/.
