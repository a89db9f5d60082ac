# Notes

## Open questions
None.

## Rules that must always hold
Of lines, and of my own curves:
1. I'm never quoted more than the cheapest entry that applies at my position. For my own curves,
   that holds if any two cross at most once, and are equal along at most one stretch, wherever it
   lies.
2. The entry that I'm given is one that I inserted, applies at my position, and costs what I'm told.
3. I'm told that nothing applies exactly when nothing does.
4. The order in which I insert entries never changes a cost.
5. A line's cost is exact, and nothing overflows, whatever the range, slope and intercept.
6. My cost function is only asked about a curve at positions where that curve applies.
7. A query or a whole-range insertion takes time logarithmic in the range's width, and inserting a
   segment takes at most the square of that. The insertions' times may be averages. An insertion
   may take a further logarithmic factor, but only when it meets two of my curves that are equal
   along a stretch.
8. No call panics, and every call ends, so long as the same is true of my cost function. No call
   runs out of stack with a curve or a label of up to 512 KB, at any width, in a task or not. A
   larger one may, even in a whole-range insertion, unless its array is in a `Frozen`.

Of a book of plans:

9. However my plans cross or tie, a quote is exactly the lowest cost of any plan on offer, and names
   the earliest plan with that cost.
10. At every quantity that I ask it for, the table names the plan that a quote names, and has no row
    exactly where there's no quote.
11. A plan's cost is exact, and nothing overflows, whatever its numbers are. The same goes for its
    total over a history, however many months that has.
12. A refused plan changes nothing.
13. A quote takes time logarithmic in the range's width, and adding a plan takes at most the square
    of that for each tier, on average. A table's time may grow with the book's tiers, but with the
    width only by logarithmic factors.

Of the one plan that I'm given for a history of months:

14. It applies in every month, and no plan that does has a lower total. Of those with equal totals,
    it's the earliest. I'm told that nothing applies exactly when no plan applies in every month.
15. For a history of one month, I get the same plan and cost as a quote gives.
16. The order of my months never changes the answer.
17. Asking changes nothing in the book. Its time may grow with the number of months times the book's
    tiers, but not with the size of the quantities.

## Other rules
- **For my own curves, a tie isn't a crossing, and two curves may be equal along only one stretch.**
  The owner has settled both. That's stricter than SPEC.md's "cross at most once", and breaking it
  gives no warning. A book of plans has no such limit.
- **Insertion times may be averages.** The owner has settled that too. One insertion may do the work
  that was put off for about a hundred others, or grow the list of pages, which took up to about
  4 ms with millions of segments.
- An offer is empty only if it ends before it starts. A plan whose offer lies below 0, or outside
  the book's range, is accepted, and never applies.
