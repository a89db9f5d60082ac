# Notes

## Open questions
None.

## Rules that must always hold
An entry is a line, one of my own curves or a plan, and a plan's position is a quantity.

1. **The lowest cost.** I'm given the lowest cost of any entry that applies at my position, whatever
   order I added them in, and however my lines or plans cross or tie. For my own curves, that holds
   if any two cross at most once, and are equal along at most one stretch, wherever it lies. A tie
   isn't a crossing. That's stricter than SPEC.md's "cross at most once", and breaking it gives no
   warning, as the owner has settled.
2. **A real entry.** The entry that I'm given is one that I added, applies at my position, and costs
   what I'm told. I'm told that nothing applies exactly when nothing does.
3. **Tables.** At every quantity that I ask it for, a table names the plan that a quote names, and
   has no row exactly where there's no quote.
4. **Histories.** The plan that I'm given for a history applies in every month, and no plan that
   does has a lower total. I'm told that nothing applies exactly when no plan applies in every
   month. The order of my months never changes the answer, and a history of one month gets the same
   plan and cost as a quote.
5. **Ties.** Of plans with the same cost, or the same total, I'm given the earliest.
6. **Exact costs.** A line's cost, a plan's cost and a plan's total are exact, and nothing
   overflows, whatever the range, the numbers and the count of months.
7. **No stray changes.** A refused plan changes nothing in a book, and nor does asking it anything.
8. **My cost function** is only asked about a curve at positions where that curve applies.
9. **Time.**
   - A query, a quote or a whole-range insertion takes time logarithmic in the range's width.
     Inserting a segment takes at most the square of that, and so does each tier of a plan.
   - The times for adding an entry may be averages, as the owner has settled. So one insertion may
     be slow, since it may do the work that was put off for about a hundred others, or grow the list
     of pages.
   - An insertion may take a further logarithmic factor, but only when it meets two of my curves
     that are equal along a stretch.
   - A table's time may grow with the book's tiers, but with the width only by logarithmic factors.
     A choice's may grow with the months times the tiers, but not with the size of the quantities.
10. **Every call returns.** No call panics, and every call ends, so long as the same is true of my
    cost function. No call runs out of stack with a curve or a label of up to 512 KB, at any width,
    in a task or not. A larger one may, even in a whole-range insertion, unless its array is in a
    `Frozen`.

## Other rules
- An offer is empty only if it ends before it starts. A plan whose offer lies below 0, or outside
  the book's range, is accepted, and never applies.
