# Notes

## Open questions
- **Does a tie count as a crossing?** SPEC.md doesn't say. Here it doesn't, since real tariffs often
  start out equal and cross later. But no search in logarithmic time can allow every pattern of
  ties: two curves could be equal everywhere except at one unknown position. So a pair may tie at
  any number of single positions, but along only one stretch of neighboring positions. If the pair
  also crosses, that stretch has to come first, come last, or be the crossing. This is stricter than
  SPEC.md's "cross at most once", and breaking it gives no warning. Take two plans with 100 free
  units and a cap of 5,000, at 5 and then 2 a unit, inserted whole for 0 to 1,000,000. They never
  cross, but 600 units are quoted at 2,500, and at the right 1,000 only in the other order.
- **Must each insertion meet its time, or may that be an average?** Curves wait in lists, so one
  insertion may also do the work that was put off for about a hundred others. That's still
  logarithmic, with a larger constant. The small constants hold only on average. Now and then an
  insertion also has to grow the list of pages, which depends on the tree's size and not on the
  range's width. That took up to about 4 ms with millions of segments.

## Rules that must always hold
1. I'm never quoted more than the cheapest entry that applies at my position.
2. The entry that I'm given is one that I inserted, applies at my position, and costs what I'm told.
3. I'm told that nothing applies exactly when nothing does.
4. The order in which I insert entries never changes a cost.
5. A line's cost is exact, and nothing overflows, whatever the range, slope and intercept.
6. My cost function is only asked about a curve at positions where that curve applies.
7. A query or a whole-range insertion takes time logarithmic in the range's width, and inserting a
   segment takes at most the square of that.
8. No call panics, and every call ends, so long as the same is true of my cost function.
