# Reviews

## 2027-01-06, at 3f4cd30
**No bug found.**

### What I tried
- README.md's examples, in a new program that adds the package. `stet prove deps` passed there, and
  so did claims of my own on `Lines` and an `Envelope` of a new type.
- 2,800 drawn books against a separate model in Python, with a quote and a choice after each of
  94,000 plans, and a table for each book. They had ties, refused plans, negative numbers, the ends
  of Int, shuffled and repeated months, and 1,253 winning totals that don't fit an i128.
- 330,000 queries of `Lines` and `Envelope` against a search of every entry, in ranges up to all of
  Int. The cost function would have panicked if asked where its curve doesn't apply.
- README.md's rules on crossings and ties against the condition that the proofs assume. They agree
  on every pattern of up to 10 positions.
- Books of 20,000 and 200,000 plans that are identical, meet at one point, have nested offers or
  share a cap. Filling one, its table and a choice for 120 months each took a second at most, and
  huge quantities were about as quick as small ones. A million lines took under 3 s in five orders.
- Float and text costs, `Frozen` curves, labels that can't be copied, a copied book, and huge curves.

### For the owner to decide
README.md warns of each of these, so I don't count them as bugs. The worst is first.
1. **Two curves that cross once, and are equal along just one stretch, can get a wrong answer with
   no warning.** In an `Envelope` from 0 to 1,000, insert A, at 10 a unit. Then insert B, which
   charges every unit at 8 below 400 units, 10 below 600, 9 below 800, and otherwise 12. At 700 the
   lowest cost is B's 6,300, but the answer is 7,000. With B first, or in a `Book`, it's 6,300.
   README.md rules this pair out, since its stretch isn't first, last or at the crossing. But
   SPEC.md allows it, and so does the settled limit of one stretch, as NOTES.md words it. Is that
   further condition accepted too?
2. **Curves that are equal along two stretches can too,** as the owner has already accepted. From 0
   to 1,000,000, insert two curves with 100 free units and a cap of 5,000, at rate 5 and then 2. At
   600 the lowest cost is 1,000, but the answer is 2,500.
3. **A cost function can overflow at a position that nobody asked about.** The curves of README.md's
   `Envelope` example panic in the second insertion if the range ends at the largest Int.
4. **A curve with a megabyte or more in a fixed array can run out of stack.** From 0 to the largest
   Int, I inserted the distances from the points 0 to 99, each with an array of zeros. With
   `[Int; 450_000]`, `insert` panicked, though rule 8 of NOTES.md makes no exception for it. With
   `[Int; 262_144]` it didn't. Adding 100 segments panicked with `[Int; 131_072]`, and not with half
   that. README.md says to wrap a large curve in a `Frozen`.
