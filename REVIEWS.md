# Reviews

## 2027-01-06, at 3f4cd30
**No bug found.**

### What I tried
- README.md's examples, in a new program that adds the package. `stet prove deps` passed there, and
  so did claims of my own on `Lines` and an `Envelope` of a new type.
- 2,800 drawn books against a separate model in Python, with a quote and a choice after each of
  94,000 plans, and a table for each book. They had ties, refused plans, negative numbers, the ends
  of Int, shuffled and repeated months, and 1,253 winning totals that don't fit an i128.
- 330,000 queries of `Lines` and `Envelope` against a search of every entry, in ranges up to all of
  Int. The cost function would have panicked if asked where its curve doesn't apply.
- README.md's rules on crossings and ties against the condition that the proofs assume. They agree
  on every pattern of up to 10 positions.
- Books of 20,000 and 200,000 plans that are identical, meet at one point, have nested offers or
  share a cap. Filling one, its table and a choice for 120 months each took a second at most, and
  huge quantities were about as quick as small ones. A million lines took under 3 s in five orders.
- Float and text costs, `Frozen` curves, labels that can't be copied, a copied book, and huge curves.

### For the owner to decide
README.md warns of each of these, so I don't count them as bugs. The worst is first.
1. **Two curves that cross once, and are equal along just one stretch, can get a wrong answer with
   no warning.** In an `Envelope` from 0 to 1,000, insert A, at 10 a unit. Then insert B, which
   charges every unit at 8 below 400 units, 10 below 600, 9 below 800, and otherwise 12. At 700 the
   lowest cost is B's 6,300, but the answer is 7,000. With B first, or in a `Book`, it's 6,300.
   README.md rules this pair out, since its stretch isn't first, last or at the crossing. But
   SPEC.md allows it, and so does the settled limit of one stretch, as NOTES.md words it. Is that
   further condition accepted too?
2. **Curves that are equal along two stretches can too,** as the owner has already accepted. From 0
   to 1,000,000, insert two curves with 100 free units and a cap of 5,000, at rate 5 and then 2. At
   600 the lowest cost is 1,000, but the answer is 2,500.
3. **A cost function can overflow at a position that nobody asked about.** The curves of README.md's
   `Envelope` example panic in the second insertion if the range ends at the largest Int.
4. **A curve with a megabyte or more in a fixed array can run out of stack.** From 0 to the largest
   Int, I inserted the distances from the points 0 to 99, each with an array of zeros. With
   `[Int; 450_000]`, `insert` panicked, though rule 8 of NOTES.md makes no exception for it. With
   `[Int; 262_144]` it didn't. Adding 100 segments panicked with `[Int; 131_072]`, and not with half
   that. README.md says to wrap a large curve in a `Frozen`.

## 2027-01-07, at 964390d
**No bug found.** I looked where the review above didn't: at other targets, tasks, types that the
proofs don't cover, memory, and the rest of README.md's warnings.

### What I tried
- 6,000 drawn `Envelope`s and `Lines`, with curves and labels that own lists and texts, and tuples
  for costs. Entries piled up in runs that just fill a leaf, at the range's ends and at powers of
  two, in ranges of 1 to 64 bits. Over 9 million positions matched a search of every entry. No query
  of an `Envelope` evaluated more than log₂ W + 91 curves.
- 6,000 drawn books, with up to 300 plans of up to 40 tiers, lists for labels, and plans added again
  from `book.plans`. At each row's ends and middle, the table, the quote and a choice for five such
  months matched a plain version.
- The first 60 of each, built as JavaScript, as WebAssembly and in a task. The checksums were the
  same as the native build's.
- 5,000 tasks that add to one shared book and ask it for quotes, an answer's own line inserted back
  into its `Lines`, and `Decimal` costs. Five ways to change `book.plans` from outside didn't compile.
- The time and memory of 100,000 entries, in eleven shapes and three widths. Filling took under a
  second each time. A table of one quantity took about 1 ms in a book of 100,000 plans.

### For the owner to decide
README.md or NOTES.md warns of each of these, so I don't count them as bugs. The worst is first.
1. **A curve that costs a huge number where it's not on offer can hide a real offer, with no
   warning.** In an `Envelope` from 0 to 1,000, insert A, which costs 50 from 100 to 200, and then
   B, which costs 70 from 700 to 800. Both cost the largest Int elsewhere. At 750 the lowest cost is
   70, but the answer is the largest Int. This is the accepted limit of one stretch, and README.md
   says to use segments.
2. **Prices that are rounded to whole cents can get an answer that's a cent too high.** From 0 to
   1,000, insert curves that cost `23 * units / 1000` and then `22 * units / 1000`. They never
   cross. At 44 the lowest cost is 0, but the answer is 1. Of 3,000 drawn envelopes of two to six
   such tariffs, 97 were wrong somewhere, always by 1. Rounding makes many stretches of ties, so the
   rules exclude it. But README.md doesn't name rounding among its examples, and a biller may think
   that whole cents are exact. Should it say to compare unrounded costs, and round the answer?
3. **In a task, a much smaller curve runs out of stack than the review above found.** Take a curve
   with `[Int; 17_520]`, which is 140 KB, or a rate for each half hour of a year. From 0 to 2⁴⁰ − 1,
   I added the distances from the points 1 to 100, as segments that leave out just the range's two
   ends. Inside `tasks.map` that panicked, though it worked in `main`. It also worked in a task with
   `[Int; 12_000]`, a `Frozen` array or a `List`. README.md says that `insert_segment` may run out of
   stack, but the only size that it mentions is megabytes.
4. **A very wide range can take 14 times the memory, and pause for longer.** I added 100,000 plans
   of one tier, each with a drawn offer and a lower fee than the last. The program took 69 MB in a
   book of 2³⁰ quantities, and 962 MB in one up to the largest Int. That's 10 KB for each tier, where
   README.md says a few. Among 500,000 short segments scattered from 0 to 2⁶², the slowest insertion
   took 15 to 18 ms in each of five runs, where NOTES.md says about 4. Plans whose tiers start at
   ordinary quantities took the same memory at any width.
