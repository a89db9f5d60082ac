# How the package is built
This page is for whoever changes the package. README.md is for its users, and NOTES.md has the rules
that must always hold.

## The words
A user's range becomes a tree:

| Word | What it means |
|-|-|
| position, `Span` | A position is a user's Int, and a span is a run of them. |
| offset, `Window` | An offset is a position's distance from the start of the range, and a window is a run of them. The tree only works in offsets. |
| node, level | A node at level n covers 2ⁿ offsets, and holds at most one curve. |
| page | Four levels of nodes, which are stored side by side. |
| slot, shift | Below its nodes, a page falls into sixteen slots, each 2^shift offsets wide. |
| leaf | A slot that has no page of its own yet. Dividing it gives it one. |
| area | The window that a page, a node or a slot covers. |
| place | Where a page or a piece lies. Only proofs read it, so it takes no memory. |

Curves are kept in it:

| Word | What it means |
|-|-|
| segment | Where a curve is known to apply. |
| need | The window where a curve may still be the cheapest, which shrinks as it meets others. A query only evaluates the curves that are needed at its offset. |
| holder, challenger | A node's curve, and one that has come to that node. |
| grain | One of 65,536 equal parts of a page. A holder's need is stored in grains, rounded outward. |
| piece | A curve that's kept in a slot's short list. Its need is packed into two small numbers. |
| room | Where a new piece would go in a list that isn't full. |
| judge | The function that compares two curves. Its verdict says where each is still needed. That of `Lines` is exact, and that of an `Envelope` is halving, as judge.stet explains. |
| finger | The page that the last insertion started from. A call that's near it can start there too. |
| ledger | The tree's range, and for proofs, everything that has been inserted. |
| band | A part of a plan along which its cost is a straight line. |

## The code
| Files | What they hold |
|-|-|
| lichao.stet | The front door, with what the three collections share. |
| book.stet, lines.stet, envelope.stet | The public calls, and the two judges. duel.stet decides an `Envelope`'s verdicts. |
| plan.stet, band.stet | A plan, and how it's cut into bands. |
| chart.stet | A book's bands, in an `Envelope`. A table only asks it where a band starts or stops, or where two leading bands cross. |
| history.stet | A choice, which doesn't use the tree. It cuts each plan again, and bills every month by its bands. |
| tree.stet, tree/ | The tree. Queries, the finger, whole curves and segments have a file each, and only steps.stet changes a page. |
| page.stet, piece.stet, grid.stet | A page, its lists of pieces, and where its slots, nodes and grains lie. |
| span.stet, window.stet, ledger.stet, judge.stet | The types that those share. |

Nodes are made as they're needed, and a curve skips the levels that don't divide its need. Lines
find their needs exactly, with one division for each pair that meets. No call recurses, since each
level would take stack for a curve or more.

Pieces stay in a leaf until there are enough to divide it, and up to 65 in one list can be needed at
an offset. Segments may stay behind when a leaf is divided, so a query can meet two lists, but never
three. That gives README.md's limit on a query, which tests/helpers/limits.tests works out. `Lines`
keeps one more line above the root, and starts a query again if a cost doesn't fit an Int.

A segment's end can only be a piece in a leaf of at most 2²⁸ offsets. So an end that's billions from
any other needs pages of its own to get down to one, and one more each time that the gaps grow
sixteen times wider. That's why wide ranges can take so much memory. A tier is stored as a segment
or two, unless it's dearer than the earlier plans and is dropped on the way.

## The proofs
Start with the claims in book.stet, lines.stet and envelope.stet, whose terms are in rules.stet and
plan.stet. proved.stet has the claims about several calls, and gives an `Envelope` a cost function
about which nothing is known. judge.stet says what the tree needs of a comparison. The lemmas are in
proofs/, and `stet prove` saves its longest searches in proofs/found/.

## The tests
| Where | What it checks |
|-|-|
| X.tests, beside X.stet | That module's insides. lichao.tests looks inside `Lines` and an `Envelope`, and counts their copies, their pages and the pairs of lines that meet. |
| tests/book, choice, lines, envelope | The public calls, by example and against plain versions. |
| tests/stretches | Curves that are equal along a stretch. |
| tests/crowds | Hundreds of entries, in several orders. |
| tests/work | How often an `Envelope` calls its cost function. One test reaches the limit on a query exactly. |
| tests/helpers/ | What those share: entries, sample plans, plain versions and the scripts' workloads. |
| test/work.sh, plans.sh | All the work of `Lines` and of a `Book`, and the bytes that `Lines` takes. |
| test/stack.sh | Large curves and labels. This has to be a script, since a built program's tasks may have less stack than a test does. |
| test/jobs.sh, million.sh | Millions of entries, in an optimized build. |
| test/importer.sh, readme.sh | A user's program, and each of README.md's examples. |

.ci/run has the commands that a change has to pass.

## The benchmarks
bench/jobs.stet takes a job, then a size and then a number of rounds, and either number may be left
out from the end. To run the first job at its usual size, three times over:
```sh
stet build bench/jobs.stet -o tmp/jobs && tmp/jobs book 1000000 3
```
These are the times for one round at the usual size, on one core of a quiet machine. They nearly
doubled when its neighbors were busy.

| Job | Time | Memory |
|-|-|-|
| `book`: a million lines and segments in no order, then five million scattered queries | 1.1 s | 55 MB |
| `search`: five million lines, each followed by a query, at rising positions | 0.22 s | 166 MB |
| `typeset`: five million words, each with a segment of a curve and a query | 0.31 s | 1 MB |

bench/main.stet times other kinds of entry. A million short segments that seldom overlap take about
150 bytes each.

bench/plans.stet times books from 0 to the largest Int. Adding 100,000 plans that each have a row
takes about 0.2 s, and so does their whole table. Choosing among 10,000 plans for 101 months takes
about 0.02 s.

README.md's figures for memory are the peaks for 100,000 plans of one tier, each with a lower fee
than the last, and an offer whose ends are drawn at random. 100,000 such lines took about 20 MB in a
range of 2³⁰, and 540 MB up to the largest Int.
