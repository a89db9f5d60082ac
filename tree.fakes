// Lets other modules' tests look inside a tree.

// A tree has values that only proofs can read, so `==` can't compare it.
pub fn are_same<Curve: Owned + Equal>(a: Tree<Curve>, b: Tree<Curve>) -> Bool {
  (a.ledger.range, a.finger) == (b.ledger.range, b.finger)
    and a.newest == b.newest
    and a.pages.size == b.pages.size
    and every at, each in a.pages { page.are_same(each, b.pages[at]) }
}
