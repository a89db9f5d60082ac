// Lets other modules' tests look inside a tree.

// A tree has values that only proofs can read, so `==` can't compare it.
pub fn are_same<Curve: Owned + Equal>(a: Tree<Curve>, b: Tree<Curve>) -> Bool {
  (a.ledger.range, a.finger) == (b.ledger.range, b.finger)
    and a.newest == b.newest
    and a.pages.size == b.pages.size
    and every at, each in a.pages { page.are_same(each, b.pages[at]) }
}

pub fn count_pages<Curve: Owned>(curves: Tree<Curve>) -> Int { curves.pages.size }

// How many curves it stores, counting each copy.
pub fn count_curves<Curve: Owned>(curves: Tree<Curve>) -> Int {
  curves.pages.sum(each => page.count_curves(each)) + Int(curves.newest is not none)
}

// Every copy of a curve that its pages hold.
pub fn list_curves<Curve: Owned + Copy>(curves: Tree<Curve>) -> List<Curve> {
  curves.pages.flat_map(each => page.list_curves(each))
}

// How many of the slots that an offset falls in have any pieces.
pub fn count_lists<Curve: Owned>(curves: Tree<Curve>, offset: u64) -> Int {
  var at: Size = root, lists = 0
  loop {
    here = curves.pages[at]
    slot = slot_of(offset, here.shift)
    lists += Int(here.has_pieces(slot))
    at = here.children[slot]
    if at == no_child { return lists }
  }
}
