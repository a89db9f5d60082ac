// Lets other modules' tests look inside a page.

// A page has values that only proofs can read, so `==` can't compare it.
pub fn are_same<Curve: Owned + Equal>(a: Page<Curve>, b: Page<Curve>) -> Bool {
  (a.shift, a.starts, a.children) == (b.shift, b.starts, b.children)
    and (a.first_grains, a.last_grains) == (b.first_grains, b.last_grains)
    and a.holders == b.holders
    and every at, each in a.pieces {
      other = b.pieces[at]
      each.curve == other.curve
        and each.packed() == other.packed()
        and each.applies_throughout() == other.applies_throughout()
    }
}

pub fn count_curves<Curve: Owned>(page: Page<Curve>) -> Int {
  page.pieces.size + page.holders.count(holder => holder is not none)
}

pub fn list_curves<Curve: Owned + Copy>(page: Page<Curve>) -> List<Curve> {
  page.pieces.map(each => copy each.curve) + page.holders.filter_map(holder => holder)
}
