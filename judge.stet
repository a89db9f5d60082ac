// What a tree needs of its judge, which is the function that compares two curves for it.
//
// A judge is given the ledger, a node's curve, the one that has come to it, and where that one is
// needed. It returns none if they're the same curve. There are two kinds. An exact one finds where
// the curves cross, and a halving one only knows which half the loser should go to.
import ./ledger { Ledger }
import ./window { Window }

// Where each of two curves is still needed, now that they've met.
pub data Verdict { holder: Window, challenger: Window }

// The tree never calls its judge but through this.
internal inline fn consult<Curve: Owned>(
  told: Ledger<Curve>,
  holder: Curve,
  challenger: Curve,
  need: Window,
  judge: fn(Ledger<Curve>, Curve, Curve, Window) -> Verdict?,
) -> Verdict? {
  proved require told.can_compare(holder, challenger, need)
  claim if result is some(verdict) { verdict.is_decisive(need, told.last) }

  judge(told, holder, challenger, need)
}

// At most one of the curves is left crossing the middle of the node that they met in. This is why
// an insertion ends, and it doesn't depend on what the curves cost.
pub spec fn Verdict.is_decisive(self, need: Window, range_last: u64) -> Bool {
  @holder.last <= range_last
    and @challenger.last <= range_last
    and (@holder.overlap(@challenger).is_empty()
      or min(@holder.level(), @challenger.level()) < need.level())
}
