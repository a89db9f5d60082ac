// What a tree needs of its judge, which is the function that compares two curves for it.
//
// A judge is given the ledger, a node's curve, the one that has come to it, and where that one is
// needed. It returns none if they're the same curve. There are two kinds. An exact one finds where
// the curves cross, and a halving one only knows which half the loser should go to.
import ./ledger { Ledger }
import ./window { Window }

// Where each of two curves is still needed, now that they've met.
pub data Verdict { holder: Window, challenger: Window }

// The tree never calls its judge but through this.
pub inline fn consult<Curve: Owned>(
  told: Ledger<Curve>,
  holder: Curve,
  challenger: Curve,
  need: Window,
  judge: fn(Ledger<Curve>, Curve, Curve, Window) -> Verdict?,
) -> Verdict? {
  judge(told, holder, challenger, need)
}
