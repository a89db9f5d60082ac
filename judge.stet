// What a tree needs of its judge, which is the function that compares two curves for it.
import ./ledger { Ledger }
import ./window { Window }

// A judge is given the ledger, a node's curve, the one that has come to it, and where that one is
// needed. It returns none if they're the same curve. There are two kinds. An exact one finds where
// the curves cross, and a halving one only knows which half the loser should go to.
pub type Judge<Curve: Owned> = fn(Ledger<Curve>, Curve, Curve, Window) -> Verdict?

// Where each of two curves is still needed, now that they've met.
pub data Verdict { holder: Window, challenger: Window }

// The tree never calls its judge but through this.
internal inline fn consult<Curve: Owned>(
  ledger: Ledger<Curve>,
  holder: Curve,
  challenger: Curve,
  need: Window,
  judge: Judge<Curve>,
) -> Verdict? {
  proved require ledger.can_compare(holder, challenger, need)
  claim if result is some(verdict) { verdict.is_decisive(need, ledger.last) }
  claim if is_exact(ledger, judge) { keeps_each_best(result, ledger, holder, challenger, judge) }
  claim if is_halving(ledger, judge) {
    keeps_one_best(result, ledger, holder, challenger, need, judge)
  }

  claim if need.first == need.last
      and is_best(ledger, holder, need.first, judge)
      and result is some(verdict) {
    not verdict.challenger.has(need.first)
  }

  judge(ledger, holder, challenger, need)
}

// At most one of the curves is left crossing the middle of the node that they met in. This is why
// an insertion ends, and it doesn't depend on what the curves cost.
pub spec fn Verdict.is_decisive(self, need: Window, range_last: u64) -> Bool {
  @holder.last <= range_last
    and @challenger.last <= range_last
    and (@holder.overlap(@challenger).is_empty()
      or min(@holder.level(), @challenger.level()) < need.level())
}

// Whether the curve applies at an offset, and no entry beats it there.
pub spec fn is_best<Curve: Owned>(
  ledger: Ledger<Curve>,
  curve: Curve,
  offset: u64,
  judge: Judge<Curve>,
) -> Bool {
  opaque

  claim if result { ledger.has_at(curve, offset) }

  ledger.has_at(curve, offset) and every entry in ledger.entries {
    if ledger.applies(entry, ledger.range.first + offset) {
      not beats(ledger, entry.curve, curve, offset, judge)
    }
  }
}

pub spec fn beats<Curve: Owned>(
  ledger: Ledger<Curve>,
  winner: Curve,
  loser: Curve,
  offset: u64,
  judge: Judge<Curve>,
) -> Bool {
  require ledger.has_at(winner, offset) and ledger.has_at(loser, offset)

  judge(ledger, loser, winner, Window { first: offset, last: offset }) is some(verdict)
    and verdict.challenger.has(offset)
}

pub spec fn is_exact<Curve: Owned>(ledger: Ledger<Curve>, judge: Judge<Curve>) -> Bool {
  opaque

  every holder: Curve {
    every challenger: Curve {
      every need: Window {
        if ledger.can_compare(holder, challenger, need) {
          keeps_each_best(
            judge(ledger, holder, challenger, need),
            ledger,
            holder,
            challenger,
            judge,
          )
        }
      }
    }
  }
}

pub spec fn is_halving<Curve: Owned>(ledger: Ledger<Curve>, judge: Judge<Curve>) -> Bool {
  opaque

  every holder: Curve {
    every challenger: Curve {
      every need: Window {
        if ledger.can_compare(holder, challenger, need) {
          keeps_one_best(
            judge(ledger, holder, challenger, need),
            ledger,
            holder,
            challenger,
            need,
            judge,
          )
        }
      }
    }
  }
}

// Wherever both apply, a curve only loses the offsets where it isn't the best.
pub spec fn keeps_each_best<Curve: Owned>(
  answer: Verdict?,
  ledger: Ledger<Curve>,
  holder: Curve,
  challenger: Curve,
  judge: Judge<Curve>,
) -> Bool {
  every x: u64 {
    if ledger.has_at(holder, x) and ledger.has_at(challenger, x) {
      if answer is some(verdict) {
        (verdict.holder.has(x) or not is_best(ledger, holder, x, judge))
          and (verdict.challenger.has(x) or not is_best(ledger, challenger, x, judge))
      } else {
        is_best(ledger, holder, x, judge) == is_best(ledger, challenger, x, judge)
      }
    }
  }
}

// One curve keeps the whole window, and the other at most a half. Where they're both the best, one
// of them may lose the offset.
pub spec fn keeps_one_best<Curve: Owned>(
  answer: Verdict?,
  ledger: Ledger<Curve>,
  holder: Curve,
  challenger: Curve,
  need: Window,
  judge: Judge<Curve>,
) -> Bool {
  answer is some(verdict) and verdict.halves(need) and every x: u64 {
    if need.has(x)
        and (is_best(ledger, holder, x, judge) or is_best(ledger, challenger, x, judge)) {
      (verdict.holder.has(x) and is_best(ledger, holder, x, judge))
        or (verdict.challenger.has(x) and is_best(ledger, challenger, x, judge))
    }
  }
}

pub spec fn Verdict.halves(self, need: Window) -> Bool {
  (@holder == need and is_half_or_less(@challenger, need))
    or (@challenger == need and is_half_or_less(@holder, need))
}

spec fn is_half_or_less(part: Window, whole: Window) -> Bool {
  part == window.nowhere
    or (whole.first < whole.last and (part == whole.half(:left) or part == whole.half(:right)))
}
