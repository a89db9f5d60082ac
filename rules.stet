// The terms that the claims are written in. None of this is compiled.
part of lichao

pub spec fn Envelope.applies(self, entry: Entry<Curve>, position: Int) -> Bool {
  @tree.ledger.applies(entry, position)
}

spec fn Envelope.range(self) -> Span { @tree.ledger.range }

// What the user has to ensure: any two entries cross at most once, over any span where both apply.
pub spec fn Envelope.curves_cross_at_most_once<Curve: Owned, Cost: Ordered>(
  self,
  cost_at: fn(Curve, Int) -> Cost,
) -> Bool {
  every a in @entries {
    every b in @entries {
      every span: Span {
        if @range().contains(span) and covers(a, span) and covers(b, span) {
          duel.crosses_at_most_once(span, x => duel.lead(cost_at(a.curve, x), cost_at(b.curve, x)))
        }
      }
    }
  }
}

// Nothing that matters has been dropped: wherever an entry applies, the tree has a curve that's as
// cheap.
pub spec fn Envelope.is_complete<Curve: Owned, Cost: Ordered>(
  self,
  cost_at: fn(Curve, Int) -> Cost,
) -> Bool {
  is_complete(@tree, cost_at)
}

spec fn is_complete<Curve: Owned, Cost: Ordered>(
  curves: Tree<Curve>,
  cost_at: fn(Curve, Int) -> Cost,
) -> Bool {
  every entry in curves.ledger.entries {
    every x: Int {
      if curves.ledger.applies(entry, x) {
        any curve: Curve {
          curves.needs(curve, curves.ledger.range.offset_of(x))
            and cost_at(curve, x) <= cost_at(entry.curve, x)
        }
      }
    }
  }
}

spec fn covers<Curve: Owned>(entry: Entry<Curve>, span: Span) -> Bool {
  entry.first <= span.first and span.last <= entry.last
}
