// The terms that the claims are written in. None of this is compiled.
part of lichao

pub spec fn Envelope.applies(self, entry: Entry<Curve>, position: Int) -> Bool {
  entry.first <= position <= entry.last and @range.first <= position <= @range.last
}

// What the user has to ensure: any two entries cross at most once, over any span where both apply.
pub spec fn Envelope.curves_cross_at_most_once<Curve: Owned, Cost: Ordered>(
  self,
  cost_at: fn(Curve, Int) -> Cost,
) -> Bool {
  every a in @entries {
    every b in @entries {
      every span: Span {
        if @range.contains(span) and a.covers(span) and b.covers(span) {
          duel.crosses_at_most_once(span, x => duel.lead(cost_at(a.curve, x), cost_at(b.curve, x)))
        }
      }
    }
  }
}

// Nothing that matters has been dropped: wherever an entry applies, the tree has a curve that's as
// cheap.
pub spec fn Envelope.is_complete<Curve: Owned, Cost: Ordered>(
  self,
  cost_at: fn(Curve, Int) -> Cost,
) -> Bool {
  every entry in @entries {
    every x: Int {
      if @applies(entry, x) {
        @tree.offers(@range.offset_of(x), curve => cost_at(curve, x) <= cost_at(entry.curve, x))
      }
    }
  }
}

spec fn Entry.covers(self, span: Span) -> Bool { @first <= span.first and span.last <= @last }
