// What a tree has been told: its range, and everything that has been inserted. Only proofs can read
// the entries, so they take no memory.
import ./span { Span }
import ./window { Window }

// A curve, and the positions that it was inserted for.
pub spec data Entry<Curve: Owned> { curve: Curve, first: Int, last: Int }

pub type Ledger<Curve: Owned> {
  pub readonly range: Span,
  pub readonly last: u64,  // The offset of the range's last position.
  pub readonly entries: ProofOnly<List<Entry<Curve>>>,
} where last == range.last - range.first

pub fn Ledger.new(range: Span) -> Ledger<Curve> {
  Ledger { range, last: range.offset_of(range.last), entries: proof_only([]) }
}

pub fn Ledger.whole(self) -> Window { Window { first: 0, last: @last } }

pub inline fn Ledger.record(edit self, curve: Curve, span: Span) {
  @entries = proof_only(@entries + [Entry { curve, first: span.first, last: span.last }])
}

pub spec fn Ledger.applies(self, entry: Entry<Curve>, position: Int) -> Bool {
  entry.first <= position <= entry.last and @range.first <= position <= @range.last
}
