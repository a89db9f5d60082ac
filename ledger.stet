// What a tree has been told: its range, and everything that has been inserted. Only proofs can read
// the entries, so they take no memory.
import ./span { Span }
import ./window { Window }

// A curve, and the positions that it was inserted for.
pub spec data Entry<Curve: Owned> { curve: Curve, first: Int, last: Int }

pub type Ledger<Curve: Owned> {
  pub readonly range: Span,
  pub readonly last: u64,  // The offset of the range's last position.
  pub readonly entries: ProofOnly<List<Entry<Curve>>>,
} where last == range.last - range.first

pub fn Ledger.new(range: Span) -> Ledger<Curve> {
  Ledger { range, last: range.offset_of(range.last), entries: proof_only([]) }
}

pub fn Ledger.whole(self) -> Window { Window { first: 0, last: @last } }

pub inline fn Ledger.record(edit self, curve: Curve, span: Span) {
  claim @follows(old self, curve, span)

  @entries = proof_only(@entries + [Entry { curve, first: span.first, last: span.last }])
}

pub spec fn Ledger.applies(self, entry: Entry<Curve>, position: Int) -> Bool {
  entry.first <= position <= entry.last and @range.first <= position <= @range.last
}

// Whether this curve was inserted for all of a window.
pub spec fn Ledger.has(self, curve: Curve, window: Window) -> Bool {
  any entry in @entries {
    identical(entry.curve, curve)
      and entry.first <= @range.first + window.first
      and @range.first + window.last <= entry.last
  }
}

pub spec fn Ledger.has_at(self, curve: Curve, offset: u64) -> Bool {
  offset <= @last and @has(curve, Window { first: offset, last: offset })
}

// Whether both curves apply all over a part of the range.
pub spec fn Ledger.can_compare(self, a: Curve, b: Curve, part: Window) -> Bool {
  part.is_within(@last) and @has(a, part) and @has(b, part)
}

// Whether it's the earlier ledger with one more entry.
pub spec fn Ledger.follows(self, earlier: Ledger<Curve>, curve: Curve, span: Span) -> Bool {
  @range == earlier.range
    and identical(@entries, earlier.entries + [Entry { curve, first: span.first, last: span.last }])
}
