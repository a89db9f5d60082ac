// Finds the cheapest of many cost curves at an integer position, with a Li Chao tree.
//
// Each of the three collections has a file of its own:
// - book.stet has `Book`, for price plans with tiers, which may cross and tie in any way.
// - lines.stet has `Lines`, for straight lines and segments of them.
// - envelope.stet has `Envelope`, for curves of your own type.
//
// This file has just what they share.

pub module

part book, lines, envelope, chart, rules, proofs/lichao, proofs/chart

import big
import ./band { Band, Quantity }
import ./duel
import ./history
import ./judge { Judge, Verdict, is_best, is_exact, is_halving, keeps_one_best }
import ./ledger { Ledger }
import ./piece
import ./plan
import ./span { Span }
import ./tree { Tree }
import ./window { Window, nowhere }

// Has a `curve`, and the `first` and `last` positions that it was inserted for.
pub type Entry<Curve: Owned> = ledger.Entry<Curve>

// Has a `curve`, which is borrowed from the envelope, and its `cost`.
pub type Cheapest<Curve, Cost> = piece.Cheapest<Curve, Cost>

// A range has to have at least one position.
pub data EmptyRange { first: Int, last: Int }

EmptyRange is Shown {
  fn text(self) -> Text { "there are no positions from {@first} to {@last}" }
}

fn checked_span(first: Int, last: Int) -> Span {
  if first > last { fail EmptyRange { first, last } }
  Span { first, last }
}
