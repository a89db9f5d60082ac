// The Li Chao tree, over the offsets of a range. It never evaluates a curve itself.
//
// A node holds at most one curve, which applies all over it. Every curve has a window where it's
// needed, which shrinks as it meets others. One of the cheapest at an offset is always needed
// there. The nodes are stored in pages, and a leaf is a slot of a page, which holds pieces.
// DESIGN.md explains each of these words.
part tree/query, tree/finger, tree/whole, tree/segment, tree/steps, proofs/tree

import masks
import ./grid { Node, Shift, Slot, node_above, page_levels, slot_at, slot_of }
import ./judge { Judge, Verdict, consult, is_best, is_exact, is_halving }
import ./ledger { Entry, Ledger }
import ./page { Page, PagePlace, Room, no_child }
import ./piece { Cheapest, Piece, lower }
import ./span { Span }
import ./window { Window, node_around, node_at, nowhere }

pub type Tree<Curve: Owned> {
  pub readonly ledger: Ledger<Curve>,
  newest: Newest<Curve>? = none,
  pages: List<Page<Curve>>,
  finger: Finger,
}
  claim has_root(@pages, @ledger.last)
  claim links_are_slots(@pages)
  claim pages_are_nested(@pages)
  claim @finger.page < @pages.size
    and @pages[@finger.page].covers(@finger.quiet)
    and @finger.is_true(@pages)

  // Each curve was inserted for all the offsets that it's kept for.
  claim every each in @pages { each.is_backed(@ledger) }
  claim if @newest is some(newest) {
    newest.need.last <= @ledger.last and @ledger.has(newest.curve, @ledger.whole())
  }

const root = 0

// A whole-range curve that waits above the root.
type Newest<Curve: Owned> { curve: Curve, need: Window }

// A curve that has yet to be carried down from a page. It's known to apply all over `segment`.
type Waiting<Curve: Owned> { page: Size, need: Window, segment: Window, curve: Curve }

pub fn Tree.new(range: Span) -> Tree<Curve> {
  claim result.ledger.range == range and result.ledger.entries.is_empty()
  claim result.is_coarse()

  ledger = Ledger<Curve>.new(range)
  place: ProofOnly<PagePlace> =
    proof_only(PagePlace { area: ledger.whole(), range_last: ledger.last })
  (top, finger) = (Page<Curve>.new(shift_for(ledger.last), place), root_finger(ledger.last))
  Tree { ledger, pages: [top], finger }
}

fn shift_for(last: u64) -> Shift { max(last.bit_width() - 1, 0).round_down(page_levels) }
