// Finds the cheapest curve at an offset.
part of tree

// `cost_of` is only given curves that apply at the offset.
internal inline fn Tree.cheapest<Curve: Owned, Cost: Ordered, E>(
  self,
  offset: u64,
  cost_of: fn(Curve) -> Cost fails E,
) -> Cheapest<Curve, Cost>? fails E {
  proved require offset <= @ledger.last
  claim if succeeds and result is some(found) {
    @ledger.has_at(found.curve, offset) and found.is_exact(cost_of)
  }

  claim if succeeds {
    every curve: Curve {
      if @needs(curve, offset) { piece.is_as_low(result, curve, cost_of) }
    }
  }

  proof needed_curves_apply(self, offset)

  // Whichever page's curves are evaluated, they apply here. `lowest_cost` in proved.stet rests on
  // this, to claim that a cost function is only asked about curves that apply.
  prove every each in @pages {
    every curve: Curve {
      if each.needs(curve, offset) { @ledger.has_at(curve, offset) }
    }
  }

  var at: Size = if @finger.quiet.has(offset) { @finger.page } else { root }
  var shift = @pages[at].shift, best: Cheapest<Curve, Cost>? = none
  loop {
    // The walk is always at a page that has the offset.
    invariant at < @pages.size and shift == @pages[at].shift and @pages[at].place.area.has(offset)
    invariant if best is some(found) { @needs(found.curve, offset) and found.is_exact(cost_of) }

    // No page that the walk has passed, or skipped, has a cheaper curve than the best so far.
    invariant every above in @pages {
      every curve: Curve {
        if above.shift > shift and above.needs(curve, offset) {
          piece.is_as_low(best, curve, cost_of)
        }
      }
    }

    decreases shift

    proof pages_at(self, at, offset)
    proof follow_link(self, at, Window { first: offset, last: offset })
    here = @pages[at]
    slot = slot_of(offset, shift)
    child = here.children[slot]
    if child == no_child { break }
    if here.nodes_needed_at(offset, shift) != 0 or here.has_pieces(slot) {
      best = lower(here.cheapest(offset, shift, cost_of), best)
    } else {
      proof page.quiet_offsets(here, offset)
    }

    at = child
    shift -= page_levels
  }

  if @newest is some(newest) and newest.need.has(offset) {
    best = lower(Cheapest { curve: newest.curve, cost: cost_of(newest.curve) }, best)
  }

  lower(@pages[at].cheapest(offset, shift, cost_of), best)
}
