// The terms that the claims are written in. None of this is compiled.
part of lichao

pub spec fn Envelope.applies(self, entry: Entry<Curve>, position: Int) -> Bool {
  entry.first <= position <= entry.last and @range.first <= position <= @range.last
}

// What the user has to ensure: any two entries cross at most once, over any span where both apply.
pub spec fn Envelope.curves_cross_at_most_once<Curve: Owned, Cost: Ordered>(
  self,
  cost_at: fn(Curve, Int) -> Cost,
) -> Bool {
  every a in @entries {
    every b in @entries {
      every span: Span {
        if @range.contains(span) and a.covers(span) and b.covers(span) {
          duel.crosses_at_most_once(span, x => duel.lead(cost_at(a.curve, x), cost_at(b.curve, x)))
        }
      }
    }
  }
}

// Nothing that matters has been dropped: wherever an entry applies, the tree has a curve that's as
// cheap.
pub spec fn Envelope.is_complete<Curve: Owned, Cost: Ordered>(
  self,
  cost_at: fn(Curve, Int) -> Cost,
) -> Bool {
  every entry in @entries {
    every x: Int {
      if @applies(entry, x) { @offers(x, cost_at(entry.curve, x), cost_at) }
    }
  }
}

// Whether a node that covers the position has a curve that costs no more than `limit` there.
spec fn Envelope.offers<Curve: Owned, Cost: Ordered>(
  self,
  position: Int,
  limit: Cost,
  cost_at: fn(Curve, Int) -> Cost,
) -> Bool {
  any at, node in @nodes {
    @spans[at].has(position) and node.curve is some(curve) and cost_at(curve, position) <= limit
  }
}

// No position has become any dearer since the earlier envelope.
spec fn Envelope.offers_all_of<Curve: Owned, Cost: Ordered>(
  self,
  earlier: Envelope<Curve>,
  cost_at: fn(Curve, Int) -> Cost,
) -> Bool {
  every x: Int {
    every cost: Cost {
      if earlier.offers(x, cost, cost_at) { @offers(x, cost, cost_at) }
    }
  }
}

// Whether the tree is at least as cheap as the curve, all along the span.
spec fn Envelope.matches<Curve: Owned, Cost: Ordered>(
  self,
  curve: Curve,
  span: Span,
  cost_at: fn(Curve, Int) -> Cost,
) -> Bool {
  every x in span.first..=span.last { @offers(x, cost_at(curve, x), cost_at) }
}

spec fn Entry.covers(self, span: Span) -> Bool { @first <= span.first and span.last <= @last }

spec fn was_inserted<Curve: Owned>(entries: [Entry<Curve>], curve: Curve, span: Span) -> Bool {
  any entry in entries { identical(entry.curve, curve) and entry.covers(span) }
}

// Each child covers its own half of its parent's span.
spec fn links_are_halves<Curve: Owned>(nodes: [Node<Curve>], spans: [Span]) -> Bool {
  spans.size == nodes.size and every at, node in nodes {
    is_link(spans, at, :left, node.left) and is_link(spans, at, :right, node.right)
  }
}

spec fn is_link(spans: [Span], parent: Int, side: Side, child: Int) -> Bool {
  require 0 <= parent < spans.size

  child == no_child
    or (0 <= child < spans.size
      and not spans[parent].is_single()
      and spans[child] == spans[parent].half(side))
}

// If two nodes share a position, then one is below the other. So a walk from the root toward a
// position meets every node that covers it.
spec fn spans_are_nested<Curve: Owned>(nodes: [Node<Curve>], spans: [Span]) -> Bool {
  spans.size == nodes.size and every a in 0..nodes.size {
    every b in 0..nodes.size {
      a == b
        or spans[a].last < spans[b].first
        or spans[b].last < spans[a].first
        or leads_to(nodes[a], spans[a], spans[b])
        or leads_to(nodes[b], spans[b], spans[a])
    }
  }
}

// Whether the node has a child on the side where `inner` lies.
spec fn leads_to<Curve: Owned>(node: Node<Curve>, span: Span, inner: Span) -> Bool {
  span.contains(inner)
    and not span.is_single()
    and ((node.left != no_child and inner.last <= span.middle())
      or (node.right != no_child and inner.first > span.middle()))
}

spec fn Envelope.has_node(self, at: Int, span: Span) -> Bool {
  0 <= at < @spans.size and @spans[at] == span
}

// Every node of the earlier envelope is still there, and covers the same span.
spec fn Envelope.extends(self, earlier: Envelope<Curve>) -> Bool {
  @range == earlier.range
    and identical(@entries, earlier.entries)
    and earlier.spans.is_prefix_of(@spans)
}
