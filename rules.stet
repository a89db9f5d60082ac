// The terms that the claims are written in. None of this is compiled.
part of lichao

// Each child covers its own half of its parent's span.
spec fn links_are_halves<Curve: Owned>(nodes: [Node<Curve>], spans: [Span]) -> Bool {
  spans.size == nodes.size and every at, node in nodes {
    is_link(spans, at, :left, node.left) and is_link(spans, at, :right, node.right)
  }
}

spec fn is_link(spans: [Span], parent: Int, side: Side, child: Int) -> Bool {
  require 0 <= parent < spans.size

  child == no_child
    or (0 <= child < spans.size
      and not spans[parent].is_single()
      and spans[child] == spans[parent].half(side))
}

// If two nodes share a position, then one is below the other. So a walk from the root toward a
// position meets every node that covers it.
spec fn spans_are_nested<Curve: Owned>(nodes: [Node<Curve>], spans: [Span]) -> Bool {
  spans.size == nodes.size and every a in 0..nodes.size {
    every b in 0..nodes.size {
      a == b
        or spans[a].last < spans[b].first
        or spans[b].last < spans[a].first
        or leads_to(nodes[a], spans[a], spans[b])
        or leads_to(nodes[b], spans[b], spans[a])
    }
  }
}

// Whether the node has a child on the side where `inner` lies.
spec fn leads_to<Curve: Owned>(node: Node<Curve>, span: Span, inner: Span) -> Bool {
  span.contains(inner)
    and not span.is_single()
    and ((node.left != no_child and inner.last <= span.middle())
      or (node.right != no_child and inner.first > span.middle()))
}

spec fn Envelope.has_node(self, at: Int, span: Span) -> Bool {
  0 <= at < @spans.size and @spans[at] == span
}

// Every node of the earlier envelope is still there, and covers the same span.
spec fn Envelope.extends(self, earlier: Envelope<Curve>) -> Bool {
  @range == earlier.range and earlier.spans.is_prefix_of(@spans)
}
