// Finds the cheapest of many cost curves at an integer position, with a Li Chao tree.

pub module

part lines, rules

import ./duel
import ./span { Side, Span }

// Holds curves of the user's own type. Every call on one Envelope has to be given the same cost
// function, and any two curves may cross at most once. README.md says which ties are allowed.
pub type Envelope<Curve: Owned> {
  range: Span,
  nodes: List<Node<Curve>>,
  spans: ProofOnly<List<Span>>,  // What each node covers. The code works this out on its way down.
  pub readonly entries: ProofOnly<List<Entry<Curve>>>,  // All that has ever been inserted.
}
  claim @spans.size > 0 and @spans[root] == @range
  claim every span in @spans { @range.contains(span) }
  claim links_are_halves(@nodes, @spans)
  claim spans_are_nested(@nodes, @spans)
  claim every at, node in @nodes {
    if node.curve is some(curve) { was_inserted(@entries, curve, @spans[at]) }
  }

// A curve, and the positions that it was inserted for.
pub spec data Entry<Curve: Owned> { curve: Curve, first: Int, last: Int }

// The root covers the whole range, and each child covers half of its parent's span. The cheapest
// curve at a position is in one of the nodes that cover it.
type Node<Curve: Owned> { curve: Curve? = none, left: Size = no_child, right: Size = no_child }

const root = 0
const no_child = 0  // The root is nobody's child.

pub data Cheapest<Curve, Cost> { curve: read Curve, cost: Cost }

// A range has to have at least one position.
pub data EmptyRange { first: Int, last: Int }

EmptyRange is Shown {
  fn text(self) -> Text { "there are no positions from {@first} to {@last}" }
}

// Makes an empty envelope for the positions from first to last, both included.
pub fn Envelope.new(first: Int, last: Int) -> Envelope<Curve> fails EmptyRange {
  claim fails == (first > last)
  claim if succeeds {
    result.range == Span { first, last } and result.entries.is_empty()
  }

  range = checked_span(first, last)
  Envelope { range, nodes: [Node {}], spans: proof_only([range]), entries: proof_only([]) }
}

// Adds a curve that applies over the whole range.
pub fn Envelope.insert<Curve: Owned, Cost: Ordered>(
  edit self,
  take curve: Curve,
  cost_at: fn(Curve, Int) -> Cost,
) {
  claim @range == old @range
  claim identical(
    @entries,
    old @entries + [Entry { curve: old curve, first: @range.first, last: @range.last }],
  )
  claim if (old self).is_complete(cost_at) and @curves_cross_at_most_once(cost_at) {
    @is_complete(cost_at)
  }

  @entries = proof_only(@entries + [Entry { curve, first: @range.first, last: @range.last }])
  @sink(root, @range, curve, cost_at)
}

// Adds a curve that applies only from first to last, both included. That may reach past the range.
// The curve is copied up to twice for each level of the tree, so wrap a large one in a Frozen.
pub fn Envelope.insert_segment<Curve: Owned + Copy, Cost: Ordered>(
  edit self,
  curve: Curve,
  first: Int,
  last: Int,
  cost_at: fn(Curve, Int) -> Cost,
) fails EmptyRange {
  claim fails == (first > last)
  claim if fails { identical(self, old self) }
  claim @range == old @range
  claim if succeeds {
    identical(@entries, old @entries + [Entry { curve, first, last }])
  }

  claim if (old self).is_complete(cost_at) and @curves_cross_at_most_once(cost_at) {
    @is_complete(cost_at)
  }

  segment = checked_span(first, last)
  @entries = proof_only(@entries + [Entry { curve, first, last }])
  if segment.overlap(@range) is some(part) { @spread(root, @range, curve, part, cost_at) }
}

// Returns the lowest cost at a position, and a curve that has it. Returns none if no curve applies
// there, as none does outside the range.
pub fn Envelope.cheapest<Curve: Owned, Cost: Ordered>(
  self,
  position: Int,
  cost_at: fn(Curve, Int) -> Cost,
) -> Cheapest<Curve, Cost>? {
  // The curve is one that was inserted, applies here, and has this cost.
  claim if result is some(found) {
    found.cost == cost_at(found.curve, position) and any entry in @entries {
      @applies(entry, position) and identical(entry.curve, found.curve)
    }
  }

  // If any entry applies, there's an answer, and no entry is cheaper.
  claim if @is_complete(cost_at) {
    every entry in @entries {
      if @applies(entry, position) {
        result is some(found) and found.cost <= cost_at(entry.curve, position)
      }
    }
  }

  if not @range.has(position) { return none }
  var at: Size = root, span = @range, best: Cheapest<Curve, Cost>? = none
  loop {
    invariant @has_node(at, span) and span.has(position)

    // No node that the walk has passed is cheaper than the best so far.
    invariant every passed, node in @nodes {
      if @spans[passed].has(position)
          and not span.contains(@spans[passed])
          and node.curve is some(curve) {
        best is some(found) and found.cost <= cost_at(curve, position)
      }
    }

    decreases span.last - span.first

    node = @nodes[at]
    if node.curve is some(curve) {
      cost = cost_at(curve, position)
      if best is not some(found) or cost < found.cost { best = Cheapest { curve, cost } }
    }

    side = span.side_of(position)
    at = node.child(side)
    if at == no_child { return best }
    span = span.half(side)
  }
}

// Carries a curve that applies over all of a node's span down the tree. Each node keeps one curve
// and passes the other on, until that one finds an empty node or can't be the cheapest anywhere.
fn Envelope.sink<Curve: Owned, Cost: Ordered>(
  edit self,
  top: Size,
  top_span: Span,
  take curve: Curve,
  cost_at: fn(Curve, Int) -> Cost,
) {
  proved require @has_node(top, top_span) and was_inserted(@entries, curve, top_span)
  claim @extends(old self)
  claim if @curves_cross_at_most_once(cost_at) {
    @offers_all_of(old self, cost_at) and @matches(old curve, top_span, cost_at)
  }

  var at = top, span = top_span, challenger = take curve
  loop {
    invariant @has_node(at, span)
      and @extends(old self)
      and was_inserted(@entries, challenger, span)

    // Any cost that's owed is either in the tree, or still being carried down.
    invariant if @curves_cross_at_most_once(cost_at) {
      every x: Int {
        every cost: Cost {
          if (old self).offers(x, cost, cost_at)
              or (top_span.has(x) and cost_at(old curve, x) <= cost) {
            @offers(x, cost, cost_at) or (span.has(x) and cost_at(challenger, x) <= cost)
          }
        }
      }
    }

    decreases span.last - span.first

    spec before = self
    edit holder = @nodes[at].curve else {
      @nodes[at].curve = challenger
      return
    }

    prove if before.curves_cross_at_most_once(cost_at) {
      duel.crosses_at_most_once(span, x => duel.lead(cost_at(holder, x), cost_at(challenger, x)))
    }

    spec came = challenger
    outcome = duel.settle(span, position => {
      duel.lead(cost_at(holder, position), cost_at(challenger, position))
    })

    if outcome.challenger_wins { swap(edit holder, edit challenger) }
    prove if before.curves_cross_at_most_once(cost_at) {
      every x in span.first..=span.last {
        cost_at(holder, x) <= cost_at(challenger, x)
          or (outcome.loser_goes is some(side) and span.half(side).has(x))
      }
    }

    prove every x: Int {
      every cost: Cost {
        if before.offers(x, cost, cost_at) or (span.has(x) and cost_at(came, x) <= cost) {
          @offers(x, cost, cost_at)
            or (span.has(x) and cost_at(challenger, x) <= cost < cost_at(holder, x))
        }
      }
    }

    side = outcome.loser_goes else return
    at = @child_or_new(at, side)
    span = span.half(side)
  }
}

// Sinks a copy of the curve from each of the largest nodes that lie within part.
fn Envelope.spread<Curve: Owned + Copy, Cost: Ordered>(
  edit self,
  at: Size,
  span: Span,
  curve: Curve,
  part: Span,
  cost_at: fn(Curve, Int) -> Cost,
) {
  proved require @has_node(at, span) and span.contains(part) and was_inserted(@entries, curve, part)
  decreases span.last - span.first
  claim @extends(old self)
  claim if @curves_cross_at_most_once(cost_at) {
    @offers_all_of(old self, cost_at) and @matches(curve, part, cost_at)
  }

  if part == span { return @sink(at, span, curve, cost_at) }

  // Most segments in a full tree stop here, which saves the nodes that would lead to their ends.
  if @nodes[at].curve is some(holder)
      and cost_at(holder, part.first) < cost_at(curve, part.first)
      and cost_at(holder, part.last) < cost_at(curve, part.last) {
    prove if @curves_cross_at_most_once(cost_at) {
      duel.crosses_at_most_once(part, x => duel.lead(cost_at(holder, x), cost_at(curve, x)))
        and every x in part.first..=part.last { cost_at(holder, x) <= cost_at(curve, x) }
    }

    return
  }

  for done, side in Side.all {
    invariant @extends(old self)
    invariant if @curves_cross_at_most_once(cost_at) {
      @offers_all_of(old self, cost_at) and every earlier in Side.all[..done] {
        if part.overlap(span.half(earlier)) is some(piece) { @matches(curve, piece, cost_at) }
      }
    }

    half = span.half(side)
    if part.overlap(half) is some(piece) {
      spec before = self
      child = @child_or_new(at, side)
      prove @offers_all_of(before, cost_at)
      @spread(child, half, curve, piece, cost_at)
    }
  }
}

fn checked_span(first: Int, last: Int) -> Span {
  if first > last { fail EmptyRange { first, last } }
  Span { first, last }
}

fn Node.child(self, side: Side) -> Size {
  if side is :left { @left } else { @right }
}

fn Envelope.child_or_new(edit self, parent: Size, side: Side) -> Size {
  proved require parent < @spans.size and not @spans[parent].is_single()
  claim @extends(old self) and @has_node(result, @spans[parent].half(side))
  claim every at, node in old @nodes { identical(@nodes[at].curve, node.curve) }

  existing = @nodes[parent].child(side)
  if existing != no_child { return existing }
  added = @nodes.size
  @nodes.push(Node {})
  @spans = proof_only(@spans + [@spans[parent].half(side)])
  if side is :left { @nodes[parent].left = added } else { @nodes[parent].right = added }
  added
}
