// Finds the cheapest of many cost curves at an integer position, with a Li Chao tree.

pub module

part lines, rules

must only panic explicitly

import ./duel
import ./span { Side, Span }

// Holds curves of the user's own type. Every call on one Envelope has to be given the same cost
// function, and any two curves may cross at most once.
pub type Envelope<Curve: Owned> {
  range: Span,
  nodes: List<Node<Curve>>,
  spans: ProofOnly<List<Span>>,  // What each node covers. The code works this out on its way down.
}
  claim @spans.size > 0 and @spans[root] == @range
  claim links_are_halves(@nodes, @spans)
  claim spans_are_nested(@nodes, @spans)

// The root covers the whole range, and each child covers half of its parent's span. The cheapest
// curve at a position is in one of the nodes that cover it.
type Node<Curve: Owned> { curve: Curve? = none, left: Size = no_child, right: Size = no_child }

const root = 0
const no_child = 0  // The root is nobody's child.

pub data Cheapest<Curve, Cost> { curve: read Curve, cost: Cost }

// A range has to have at least one position.
pub data EmptyRange { first: Int, last: Int }

EmptyRange is Shown {
  fn text(self) -> Text { "there are no positions from {@first} to {@last}" }
}

// Makes an empty envelope for the positions from first to last, both included.
pub fn Envelope.new(first: Int, last: Int) -> Envelope<Curve> fails EmptyRange {
  range = checked_span(first, last)
  Envelope { range, nodes: [Node {}], spans: proof_only([range]) }
}

// Adds a curve that applies over the whole range.
pub fn Envelope.insert<Curve: Owned, Cost: Ordered>(
  edit self,
  take curve: Curve,
  cost_at: fn(Curve, Int) -> Cost,
) {
  @sink(root, @range, curve, cost_at)
}

// Adds a curve that applies only from first to last, both included. That may reach past the range.
// The curve is copied up to twice for each level of the tree, so wrap a large one in a Frozen.
pub fn Envelope.insert_segment<Curve: Owned + Copy, Cost: Ordered>(
  edit self,
  curve: Curve,
  first: Int,
  last: Int,
  cost_at: fn(Curve, Int) -> Cost,
) fails EmptyRange {
  if checked_span(first, last).overlap(@range) is some(part) {
    @spread(root, @range, curve, part, cost_at)
  }
}

// Returns the lowest cost at a position, and a curve that has it. Returns none if no curve applies
// there, as none does outside the range.
pub fn Envelope.cheapest<Curve: Owned, Cost: Ordered>(
  self,
  position: Int,
  cost_at: fn(Curve, Int) -> Cost,
) -> Cheapest<Curve, Cost>? {
  if not @range.has(position) { return none }
  var at: Size = root, span = @range, best: Cheapest<Curve, Cost>? = none
  loop {
    invariant @has_node(at, span)
    decreases span.last - span.first

    node = @nodes[at]
    if node.curve is some(curve) {
      cost = cost_at(curve, position)
      if best is not some(found) or cost < found.cost { best = Cheapest { curve, cost } }
    }

    side = span.side_of(position)
    at = node.child(side)
    if at == no_child { return best }
    span = span.half(side)
  }
}

// Carries a curve that applies over all of a node's span down the tree. Each node keeps one curve
// and passes the other on, until that one finds an empty node or can't be the cheapest anywhere.
fn Envelope.sink<Curve: Owned, Cost: Ordered>(
  edit self,
  top: Size,
  top_span: Span,
  take curve: Curve,
  cost_at: fn(Curve, Int) -> Cost,
) {
  proved require @has_node(top, top_span)
  claim @extends(old self)

  var at = top, span = top_span, challenger = take curve
  loop {
    invariant @has_node(at, span) and @extends(old self)
    decreases span.last - span.first

    edit holder = @nodes[at].curve else {
      @nodes[at].curve = challenger
      return
    }

    outcome = duel.settle(span, position => {
      duel.lead(cost_at(holder, position), cost_at(challenger, position))
    })

    if outcome.challenger_wins { swap(edit holder, edit challenger) }
    side = outcome.loser_goes else return
    at = @child_or_new(at, side)
    span = span.half(side)
  }
}

// Sinks a copy of the curve from each of the largest nodes that lie within part.
fn Envelope.spread<Curve: Owned + Copy, Cost: Ordered>(
  edit self,
  at: Size,
  span: Span,
  curve: Curve,
  part: Span,
  cost_at: fn(Curve, Int) -> Cost,
) {
  proved require @has_node(at, span) and span.contains(part)
  decreases span.last - span.first
  claim @extends(old self)

  if part == span { return @sink(at, span, curve, cost_at) }

  // Most segments in a full tree stop here, which saves the nodes that would lead to their ends.
  if @nodes[at].curve is some(holder)
      and cost_at(holder, part.first) < cost_at(curve, part.first)
      and cost_at(holder, part.last) < cost_at(curve, part.last) {
    return
  }

  for side in Side.all {
    invariant @extends(old self)

    half = span.half(side)
    if part.overlap(half) is some(piece) {
      child = @child_or_new(at, side)
      @spread(child, half, curve, piece, cost_at)
    }
  }
}

fn checked_span(first: Int, last: Int) -> Span {
  if first > last { fail EmptyRange { first, last } }
  Span { first, last }
}

fn Node.child(self, side: Side) -> Size {
  if side is :left { @left } else { @right }
}

fn Envelope.child_or_new(edit self, parent: Size, side: Side) -> Size {
  proved require parent < @spans.size and not @spans[parent].is_single()
  claim @extends(old self) and @has_node(result, @spans[parent].half(side))

  existing = @nodes[parent].child(side)
  if existing != no_child { return existing }
  added = @nodes.size
  @nodes.push(Node {})
  @spans = proof_only(@spans + [@spans[parent].half(side)])
  if side is :left { @nodes[parent].left = added } else { @nodes[parent].right = added }
  added
}
