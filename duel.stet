// Decides which of two curves a node keeps, and where the other one could still be the cheaper.
import ./span { Span }
import ./window { Side }

// Which curve is cheaper at a position: the one that the node holds, or the one that has come to
// it.
pub type Lead = holder | tie | challenger

// Outside the half that the loser goes to, it's never cheaper than the winner.
pub data Outcome { challenger_wins: Bool, loser_goes: Side? }

pub fn lead<Cost: Ordered>(holder: Cost, challenger: Cost) -> Lead {
  if holder < challenger { :holder } else if challenger < holder { :challenger } else { :tie }
}

// `middle` is the last position of the span's left half. Calls lead_at only inside the span, and at
// most six times unless the curves cross and are equal along a stretch at the middle.
// Unless this is inlined, the search slows the comparisons that don't need it.
pub inline fn settle(span: Span, middle: Int, lead_at: fn(Int) -> Lead) -> Outcome {
  require span.first <= middle < span.last
  claim if are_compatible(span, lead_at) {
    every x in span.first..=span.last {
      if lead_at(x) == result.loser() {
        result.loser_goes == if x <= middle { Side.left } else { Side.right }
      }
    }
  }

  first = lead_near(span.first, span.first + 1, lead_at)
  var center = lead_near(middle, middle + 1, lead_at)
  last = lead_near(span.last, span.last - 1, lead_at)

  // They may cross on either side of the stretch. Whichever curve leads into it is no dearer all
  // along it, so that one counts as leading in the middle.
  if center is :tie and (first, last) is (:holder, :challenger) | (:challenger, :holder) {
    center = lead_at(last_before_stretch(span.first, middle, lead_at))
  }

  outcome(first, center, last)
}

// A tie at one position may be a crossing or just a touch, so it says nothing about either side.
// Looking past it means that :tie is left to stand for a stretch along which the curves are equal.
fn lead_near(position: Int, neighbor: Int, lead_at: fn(Int) -> Lead) -> Lead {
  here = lead_at(position)
  if here is :tie { lead_at(neighbor) } else { here }
}

// Takes a position that's before a stretch and one that's in it, and halves the gap between them.
fn last_before_stretch(from: Int, to: Int, lead_at: fn(Int) -> Lead) -> Int {
  require from <= to < Int.max_value()
  claim from <= result <= to
  claim if not is_stretch(from, lead_at) and is_stretch(to, lead_at) {
    result < to and lead_at(result) is not :tie and is_stretch(result + 1, lead_at)
  }

  var before = from, inside = to
  while i128(inside) - before > 1 {
    invariant from <= before <= inside <= to

    // The stretch always starts between the two.
    invariant if not is_stretch(from, lead_at) and is_stretch(to, lead_at) {
      not is_stretch(before, lead_at) and is_stretch(inside, lead_at)
    }

    decreases inside - before

    probe = Int((i128(before) + inside) / 2)
    if lead_near(probe, probe + 1, lead_at) is :tie { inside = probe } else { before = probe }
  }

  before
}

table outcome(first: Lead, middle: Lead, last: Lead) -> Outcome {
  // One curve leads all the way.
  :holder     | :holder or :tie     | :holder     => keep(none)
  :challenger | :challenger or :tie | :challenger => change(none)
  :tie        | :tie                | :tie        => keep(none)

  // The curve that loses in the middle leads at one end.
  :challenger | :holder             | _           => keep(:left)
  _           | :holder             | :challenger => keep(:right)
  :holder     | :challenger         | _           => change(:left)
  _           | :challenger         | :holder     => change(:right)

  // They're equal at one end, and may cross unseen in the half where that stretch stops.
  :tie        | :tie                | _           => keep(:right)
  _           | :tie                | _           => keep(:left)
  :tie        | :holder             | _           => keep(:left)
  _           | :holder             | :tie        => keep(:right)
  :tie        | :challenger         | _           => change(:left)
  _           | :challenger         | :tie        => change(:right)
}

fn keep(loser_goes: Side?) -> Outcome { Outcome { challenger_wins: false, loser_goes } }

fn change(loser_goes: Side?) -> Outcome { Outcome { challenger_wins: true, loser_goes } }

pub spec fn Outcome.loser(self) -> Lead {
  if @challenger_wins { :holder } else { :challenger }
}

// Whether two curves cross at most once in a span, and are equal along at most one stretch of it.
// The user has to ensure this of any two, wherever both apply.
pub spec fn are_compatible(span: Span, lead_at: fn(Int) -> Lead) -> Bool {
  never_crosses_back(span, lead_at) and has_at_most_one_stretch(span, lead_at)
}

spec fn never_crosses_back(span: Span, lead_at: fn(Int) -> Lead) -> Bool {
  every x in span.first..=span.last {
    every y in x..=span.last {
      every z in y..=span.last {
        not (are_opposed(lead_at(x), lead_at(y)) and are_opposed(lead_at(y), lead_at(z)))
      }
    }
  }
}

// A stretch is two or more ties in a row.
spec fn has_at_most_one_stretch(span: Span, lead_at: fn(Int) -> Lead) -> Bool {
  every x in span.first..span.last {
    every z in x..span.last {
      if is_stretch(x, lead_at) and is_stretch(z, lead_at) {
        every y in x..=z { lead_at(y) is :tie }
      }
    }
  }
}

spec fn is_stretch(start: Int, lead_at: fn(Int) -> Lead) -> Bool {
  lead_at(start) is :tie and lead_at(start + 1) is :tie
}

spec fn are_opposed(a: Lead, b: Lead) -> Bool { a != b and a != :tie and b != :tie }
