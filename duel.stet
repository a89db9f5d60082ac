// Decides which of two curves a node keeps, and where the other one could still be the cheaper.
import ./span { Side, Span }

// Which curve is cheaper at a position: the one that the node holds, or the one that has come to
// it.
pub type Lead = holder | tie | challenger

// Outside the half that the loser goes to, it's never cheaper than the winner.
pub data Outcome { challenger_wins: Bool, loser_goes: Side? }

pub fn lead<Cost: Ordered>(holder: Cost, challenger: Cost) -> Lead {
  if holder < challenger { :holder } else if challenger < holder { :challenger } else { :tie }
}

// Calls lead_at at most six times, and only inside the span.
pub fn settle(span: Span, lead_at: fn(Int) -> Lead) -> Outcome {
  if span.is_single() {
    return Outcome { challenger_wins: lead_at(span.first) is :challenger, loser_goes: none }
  }

  outcome(
    lead_near(span.first, span.first + 1, lead_at),
    lead_near(span.middle(), span.middle() + 1, lead_at),
    lead_near(span.last, span.last - 1, lead_at),
  )
}

// A tie at one position may be a crossing or just a touch, so it says nothing about either side.
// Looking past it means that :tie is left to stand for a stretch along which the curves are equal.
fn lead_near(position: Int, neighbor: Int, lead_at: fn(Int) -> Lead) -> Lead {
  here = lead_at(position)
  if here is :tie { lead_at(neighbor) } else { here }
}

table outcome(first: Lead, middle: Lead, last: Lead) -> Outcome {
  // One curve leads all the way.
  :holder     | :holder or :tie     | :holder     => keep(none)
  :challenger | :challenger or :tie | :challenger => change(none)
  :tie        | :tie                | :tie        => keep(none)

  // The curve that loses in the middle leads at one end.
  :challenger | :holder             | _           => keep(:left)
  _           | :holder             | :challenger => keep(:right)
  :holder     | :challenger         | _           => change(:left)
  _           | :challenger         | :holder     => change(:right)

  // They cross along a stretch in the middle.
  :challenger | :tie                | :holder     => keep(:left)
  :holder     | :tie                | :challenger => keep(:right)

  // They're equal at one end, and may cross unseen in the half where that stretch stops.
  :tie        | :tie                | _           => keep(:right)
  _           | :tie                | :tie        => keep(:left)
  :tie        | :holder             | _           => keep(:left)
  _           | :holder             | :tie        => keep(:right)
  :tie        | :challenger         | _           => change(:left)
  _           | :challenger         | :tie        => change(:right)
}

fn keep(loser_goes: Side?) -> Outcome { Outcome { challenger_wins: false, loser_goes } }

fn change(loser_goes: Side?) -> Outcome { Outcome { challenger_wins: true, loser_goes } }
