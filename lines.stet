// An envelope of straight lines, which needs no cost function and can't overflow.
part of lichao

// The label is yours, to tell which line was the cheapest.
pub data Line<Label: Owned> { slope: Int, intercept: Int, label: Label }

// This is exact for any line and any position, since the result has twice the bits of an Int.
pub fn Line.cost_at(self, position: Int) -> i128 {
  claim never panics
  claim result == @slope * position + @intercept

  i128(@slope) * position + @intercept
}

pub type Lines<Label: Owned> { envelope: Envelope<Line<Label>> }
  tested claim @envelope.is_complete(Line.cost_at)

// Makes an empty envelope for the positions from first to last, both included.
pub fn Lines.new(first: Int, last: Int) -> Lines<Label> fails EmptyRange {
  claim never panics
  claim fails == (first > last)
  claim if succeeds {
    result.envelope.range == Span { first, last } and result.envelope.entries.is_empty()
  }

  Lines { envelope: Envelope.new(first, last) }
}

// Adds a line that applies over the whole range.
pub simd fn Lines.insert(edit self, take line: Line<Label>) {
  spec whole = old @envelope.range
  tested claim never panics
  claim @envelope.range == whole
  claim identical(
    @envelope.entries,
    old @envelope.entries + [Entry { curve: old line, first: whole.first, last: whole.last }],
  )

  edit envelope = @envelope
  (range, last_offset) = (envelope.range, envelope.tree.last)
  envelope.entries =
    proof_only(envelope.entries + [Entry { curve: line, first: range.first, last: range.last }])
  envelope.tree.insert_after_next(
    line,
    (holder, challenger, _) => judge_lines(range, last_offset, holder, challenger),
  )
}

// Adds a line that applies only from first to last, both included. That may reach past the range.
pub simd fn Lines.insert_segment<Label: Owned + Copy>(
  edit self,
  line: Line<Label>,
  first: Int,
  last: Int,
) fails EmptyRange {
  tested claim never panics except ["deep recursion"]
  claim fails == (first > last)
  claim if fails { identical(self, old self) }
  claim @envelope.range == old @envelope.range
  claim if succeeds {
    identical(@envelope.entries, old @envelope.entries + [Entry { curve: line, first, last }])
  }

  (range, last_offset) = (@envelope.range, @envelope.tree.last)
  @envelope.add_segment(
    line,
    first,
    last,
    (holder, challenger, _) => judge_lines(range, last_offset, holder, challenger),
  )
}

// Returns the lowest cost at a position, and a line that has it. Returns none if no line applies
// there, as none does outside the range.
pub simd fn Lines.cheapest(self, position: Int) -> Cheapest<Line<Label>, i128>? {
  tested claim never panics
  claim terminates
  tested claim if result is some(found) {
    found.cost == found.curve.slope * position + found.curve.intercept
      and any entry in @envelope.entries {
        @envelope.applies(entry, position) and identical(entry.curve, found.curve)
      }
  }

  tested claim every entry in @envelope.entries {
    if @envelope.applies(entry, position) {
      result is some(found) and found.cost <= entry.curve.slope * position + entry.curve.intercept
    }
  }

  // Most costs fit in an Int, which is about twice as quick to work out and compare.
  offset = try @envelope.range.find(position)
  found = @envelope.tree.cheapest(offset, line => line.narrow_cost_at(position)) catch TooWide(_) {
    return @envelope.cheapest(position, Line.cost_at)
  }

  best = try found
  Cheapest { curve: best.curve, cost: i128(best.cost) }
}

type TooWide {}

fn Line.narrow_cost_at(self, position: Int) -> Int {
  product = @slope.checked_mul(position) else fail TooWide {}
  product.checked_add(@intercept) else fail TooWide {}
}

// Shares out the range between two lines, exactly. Where they tie, the one with the lower slope
// wins, so that each position has one winner whatever order lines meet in. Returns none if they're
// the same.
inline fn judge_lines<Label: Owned>(
  range: Span,
  last_offset: u64,
  holder: Line<Label>,
  challenger: Line<Label>,
) -> Verdict? {
  whole = Window { first: 0, last: last_offset }
  if holder.slope == challenger.slope {
    if holder.intercept == challenger.intercept { return none }
    if holder.intercept < challenger.intercept {
      return Verdict { holder: whole, challenger: nowhere }
    }

    return Verdict { holder: nowhere, challenger: whole }
  }

  // Which is steeper can't be predicted, so this chooses values, and doesn't branch.
  is_steeper = holder.slope > challenger.slope
  (left, right) = match crossing(
    if is_steeper { holder } else { challenger },
    if is_steeper { challenger } else { holder },
  ) {
    some(cut) if cut <= range.first => (nowhere, whole)
    some(cut) if cut <= range.last => {
      offset = range.offset_of(cut)
      (Window { first: 0, last: offset - 1 }, Window { first: offset, last: whole.last })
    }
    else => (whole, nowhere)
  }

  Verdict {
    holder: if is_steeper { left } else { right },
    challenger: if is_steeper { right } else { left },
  }
}

// The first Int at which the line with the lower slope is at least as cheap, if there's any.
inline fn crossing<Label: Owned>(steep: Line<Label>, flat: Line<Label>) -> Int? {
  claim if steep.slope > flat.slope {
    every x: Int {
      if Int.min_value() <= x <= Int.max_value() {
        (flat.cost_at(x) <= steep.cost_at(x)) == (result is some(cut) and cut <= x)
      }
    }
  }

  if steep.slope.checked_sub(flat.slope) is some(run)
      and flat.intercept.checked_sub(steep.intercept) is some(rise) {
    // Division rounds toward 0, so only a positive quotient has to be rounded up.
    is_positive = Int(rise > 0)
    return (rise - is_positive) / run + is_positive
  }

  cut = -(i128(steep.intercept) - flat.intercept).floor_div(i128(steep.slope) - flat.slope)
  Int.of(max(cut, Int.min_value()))
}
