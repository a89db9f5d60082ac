// An envelope of straight lines, which needs no cost function and can't overflow.
part of lichao

// The label is yours, to tell which line was the cheapest.
pub data Line<Label: Owned> { slope: Int, intercept: Int, label: Label }

// This is exact for any line and any position, since the result has twice the bits of an Int.
pub fn Line.cost_at(self, position: Int) -> i128 {
  claim never panics
  claim result == @slope * position + @intercept

  i128(@slope) * position + @intercept
}

pub type Lines<Label: Owned> { tree: Tree<Line<Label>> }
  claim has_cheapest(@tree, Line.rank_at)

// Makes an empty envelope for the positions from first to last, both included.
pub fn Lines.new(first: Int, last: Int) -> Lines<Label> fails EmptyRange {
  claim never panics
  claim fails == (first > last)
  claim if succeeds {
    result.tree.ledger.range == Span { first, last } and result.tree.ledger.entries.is_empty()
  }

  Lines { tree: Tree.new(checked_span(first, last)) }
}

// Adds a line that applies over the whole range.
pub simd fn Lines.insert(edit self, take line: Line<Label>) {
  spec whole = old @tree.ledger.range
  claim never panics
  claim terminates
  claim @tree.ledger.range == whole
  claim identical(
    @tree.ledger.entries,
    old @tree.ledger.entries + [Entry { curve: old line, first: whole.first, last: whole.last }],
  )

  @tree.insert_after_next(line, judge_lines)
  proof lines_are_judged_exactly(@tree.ledger)
  proof newest_is_served(old @tree, @tree.ledger, old line)
  proof stays_complete(old @tree, @tree, old line, whole, judge_lines, Line.rank_at)
}

// Adds a line that applies only from first to last, both included. That may reach past the range.
pub simd fn Lines.insert_segment<Label: Owned + Copy>(
  edit self,
  line: Line<Label>,
  first: Int,
  last: Int,
) fails EmptyRange {
  claim never panics
  claim terminates
  claim fails == (first > last)
  claim if fails { identical(self, old self) }
  claim @tree.ledger.range == old @tree.ledger.range
  claim if succeeds {
    identical(@tree.ledger.entries, old @tree.ledger.entries + [Entry { curve: line, first, last }])
  }

  @tree.insert_segment(line, checked_span(first, last), judge_lines)
  proof lines_are_judged_exactly(@tree.ledger)
  proof stays_complete(old @tree, @tree, line, Span { first, last }, judge_lines, Line.rank_at)
}

// Returns the lowest cost at a position, and a line that has it. Returns none if no line applies
// there, as none does outside the range.
pub simd fn Lines.cheapest(self, position: Int) -> Cheapest<Line<Label>, i128>? {
  claim never panics
  claim terminates
  claim if result is some(found) {
    found.cost == found.curve.slope * position + found.curve.intercept
      and any entry in @tree.ledger.entries {
        @tree.ledger.applies(entry, position) and identical(entry.curve, found.curve)
      }
  }

  claim every entry in @tree.ledger.entries {
    if @tree.ledger.applies(entry, position) {
      result is some(found) and found.cost <= entry.curve.slope * position + entry.curve.intercept
    }
  }

  // Most costs fit in an Int, which is about twice as quick to work out and compare.
  offset = try @tree.ledger.range.find(position)
  found = @tree.cheapest(offset, line => line.narrow_cost_at(position)) catch TooWide(_) {
    return @wide_cheapest(offset, position)
  }

  best = try found
  Cheapest { curve: best.curve, cost: i128(best.cost) }
}

simd fn Lines.wide_cheapest(self, offset: u64, position: Int) -> Cheapest<Line<Label>, i128>? {
  proved require offset == @tree.ledger.range.find(position)
  claim if result is some(found) {
    @tree.ledger.has_at(found.curve, offset) and found.cost == found.curve.cost_at(position)
  }

  claim every line: Line<Label> {
    if @tree.needs(line, offset) {
      result is some(found) and found.cost <= line.cost_at(position)
    }
  }

  @tree.cheapest(offset, line => line.cost_at(position))
}

type TooWide {}

fn Line.narrow_cost_at(self, position: Int) -> Int {
  product = @slope.checked_mul(position) else fail TooWide {}
  product.checked_add(@intercept) else fail TooWide {}
}

// Shares out the range between two lines, exactly. Where they tie, the one with the lower slope
// wins, so that each position has one winner whatever order lines meet in. Returns none if they're
// the same.
inline fn judge_lines<Label: Owned>(
  ledger: Ledger<Line<Label>>,
  holder: Line<Label>,
  challenger: Line<Label>,
  _need: Window,
) -> Verdict? {
  claim if result is some(verdict) { verdict.is_decisive(_need, ledger.last) }
  claim (result is none)
    == (holder.slope == challenger.slope and holder.intercept == challenger.intercept)
  claim if result is some(verdict) {
    every x: u64 {
      if x <= ledger.last {
        position = ledger.range.first + x
        verdict.holder.has(x) == (holder.rank_at(position) < challenger.rank_at(position))
          and verdict.challenger.has(x) == (challenger.rank_at(position) < holder.rank_at(position))
      }
    }
  }

  (range, whole) = (ledger.range, ledger.whole())
  if holder.slope == challenger.slope {
    if holder.intercept == challenger.intercept { return none }
    if holder.intercept < challenger.intercept {
      return Verdict { holder: whole, challenger: nowhere }
    }

    return Verdict { holder: nowhere, challenger: whole }
  }

  // Which is steeper can't be predicted, so this chooses values, and doesn't branch.
  is_steeper = holder.slope > challenger.slope
  (left, right) = match crossing(
    if is_steeper { holder } else { challenger },
    if is_steeper { challenger } else { holder },
  ) {
    some(cut) if cut <= range.first => (nowhere, whole)
    some(cut) if cut <= range.last => {
      offset = range.offset_of(cut)
      (Window { first: 0, last: offset - 1 }, Window { first: offset, last: whole.last })
    }
    else => (whole, nowhere)
  }

  Verdict {
    holder: if is_steeper { left } else { right },
    challenger: if is_steeper { right } else { left },
  }
}

// The first Int at which the line with the lower slope is at least as cheap, if there's any.
inline fn crossing<Label: Owned>(steep: Line<Label>, flat: Line<Label>) -> Int? {
  claim if steep.slope > flat.slope {
    every x: Int {
      if Int.min_value() <= x <= Int.max_value() {
        (flat.cost_at(x) <= steep.cost_at(x)) == (result is some(cut) and cut <= x)
      }
    }
  }

  if steep.slope.checked_sub(flat.slope) is some(run)
      and flat.intercept.checked_sub(steep.intercept) is some(rise) {
    // Division rounds toward 0, so only a positive quotient has to be rounded up.
    is_positive = Int(rise > 0)
    return (rise - is_positive) / run + is_positive
  }

  cut = -(i128(steep.intercept) - flat.intercept).floor_div(i128(steep.slope) - flat.slope)
  Int.of(max(cut, Int.min_value()))
}
