// An envelope of straight lines, which needs no cost function and can't overflow.
part of lichao

// The label is yours, to tell which line was the cheapest.
pub data Line<Label: Owned> { slope: Int, intercept: Int, label: Label }

// This is exact for any line and any position, since the result has twice the bits of an Int.
pub fn Line.cost_at(self, position: Int) -> i128 {
  claim never panics
  claim result == @slope * position + @intercept

  i128(@slope) * position + @intercept
}

pub type Lines<Label: Owned> { envelope: Envelope<Line<Label>> }
  tested claim @envelope.is_complete(Line.cost_at)

// Makes an empty envelope for the positions from first to last, both included.
pub fn Lines.new(first: Int, last: Int) -> Lines<Label> fails EmptyRange {
  tested claim never panics
  tested claim fails == (first > last)
  tested claim if succeeds {
    result.envelope.range == Span { first, last } and result.envelope.entries.is_empty()
  }

  Lines { envelope: Envelope.new(first, last) }
}

// Adds a line that applies over the whole range.
pub fn Lines.insert(edit self, take line: Line<Label>) {
  spec range = old @envelope.range
  tested claim never panics
  claim terminates
  tested claim @envelope.range == range
  tested claim identical(
    @envelope.entries,
    old @envelope.entries + [Entry { curve: old line, first: range.first, last: range.last }],
  )

  @envelope.insert(line, Line.cost_at)
  proof all_lines_cross_at_most_once(@envelope)
}

// Adds a line that applies only from first to last, both included. That may reach past the range.
pub fn Lines.insert_segment<Label: Owned + Copy>(
  edit self,
  line: Line<Label>,
  first: Int,
  last: Int,
) fails EmptyRange {
  tested claim never panics except ["deep recursion"]
  claim terminates
  tested claim fails == (first > last)
  tested claim if fails { identical(self, old self) }
  tested claim @envelope.range == old @envelope.range
  tested claim if succeeds {
    identical(@envelope.entries, old @envelope.entries + [Entry { curve: line, first, last }])
  }

  @envelope.insert_segment(line, first, last, Line.cost_at)
  proof all_lines_cross_at_most_once(@envelope)
}

// Returns the lowest cost at a position, and a line that has it. Returns none if no line applies
// there, as none does outside the range.
pub fn Lines.cheapest(self, position: Int) -> Cheapest<Line<Label>, i128>? {
  tested claim never panics
  claim terminates
  tested claim if result is some(found) {
    found.cost == found.curve.slope * position + found.curve.intercept
      and any entry in @envelope.entries {
        @envelope.applies(entry, position) and identical(entry.curve, found.curve)
      }
  }

  tested claim every entry in @envelope.entries {
    if @envelope.applies(entry, position) {
      result is some(found) and found.cost <= entry.curve.slope * position + entry.curve.intercept
    }
  }

  @envelope.cheapest(position, Line.cost_at)
}

// The gap between two lines either never changes, or always moves the same way.
proof fn all_lines_cross_at_most_once<Label: Owned>(envelope: Envelope<Line<Label>>) {
  tested claim envelope.curves_cross_at_most_once(Line.cost_at)
}
