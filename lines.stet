// An envelope of straight lines, which needs no cost function and can't overflow.
part of lichao

// The label is yours, to tell which line was the cheapest.
pub data Line<Label: Owned> { slope: Int, intercept: Int, label: Label }

// This is exact for any line and any position, since the result has twice the bits of an Int.
pub fn Line.cost_at(self, position: Int) -> i128 { i128(@slope) * position + @intercept }

pub type Lines<Label: Owned> { envelope: Envelope<Line<Label>> }

// Makes an empty envelope for the positions from first to last, both included.
pub fn Lines.new(first: Int, last: Int) -> Lines<Label> fails EmptyRange {
  Lines { envelope: Envelope.new(first, last) }
}

// Adds a line that applies over the whole range.
pub fn Lines.insert(edit self, take line: Line<Label>) { @envelope.insert(line, Line.cost_at) }

// Adds a line that applies only from first to last, both included. That may reach past the range.
pub fn Lines.insert_segment<Label: Owned + Copy>(
  edit self,
  line: Line<Label>,
  first: Int,
  last: Int,
) fails EmptyRange {
  @envelope.insert_segment(line, first, last, Line.cost_at)
}

// Returns the lowest cost at a position, and a line that has it. Returns none if no line applies
// there, as none does outside the range.
pub fn Lines.cheapest(self, position: Int) -> Cheapest<Line<Label>, i128>? {
  @envelope.cheapest(position, Line.cost_at)
}
