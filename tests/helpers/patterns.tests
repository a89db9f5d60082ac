// The plain version of the rules on crossings and stretches. A pattern says which of two curves is
// the cheaper at each position.
import /duel { Lead, are_compatible, lead }
import /span { Span }

// Whether the package allows two curves to have this pattern.
pub fn is_allowed(pattern: [Lead]) -> Bool {
  // The condition that the proofs assume is this same one, and not something stricter.
  tested claim if not pattern.is_empty() {
    result == are_compatible(Span { first: 0, last: pattern.size - 1 }, x => pattern[x])
  }

  count_crossings(pattern) <= 1 and count_stretches(pattern) <= 1
}

// Takes two curves' costs at the same positions.
pub fn are_allowed_together(a: [Int], b: [Int]) -> Bool {
  is_allowed(List.filled_by(a.size, at => lead(a[at], b[at])))
}

fn count_crossings(pattern: [Lead]) -> Int {
  var leaders = pattern.filter(each => each != :tie)
  leaders.dedup()
  max(leaders.size - 1, 0)
}

// A stretch is a run of two or more ties.
pub fn count_stretches(pattern: [Lead]) -> Int {
  pattern.split_where(each => each != :tie).count(run => run.size >= 2)
}

expect is_allowed([:tie, :tie, :holder, :tie, :challenger, :tie])
expect is_allowed([:challenger, :tie, :tie, :challenger, :holder])
expect not is_allowed([:tie, :tie, :holder, :tie, :tie])
