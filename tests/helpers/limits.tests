// The most curves that a query of an Envelope evaluates, which is log₂ W + 126 for a range of W
// positions, with the logarithm rounded up.
//
// The tree has log₂ W + 1 levels. 65 curves can overlap in a leaf, and 65 more in one slot above
// that. A leaf with so many takes the place of the five lowest levels.
pub fn query_limit(first: Int, last: Int) -> Int { u64(i128(last) - first).bit_width() + 126 }

expect query_limit(0, 0) == 126 and query_limit(1, 1024) == 136 and query_limit(0, 1024) == 137
