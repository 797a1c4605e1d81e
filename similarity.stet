// Measures how alike two sequences are.

pub module

import ./core/diagonals

// Returns the fewest insertions, deletions and replacements that turn `a` into `b`.
pub fn distance<T: Equal>(a: [T], b: [T]) -> Size {
  distance_within(a, b, max(a.size, b.size)) else panic("replacing every item always works")
}

// Returns the distance if it's at most `max_distance`, and otherwise none. The lower the cut-off,
// the sooner a distant pair is given up.
pub fn distance_within<T: Equal>(a: [T], b: [T], max_distance: Int) -> Size? {
  diagonals.search(a, b, max_distance)
}
