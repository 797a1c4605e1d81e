// Measures how alike two sequences are.

pub module

import ./core/diagonals
import ./core/measures

// One of `:levenshtein`, `:restricted_damerau` and `:damerau`.
pub type Measure = measures.Measure

// Returns the fewest edits that turn `a` into `b`. An edit inserts, deletes or replaces one item.
// Under the Damerau measures it may also swap two neighbors, and under the restricted one, swapped
// items are edited no further and nothing is put in or taken out between them.
pub fn distance<T: Equal>(measure: Measure, a: [T], b: [T]) -> Size {
  found = distance_within(measure, a, b, max(a.size, b.size))
  found else panic("replacing every item always works")
}

// Returns the distance if it's at most `max_distance`, and otherwise none. The lower the cut-off,
// the sooner a distant pair is given up.
pub fn distance_within<T: Equal>(measure: Measure, a: [T], b: [T], max_distance: Int) -> Size? {
  diagonals.search(measure, a, b, max_distance)
}
