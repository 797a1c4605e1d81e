// Measures how alike two sequences are.

pub module

import ./core/diagonals
import ./core/jaro
import ./core/measures

// One of `:levenshtein`, `:restricted_damerau`, `:damerau` and `:jaro_winkler`. `measure.is_metric`
// says whether its `distance` is a metric. It says nothing of scores.
pub type Measure = measures.Measure

// A measure that counts edits, which is any but `:jaro_winkler`.
pub type EditMeasure = measures.EditMeasure

// Returns the fewest edits that turn `a` into `b`. An edit inserts, deletes or replaces one item.
// Under the Damerau measures it may also swap two neighbors, and under the restricted one, swapped
// items are edited no further and nothing is put in or taken out between them.
pub fn distance<T: Equal>(measure: EditMeasure, a: [T], b: [T]) -> Size {
  found = distance_within(measure, a, b, max(a.size, b.size))
  found else panic("replacing every item always works")
}

// Returns the distance if it's at most `max_distance`, and otherwise none. The lower the cut-off,
// the sooner a distant pair is given up.
pub fn distance_within<T: Equal>(measure: EditMeasure, a: [T], b: [T], max_distance: Int) -> Size? {
  diagonals.search(measure, a, b, max_distance)
}

// Returns how alike `a` and `b` are, from 0 to 1, where only equal sequences get 1. For a measure
// that counts edits, that's 1 - distance / the longer size.
pub fn score<T: Equal>(measure: Measure, a: [T], b: [T]) -> F64 {
  if measure is :jaro_winkler { return jaro.score(a, b) }
  edit_score(distance(measure, a, b), max(a.size, b.size))
}

// This divides last, so that 9 edits in 10 score exactly 0.1, which 1.0 - 0.9 isn't.
fn edit_score(edits: Int, longer_size: Size) -> F64 {
  if longer_size == 0 { 1.0 } else { F64(longer_size - edits) / F64(longer_size) }
}
