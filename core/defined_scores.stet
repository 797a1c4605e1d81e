// The scores without costs, as the package defines them. This is only for claims, and is never
// compiled.

import ./jaro_textbook
import ./measures { Measure }
import ./recurrence

// For a measure that counts edits, the score is 1 - distance / the longer size.
pub spec fn defined_score<T: Equal>(measure: Measure, a: [T], b: [T]) -> F64 {
  require max(a.size, b.size) <= Size.max_items()
  claim 0.0 <= result <= 1.0

  if measure is :jaro_winkler { return defined_jaro_winkler(a, b) }
  longer = max(a.size, b.size)
  if longer == 0 {
    1.0
  } else {
    F64(longer - recurrence.distance(measure, a, b)) / F64(longer)
  }
}

// The textbook's score, except that only equal sequences get 1.
pub spec fn defined_jaro_winkler<T: Equal>(a: [T], b: [T]) -> F64 {
  claim 0.0 <= result <= 1.0

  textbook = jaro_textbook.score(a, b)
  if textbook == 1.0 and a != b { 0.9999999999999999 } else { textbook }
}
