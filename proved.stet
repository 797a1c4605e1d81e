// The package's laws, stated of the functions that its users call. This file is only here for its
// proofs, and can't be imported.

import ./lemmas/basics
import ./similarity { EditMeasure, distance, distance_within }

pub proof fn cut_off_changes_nothing<T: Equal>(measure: EditMeasure, a: [T], b: [T], limit: Int) {
  claim if distance(measure, a, b) <= limit {
    distance_within(measure, a, b, limit) == distance(measure, a, b)
  } else {
    distance_within(measure, a, b, limit) is none
  }
}

pub proof fn is_symmetric<T: Equal>(measure: EditMeasure, a: [T], b: [T]) {
  claim distance(measure, a, b) == distance(measure, b, a)

  basics.symmetric(measure, a, b)
}

pub proof fn is_zero_only_if_equal<T: Equal>(measure: EditMeasure, a: [T], b: [T]) {
  claim (distance(measure, a, b) == 0) == (a == b)

  basics.zero_if_equal(measure, a, b)
}
