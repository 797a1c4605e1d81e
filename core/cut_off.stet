// Turns a cut-off on a score into one on a count.

import ./costs { Total }

// Returns the least count up to `most` whose score is at least `min_score`, given that a higher
// count never scores less. Solving for the count instead could round the other way than the score
// does, and so lose a pair that's right on the cut-off.
pub fn least_count(most: Total, min_score: F64, score_of: fn(Total) -> F64) -> Total? {
  claim if result is some(count) {
    count <= most
      and score_of(count) >= min_score
      and (count == 0 or not (score_of(count - 1) >= min_score))
  } else {
    not (score_of(most) >= min_score)
  }

  var low = 0, high = most + 1
  while low < high {
    middle = (low + high) / 2
    if score_of(middle) >= min_score { high = middle } else { low = middle + 1 }
  }

  if low <= most { low } else { none }
}
