// A score is a share of the worst distance. This has the division, and what proofs need of it.

import ./costs { Total }

// With this one division, 9 edits in 10 score exactly 0.1, which 1.0 - 0.9 isn't.
pub fn share(part: Int, whole: Int) -> F64 {
  if whole == 0 { 1.0 } else { F64(part) / F64(whole) }
}

pub proof fn never_falls(less: Int, more: Int, whole: Int) {
  claim if 0 <= less <= more <= whole <= 1 << 60 { share(less, whole) <= share(more, whole) }
}

pub proof fn whole_is_one(whole: Total) { claim share(whole, whole) == 1.0 }

// The limit covers the longest list, and 2^40 items at the highest cost. This is about the plain
// division, since the scores' definitions don't use `share`.
pub proof fn only_the_whole_is_one(part: Int, whole: Int) {
  require 0 <= part <= whole, 0 < whole <= 1000 << 40
  claim (F64(part) / F64(whole) == 1.0) == (part == whole)
}
