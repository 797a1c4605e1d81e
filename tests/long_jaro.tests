// Jaro-Winkler on sequences that are too long to be generated item by item.

import random
import similarity { score, score_at_least }
import ./plain

fn expect_score<T: Equal>(a: [T], b: [T], expected: F64) {
  expect score(:jaro_winkler, a, b) == expected
  expect score_at_least(:jaro_winkler, a, b, expected) == expected
  expect score_at_least(:jaro_winkler, a, b, expected.nextafter(2.0)) is none
}

test "an item is matched from as far away as the window allows, and no further" {
  size = each(6, 7, 83, 84, 1000, 100_001)
  gap = size / 2 - each(1, 0)
  long = List.filled_by(size, at => at)
  is_matched = gap < size / 2

  // The one item that they share is ahead in the first pair, and behind in the second.
  expect (score(:jaro_winkler, [gap], long) > 0.0) == is_matched
  expect (score(:jaro_winkler, long, [gap]) > 0.0) == is_matched
}

type MediumSize = Int where 50 <= it <= 400

test "pairs of hundreds of items get the textbook's score" (seed: u32, size: MediumSize) {
  var rng = random.new(seed)
  letters = each(2, 26, 500)
  a = List.filled_by(size, _ => rng.below(letters))

  // b has the start of a, then some new items, and then a part of a from somewhere else.
  added = List.filled_by(rng.below(size / 2), _ => rng.below(letters))
  b = a[..rng.below(6)] + added + a[rng.below(size)..]
  (top, bottom) = plain.jaro_winkler(a, b)
  expect_score(a, b, F64(top) / F64(bottom))
  expect_score(b, a, F64(top) / F64(bottom))
}
