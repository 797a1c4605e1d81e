// Jaro-Winkler on sequences that are too long to be generated item by item.

import random
import similarity { score, score_at_least }
import ./cut_offs
import ./plain

fn expect_jaro_winkler<T: Equal>(a: [T], b: [T], expected: F64) {
  expect score(:jaro_winkler, a, b) == expected
  cut_offs.expect_score(expected, limit => score_at_least(:jaro_winkler, a, b, limit))
}

test "an item is matched from as far away as the window allows, and no further" {
  size = each(6, 7, 83, 84, 1000, 100_001)
  gap = size / 2 - each(1, 0)
  long = List.filled_by(size, at => at)
  is_matched = gap < size / 2

  // The one item that they share is ahead in the first pair, and behind in the second.
  expect (score(:jaro_winkler, [gap], long) > 0.0) == is_matched
  expect (score(:jaro_winkler, long, [gap]) > 0.0) == is_matched
}

type MediumSize = Int where 50 <= it <= 400

test "pairs of hundreds of items get the textbook's score" (seed: u32, size: MediumSize) {
  var rng = random.new(seed)
  letters = each(2, 26, 500)
  a = List.filled_by(size, _ => rng.below(letters))

  // b has the start of a, then some new items, and then a part of a from somewhere else.
  added = List.filled_by(rng.below(size / 2), _ => rng.below(letters))
  b = a[..rng.below(6)] + added + a[rng.below(size)..]
  expect_jaro_winkler(a, b, plain.jaro_winkler(a, b))
  expect_jaro_winkler(b, a, plain.jaro_winkler(a, b))
}

// Returns the numbers below `size`, with the last ones swapped in pairs.
fn numbers_swapped_at_end(size: Int, swaps: Int) -> List<Int> {
  var items = List.filled_by(size, at => at)
  for pair in 0..swaps { items.swap(size - 2 * pair - 2, size - 2 * pair - 1) }
  items
}

test "a long pair earns the bonus only if Jaro's score is over 0.7" {
  // Each of these scores exactly 0.7. Rounded products once gave the first 0.82.
  (size, longer, swaps) = each((85_561, 855_610, 0), (100_010, 500_050, 10_001))
  (a, b) = (numbers_swapped_at_end(size, swaps), numbers_swapped_at_end(longer + 1, 0))
  expect_jaro_winkler(a, b[..longer], 0.7)
  expect 0.6999 < score(:jaro_winkler, a, b) < 0.7
  expect 0.82 < score(:jaro_winkler, a, b[..longer - 1]) < 0.8201
}

test "a long pair gets the float nearest to its exact score" {
  size = each(48_451, 100_003, 123_457)
  (longer, swaps) = each((size, 1), (size + 1, 0), (size + 999, size / 3), (3 * size + 1, size / 3))
  (a, b) = (numbers_swapped_at_end(size, swaps), numbers_swapped_at_end(longer, 0))
  expected = plain.jaro_winkler_of(size, longer, size, swaps, 4)
  expect_jaro_winkler(a, b, expected)
  expect_jaro_winkler(b, a, expected)
}
