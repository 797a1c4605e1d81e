// Weighted measures on lists.

import similarity { Costs, WeightedMeasure }
import ./plain
import ./samples { DrawnCosts, Likeness, Word, all_words, levenshtein, varied_costs, with_swaps }

test "inserting and deleting have their own costs, and together may beat replacing" {
  measure = WeightedMeasure.new(levenshtein(1, 4, 9))
  (a, b, distance) =
    each(("cat", "cats", 1), ("cats", "cat", 4), ("cat", "cut", 5), ("ab", "xyz", 11), ("", "", 0))
  expect measure.distance(a.bytes, b.bytes) == distance
  expect not measure.is_metric()
}

test "a cut-off doesn't give up halfway through a cheap swap" {
  measure = WeightedMeasure.new(with_swaps(10, 10, 10, 1))
  (a, b) = ("abcdef".bytes, "badcfe".bytes)
  expect measure.distance(a, b) == 3
  expect measure.distance_within(a, b, each(3, 4, Int.max_value())) == 3
  expect measure.distance_within(a, b, each(2, 0, -1, Int.min_value())) is none
}

// Nothing is put between swapped items, however cheap that would be.
expect WeightedMeasure.new(with_swaps(10, 10, 10, 1)).distance("ca".bytes, "abc".bytes) == 30

test "with every cost 1, a measure is its base" (a: Word, b: Word) {
  (base, costs) = each(
    (similarity.Measure.levenshtein, levenshtein(1, 1, 1)),
    (similarity.Measure.restricted_damerau, with_swaps(1, 1, 1, 1)),
  )
  measure = WeightedMeasure.new(costs)
  expect measure.distance(a, b) == similarity.distance(base, a, b)
}

fn expect_plain_answers<T: Equal>(costs: Costs, a: [T], b: [T]) {
  measure = WeightedMeasure.new(costs)
  distance = plain.weighted_distance(costs, a, b)
  expect measure.distance(a, b) == distance
  for limit in [0, distance / 2, distance - 1, distance, distance + 1, 2 * distance] {
    found = measure.distance_within(a, b, limit)
    if distance <= limit { expect found == distance } else { expect found is none }
  }
}

test "all short pairs get the plain table's answers" {
  costs = each(varied_costs)
  words = all_words("abc", 4)
  for a in words {
    for b in words { expect_plain_answers(costs, a, b) }
  }
}

test "so do longer pairs, at any costs" (drawn: DrawnCosts, a: Word, b: Word) {
  expect_plain_answers(drawn.costs(), a, b)
}

test "so do pairs of thousands of items" {
  set_time_limit(120s)
  (a, b) = samples.long_pair(each(Likeness.all))
  costs = each(levenshtein(1, 4, 9), with_swaps(10, 10, 10, 1), with_swaps(1000, 30, 400, 250))
  expect_plain_answers(costs, a, b)
}
