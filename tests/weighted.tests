// Weighted measures on lists.

import similarity { Costs, WeightedMeasure }
import ./plain
import ./samples { DrawnCosts, Likeness, Word, all_words, levenshtein, varied_costs, with_swaps }

test "inserting and deleting have their own costs, and together may beat replacing" {
  measure = WeightedMeasure.new(levenshtein(1, 4, 9))
  (a, b, distance, score) = each(
    ("cat", "cats", 1, 15.0 / 16.0),
    ("cats", "cat", 4, 15.0 / 19.0),
    ("cat", "cut", 5, 10.0 / 15.0),
    ("ab", "xyz", 11, 0.0),
    ("", "", 0, 1.0),
  )
  expect measure.distance(a.bytes, b.bytes) == distance
  expect measure.score(a.bytes, b.bytes) == score
  expect not measure.is_metric()
}

test "a cut-off doesn't give up halfway through a cheap swap" {
  measure = WeightedMeasure.new(with_swaps(10, 10, 10, 1))
  (a, b) = ("abcdef".bytes, "badcfe".bytes)
  expect measure.distance(a, b) == 3
  expect measure.score(a, b) == 0.95
  expect measure.distance_within(a, b, each(3, 4, Int.max_value())) == 3
  expect measure.distance_within(a, b, each(2, 0, -1, Int.min_value())) is none
}

// Nothing is put between swapped items, however cheap that would be.
expect WeightedMeasure.new(with_swaps(10, 10, 10, 1)).distance("ca".bytes, "abc".bytes) == 30

test "with every cost 1, a measure is its base" (a: Word, b: Word) {
  (base, costs) = each(
    (similarity.Measure.levenshtein, levenshtein(1, 1, 1)),
    (similarity.Measure.restricted_damerau, with_swaps(1, 1, 1, 1)),
  )
  measure = WeightedMeasure.new(costs)
  expect measure.distance(a, b) == similarity.distance(base, a, b)
  expect measure.score(a, b) == similarity.score(base, a, b)
}

test "a score's cut-off may be any float" {
  measure = WeightedMeasure.new(each(varied_costs))
  word = each("", "same").bytes
  expect measure.score_at_least(word, word, each(1.0, 0.0, -1.0, -F64.infinity())) == 1.0
  expect measure.score_at_least(word, word, each(1.01, F64.infinity(), 0.0 / 0.0)) is none
}

fn expect_plain_answers<T: Equal>(costs: Costs, a: [T], b: [T]) {
  measure = WeightedMeasure.new(costs)
  distance = plain.weighted_distance(costs, a, b)
  expect measure.distance(a, b) == distance
  for limit in [0, distance / 2, distance - 1, distance, distance + 1, 2 * distance] {
    found = measure.distance_within(a, b, limit)
    if distance <= limit { expect found == distance } else { expect found is none }
  }

  score = plain.weighted_score(costs, a.size, b.size, distance)
  expect measure.score(a, b) == score
  expect 0.0 <= score <= 1.0 and (score == 1.0) == (a == b)
  expect measure.score_at_least(a, b, score / 2.0) == score
  expect measure.score_at_least(a, b, score) == score
  expect measure.score_at_least(a, b, score.nextafter(2.0)) is none
}

test "all short pairs get the plain table's answers" {
  costs = each(varied_costs)
  words = all_words("abc", 4)
  for a in words {
    for b in words { expect_plain_answers(costs, a, b) }
  }
}

test "so do longer pairs, at any costs" (drawn: DrawnCosts, a: Word, b: Word) {
  expect_plain_answers(drawn.costs(), a, b)
}

test "so do pairs of thousands of items" {
  set_time_limit(120s)
  (a, b) = samples.long_pair(each(Likeness.all))
  costs = each(levenshtein(1, 4, 9), with_swaps(10, 10, 10, 1), with_swaps(1000, 30, 400, 250))
  expect_plain_answers(costs, a, b)
}
