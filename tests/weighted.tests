// Weighted measures on lists.

import similarity { Costs, NearPair, WeightedMeasure }
import ./cut_offs
import ./plain
import ./samples {
  DrawnCosts, Likeness, Word, all_words, levenshtein, varied_costs, with_swaps, without_pairs,
}

type Syllable = whistle | slur | trill | buzz

test "a chain of near pairs may beat the pair itself" {
  measure = WeightedMeasure<Syllable>.new(levenshtein(10, 10, 10), [
    (:whistle, :slur, 2),
    (:slur, :trill, 3),
    (:whistle, :trill, 9),
  ])
  expect measure.distance([:whistle, :buzz], [:trill, :buzz]) == 5
  expect measure.score([:whistle, :buzz], [:trill, :buzz]) == 0.75
  expect measure.distance([:whistle, :buzz], [:buzz, :buzz]) == 10
  expect measure.is_metric()
}

test "a chain may be long, but never costs more than replacing" {
  // The steps of this ladder are listed out of order.
  pairs = List.filled_by(100, at => (at * 37 % 100, at * 37 % 100 + 1, 11))
  measure = WeightedMeasure.new(levenshtein(1000, 1000, 1000), pairs)
  for step in 0..=101 { expect measure.distance([step], [0]) == min(11 * step, 1000) }
}

test "paired items need nothing but equality" {
  measure = WeightedMeasure.new(levenshtein(9, 9, 9), [(Set.of([1, 5]), Set.of([1]), 2)])
  expect measure.distance([Set.of([1])], [Set.of([5, 1])]) == 2
}

test "items may be borrowed, even from a text that's newer than the measure" {
  measure = WeightedMeasure<Str>.new(levenshtein(9, 9, 9), [("gray", "grey", 1)])
  for count in 2..4 {
    (a, b) = ("{count} gray herons", "{count} grey herons")
    expect measure.distance(a.words().list(), b.words().list()) == 1
  }
}

test "inserting and deleting have their own costs, and together may beat replacing" {
  measure = without_pairs(levenshtein(1, 4, 9))
  (a, b, distance, score) = each(
    ("cat", "cats", 1, 15.0 / 16.0),
    ("cats", "cat", 4, 15.0 / 19.0),
    ("cat", "cut", 5, 10.0 / 15.0),
    ("ab", "xyz", 11, 0.0),
    ("", "", 0, 1.0),
  )
  expect measure.distance(a.bytes, b.bytes) == distance
  expect measure.score(a.bytes, b.bytes) == score
  expect not measure.is_metric()
}

test "a cut-off doesn't give up halfway through a cheap swap" {
  measure = without_pairs(with_swaps(10, 10, 10, 1))
  (a, b) = ("abcdef".bytes, "badcfe".bytes)
  expect measure.distance(a, b) == 3
  expect measure.score(a, b) == 0.95
  expect measure.distance_within(a, b, each(3, 4, Int.max_value())) == 3
  expect measure.distance_within(a, b, each(2, 0, -1, Int.min_value())) is none
}

// Nothing is put between swapped items, however cheap that would be.
expect without_pairs(with_swaps(10, 10, 10, 1)).distance("ca".bytes, "abc".bytes) == 30

test "with every cost 1, a measure is its base" (a: Word, b: Word) {
  (base, costs) = each(
    (similarity.Measure.levenshtein, levenshtein(1, 1, 1)),
    (similarity.Measure.restricted_damerau, with_swaps(1, 1, 1, 1)),
  )
  measure = without_pairs(costs)
  expect measure.distance(a, b) == similarity.distance(base, a, b)
  expect measure.score(a, b) == similarity.score(base, a, b)
}

test "a weighted score's cut-off may be any float" {
  measure = without_pairs(each(varied_costs))
  word = each("", "same").bytes
  expect measure.score_at_least(word, word, each(1.0, 0.0, -1.0, -F64.infinity())) == 1.0
  expect measure.score_at_least(word, word, each(1.01, F64.infinity(), 0.0 / 0.0)) is none
}

fn expect_plain_weighted<T: Equal + Copy>(costs: Costs, pairs: [NearPair<T>], a: [T], b: [T]) {
  measure = WeightedMeasure.new(costs, pairs)
  distance = plain.weighted_distance(costs, pairs, a, b)
  expect measure.distance(a, b) == distance
  other_limits = [0, distance / 2, distance + 1, 2 * distance]
  cut_offs.expect_distance(distance, limit => measure.distance_within(a, b, limit), other_limits)

  score = plain.weighted_score(costs, a, b, distance)
  expect measure.score(a, b) == score
  expect 0.0 <= score <= 1.0 and (score == 1.0) == (a == b)
  cut_offs.expect_score(score, limit => measure.score_at_least(a, b, limit), [score / 2.0])
}

test "all short pairs get the plain weighted answers" {
  (costs, pair_cost) = (each(varied_costs), each(2, 0))
  words = all_words("abc", 4)
  for a in words {
    for b in words {
      expect_plain_weighted<u8>(costs, [('a', 'b', pair_cost)], a, b)
    }
  }
}

test "generated pairs get the plain weighted answers, at any costs" (
  drawn: DrawnCosts,
  a: Word,
  b: Word,
) {
  expect_plain_weighted<u8>(drawn.costs(), each(drawn.pairs(), drawn.partly_free_pairs()), a, b)
}

test "pairs of thousands of items get the plain weighted answers" {
  set_time_limit(120s)
  (a, b) = samples.long_pair(each(Likeness.all))
  costs = each(levenshtein(1, 4, 9), with_swaps(10, 10, 10, 1), with_swaps(1000, 30, 400, 250))
  expect_plain_weighted<u8>(costs, [(0, 1, 1), (2, 1, 3)], a, b)
}

test "pairs of thousands of items get the plain weighted answers with a free pair" {
  set_time_limit(120s)
  (a, b) = samples.long_pair(each(Likeness.all))
  expect_plain_weighted<u8>(with_swaps(10, 8, 10, 7), [(0, 1, 0), (2, 1, 3)], a, b)
}

test "neither the pairs' order nor repeating them matters" (drawn: DrawnCosts, a: Word, b: Word) {
  pairs = each(drawn.pairs(), drawn.partly_free_pairs())
  turned = pairs.reversed().map(((one, other, cost)) => (other, one, cost))
  expect WeightedMeasure.new(drawn.costs(), each(turned, turned + pairs)).distance(a, b)
    == WeightedMeasure.new(drawn.costs(), pairs).distance(a, b)
}
