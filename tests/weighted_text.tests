// Weighted measures on texts.

import similarity { WeightedTextMeasure }
import ./cut_offs
import ./samples { levenshtein, with_swaps }

fn keyboard() -> WeightedTextMeasure {
  WeightedTextMeasure.new(with_swaps(10, 10, 10, 7), [("a", "s", 6)])
}

test "a slip onto a neighboring key costs less than another" {
  expect keyboard().distance("cst", "cat") == 6
  expect keyboard().distance("cat", "cst") == 6
  expect keyboard().score("cst", "cat") == 0.8
  expect keyboard().distance("cst", "cut") == 10
  expect not keyboard().is_metric()
}

test "swapped items aren't replaced" {
  expect keyboard().distance("cta", "cat") == 7
  expect keyboard().distance("cts", "cat") == 20
}

test "a weighted cut-off includes its own value" {
  cut_offs.expect_distance(6, limit => keyboard().distance_within("cst", "cat", limit))
  cut_offs.expect_score(0.8, limit => keyboard().score_at_least("cst", "cat", limit), [0.81])
}

test "pairs chain, and aren't normalized" {
  measure = WeightedTextMeasure.new(levenshtein(5, 5, 5), [("e", "\u{e9}", 1), ("\u{e9}", "E", 1)])
  expect measure.distance("cafe", "caf\u{e9}") == 1
  expect measure.distance("cafe", "cafE") == 2
  expect measure.distance("cafe", "cafe\u{301}") == 5
  expect measure.is_metric()
}

test "with every cost 1, edits are just counted" {
  (costs, swapped) = each((levenshtein(1, 1, 1), 2), (with_swaps(1, 1, 1, 1), 1))
  measure = WeightedTextMeasure.new(costs, [])
  expect measure.distance("kitten", "sitting") == 3
  expect measure.score("kitten", "sitting") == 4.0 / 7.0
  expect measure.distance("ab", "ba") == swapped
}

test "a cut-off keeps a pair of different lengths that's only just in range" {
  measure = WeightedTextMeasure.new(levenshtein(10, 10, 10), [])
  (short, long) = ("a".repeat(1000), "bb{"a".repeat(998)}{"c".repeat(1000)}")
  (a, b) = each((short, long), (long, short))
  expect measure.distance(a, b) == 10_020
  expect measure.score(a, b) == 0.499
  cut_offs.expect_distance(10_020, limit => measure.distance_within(a, b, limit))
  cut_offs.expect_score(0.499, limit => measure.score_at_least(a, b, limit), [0.5])
}
