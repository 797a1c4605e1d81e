// Weighted measures on texts.

import similarity { WeightedTextMeasure }
import ./samples { levenshtein, with_swaps }

fn keyboard() -> WeightedTextMeasure {
  WeightedTextMeasure.new(with_swaps(10, 10, 10, 7), [("a", "s", 6)])
}

test "a slip onto a neighboring key costs less than another" {
  expect keyboard().distance("cst", "cat") == 6
  expect keyboard().distance("cat", "cst") == 6
  expect keyboard().score("cst", "cat") == 0.8
  expect keyboard().distance("cst", "cut") == 10
  expect not keyboard().is_metric()
}

test "swapped items aren't replaced" {
  expect keyboard().distance("cta", "cat") == 7
  expect keyboard().distance("cts", "cat") == 20
}

test "a cut-off includes its own value" {
  expect keyboard().distance_within("cst", "cat", 6) == 6
  expect keyboard().distance_within("cst", "cat", 5) is none
  expect keyboard().score_at_least("cst", "cat", 0.8) == 0.8
  expect keyboard().score_at_least("cst", "cat", 0.81) is none
}

test "pairs chain, and aren't normalized" {
  measure = WeightedTextMeasure.new(levenshtein(5, 5, 5), [("e", "\u{e9}", 1), ("\u{e9}", "E", 1)])
  expect measure.distance("cafe", "caf\u{e9}") == 1
  expect measure.distance("cafe", "cafE") == 2
  expect measure.distance("cafe", "cafe\u{301}") == 5
  expect measure.is_metric()
}

test "with every cost 1, edits are just counted" {
  (costs, swapped) = each((levenshtein(1, 1, 1), 2), (with_swaps(1, 1, 1, 1), 1))
  measure = WeightedTextMeasure.new(costs, [])
  expect measure.distance("kitten", "sitting") == 3
  expect measure.score("kitten", "sitting") == 4.0 / 7.0
  expect measure.distance("ab", "ba") == swapped
}

test "a cut-off keeps a pair of different lengths that's only just in range" {
  measure = WeightedTextMeasure.new(levenshtein(10, 10, 10), [])
  (short, long) = ("a".repeat(1000), "bb{"a".repeat(998)}{"c".repeat(1000)}")
  (a, b) = each((short, long), (long, short))
  expect measure.distance(a, b) == 10_020
  expect measure.score(a, b) == 0.499
  expect measure.distance_within(a, b, 10_020) == 10_020
  expect measure.distance_within(a, b, 10_019) is none
  expect measure.score_at_least(a, b, 0.499) == 0.499
  expect measure.score_at_least(a, b, 0.5) is none
}
