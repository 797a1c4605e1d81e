// Each measure's label is held against what the measure does.

import similarity { Measure, WeightedMeasure, distance, score }
import ./samples { DrawnCosts, all_words, edit_measures }

expect Measure.all.filter(measure => measure.is_metric) == [:levenshtein, :damerau]

// Jaro-Winkler has no distance of its own, so it's judged by the usual one.
fn gap(measure: Measure, a: [u8], b: [u8]) -> F64 {
  if measure is :jaro_winkler { 1.0 - score(measure, a, b) } else { F64(distance(measure, a, b)) }
}

fn is_metric_on(words: [List<u8>], gap_of: fn([u8], [u8]) -> F64) -> Bool {
  gaps = words.map(a => words.map(b => gap_of(a, b)))
  for i, from_a in gaps {
    for j, from_b in gaps {
      if from_a[j] != from_b[i] or (from_a[j] == 0.0) != (i == j) { return false }
      for k in 0..words.size {
        if from_a[k] > from_a[j] + from_b[k] { return false }
      }
    }
  }

  true
}

test "a measure obeys a metric's laws on all short words exactly if it says so" {
  measure = each(Measure.all)
  expect is_metric_on(all_words("abc", 4), (a, b) => gap(measure, a, b)) == measure.is_metric
}

test "a weighted metric needs Levenshtein, equal costs to insert and delete, and no free pair" (
  drawn: DrawnCosts,
) {
  costs = similarity.Costs { ..drawn.costs(), delete: each(drawn.delete, drawn.insert) }
  pairs = each(drawn.pairs(), drawn.partly_free_pairs())
  has_free_pair = pairs.any(((_, _, cost)) => cost == 0)
  expect WeightedMeasure.new(costs, pairs).is_metric()
    == (costs.base is :levenshtein and costs.insert == costs.delete and not has_free_pair)
}

test "a weighted metric obeys the laws, whatever its costs and pairs" (drawn: DrawnCosts) {
  costs = samples.levenshtein(drawn.insert, drawn.insert, drawn.replace)
  measure = WeightedMeasure.new(costs, drawn.pairs())
  expect is_metric_on(all_words("\u{0}\u{1}\u{2}\u{3}", 2), (a, b) => F64(measure.distance(a, b)))
}

test "a free pair breaks a metric's laws, and takes away the label" (drawn: DrawnCosts) {
  costs = samples.levenshtein(drawn.insert, drawn.insert, drawn.replace)
  pairs = drawn.partly_free_pairs()
  measure = WeightedMeasure.new(costs, pairs)
  words = all_words("\u{0}\u{1}\u{2}\u{3}", 1)
  expect is_metric_on(words, (a, b) => F64(measure.distance(a, b))) == pairs.is_empty()
  expect measure.is_metric() == pairs.is_empty()
}

fn is_detour_shorter(measure: Measure, a: Str, b: Str, c: Str) -> Bool {
  gap(measure, a.bytes, b.bytes) + gap(measure, b.bytes, c.bytes) < gap(measure, a.bytes, c.bytes)
}

expect is_detour_shorter(:restricted_damerau, "ca", "ac", "abc")
expect is_detour_shorter(:jaro_winkler, "a", "ab", "bb")

test "the label is about distances, since 1 - score is no metric" {
  (ab, aba, ba) = ("ab".bytes, "aba".bytes, "ba".bytes)
  detour = (1.0 - score(:levenshtein, ab, aba)) + (1.0 - score(:levenshtein, aba, ba))
  expect detour < 1.0 - score(:levenshtein, ab, ba)
}

test "1 - score breaks the triangle inequality under every edit measure" {
  measure = each(edit_measures)
  (ab, abc, bc) = ("ab".bytes, "abc".bytes, "bc".bytes)
  detour = (1.0 - score(measure, ab, abc)) + (1.0 - score(measure, abc, bc))
  expect detour < 1.0 - score(measure, ab, bc)
}
