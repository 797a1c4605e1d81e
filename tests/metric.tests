// Each measure's label is held against what the measure does.

import similarity { Measure, distance, score }
import ./samples { all_words, edit_measures }

expect Measure.all.filter(measure => measure.is_metric) == [:levenshtein, :damerau]

// Jaro-Winkler has no distance of its own, so it's judged by the usual one.
fn gap(measure: Measure, a: [u8], b: [u8]) -> F64 {
  if measure is :jaro_winkler { 1.0 - score(measure, a, b) } else { F64(distance(measure, a, b)) }
}

fn is_metric_on(measure: Measure, words: [List<u8>]) -> Bool {
  gaps = words.map(a => words.map(b => gap(measure, a, b)))
  for i, from_a in gaps {
    for j, from_b in gaps {
      if from_a[j] != from_b[i] or (from_a[j] == 0.0) != (i == j) { return false }
      for k in 0..words.size {
        if from_a[k] > from_a[j] + from_b[k] { return false }
      }
    }
  }

  true
}

test "a measure obeys a metric's laws on all short words exactly if it says so" {
  measure = each(Measure.all)
  expect is_metric_on(measure, all_words("abc", 4)) == measure.is_metric
}

fn is_detour_shorter(measure: Measure, a: Str, b: Str, c: Str) -> Bool {
  gap(measure, a.bytes, b.bytes) + gap(measure, b.bytes, c.bytes) < gap(measure, a.bytes, c.bytes)
}

expect is_detour_shorter(:restricted_damerau, "ca", "ac", "abc")
expect is_detour_shorter(:jaro_winkler, "a", "ab", "bb")

test "the label is about distances, since 1 - score is no metric" {
  (ab, aba, ba) = ("ab".bytes, "aba".bytes, "ba".bytes)
  detour = (1.0 - score(:levenshtein, ab, aba)) + (1.0 - score(:levenshtein, aba, ba))
  expect detour < 1.0 - score(:levenshtein, ab, ba)
}

test "swaps don't make it one either" {
  measure = each(edit_measures)
  (ab, abc, bc) = ("ab".bytes, "abc".bytes, "bc".bytes)
  detour = (1.0 - score(measure, ab, abc)) + (1.0 - score(measure, abc, bc))
  expect detour < 1.0 - score(measure, ab, bc)
}
