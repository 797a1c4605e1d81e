// The package's laws, stated of the functions that its users call. This file is only here for its
// proofs, and can't be imported.

part weighted_laws

import ./core/edits { Edit, after_edits }
import ./core/jaro_textbook
import ./core/making { is_made_from }
import ./core/recurrence
import ./core/weighted_edits { base_of, is_restricted, script_cost }
import ./core/weighted_recurrence { Weights, replacing }
import ./lemmas/basics
import ./lemmas/cheapest_script
import ./lemmas/perfect_score
import ./lemmas/replacements { Chain, chain_cost, is_chain }
import ./lemmas/scripts
import ./lemmas/weighted_basics { costs_are_one, differ_only_for_free }
import ./lemmas/weighted_scripts
import ./similarity {
  Costs, EditMeasure, Measure, NearPair, WeightedMeasure, WeightedTextMeasure, characters, distance,
  distance_within, score, score_at_least, text_distance, text_score,
}

pub proof fn cut_off_changes_nothing<T: Equal>(measure: EditMeasure, a: [T], b: [T], limit: Int) {
  claim if distance(measure, a, b) <= limit {
    distance_within(measure, a, b, limit) == distance(measure, a, b)
  } else {
    distance_within(measure, a, b, limit) is none
  }
}

pub proof fn score_cut_off_changes_nothing<T: Equal>(measure: Measure, a: [T], b: [T], limit: F64) {
  claim if score(measure, a, b) >= limit {
    score_at_least(measure, a, b, limit) == score(measure, a, b)
  } else {
    score_at_least(measure, a, b, limit) is none
  }
}

pub proof fn score_is_one_only_if_equal<T: Equal>(measure: Measure, a: [T], b: [T]) {
  claim (score(measure, a, b) == 1.0) == (a == b)

  if measure is :jaro_winkler {
    perfect_score.of_jaro_winkler(a, b)
  } else {
    perfect_score.of_edits(measure, a, b)
  }
}

// So the score's exception, for unequal sequences, never touches items with an ordinary `==`.
pub proof fn jaro_winkler_is_the_textbooks<T: Equal>(a: [T], b: [T]) {
  claim score(:jaro_winkler, a, b) == jaro_textbook.score(a, b)

  perfect_score.of_jaro_winkler(a, b)
}

pub proof fn is_symmetric<T: Equal>(measure: EditMeasure, a: [T], b: [T]) {
  claim distance(measure, a, b) == distance(measure, b, a)

  basics.symmetric(measure, a, b)
}

pub proof fn is_zero_only_if_equal<T: Equal>(measure: EditMeasure, a: [T], b: [T]) {
  claim (distance(measure, a, b) == 0) == (a == b)

  basics.zero_if_equal(measure, a, b)
}

// This goes by the label, so a measure can't be called a metric without the proof.
pub proof fn metrics_obey_the_triangle_inequality<T: Equal>(
  measure: Measure,
  a: [T],
  b: [T],
  c: [T],
) {
  require measure.is_metric
  claim measure is not :jaro_winkler
  claim distance(measure, a, c) <= distance(measure, a, b) + distance(measure, b, c)

  scripts.moves_at_most(measure, a, b, scripts.shortest(measure, b, c))
}

pub proof fn that_many_edits_are_enough<T: Equal>(measure: EditMeasure, a: [T], b: [T]) {
  spec edits = scripts.shortest(measure, a, b)

  claim edits.size == distance(measure, a, b) and after_edits(measure, a, edits) == b
}

// The edits may make a list too large for code, so this speaks of the recurrence, which `distance`
// claims to equal.
pub proof fn fewer_edits_are_not<T: Equal>(measure: EditMeasure, a: [T], edits: [Edit<T>]) {
  require measure is :levenshtein | :damerau
  claim edits.size >= recurrence.distance(measure, a, after_edits(measure, a, edits))

  basics.zero_if_equal(measure, a, a)
  scripts.moves_at_most(measure, a, a, edits)
}

// The laws again, for texts.

pub proof fn text_distance_is_symmetric(measure: EditMeasure, a: Str, b: Str) {
  claim text_distance(measure, a, b) == text_distance(measure, b, a)

  basics.symmetric(measure, characters(a), characters(b))
}

pub proof fn text_distance_is_zero_only_if_equal(measure: EditMeasure, a: Str, b: Str) {
  claim (text_distance(measure, a, b) == 0) == (characters(a) == characters(b))

  basics.zero_if_equal(measure, characters(a), characters(b))
}

pub proof fn text_metrics_obey_the_triangle_inequality(measure: Measure, a: Str, b: Str, c: Str) {
  require measure.is_metric
  claim measure is not :jaro_winkler
  claim text_distance(measure, a, c) <= text_distance(measure, a, b) + text_distance(measure, b, c)

  edits = scripts.shortest(measure, characters(b), characters(c))
  scripts.moves_at_most(measure, characters(a), characters(b), edits)
}

pub proof fn text_score_is_one_only_if_equal(measure: Measure, a: Str, b: Str) {
  claim (text_score(measure, a, b) == 1.0) == (characters(a) == characters(b))

  if measure is :jaro_winkler {
    perfect_score.of_jaro_winkler(characters(a), characters(b))
  } else {
    perfect_score.of_edits(measure, characters(a), characters(b))
  }
}

pub proof fn text_jaro_winkler_is_the_textbooks(a: Str, b: Str) {
  claim text_score(:jaro_winkler, a, b) == jaro_textbook.score(characters(a), characters(b))

  perfect_score.of_jaro_winkler(characters(a), characters(b))
}
