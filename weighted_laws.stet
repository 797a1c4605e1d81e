// The laws of the weighted measures. Each kind's `new` claims that its weights are made from the
// costs and pairs that it was given.

part of proved

pub proof fn replacing_costs_no_more_than_any_chain<T: Equal>(
  weights: Weights<T>,
  costs: Costs,
  pairs: [NearPair<T>],
  chain: Chain<T>,
  x: T,
  y: T,
) {
  require is_made_from(weights, costs, pairs), is_chain(pairs, chain, x, y)
  claim replacing(weights, x, y) <= chain_cost(pairs, chain.used)

  replacements.no_chain_is_cheaper(weights, costs, pairs, chain, x, y, chain.used.size)
}

pub proof fn replacing_costs_a_chain_or_the_ordinary_cost<T: Equal>(
  weights: Weights<T>,
  costs: Costs,
  pairs: [NearPair<T>],
  x: T,
  y: T,
) {
  require is_made_from(weights, costs, pairs)
  claim replacing(weights, x, y) <= costs.replace
  claim if replacing(weights, x, y) < costs.replace {
    chain = replacements.cheapest_chain(weights, costs, pairs, x, y)
    is_chain(pairs, chain, x, y) and chain_cost(pairs, chain.used) == replacing(weights, x, y)
  }
}

pub proof fn that_cost_is_enough<T: Equal>(measure: WeightedMeasure<T>, a: [T], b: [T]) {
  spec weights = measure.weights()
  spec script = cheapest_script.cheapest(weights, a, b)

  claim after_edits(base_of(weights), a, script) == b and is_restricted(script)
  claim script_cost(weights, a, script) == measure.distance(a, b)
}

// As in `fewer_edits_are_not`, this speaks of the recurrence, which `distance` claims to equal.
pub proof fn no_script_is_cheaper<T: Equal>(weights: Weights<T>, a: [T], script: [Edit<T>]) {
  spec b = after_edits(base_of(weights), a, script)

  require base_of(weights) is :levenshtein or is_restricted(script)

  claim script_cost(weights, a, script) >= weighted_recurrence.distance(weights, a, b)

  if is_restricted(script) {
    weighted_scripts.restricted_costs_no_less(weights, a, script, 0)
  } else {
    weighted_scripts.restricted_costs_no_less(weights, a, [], 0)
    weighted_scripts.moves_at_most(weights, a, a, script)
  }
}

pub proof fn unrelated_sequences_are_worst<T: Equal>(measure: WeightedMeasure<T>, a: [T], b: [T]) {
  spec weights = measure.weights()

  require every x in a {
    every y in b { replacing(weights, x, y) == weights.costs.replace }
  }

  claim measure.distance(a, b) == weighted_recurrence.worst(weights.costs, a.size, b.size)

  weighted_basics.unrelated_is_worst(weights, a, b, a.size, b.size)
}

pub proof fn only_free_replacements_cost_nothing<T: Equal>(
  measure: WeightedMeasure<T>,
  a: [T],
  b: [T],
) {
  claim (measure.distance(a, b) == 0) == differ_only_for_free(measure.weights(), a, b)

  weighted_basics.zero_if_free(measure.weights(), a, b)
}

// So the score's exception, for unequal sequences at distance 0, never touches such a measure.
pub proof fn nothing_is_free_without_a_free_pair<T: Equal>(
  weights: Weights<T>,
  costs: Costs,
  pairs: [NearPair<T>],
  a: [T],
  b: [T],
) {
  require is_made_from(weights, costs, pairs), every pair in pairs { pair.2 > 0 }
  claim not weights.chains.has_free_link
  claim (weighted_recurrence.distance(weights, a, b) == 0) == (a == b)

  weighted_basics.zero_if_equal(weights, a, b)
}

// This goes by the label, so a measure can't be called a metric without the proof.
pub proof fn weighted_metrics_obey_the_laws<T: Equal>(
  measure: WeightedMeasure<T>,
  a: [T],
  b: [T],
  c: [T],
) {
  require measure.is_metric()
  claim measure.distance(a, b) == measure.distance(b, a)
  claim (measure.distance(a, b) == 0) == (a == b)
  claim measure.distance(a, c) <= measure.distance(a, b) + measure.distance(b, c)

  weighted_basics.symmetric(measure.weights(), a, b)
  weighted_basics.zero_if_equal(measure.weights(), a, b)
  weighted_basics.triangle(measure.weights(), a, b, c)
}

pub proof fn weighted_score_is_one_only_if_equal<T: Equal>(
  measure: WeightedMeasure<T>,
  a: [T],
  b: [T],
) {
  require max(a.size, b.size) <= 1 << 40
  claim (measure.score(a, b) == 1.0) == (a == b)

  weighted_basics.perfect_if_equal(measure.weights(), a, b)
}

pub proof fn costs_of_one_give_the_base<T: Equal>(measure: WeightedMeasure<T>, a: [T], b: [T]) {
  require costs_are_one(measure.weights())
  claim measure.distance(a, b) == distance(base_of(measure.weights()), a, b)
  claim measure.score(a, b) == score(base_of(measure.weights()), a, b)

  weighted_basics.same_as_base(measure.weights(), a, b)
}

// The last three again, for texts.

pub proof fn weighted_text_metrics_obey_the_laws(
  measure: WeightedTextMeasure,
  a: Str,
  b: Str,
  c: Str,
) {
  require measure.is_metric()
  claim measure.distance(a, b) == measure.distance(b, a)
  claim (measure.distance(a, b) == 0) == (characters(a) == characters(b))
  claim measure.distance(a, c) <= measure.distance(a, b) + measure.distance(b, c)

  weighted_basics.symmetric(measure.weights(), characters(a), characters(b))
  weighted_basics.zero_if_equal(measure.weights(), characters(a), characters(b))
  weighted_basics.triangle(measure.weights(), characters(a), characters(b), characters(c))
}

pub proof fn weighted_text_score_is_one_only_if_equal(
  measure: WeightedTextMeasure,
  a: Str,
  b: Str,
) {
  require max(characters(a).size, characters(b).size) <= 1 << 40
  claim (measure.score(a, b) == 1.0) == (characters(a) == characters(b))

  weighted_basics.perfect_if_equal(measure.weights(), characters(a), characters(b))
}

pub proof fn text_costs_of_one_give_the_base(measure: WeightedTextMeasure, a: Str, b: Str) {
  require costs_are_one(measure.weights())
  claim measure.distance(a, b) == text_distance(base_of(measure.weights()), a, b)
  claim measure.score(a, b) == text_score(base_of(measure.weights()), a, b)

  weighted_basics.same_as_base(measure.weights(), characters(a), characters(b))
}
