// The laws of the weighted measures. Each kind's `new` claims that its weights are made from the
// costs and pairs that it was given.

part of proved

pub proof fn replacing_costs_no_more_than_any_chain<T: Equal>(
  weights: Weights<T>,
  costs: Costs,
  pairs: [NearPair<T>],
  chain: Chain<T>,
  x: T,
  y: T,
) {
  require is_made_from(weights, costs, pairs), is_chain(pairs, chain, x, y)
  claim replacing(weights, x, y) <= chain_cost(pairs, chain.used)

  replacements.no_chain_is_cheaper(weights, costs, pairs, chain, x, y, chain.used.size)
}

pub proof fn replacing_costs_a_chain_or_the_ordinary_cost<T: Equal>(
  weights: Weights<T>,
  costs: Costs,
  pairs: [NearPair<T>],
  x: T,
  y: T,
) {
  require is_made_from(weights, costs, pairs)
  claim replacing(weights, x, y) <= costs.replace
  claim if replacing(weights, x, y) < costs.replace {
    chain = replacements.cheapest_chain(weights, costs, pairs, x, y)
    is_chain(pairs, chain, x, y) and chain_cost(pairs, chain.used) == replacing(weights, x, y)
  }
}

pub proof fn that_cost_is_enough<T: Equal + Owned>(measure: WeightedMeasure<T>, a: [T], b: [T]) {
  spec weights = measure.weights()
  spec script = cheapest_script.cheapest(weights, a, b)

  claim after_edits(base_of(weights), a, script) == b and is_restricted(script)
  claim script_cost(weights, a, script) == measure.distance(a, b)
}

// As in `fewer_edits_are_not`, this speaks of the recurrence, which `distance` claims to equal.
pub proof fn no_script_is_cheaper<T: Equal>(weights: Weights<T>, a: [T], script: [Edit<T>]) {
  spec b = after_edits(base_of(weights), a, script)

  require base_of(weights) is :levenshtein or is_restricted(script)

  claim script_cost(weights, a, script) >= weighted_recurrence.distance(weights, a, b)

  if is_restricted(script) {
    weighted_scripts.restricted_costs_no_less(weights, a, script, 0)
  } else {
    weighted_scripts.restricted_costs_no_less(weights, a, [], 0)
    weighted_scripts.moves_at_most(weights, a, a, script)
  }
}
