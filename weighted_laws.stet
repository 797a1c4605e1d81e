// The laws of the weighted measures. Each kind's `new` claims that its weights are made from the
// costs and pairs that it was given.

part of proved

pub proof fn replacing_costs_no_more_than_any_chain<T: Equal>(
  weights: Weights<T>,
  costs: Costs,
  pairs: [NearPair<T>],
  chain: Chain<T>,
  x: T,
  y: T,
) {
  require is_made_from(weights, costs, pairs), is_chain(pairs, chain, x, y)
  claim replacing(weights, x, y) <= chain_cost(pairs, chain.used)

  replacements.no_chain_is_cheaper(weights, costs, pairs, chain, x, y, chain.used.size)
}

pub proof fn replacing_costs_a_chain_or_the_ordinary_cost<T: Equal>(
  weights: Weights<T>,
  costs: Costs,
  pairs: [NearPair<T>],
  x: T,
  y: T,
) {
  require is_made_from(weights, costs, pairs)
  claim replacing(weights, x, y) <= costs.replace
  claim if replacing(weights, x, y) < costs.replace {
    chain = replacements.cheapest_chain(weights, costs, pairs, x, y)
    is_chain(pairs, chain, x, y) and chain_cost(pairs, chain.used) == replacing(weights, x, y)
  }
}
