// Replacing one item by another costs the cheapest chain of near pairs, or else the ordinary cost.
// That makes it a metric on items.

import ../core/costs { Costs }
import ../core/linking { Link, cheapest, direct, joins, unlinked }
import ../core/making { is_between, is_made_from }
import ../core/near_pairs { NearPair, are_links, number }
import ../core/weighted_recurrence { Weights, replacing }

pub proof fn symmetric<T: Equal>(weights: Weights<T>, x: T, y: T) {
  claim replacing(weights, x, y) == replacing(weights, y, x)

  (links, size) = (weights.chains.links, weights.chains.rows.size)
  linking.symmetric(links, size, number(weights.paired, x), number(weights.paired, y))
}

pub proof fn triangle<T: Equal>(weights: Weights<T>, x: T, y: T, z: T) {
  claim replacing(weights, x, z) <= replacing(weights, x, y) + replacing(weights, y, z)

  (links, size, paired) = (weights.chains.links, weights.chains.rows.size, weights.paired)
  if 0 <= number(paired, y) < size {
    no_shortcut(links, size, number(paired, x), number(paired, y), number(paired, z))
  }
}

proof fn no_shortcut(links: [Link], vias: Int, from: Int, middle: Int, to: Int) {
  require 0 <= middle < vias
  decreases vias
  claim cheapest(links, vias, from, to)
    <= cheapest(links, vias, from, middle) + cheapest(links, vias, middle, to)

  // Neither half passes through the newest item, or the first does, or the second.
  via = vias - 1
  if middle < via {
    no_shortcut(links, via, from, middle, to)
    no_shortcut(links, via, via, middle, to)
    no_shortcut(links, via, from, middle, via)
  }
}

// A chain passes through some items, and names the pair that it uses to reach each next one.
pub spec data Chain<T> { stops: List<T>, used: List<Int> }

pub spec fn is_chain<T: Equal>(pairs: [NearPair<T>], chain: Chain<T>, x: T, y: T) -> Bool {
  chain.stops.size == chain.used.size + 1
    and chain.stops[0] == x
    and chain.stops[chain.used.size] == y
    and every at in 0..chain.used.size {
      0 <= chain.used[at] < pairs.size
        and is_between(pairs[chain.used[at]], chain.stops[at], chain.stops[at + 1])
    }
}

pub spec fn chain_cost<T: Equal>(pairs: [NearPair<T>], used: [Int]) -> Int {
  used.sum(at => if 0 <= at < pairs.size { pairs[at].2 } else { 0 })
}

pub proof fn no_chain_is_cheaper<T: Equal>(
  weights: Weights<T>,
  given: Costs,
  pairs: [NearPair<T>],
  chain: Chain<T>,
  x: T,
  y: T,
  steps: Int,
) {
  require is_made_from(weights, given, pairs),
    is_chain(pairs, chain, x, y),
    0 <= steps <= chain.used.size
  decreases steps
  claim replacing(weights, x, chain.stops[steps]) <= chain_cost(pairs, chain.used[..steps])

  if steps > 0 {
    (before, last) = (chain.stops[steps - 1], chain.stops[steps])
    no_chain_is_cheaper(weights, given, pairs, chain, x, y, steps - 1)
    no_pair_is_cheaper(weights, given, pairs, chain.used[steps - 1], before, last)
    triangle(weights, x, before, last)
  }
}

proof fn no_pair_is_cheaper<T: Equal>(
  weights: Weights<T>,
  given: Costs,
  pairs: [NearPair<T>],
  at: Int,
  x: T,
  y: T,
) {
  require is_made_from(weights, given, pairs), 0 <= at < pairs.size, is_between(pairs[at], x, y)
  claim replacing(weights, x, y) <= pairs[at].2
}

// The chain that a replacement uses, if it costs less than the ordinary one.
pub spec fn cheapest_chain<T: Equal>(
  weights: Weights<T>,
  given: Costs,
  pairs: [NearPair<T>],
  x: T,
  y: T,
) -> Chain<T> {
  opaque

  require is_made_from(weights, given, pairs), replacing(weights, x, y) < given.replace
  claim is_chain(pairs, result, x, y) and chain_cost(pairs, result.used) == replacing(weights, x, y)

  start = Chain<T> { stops: [x], used: [] }
  if x == y { return start }
  (from, to) = (number(weights.paired, x), number(weights.paired, y))
  extended(weights, pairs, start, x, weights.chains.rows.size, from, to)
}

// Carries a chain on from one number's item to another's, only passing the numbers below `vias`.
spec fn extended<T: Equal>(
  weights: Weights<T>,
  pairs: [NearPair<T>],
  chain: Chain<T>,
  x: T,
  vias: Int,
  from: Int,
  to: Int,
) -> Chain<T> {
  opaque

  spec links = weights.chains.links
  spec paired = weights.paired

  require 0 <= vias <= paired.size, 0 <= from < paired.size, 0 <= to < paired.size
  require are_links(paired, pairs, links), is_chain(pairs, chain, x, paired[from])
  require cheapest(links, vias, from, to) < unlinked
  decreases vias

  claim is_chain(pairs, result, x, paired[to])
  claim chain_cost(pairs, result.used)
    == chain_cost(pairs, chain.used) + cheapest(links, vias, from, to)

  if from == to { return chain }
  (made, via) = (weights.chains.links, vias - 1)
  cost = cheapest(made, vias, from, to)
  if via < 0 {
    at = made.find_where(link => joins(link, from, to) and link.cost == cost) else return chain
    return Chain { stops: chain.stops + [weights.paired[to]], used: chain.used + [at] }
  }

  if cost == cheapest(made, via, from, to) {
    return extended(weights, pairs, chain, x, via, from, to)
  }

  extended(weights, pairs, extended(weights, pairs, chain, x, via, from, via), x, via, via, to)
}
