// Which costs and pairs make a weighted measure, and what it then holds. This is only for claims.

import ./chains
import ./costs { Costs }
import ./near_pairs { NearPair, are_links, kept_sides }
import ./weighted_recurrence { Weights }

pub spec fn is_acceptable<T: Equal>(given: Costs, pairs: [NearPair<T>]) -> Bool {
  1 <= given.insert <= 1000
    and 1 <= given.delete <= 1000
    and 1 <= given.replace <= 1000
    and (if given.base is :restricted_damerau(cost) { 1 <= cost <= 1000 } else { true })
    and (every pair in pairs { pair.0 != pair.1 and 0 <= pair.2 <= given.replace })
    and has_one_cost_each(pairs)
    and kept_sides(pairs, pairs.size).size <= 10_000
}

pub spec fn has_one_cost_each<T: Equal>(pairs: [NearPair<T>]) -> Bool {
  every later in 0..pairs.size {
    every earlier in 0..later {
      if is_between(pairs[earlier], pairs[later].0, pairs[later].1) {
        pairs[earlier].2 == pairs[later].2
      }
    }
  }
}

pub spec fn is_between<T: Equal>(pair: NearPair<T>, from: T, to: T) -> Bool {
  (pair.0 == from and pair.1 == to) or (pair.0 == to and pair.1 == from)
}

pub spec fn makes_a_metric<T: Equal>(given: Costs, pairs: [NearPair<T>]) -> Bool {
  given.base is :levenshtein and given.insert == given.delete and every pair in pairs { pair.2 > 0 }
}

pub spec fn is_made_from<T: Equal>(
  weights: Weights<T>,
  given: Costs,
  pairs: [NearPair<T>],
) -> Bool {
  has_costs(weights, given)
    and chains.just_fits(weights.chains.links, weights.chains.rows.size)
    and are_links(weights.paired, pairs, weights.chains.links)
}

pub spec fn has_costs<T: Equal>(weights: Weights<T>, given: Costs) -> Bool {
  weights.costs.insert == given.insert
    and weights.costs.delete == given.delete
    and weights.costs.replace == given.replace
    and match given.base {
      :levenshtein => weights.costs.swap is none
      :restricted_damerau(cost) => weights.costs.swap is some(kept) and kept == cost
    }
}
