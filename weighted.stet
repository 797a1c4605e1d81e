// The types that describe costs, and the weighted measure for lists.

part of similarity

// `:levenshtein`, or `:restricted_damerau(swap: cost)`.
pub type Base = costs.Base

// A `base`, and what it costs to `insert`, `delete` and `replace`. Each cost is from 1 to 1,000.
pub type Costs = costs.Costs

// Two items, and what replacing either by the other costs, from 0 to the ordinary cost to replace.
pub type NearPair<T> = near_pairs.NearPair<T>

// Tells which cost or pair kept a weighted measure from being made.
pub type Refusal = refusals.Refusal

// `:insert`, `:delete`, `:replace` or `:swap`.
pub type EditKind = refusals.EditKind

// A measure for lists, whose edits have costs. Make it once, and use it for many comparisons.
pub type WeightedMeasure<T: Equal> { prices: Prices, paired: List<T> }

// Fails if a cost is out of range, an item is paired with itself, a pair is given two costs, or the
// pairs have more than 10,000 different items.
pub fn WeightedMeasure.new<T: Equal + Copy>(
  edit_costs: Costs,
  pairs: [NearPair<T>],
) -> WeightedMeasure<T> fails Refusal {
  claim succeeds == is_acceptable(edit_costs, pairs)
  claim if succeeds { is_made_from(result.weights(), edit_costs, pairs) }
  claim if succeeds { result.is_metric() == makes_a_metric(edit_costs, pairs) }
  claim if fails :too_many_items(at) { near_pairs.goes_over_the_limit(pairs, at) }
  claim never panics
  claim terminates

  // The measure for texts relies on this, so that each item keeps its position when put in a Set.
  claim if succeeds { near_pairs.has_no_repeats(result.paired) }

  checked = costs.check(edit_costs)
  (paired, links) = near_pairs.link(pairs, checked.replace)
  WeightedMeasure { prices: Prices { costs: checked, chains: Chains.new(links) }, paired }
}

// Whether `distance` is a metric, which it never is with a free pair. It says nothing of scores.
pub fn WeightedMeasure.is_metric(self) -> Bool { @prices.is_metric() }

// Returns the least total cost of the base's edits that turn `a` into `b`. Replacing one item by
// another costs the cheapest chain of near pairs between them, or the ordinary cost if that's less.
// If `==` has a tolerance, the distance can be more than that, as README.md explains.
pub fn WeightedMeasure.distance(self, a: [T], b: [T]) -> Int {
  claim result == weighted_recurrence.distance(@weights(), a, b)
  claim never panics
  claim terminates

  weighted_scoring.distance(@comparison(a, b))
}

// Returns the distance if it's at most `max_distance`, which is a cost, and otherwise none.
pub fn WeightedMeasure.distance_within(self, a: [T], b: [T], max_distance: Int) -> Int? {
  spec expected = weighted_recurrence.distance(@weights(), a, b)

  claim if expected <= max_distance { result == expected } else { result is none }
  claim never panics
  claim terminates

  band.search(@comparison(a, b), max_distance)
}

// Returns how alike `a` and `b` are, from 0 to 1, where only equal sequences get 1. That's
// 1 - distance / the worst distance that sequences of their sizes can have, except that unequal
// sequences at distance 0 get the largest float below 1.
pub fn WeightedMeasure.score(self, a: [T], b: [T]) -> F64 {
  claim result == weighted_recurrence.score(@weights(), a, b)
  claim 0.0 <= result <= 1.0
  claim never panics
  claim terminates

  weighted_scoring.score(@comparison(a, b))
}

// Returns the score if it's at least `min_score`, and otherwise none.
pub fn WeightedMeasure.score_at_least(self, a: [T], b: [T], min_score: F64) -> F64? {
  spec expected = weighted_recurrence.score(@weights(), a, b)

  claim if expected >= min_score { result == expected } else { result is none }
  claim never panics
  claim terminates

  weighted_scoring.score_at_least(@comparison(a, b), min_score)
}

internal spec fn WeightedMeasure.weights(self) -> Weights<T> {
  Weights { costs: @prices.costs, paired: @paired, chains: @prices.chains }
}

fn WeightedMeasure.comparison(self, a: [T], b: [T]) -> Comparison<T> {
  claim identical(result.grid(), weighted_recurrence.grid_of(@weights(), a, b))

  @prices.comparison(a, b, item => @paired.find(item))
}
