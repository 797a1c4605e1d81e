// Measures whose edits have costs.

part of similarity

// `:levenshtein`, or `:restricted_damerau(swap: cost)`.
pub type Base = costs.Base

// A `base`, and what it costs to `insert`, `delete` and `replace`. Each cost is from 1 to 1,000.
pub type Costs = costs.Costs

// Tells which cost kept a weighted measure from being made.
pub type Refusal = refusals.Refusal

// `:insert`, `:delete`, `:replace` or `:swap`.
pub type EditKind = refusals.EditKind

// A measure for lists, whose edits have costs. Make it once, and use it for many comparisons.
pub type WeightedMeasure { costs: costs.CheckedCosts }

pub fn WeightedMeasure.new(edit_costs: Costs) -> WeightedMeasure fails Refusal {
  WeightedMeasure { costs: costs.check(edit_costs) }
}

// Whether `distance` is a metric. It says nothing of scores.
pub fn WeightedMeasure.is_metric(self) -> Bool {
  @costs.swap is none and @costs.insert == @costs.delete
}

// Returns the least total cost of the base's edits that turn `a` into `b`.
pub fn WeightedMeasure.distance<T: Equal>(self, a: [T], b: [T]) -> Int {
  // The worst always works, so the search is only for something better.
  worst = @costs.worst(a.size, b.size)
  @distance_within(a, b, worst - 1) else worst
}

// Returns the distance if it's at most `max_distance`, which is a cost, and otherwise none.
pub fn WeightedMeasure.distance_within<T: Equal>(self, a: [T], b: [T], max_distance: Int) -> Int? {
  band.search(@costs, a, b, max_distance)
}

// Returns how alike `a` and `b` are, from 0 to 1, where only equal sequences get 1. That's
// 1 - distance / the worst distance that sequences of their sizes can have.
pub fn WeightedMeasure.score<T: Equal>(self, a: [T], b: [T]) -> F64 {
  worst = @costs.worst(a.size, b.size)
  share(worst - @distance(a, b), worst)
}

// Returns the score if it's at least `min_score`, and otherwise none.
pub fn WeightedMeasure.score_at_least<T: Equal>(self, a: [T], b: [T], min_score: F64) -> F64? {
  worst = @costs.worst(a.size, b.size)
  needed = try cut_off.least_count(worst, min_score, saved => share(saved, worst))
  cost = try @distance_within(a, b, worst - needed)
  share(worst - cost, worst)
}
