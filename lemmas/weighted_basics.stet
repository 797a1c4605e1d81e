// A weighted measure's label is true, only equal sequences score 1, and costs of 1 change nothing.

import ../core/recurrence
import ../core/shares
import ../core/weighted_edits { base_of }
import ../core/weighted_recurrence {
  Grid, Weights, cell, distance, grid_of, replacing, same, score, worst,
}
import ./cheapest_script
import ./replacements
import ./weighted_cells { origin, step }
import ./weighted_scripts

pub proof fn symmetric<T: Equal>(weights: Weights<T>, a: [T], b: [T]) {
  require weights.costs.insert == weights.costs.delete
  claim distance(weights, a, b) == distance(weights, b, a)

  mirror(weights, a, b, a.size, b.size)
}

// Each step has a mirror image that costs the same.
proof fn mirror<T: Equal>(weights: Weights<T>, a: [T], b: [T], i: Int, j: Int) {
  require weights.costs.insert == weights.costs.delete, 0 <= i <= a.size, 0 <= j <= b.size
  decreases i + j
  claim cell(grid_of(weights, b, a), j, i) <= cell(grid_of(weights, a, b), i, j)

  if i + j > 0 {
    (k, l) = origin(grid_of(weights, a, b), i, j)
    mirror(weights, a, b, k, l)
    if k < i and l < j { replacements.symmetric(weights, a[k], b[l]) }
  }
}

pub spec fn differ_only_for_free<T: Equal>(weights: Weights<T>, a: [T], b: [T]) -> Bool {
  a.size == b.size and every at in 0..a.size { replacing(weights, a[at], b[at]) == 0 }
}

pub proof fn zero_if_free<T: Equal>(weights: Weights<T>, a: [T], b: [T]) {
  claim (distance(weights, a, b) == 0) == differ_only_for_free(weights, a, b)

  weighted_cells.size_gap(grid_of(weights, a, b), a.size, b.size)
  if a.size == b.size { only_pairings_are_free(weights, a, b, a.size) }
}

proof fn only_pairings_are_free<T: Equal>(weights: Weights<T>, a: [T], b: [T], size: Int) {
  require 0 <= size <= min(a.size, b.size)
  decreases size
  claim (cell(grid_of(weights, a, b), size, size) == 0)
    == every at in 0..size { replacing(weights, a[at], b[at]) == 0 }

  if size > 0 { only_pairings_are_free(weights, a, b, size - 1) }
}

pub proof fn zero_if_equal<T: Equal>(weights: Weights<T>, a: [T], b: [T]) {
  require not weights.chains.has_free_link
  claim (distance(weights, a, b) == 0) == (a == b)

  zero_if_free(weights, a, b)
}

pub proof fn triangle<T: Equal>(weights: Weights<T>, a: [T], b: [T], c: [T]) {
  require weights.costs.swap is none
  claim distance(weights, a, c) <= distance(weights, a, b) + distance(weights, b, c)

  weighted_scripts.moves_at_most(weights, a, b, cheapest_script.cheapest(weights, b, c))
}

// In a pair of many trillions of items, a cost of 1 could be too small a share for a float to show.
pub proof fn perfect_if_equal<T: Equal>(weights: Weights<T>, a: [T], b: [T]) {
  require max(a.size, b.size) <= 1 << 40
  claim (score(weights, a, b) == 1.0) == (a == b)

  most = worst(weights.costs, a.size, b.size)
  zero_if_free(weights, a, b)
  weighted_cells.at_most_worst(grid_of(weights, a, b), a.size, b.size)
  if most > 0 {
    shares.only_the_whole_is_one(most - distance(weights, a, b), most)
  }
}

// The formula for the worst is the distance between sequences with nothing shared or near.
pub proof fn unrelated_is_worst<T: Equal>(weights: Weights<T>, a: [T], b: [T], i: Int, j: Int) {
  require every x in a {
    every y in b { replacing(weights, x, y) == weights.costs.replace }
  }

  require 0 <= i <= a.size, 0 <= j <= b.size
  decreases i + j
  claim cell(grid_of(weights, a, b), i, j) == worst(weights.costs, i, j)

  weighted_cells.at_most_worst(grid_of(weights, a, b), i, j)
  if i + j > 0 {
    (k, l) = origin(grid_of(weights, a, b), i, j)
    unrelated_is_worst(weights, a, b, k, l)
    weighted_cells.one_longer(weights.costs, min(j - i, l - k))
  }
}

pub spec fn costs_are_one<T: Equal>(weights: Weights<T>) -> Bool {
  costs = weights.costs
  costs.insert == costs.delete == costs.replace == 1
    and (costs.swap is none or costs.swap == 1)
    and not weights.chains.has_free_link
}

pub proof fn same_as_base<T: Equal>(weights: Weights<T>, a: [T], b: [T]) {
  require costs_are_one(weights)
  claim distance(weights, a, b) == recurrence.distance(base_of(weights), a, b)
  claim worst(weights.costs, a.size, b.size) == max(a.size, b.size)
  claim (distance(weights, a, b) == 0) == (a == b)

  zero_if_equal(weights, a, b)
  same_cell(weights, a, b, a.size, b.size)
}

proof fn same_cell<T: Equal>(weights: Weights<T>, a: [T], b: [T], i: Int, j: Int) {
  spec counted = recurrence.Grid { measure: base_of(weights), a, b }

  require costs_are_one(weights), i >= 0, j >= 0
  decreases i + j

  claim cell(grid_of(weights, a, b), i, j) == recurrence.cell(counted, i, j)

  if i > 0 { same_cell(weights, a, b, i - 1, j) }
  if j > 0 { same_cell(weights, a, b, i, j - 1) }
  if i > 0 and j > 0 { same_cell(weights, a, b, i - 1, j - 1) }
  if i > 1 and j > 1 { same_cell(weights, a, b, i - 2, j - 2) }
}
