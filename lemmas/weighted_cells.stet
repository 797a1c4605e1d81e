// How the cells of the weighted table relate to each other.

import ../core/costs { CheckedCosts }
import ../core/weighted_recurrence { Grid, cell, pairing, resizing, same, worst }

// Whether one deletion, insertion, pairing or swap leads from cell (k, l) to cell (i, j).
pub spec fn is_step<T: Equal>(grid: Grid<T>, k: Int, l: Int, i: Int, j: Int) -> Bool {
  is_swap = i == k + 2 and j == l + 2 and same(grid, k, l + 1) and same(grid, k + 1, l)
  0 <= k <= i
    and 0 <= l <= j
    and k + l < i + j
    and ((i <= k + 1 and j <= l + 1) or (is_swap and grid.costs.swap is not none))
}

pub spec fn step_cost<T: Equal>(grid: Grid<T>, k: Int, l: Int, i: Int, j: Int) -> Int {
  if i == k { return grid.costs.insert }
  if j == l { return grid.costs.delete }
  if i == k + 2 and grid.costs.swap is some(cost) { cost } else { pairing(grid, k, l) }
}

// No step leads to a cell for less than the cell says.
pub proof fn step<T: Equal>(grid: Grid<T>, k: Int, l: Int, i: Int, j: Int) {
  claim if is_step(grid, k, l, i, j) {
    cell(grid, i, j) <= cell(grid, k, l) + step_cost(grid, k, l, i, j)
  }
}

// The cell that a cell gets its value from.
pub spec fn origin<T: Equal>(grid: Grid<T>, i: Int, j: Int) -> (Int, Int) {
  opaque

  require i >= 0, j >= 0, i + j > 0
  claim is_step(grid, result.0, result.1, i, j)
  claim cell(grid, i, j)
    == cell(grid, result.0, result.1) + step_cost(grid, result.0, result.1, i, j)

  value = cell(grid, i, j)
  if i > 0 and value == cell(grid, i - 1, j) + grid.costs.delete { return (i - 1, j) }
  if j > 0 and value == cell(grid, i, j - 1) + grid.costs.insert { return (i, j - 1) }
  if value == cell(grid, i - 1, j - 1) + pairing(grid, i - 1, j - 1) { return (i - 1, j - 1) }
  (i - 2, j - 2)
}

pub proof fn one_longer(edit_costs: CheckedCosts, growth: Int) {
  claim resizing(edit_costs, growth + 1) - resizing(edit_costs, growth)
    == if growth >= 0 { edit_costs.insert } else { -edit_costs.delete }
}

// Each item by which the sizes differ takes an insertion or a deletion.
pub proof fn size_gap<T: Equal>(grid: Grid<T>, i: Int, j: Int) {
  require i >= 0, j >= 0
  decreases i + j
  claim cell(grid, i, j) >= resizing(grid.costs, j - i)

  if i + j > 0 {
    (k, l) = origin(grid, i, j)
    size_gap(grid, k, l)
  }
}

// A cheap swap can make a diagonal's values fall, but never below both of two in a row.
pub proof fn stays_above_the_last_two<T: Equal>(grid: Grid<T>, i: Int, j: Int, steps: Int) {
  require i >= 0, j >= 0, steps >= 0
  decreases steps
  claim cell(grid, i + steps, j + steps) >= min(cell(grid, i, j), cell(grid, i + 1, j + 1))

  if steps >= 2 {
    stays_above_the_last_two(grid, i, j, steps - 1)
    stays_above_the_last_two(grid, i, j, steps - 2)
    falls_only_by_a_swap(grid, i + steps, j + steps)
  }
}

proof fn falls_only_by_a_swap<T: Equal>(grid: Grid<T>, i: Int, j: Int) {
  require i >= 1, j >= 1
  decreases i + j
  claim cell(grid, i, j) >= cell(grid, i - 1, j - 1)
    or (i >= 2 and j >= 2 and cell(grid, i, j) >= cell(grid, i - 2, j - 2))

  // An insertion or a deletion that leads here also leads to the cells before this one.
  (k, l) = origin(grid, i, j)
  if (k == i or l == j) and k >= 1 and l >= 1 { falls_only_by_a_swap(grid, k, l) }
}

pub proof fn at_most_worst<T: Equal>(grid: Grid<T>, i: Int, j: Int) {
  require i >= 0, j >= 0
  decreases i + j
  claim cell(grid, i, j) <= worst(grid.costs, i, j)

  if i > 0 and j > 0 {
    // The last items are either paired, or deleted and inserted.
    at_most_worst(grid, i - 1, j - 1)
  } else if i + j > 0 {
    (k, l) = origin(grid, i, j)
    at_most_worst(grid, k, l)
  }
}
