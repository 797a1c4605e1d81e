// The weighted distances as textbooks define them. This is only for claims, and is never compiled.

import ../lemmas/weighted_cells
import ./chains { Chains }
import ./costs { CheckedCosts }
import ./linking { cheapest }
import ./near_pairs { number }

// What a weighted measure holds.
pub spec data Weights<T> { costs: CheckedCosts, paired: List<T>, chains: Chains }

// The distance from `a` to `b`.
pub spec fn distance<T: Equal>(weights: Weights<T>, a: [T], b: [T]) -> Int {
  cell(grid_of(weights, a, b), a.size, b.size)
}

pub spec fn score<T: Equal>(weights: Weights<T>, a: [T], b: [T]) -> F64 {
  require max(a.size, b.size) <= Size.max_items()

  score_in(grid_of(weights, a, b))
}

pub spec fn score_in<T: Equal>(grid: Grid<T>) -> F64 {
  require max(grid.a.size, grid.b.size) <= Size.max_items()
  claim 0.0 <= result <= 1.0

  proof weighted_cells.at_most_worst(grid, grid.a.size, grid.b.size)

  cost = cell(grid, grid.a.size, grid.b.size)
  if cost == 0 and grid.a != grid.b { return 0.9999999999999999 }  // The largest float below 1.
  most = worst(grid.costs, grid.a.size, grid.b.size)
  if most == 0 { 1.0 } else { F64(most - cost) / F64(most) }
}

// What it costs to turn one item into another.
pub spec fn replacing<T: Equal>(weights: Weights<T>, x: T, y: T) -> Int {
  if x == y { return 0 }
  changing(weights.costs, weights.chains, number(weights.paired, x), number(weights.paired, y))
}

// The table of distances between the prefixes of two sequences, whose items have been numbered.
pub spec data Grid<T> {
  costs: CheckedCosts,
  chains: Chains,
  a: List<T>,
  b: List<T>,
  a_numbers: List<Int>,
  b_numbers: List<Int>,
}

pub spec fn grid_of<T: Equal>(weights: Weights<T>, a: [T], b: [T]) -> Grid<T> {
  (a_numbers, b_numbers) = (numbers(weights.paired, a), numbers(weights.paired, b))
  Grid { costs: weights.costs, chains: weights.chains, a, b, a_numbers, b_numbers }
}

pub spec fn numbers<T: Equal>(paired: [T], items: [T]) -> [Int] {
  opaque

  claim result.size == items.size
  claim every at in 0..items.size { result[at] == number(paired, items[at]) }

  items.map(item => number(paired, item))
}

// The distance from a[..i] to b[..j], by Wagner and Fischer's recurrence, with restricted swaps.
pub spec fn cell<T: Equal>(grid: Grid<T>, i: Int, j: Int) -> Int {
  opaque

  decreases max(i, 0) + max(j, 0)
  claim result >= 0

  if i <= 0 and j <= 0 { return 0 }
  if i <= 0 { return cell(grid, i, j - 1) + grid.costs.insert }
  deleted = cell(grid, i - 1, j) + grid.costs.delete
  if j <= 0 { return deleted }
  inserted = cell(grid, i, j - 1) + grid.costs.insert
  paired = cell(grid, i - 1, j - 1) + pairing(grid, i - 1, j - 1)
  best = min(paired, min(deleted, inserted))

  if grid.costs.swap is some(cost) and same(grid, i - 2, j - 1) and same(grid, i - 1, j - 2) {
    return min(best, cell(grid, i - 2, j - 2) + cost)
  }

  best
}

pub spec fn same<T: Equal>(grid: Grid<T>, i: Int, j: Int) -> Bool {
  0 <= i < grid.a.size and 0 <= j < grid.b.size and grid.a[i] == grid.b[j]
}

// What it costs to turn a[i] into b[j].
pub spec fn pairing<T: Equal>(grid: Grid<T>, i: Int, j: Int) -> Int {
  opaque

  claim 0 <= result <= grid.costs.replace
  claim if same(grid, i, j) { result == 0 } else { result > 0 or grid.chains.has_free_link }

  if same(grid, i, j) { return 0 }
  if not (0 <= i < grid.a_numbers.size and 0 <= j < grid.b_numbers.size) {
    return grid.costs.replace
  }

  changing(grid.costs, grid.chains, grid.a_numbers[i], grid.b_numbers[j])
}

// What it costs to replace an item by a different one, given their numbers.
pub spec fn changing(edit_costs: CheckedCosts, near: Chains, from: Int, to: Int) -> Int {
  size = near.rows.size
  if from == to or not (0 <= from < size and 0 <= to < size) { return edit_costs.replace }
  min(edit_costs.replace, cheapest(near.links, size, from, to))
}

// The cost of `growth` insertions, or of as many deletions if it's negative.
pub spec fn resizing(edit_costs: CheckedCosts, growth: Int) -> Int {
  opaque

  claim result >= 0 and (result == 0) == (growth == 0)

  max(growth, 0) * edit_costs.insert + max(-growth, 0) * edit_costs.delete
}

// The distance between sequences of these sizes that have nothing in common.
pub spec fn worst(edit_costs: CheckedCosts, a_size: Int, b_size: Int) -> Int {
  each_item = min(edit_costs.replace, edit_costs.delete + edit_costs.insert)
  min(a_size, b_size) * each_item + resizing(edit_costs, b_size - a_size)
}
