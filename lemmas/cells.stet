// How the cells of the distance table relate to each other.

import ../core/recurrence { Grid, cell, is_swap, last_in_a, last_in_b, same, swap_cost }

// The first row and the first column count the other sequence's items.
pub proof fn edge<T: Equal>(grid: Grid<T>, i: Int, j: Int) {
  require i >= 0, j >= 0
  claim if i == 0 or j == 0 { cell(grid, i, j) == i + j }
}

// Each item by which the sizes differ takes an edit.
pub proof fn size_gap<T: Equal>(grid: Grid<T>, i: Int, j: Int) {
  require i >= 0, j >= 0
  decreases i + j
  claim cell(grid, i, j) >= max(i - j, j - i)

  (k, l) = origin(grid, i, j)
  if i + j > 0 { size_gap(grid, k, l) }
}

// Plain edits turn any run of items into any other, for the size of the longer.
pub proof fn rewrite<T: Equal>(grid: Grid<T>, k: Int, l: Int, i: Int, j: Int) {
  require 0 <= k <= i, 0 <= l <= j
  decreases i + j
  claim cell(grid, i, j) <= cell(grid, k, l) + max(i - k, j - l)

  if k < i or l < j {
    (row, column) = (max(k, i - 1), max(l, j - 1))
    rewrite(grid, k, l, row, column)
  }
}

// Two items that match cost nothing.
pub proof fn keep<T: Equal>(grid: Grid<T>, i: Int, j: Int) {
  claim if same(grid, i, j) { cell(grid, i + 1, j + 1) <= cell(grid, i, j) }
}

pub proof fn keep_run<T: Equal>(grid: Grid<T>, start: Int, end: Int, diagonal: Int) {
  require start <= end, every row in start..end { same(grid, row, row + diagonal) }
  decreases end - start
  claim cell(grid, end, end + diagonal) <= cell(grid, start, start + diagonal)

  if start < end { keep_run(grid, start, end - 1, diagonal) }
}

// The recurrence only tries the nearest swap, but no other does better.
pub proof fn any_swap<T: Equal>(grid: Grid<T>, k: Int, l: Int, i: Int, j: Int) {
  claim if is_swap(grid, k, l, i, j) {
    cell(grid, i, j) <= cell(grid, k, l) + swap_cost(k, l, i, j)
  }

  if is_swap(grid, k, l, i, j) {
    rewrite(grid, k, l, last_in_a(grid, i - 1, j - 1), last_in_b(grid, i - 1, j - 1))
  }
}

// Whether one deletion, insertion, pairing or swap leads from cell (k, l) to cell (i, j).
pub spec fn is_step<T: Equal>(grid: Grid<T>, k: Int, l: Int, i: Int, j: Int) -> Bool {
  0 <= k <= i
    and 0 <= l <= j
    and k + l < i + j
    and ((i <= k + 1 and j <= l + 1) or is_swap(grid, k, l, i, j))
}

pub spec fn step_cost<T: Equal>(grid: Grid<T>, k: Int, l: Int, i: Int, j: Int) -> Int {
  if i > k + 1 { return swap_cost(k, l, i, j) }
  if i == k + 1 and j == l + 1 and same(grid, k, l) { 0 } else { 1 }
}

// No step leads to a cell for less than the cell says.
pub proof fn step<T: Equal>(grid: Grid<T>, k: Int, l: Int, i: Int, j: Int) {
  claim if is_step(grid, k, l, i, j) {
    cell(grid, i, j) <= cell(grid, k, l) + step_cost(grid, k, l, i, j)
  }

  if is_step(grid, k, l, i, j) { any_swap(grid, k, l, i, j) }
}

// The cell that a cell gets its value from.
pub spec fn origin<T: Equal>(grid: Grid<T>, i: Int, j: Int) -> (Int, Int) {
  opaque

  if i <= 0 or j <= 0 { return (max(i - 1, 0), max(j - 1, 0)) }
  value = cell(grid, i, j)
  if value == cell(grid, i - 1, j) + 1 { return (i - 1, j) }
  if value == cell(grid, i, j - 1) + 1 { return (i, j - 1) }
  if value == cell(grid, i - 1, j - 1) + step_cost(grid, i - 1, j - 1, i, j) {
    return (i - 1, j - 1)
  }

  (last_in_a(grid, i - 1, j - 1), last_in_b(grid, i - 1, j - 1))
}

// Every cell but the first is one step from its origin.
pub proof fn last_step<T: Equal>(grid: Grid<T>, i: Int, j: Int) {
  spec k = origin(grid, i, j).0
  spec l = origin(grid, i, j).1

  require i >= 0, j >= 0, i + j > 0

  claim is_step(grid, k, l, i, j)
  claim cell(grid, i, j) == cell(grid, k, l) + step_cost(grid, k, l, i, j)
}

// Values never fall along a diagonal.
pub proof fn never_falls<T: Equal>(grid: Grid<T>, i: Int, j: Int, n: Int) {
  require i >= 0, j >= 0, n >= 0
  decreases n
  claim cell(grid, i, j) <= cell(grid, i + n, j + n)

  if n > 0 {
    never_falls(grid, i, j, n - 1)
    next_is_no_less(grid, i + n - 1, j + n - 1)
  }
}

proof fn next_is_no_less<T: Equal>(grid: Grid<T>, i: Int, j: Int) {
  require i >= 0, j >= 0
  decreases i + j
  claim cell(grid, i, j) <= cell(grid, i + 1, j + 1)

  (k, l) = origin(grid, i + 1, j + 1)
  if k <= i and l <= j {
    rewrite(grid, k, l, i, j)
  } else if k > 0 and l > 0 {
    next_is_no_less(grid, k - 1, l - 1)
  }
}
