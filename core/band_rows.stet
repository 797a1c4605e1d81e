// What the search knows of each row, and why the cells that it leaves out don't matter.

part of band

// Whether a route through this cell might still reach the far corner within the limit.
spec fn is_live<T: Equal>(grid: Grid<T>, limit: Int, i: Int, j: Int) -> Bool {
  cell(grid, i, j) + resizing(grid.costs, growth_left(grid, i, j)) <= limit
}

spec fn growth_left<T: Equal>(grid: Grid<T>, i: Int, j: Int) -> Int {
  (grid.b.size - j) - (grid.a.size - i)
}

// A live cell's value has to be exact. Any other may be too high, or stand for "over the limit".
spec fn is_right<T: Equal>(grid: Grid<T>, limit: Int, i: Int, j: Int, value: Int) -> Bool {
  opaque

  if is_live(grid, limit, i, j) {
    value == cell(grid, i, j)
  } else {
    value >= min(cell(grid, i, j), limit + 1)
  }
}

spec fn is_in_band(band: Band, i: Int, j: Int) -> Bool {
  i >= 0 and j >= 0 and band.low <= j - i <= band.high
}

// Whether the values are right for row i's cells in the band, up to column `end`.
spec fn is_row<T: Equal>(grid: Grid<T>, band: Band, i: Int, values: [Total], end: Int) -> Bool {
  end <= values.size and every j in 0..end {
    if is_in_band(band, i, j) { is_right(grid, band.limit, i, j, values[j]) }
  }
}

spec fn is_dead_row<T: Equal>(grid: Grid<T>, limit: Int, i: Int) -> Bool {
  every j in 0..grid.b.size + 1 { not is_live(grid, limit, i, j) }
}

// Whether a diagonal has no live cell in the table from row `from` on.
spec fn is_dead_diagonal<T: Equal>(grid: Grid<T>, limit: Int, from: Int, diagonal: Int) -> Bool {
  opaque

  every i in max(from, 0)..grid.a.size + 1 {
    if 0 <= i + diagonal <= grid.b.size { not is_live(grid, limit, i, i + diagonal) }
  }
}

// Whether the band has all the live cells from row `from` on.
spec fn is_wide_enough<T: Equal>(grid: Grid<T>, band: Band, from: Int) -> Bool {
  opaque

  every diagonal in -grid.a.size..grid.b.size + 1 {
    band.low <= diagonal <= band.high or is_dead_diagonal(grid, band.limit, from, diagonal)
  }
}

proof fn live_cells_are_in_band<T: Equal>(grid: Grid<T>, band: Band, from: Int, i: Int, j: Int) {
  require is_wide_enough(grid, band, from), max(from, 0) <= i <= grid.a.size, 0 <= j <= grid.b.size
  claim if is_live(grid, band.limit, i, j) { is_in_band(band, i, j) }

  prove is_in_band(band, i, j) or is_dead_diagonal(grid, band.limit, from, j - i)
}

// Straying one diagonal further than `spare` would cost too much.
proof fn starts_wide_enough<T: Equal>(grid: Grid<T>, band: Band, spare: Int) {
  spec goal = grid.b.size - grid.a.size

  require spare >= 0, band.low == min(0, goal) - spare, band.high == max(0, goal) + spare
  require resizing(grid.costs, goal) + (spare + 1) * (grid.costs.insert + grid.costs.delete)
    > band.limit

  claim is_wide_enough(grid, band, -2)

  prove every diagonal in -grid.a.size..grid.b.size + 1 {
    band.low <= diagonal <= band.high or is_dead_diagonal(grid, band.limit, -2, diagonal)
  } by {
    if not (band.low <= diagonal <= band.high) {
      detour(grid.costs, goal, diagonal, spare + 1)
      prove every i in 0..grid.a.size + 1 {
        if 0 <= i + diagonal { not is_live(grid, band.limit, i, i + diagonal) }
      } by {
        if 0 <= i + diagonal { weighted_cells.size_gap(grid, i, i + diagonal) }
      }
    }
  }
}

proof fn detour(edit_costs: CheckedCosts, goal: Int, diagonal: Int, stray: Int) {
  require stray >= 0, diagonal <= min(0, goal) - stray or diagonal >= max(0, goal) + stray
  claim resizing(edit_costs, diagonal) + resizing(edit_costs, goal - diagonal)
    >= resizing(edit_costs, goal) + stray * (edit_costs.insert + edit_costs.delete)
}

// This is why only the live cells need exact values.
proof fn origin_is_live<T: Equal>(grid: Grid<T>, limit: Int, i: Int, j: Int) {
  require i >= 0, j >= 0, i + j > 0
  claim if is_live(grid, limit, i, j) {
    is_live(grid, limit, origin(grid, i, j).0, origin(grid, i, j).1)
  }

  (k, l) = origin(grid, i, j)
  weighted_cells.one_longer(grid.costs, min(growth_left(grid, i, j), growth_left(grid, k, l)))
}

// No route gets past two dead rows.
proof fn stays_dead<T: Equal>(grid: Grid<T>, limit: Int, row: Int, i: Int, j: Int) {
  require is_dead_row(grid, limit, row - 1), is_dead_row(grid, limit, row)
  require 0 <= row - 1 <= i, 0 <= j <= grid.b.size
  decreases i + j
  claim not is_live(grid, limit, i, j)

  if i > row {
    (k, l) = origin(grid, i, j)
    origin_is_live(grid, limit, i, j)
    stays_dead(grid, limit, row, k, l)
  }
}

proof fn two_dead_cells_are_enough<T: Equal>(grid: Grid<T>, limit: Int, i: Int, diagonal: Int) {
  spec j = i + diagonal

  require i >= 0, j >= 0, not is_live(grid, limit, i, j)
  require j >= grid.b.size or not is_live(grid, limit, i + 1, j + 1)

  claim is_dead_diagonal(grid, limit, i, diagonal)

  if j < grid.b.size {
    prove every later in i..grid.a.size + 1 {
      not is_live(grid, limit, later, later + diagonal)
    } by {
      weighted_cells.stays_above_the_last_two(grid, i, j, later - i)
    }
  }
}

// What a step from (k, l) offers cell (i, j), where `values` is row k.
spec fn offer<T: Equal>(
  grid: Grid<T>,
  band: Band,
  values: [Total],
  k: Int,
  l: Int,
  i: Int,
  j: Int,
) -> Int {
  if is_step(grid, k, l, i, j) and is_in_band(band, k, l) and l < values.size {
    min(band.limit + 1, values[l] + step_cost(grid, k, l, i, j))
  } else {
    band.limit + 1
  }
}

// No step offers too little, and a live cell's origin offers its exact value.
proof fn offer_is_fair<T: Equal>(
  grid: Grid<T>,
  band: Band,
  values: [Total],
  k: Int,
  l: Int,
  i: Int,
  j: Int,
) {
  spec offered = offer(grid, band, values, k, l, i, j)

  require is_wide_enough(grid, band, i - 2),
    is_row(grid, band, k, values, l + 1),
    0 <= i <= grid.a.size,
    0 <= j <= grid.b.size,
    i + j > 0

  claim offered >= min(cell(grid, i, j), band.limit + 1)
  claim if is_live(grid, band.limit, i, j) and origin(grid, i, j) == (k, l) {
    offered == cell(grid, i, j)
  }

  if is_step(grid, k, l, i, j) {
    origin_is_live(grid, band.limit, i, j)
    live_cells_are_in_band(grid, band, i - 2, k, l)
  }
}
