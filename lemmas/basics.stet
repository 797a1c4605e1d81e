// Every edit distance is symmetric, and is zero only for equal sequences.

import ../core/measures { EditMeasure }
import ../core/recurrence { Grid, cell, distance, same }
import ./cells

pub proof fn symmetric<T: Equal>(measure: EditMeasure, a: [T], b: [T]) {
  claim distance(measure, a, b) == distance(measure, b, a)

  (forward, backward) = (Grid { measure, a, b }, Grid { measure, a: b, b: a })
  mirror(forward, backward, a.size, b.size)
  mirror(backward, forward, b.size, a.size)
}

// Each step has a mirror image that costs the same.
proof fn mirror<T: Equal>(grid: Grid<T>, mirrored: Grid<T>, i: Int, j: Int) {
  require identical(mirrored, Grid { ..grid, a: grid.b, b: grid.a }), i >= 0, j >= 0
  decreases i + j
  claim cell(mirrored, j, i) <= cell(grid, i, j)

  if i + j > 0 {
    (k, l) = cells.origin(grid, i, j)
    mirror(grid, mirrored, k, l)

    // This is the last step's mirror image.
    cells.step(mirrored, l, k, j, i)
  }
}

pub proof fn zero_if_equal<T: Equal>(measure: EditMeasure, a: [T], b: [T]) {
  claim (distance(measure, a, b) == 0) == (a == b)

  grid = Grid { measure, a, b }
  cells.size_gap(grid, a.size, b.size)
  if a == b {
    cells.keep_run(grid, 0, a.size, 0)
  } else if cell(grid, a.size, b.size) == 0 {
    only_matches_are_free(grid, a.size)
  }
}

proof fn only_matches_are_free<T: Equal>(grid: Grid<T>, size: Int) {
  require size >= 0, cell(grid, size, size) == 0
  decreases size
  claim every at in 0..size { same(grid, at, at) }

  if size > 0 { only_matches_are_free(grid, size - 1) }
}
