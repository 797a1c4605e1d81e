// A measure only sees which items of one sequence equal which of the other. So it gives one answer
// for any two pairs that agree on that, whatever their items are.

import ../core/jaro_textbook { Matching, matching, out_of_order_in, prefix, score }
import ../core/measures { EditMeasure }
import ../core/recurrence { Grid, cell, distance, last_in_a, last_in_b }

pub spec fn agree<T: Equal, U: Equal>(a: [T], b: [T], c: [U], d: [U]) -> Bool {
  a.size == c.size and b.size == d.size and every i in 0..a.size {
    every j in 0..b.size { (a[i] == b[j]) == (c[i] == d[j]) }
  }
}

pub proof fn keeps_distance<T: Equal, U: Equal>(
  measure: EditMeasure,
  a: [T],
  b: [T],
  c: [U],
  d: [U],
) {
  require agree(a, b, c, d)
  claim distance(measure, a, b) == distance(measure, c, d)

  keeps_cell(Grid { measure, a, b }, Grid { measure, a: c, b: d }, a.size, b.size)
}

proof fn keeps_cell<T: Equal, U: Equal>(grid: Grid<T>, other: Grid<U>, i: Int, j: Int) {
  require grid.measure == other.measure, agree(grid.a, grid.b, other.a, other.b)
  decreases max(i, 0) + max(j, 0)
  claim cell(grid, i, j) == cell(other, i, j)

  unfold cell(other, i, j)
  if i > 0 and j > 0 {
    (k, l) = (last_in_a(grid, i - 1, j - 1), last_in_b(grid, i - 1, j - 1))
    keeps_cell(grid, other, i - 1, j)
    keeps_cell(grid, other, i, j - 1)
    keeps_cell(grid, other, i - 1, j - 1)
    keeps_cell(grid, other, k, l)
  }
}

pub proof fn keeps_jaro_winkler<T: Equal, U: Equal>(a: [T], b: [T], c: [U], d: [U]) {
  require agree(a, b, c, d)
  claim score(a, b) == score(c, d)
  claim (a == b) == (c == d)

  keeps_matching(a, b, c, d, a.size)
  keeps_order(a, b, c, d, matching(a, b, a.size), b.size)
  prove prefix(a, b, 0) == prefix(c, d, 0)
}

proof fn keeps_matching<T: Equal, U: Equal>(a: [T], b: [T], c: [U], d: [U], n: Int) {
  require agree(a, b, c, d)
  decreases max(n, 0)
  claim matching(a, b, n) == matching(c, d, n)

  if n > 0 { keeps_matching(a, b, c, d, n - 1) }
}

proof fn keeps_order<T: Equal, U: Equal>(a: [T], b: [T], c: [U], d: [U], found: Matching, n: Int) {
  require agree(a, b, c, d)
  decreases max(n, 0)
  claim out_of_order_in(a, b, found, n) == out_of_order_in(c, d, found, n)

  if n > 0 { keeps_order(a, b, c, d, found, n - 1) }
}
