// One edit of b moves it at most 1 further from a, under Levenshtein and unrestricted Damerau.
//
// Each proof takes the cheapest steps through the grid as it was `before` the edit, and gives steps
// through the grid `after` it that cost at most 1 more. The prover could find some of those by
// itself, but each route is written out in full so that a reader can follow it.

import ../core/recurrence { Grid, cell, same }
import ./cells { any_swap, is_step, keep, last_step, origin, rewrite, step_cost }

// Whether b differs only in that `removed` items at `at` have given way to `added` others.
pub spec fn is_splice<T: Equal>(
  before: Grid<T>,
  after: Grid<T>,
  at: Int,
  removed: Int,
  added: Int,
) -> Bool {
  after.measure == before.measure
    and before.measure is not :restricted_damerau
    and identical(after.a, before.a)
    and at >= 0
    and removed >= 0
    and added >= 0
    and at + removed <= before.b.size
    and after.b.size == before.b.size - removed + added
    and (every j in 0..at { after.b[j] == before.b[j] })
    and (every j in at + removed..before.b.size { after.b[j - removed + added] == before.b[j] })
}

// The columns that come before the change are no worse for it.
proof fn unchanged<T: Equal>(
  before: Grid<T>,
  after: Grid<T>,
  at: Int,
  removed: Int,
  added: Int,
  i: Int,
  j: Int,
) {
  require is_splice(before, after, at, removed, added), i >= 0, 0 <= j <= at
  decreases i + j
  claim cell(after, i, j) <= cell(before, i, j)

  cells.edge(before, i, j)
  cells.edge(after, i, j)
  if i + j > 0 {
    last_step(before, i, j)
    (k, l) = origin(before, i, j)
    unchanged(before, after, at, removed, added, k, l)
    cells.step(after, k, l, i, j)
  }
}

// This covers an insertion, a deletion and a replacement.
pub proof fn plain_edit<T: Equal>(
  before: Grid<T>,
  after: Grid<T>,
  at: Int,
  removed: Int,
  added: Int,
  i: Int,
  j: Int,
) {
  spec shift = added - removed

  require is_splice(before, after, at, removed, added), removed <= 1, added <= 1
  require i >= 0, at + removed <= j <= before.b.size
  decreases i + j

  claim cell(after, i, j + shift) <= cell(before, i, j) + 1

  if j == at {
    unchanged(before, after, at, removed, added, i, j)
    rewrite(after, i, j, i, j + shift)
  } else {
    last_step(before, i, j)
    (k, l) = origin(before, i, j)
    if l >= at + removed {
      plain_edit(before, after, at, removed, added, k, l)
      cells.step(after, k, l + shift, i, j + shift)
    } else {
      // The step has the edit in it. A swap survives that, unless it loses one of its two items.
      unchanged(before, after, at, removed, added, k, l)
      any_swap(after, k, l, i, j + shift)
      rewrite(after, k, l, i, j + shift)
    }
  }
}

// Whether b differs only in that its items at `at` and `at + 1` have changed places.
pub spec fn is_swapped<T: Equal>(before: Grid<T>, after: Grid<T>, at: Int) -> Bool {
  before.measure is :damerau
    and is_splice(before, after, at, 2, 2)
    and after.b[at] == before.b[at + 1]
    and after.b[at + 1] == before.b[at]
}

pub proof fn swap_edit<T: Equal>(before: Grid<T>, after: Grid<T>, at: Int, i: Int, j: Int) {
  require is_swapped(before, after, at), i >= 0, at + 2 <= j <= before.b.size
  decreases i + j
  claim cell(after, i, j) <= cell(before, i, j) + 1

  last_step(before, i, j)
  (k, l) = origin(before, i, j)
  if l >= at + 2 {
    swap_edit(before, after, at, k, l)
    cells.step(after, k, l, i, j)
  } else if l == at + 1 {
    split_pair(before, after, at, k, k, i, j)
  } else {
    unchanged(before, after, at, 2, 2, k, l)
    swap_over_pair(before, after, at, k, l, i, j)
  }
}

// One swap spans both items. The edit moves one of its ends inward, undoes it, or lies inside it.
proof fn swap_over_pair<T: Equal>(
  before: Grid<T>,
  after: Grid<T>,
  at: Int,
  k: Int,
  l: Int,
  i: Int,
  j: Int,
) {
  require is_swapped(before, after, at), is_step(before, k, l, i, j), l <= at, at + 2 <= j
  claim cell(after, i, j) <= cell(after, k, l) + step_cost(before, k, l, i, j)

  if l == at and j == at + 2 {
    keep(after, k, l)
    rewrite(after, k + 1, l + 1, i - 1, j - 1)
    keep(after, i - 1, j - 1)
  } else if l == at {
    rewrite(after, k, l, k, l + 1)
    any_swap(after, k, l + 1, i, j)
  } else if j == at + 2 {
    any_swap(after, k, l, i, j - 1)
    rewrite(after, i, j - 1, i, j)
  } else {
    any_swap(after, k, l, i, j)
  }
}

// The two items belong to different steps. The first ends at (row, at + 1), deletions lead down to
// row k, and the second goes from there to (i, j).
proof fn split_pair<T: Equal>(
  before: Grid<T>,
  after: Grid<T>,
  at: Int,
  row: Int,
  k: Int,
  i: Int,
  j: Int,
) {
  require is_swapped(before, after, at),
    0 <= row <= k,
    is_step(before, k, at + 1, i, j),
    at + 2 <= j
  decreases row
  claim cell(after, i, j)
    <= cell(before, row, at + 1) + (k - row) + step_cost(before, k, at + 1, i, j) + 1

  last_step(before, row, at + 1)
  (top, left) = origin(before, row, at + 1)
  if left == at + 1 {
    split_pair(before, after, at, row - 1, k, i, j)
  } else {
    unchanged(before, after, at, 2, 2, top, left)
    if step_cost(before, top, left, row, at + 1) == 0 {
      first_was_kept(before, after, at, top, k, i, j)
    } else {
      // The first step can do without its item at no extra cost, and the second inserts it.
      rewrite(after, top, left, k, at)
      if row >= top + 2 {
        rewrite(after, top, left, row - 1, left)
        keep(after, row - 1, left)
        rewrite(after, row, left + 1, k, at)
      }

      second_inserts_first(before, after, at, k, i, j)
    }
  }
}

proof fn second_inserts_first<T: Equal>(
  before: Grid<T>,
  after: Grid<T>,
  at: Int,
  k: Int,
  i: Int,
  j: Int,
) {
  require is_swapped(before, after, at), is_step(before, k, at + 1, i, j), at + 2 <= j
  claim cell(after, i, j) <= cell(after, k, at) + step_cost(before, k, at + 1, i, j) + 1

  rewrite(after, k, at, i, j)
  any_swap(after, k, at, i, j)
  keep(after, k, at)
  if k < i { rewrite(after, k + 1, at + 1, i, j) }
}

// The first item matched a[top]. If the second matched too, they now make a swap. Otherwise the
// second is inserted, and the first still matches.
proof fn first_was_kept<T: Equal>(
  before: Grid<T>,
  after: Grid<T>,
  at: Int,
  top: Int,
  k: Int,
  i: Int,
  j: Int,
) {
  require is_swapped(before, after, at), is_step(before, k, at + 1, i, j), at + 2 <= j
  require top < k, same(before, top, at)
  claim cell(after, i, j) <= cell(after, top, at) + (k - top) + step_cost(before, k, at + 1, i, j)

  any_swap(after, top, at, i, j)
  rewrite(after, top, at, top, at + 1)
  keep(after, top, at + 1)
  rewrite(after, top + 1, at + 2, i, j)
  if i >= k + 2 {
    rewrite(after, top + 1, at + 2, k, j - 1)
    keep(after, k, j - 1)
    rewrite(after, k + 1, j, i, j)
  }
}
