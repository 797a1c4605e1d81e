// No script makes a change for less than the weighted distance. The prover could find some of the
// steps by itself, but each route is written out in full so that a reader can follow it.

import ../core/edits { Edit, after_edit, after_edits }
import ../core/weighted_edits { base_of, edit_cost, end_of, is_restricted, script_cost, stretch }
import ../core/weighted_recurrence { Grid, Weights, cell, distance, grid_of, replacing, same }
import ./replacements
import ./weighted_cells { origin, step }

// Without swaps, editing b moves it no further from a than the edits cost.
pub proof fn moves_at_most<T: Equal>(weights: Weights<T>, a: [T], b: [T], script: [Edit<T>]) {
  require weights.costs.swap is none
  decreases script.size
  claim distance(weights, a, after_edits(:levenshtein, b, script))
    <= distance(weights, a, b) + script_cost(weights, b, script)

  if script.size > 0 {
    earlier = script[..script.size - 1]
    moves_at_most(weights, a, b, earlier)
    one_edit_moves_at_most(
      weights,
      a,
      after_edits(:levenshtein, b, earlier),
      script[script.size - 1],
    )
  }
}

proof fn one_edit_moves_at_most<T: Equal>(weights: Weights<T>, a: [T], b: [T], change: Edit<T>) {
  require weights.costs.swap is none
  claim distance(weights, a, after_edit(:levenshtein, b, change))
    <= distance(weights, a, b) + edit_cost(weights, b, change)

  c = after_edit(:levenshtein, b, change)
  if change is :insert(at, _) and 0 <= at <= b.size {
    plain_edit(weights, a, b, c, Splice { at, removed: 0, added: 1 }, a.size, b.size)
  } else if change is :delete(at) and 0 <= at < b.size {
    plain_edit(weights, a, b, c, Splice { at, removed: 1, added: 0 }, a.size, b.size)
  } else if change is :replace(at, _) and 0 <= at < b.size {
    plain_edit(weights, a, b, c, Splice { at, removed: 1, added: 1 }, a.size, b.size)
  }
}

// An insertion, a deletion or a replacement: `removed` items at `at` give way to `added` others.
spec data Splice { at: Int, removed: Int, added: Int }

spec fn is_splice<T: Equal>(b: [T], c: [T], splice: Splice) -> Bool {
  Splice { at, removed, added } = splice
  0 <= min(removed, added)
    and max(removed, added) == 1
    and 0 <= at <= b.size - removed
    and c.size == b.size - removed + added
    and (every j in 0..at { c[j] == b[j] })
    and (every j in at + removed..b.size { c[j - removed + added] == b[j] })
}

spec fn splice_cost<T: Equal>(weights: Weights<T>, b: [T], c: [T], splice: Splice) -> Int {
  require is_splice(b, c, splice)

  if splice.removed == 0 { return weights.costs.insert }
  if splice.added == 0 { return weights.costs.delete }
  replacing(weights, b[splice.at], c[splice.at])
}

// The cheapest route to b gives a route to c, which costs at most the splice more.
proof fn plain_edit<T: Equal>(
  weights: Weights<T>,
  a: [T],
  b: [T],
  c: [T],
  splice: Splice,
  i: Int,
  j: Int,
) {
  spec before = grid_of(weights, a, b)
  spec after = grid_of(weights, a, c)
  spec shift = splice.added - splice.removed

  require weights.costs.swap is none
  require is_splice(b, c, splice), 0 <= i <= a.size, splice.at + splice.removed <= j <= b.size
  decreases i + j

  claim cell(after, i, j + shift) <= cell(before, i, j) + splice_cost(weights, b, c, splice)

  if j == splice.at {
    unchanged(weights, a, b, c, i, j)
    step(after, i, j, i, j + 1)
  } else {
    (k, l) = origin(before, i, j)
    if l >= splice.at + splice.removed {
      plain_edit(weights, a, b, c, splice, k, l)
      step(after, k, l + shift, i, j + shift)
    } else {
      // The step has the splice in it. An item that's replaced twice could be replaced once.
      unchanged(weights, a, b, c, k, l)
      step(after, k, l, i, j + shift)
      if k < i and splice.added == 1 { replacements.triangle(weights, a[k], b[l], c[l]) }
    }
  }
}

// The columns that come before a change are no worse for it.
proof fn unchanged<T: Equal>(weights: Weights<T>, a: [T], b: [T], c: [T], i: Int, j: Int) {
  require 0 <= i <= a.size, 0 <= j <= min(b.size, c.size), every at in 0..j { c[at] == b[at] }
  decreases i + j
  claim cell(grid_of(weights, a, c), i, j) <= cell(grid_of(weights, a, b), i, j)

  if i + j > 0 {
    (k, l) = origin(grid_of(weights, a, b), i, j)
    unchanged(weights, a, b, c, k, l)
    step(grid_of(weights, a, c), k, l, i, j)
  }
}

// A restricted script is a route through the table. It has left the last `rest` items alone, if
// they come after its last edit, and it has paid for the cell that's before them.
pub proof fn restricted_costs_no_less<T: Equal>(
  weights: Weights<T>,
  a: [T],
  script: [Edit<T>],
  rest: Int,
) {
  spec c = after_edits(base_of(weights), a, script)

  require is_restricted(script), 0 <= rest <= max(0, c.size - end_of(script))
  decreases script.size

  claim end_of(script) >= 0 and share_ending(a, c, rest)
  claim cell(grid_of(weights, a, c), a.size - rest, c.size - rest)
    <= script_cost(weights, a, script)

  if script.size == 0 {
    keep_run(grid_of(weights, a, c), 0, 0, a.size - rest)
  } else {
    (earlier, change) = (script[..script.size - 1], script[script.size - 1])
    b = after_edits(base_of(weights), a, earlier)
    if is_made(weights, b, change) {
      restricted_costs_no_less(weights, a, earlier, b.size - stretch(change).0)
      next_edit(weights, a, b, change, rest)
    } else {
      restricted_costs_no_less(weights, a, earlier, rest)
    }
  }
}

spec fn share_ending<T: Equal>(a: [T], b: [T], size: Int) -> Bool {
  size <= min(a.size, b.size)
    and every j in b.size - size..b.size { b[j] == a[j + a.size - b.size] }
}

spec fn is_made<T: Equal>(weights: Weights<T>, b: [T], change: Edit<T>) -> Bool {
  match change {
    :insert(at, _) => 0 <= at <= b.size
    :delete(at) | :replace(at, _) => 0 <= at < b.size
    :swap(at) => 0 <= at < b.size - 1 and weights.costs.swap is not none
  }
}

// An edit to the part that's still as it was in a is one step, and the items after it are kept.
proof fn next_edit<T: Equal>(weights: Weights<T>, a: [T], b: [T], change: Edit<T>, rest: Int) {
  spec c = after_edit(base_of(weights), b, change)
  spec l = stretch(change).0
  spec k = l + a.size - b.size

  require is_made(weights, b, change), share_ending(a, b, b.size - l)
  require 0 <= rest <= c.size - stretch(change).1

  claim share_ending(a, c, rest)
  claim cell(grid_of(weights, a, c), a.size - rest, c.size - rest)
    <= cell(grid_of(weights, a, b), k, l) + edit_cost(weights, b, change)

  j = stretch(change).1
  i = j + a.size - c.size
  unchanged(weights, a, b, c, k, l)
  step(grid_of(weights, a, c), k, l, i, j)
  keep_run(grid_of(weights, a, c), i, j, c.size - j - rest)
}

pub proof fn keep_run<T: Equal>(grid: Grid<T>, i: Int, j: Int, size: Int) {
  require size >= 0, every column in j..j + size { same(grid, column + i - j, column) }
  decreases size
  claim cell(grid, i + size, j + size) <= cell(grid, i, j)

  if size > 0 {
    keep_run(grid, i, j, size - 1)
    step(grid, i + size - 1, j + size - 1, i + size, j + size)
  }
}
