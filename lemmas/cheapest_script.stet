// Some script makes the change for just the weighted distance.

import ../core/edits { Edit, after_edit, after_edits }
import ../core/weighted_edits { base_of, edit_cost, end_of, is_restricted, script_cost, stretch }
import ../core/weighted_recurrence { Weights, cell, distance, grid_of }
import ./weighted_cells { is_step, origin, step_cost }

pub spec fn cheapest<T: Equal>(weights: Weights<T>, a: [T], b: [T]) -> [Edit<T>] {
  claim after_edits(base_of(weights), a, result) == b and is_restricted(result)
  claim script_cost(weights, a, result) == distance(weights, a, b)

  script_to(weights, a, b, a.size, b.size)
}

// A script that turns a[..i] into b[..j], and leaves the rest of a alone.
spec fn script_to<T: Equal>(weights: Weights<T>, a: [T], b: [T], i: Int, j: Int) -> [Edit<T>] {
  opaque

  require 0 <= i <= a.size, 0 <= j <= b.size
  decreases i + j
  claim identical(after_edits(base_of(weights), a, result), b[..j] + a[i..])
  claim script_cost(weights, a, result) == cell(grid_of(weights, a, b), i, j)
  claim is_restricted(result) and end_of(result) == j

  if i + j == 0 { return [] }
  (k, l) = origin(grid_of(weights, a, b), i, j)
  then(weights, a, script_to(weights, a, b, k, l), edit_for(weights, a, b, k, l, i, j))
}

// The edit that makes one step. An item that's kept is replaced by its equal, which is free.
spec fn edit_for<T: Equal>(
  weights: Weights<T>,
  a: [T],
  b: [T],
  k: Int,
  l: Int,
  i: Int,
  j: Int,
) -> Edit<T> {
  opaque

  require is_step(grid_of(weights, a, b), k, l, i, j), i <= a.size, j <= b.size
  claim identical(after_edit(base_of(weights), b[..l] + a[k..], result), b[..j] + a[i..])
  claim edit_cost(weights, b[..l] + a[k..], result) == step_cost(grid_of(weights, a, b), k, l, i, j)
  claim stretch(result) == (l, j)

  if i == k { return :insert(l, b[l]) }
  if j == l { return :delete(l) }
  if i == k + 1 { :replace(l, b[l]) } else { :swap(l) }
}

spec fn then<T: Equal>(
  weights: Weights<T>,
  a: [T],
  script: [Edit<T>],
  change: Edit<T>,
) -> [Edit<T>] {
  opaque

  spec edited = after_edits(base_of(weights), a, script)

  claim identical(
    after_edits(base_of(weights), a, result),
    after_edit(base_of(weights), edited, change),
  )
  claim script_cost(weights, a, result)
    == script_cost(weights, a, script) + edit_cost(weights, edited, change)
  claim is_restricted(result) == (is_restricted(script) and end_of(script) <= stretch(change).0)
  claim end_of(result) == stretch(change).1

  script + [change]
}
