// A script is a list of edits. A distance is the size of the shortest script, and the triangle
// inequality follows from that.

import ../core/edits { Edit, after_edit, after_edits }
import ../core/measures { EditMeasure }
import ../core/recurrence { Grid, cell, distance, same }
import ./cells { is_step, origin, step_cost }
import ./one_edit { plain_edit, swap_edit }

// Editing b moves it no further from a than the number of edits.
pub proof fn moves_at_most<T: Equal>(measure: EditMeasure, a: [T], b: [T], edits: [Edit<T>]) {
  require measure is not :restricted_damerau
  decreases edits.size
  claim distance(measure, a, after_edits(measure, b, edits)) <= distance(measure, a, b) + edits.size

  if edits.size > 0 {
    earlier = edits[..edits.size - 1]
    moves_at_most(measure, a, b, earlier)
    moves_at_most_one(measure, a, after_edits(measure, b, earlier), edits[edits.size - 1])
  }
}

proof fn moves_at_most_one<T: Equal>(measure: EditMeasure, a: [T], b: [T], change: Edit<T>) {
  require measure is not :restricted_damerau
  claim distance(measure, a, after_edit(measure, b, change)) <= distance(measure, a, b) + 1

  before = Grid { measure, a, b }
  after = Grid { measure, a, b: after_edit(measure, b, change) }
  if change is :insert(at, _) and 0 <= at <= b.size {
    plain_edit(before, after, at, 0, 1, a.size, b.size)
  } else if change is :delete(at) and 0 <= at < b.size {
    plain_edit(before, after, at, 1, 0, a.size, b.size)
  } else if change is :replace(at, _) and 0 <= at < b.size {
    plain_edit(before, after, at, 1, 1, a.size, b.size)
  } else if change is :swap(at) and measure is :damerau and 0 <= at < b.size - 1 {
    swap_edit(before, after, at, a.size, b.size)
  }
}

// A script that turns a into b, in as many edits as their distance.
pub spec fn shortest<T: Equal>(measure: EditMeasure, a: [T], b: [T]) -> [Edit<T>] {
  claim result.size == distance(measure, a, b)
  claim after_edits(measure, a, result) == b

  script_to(Grid { measure, a, b }, a.size, b.size)
}

// A script that turns a[..i] into b[..j], and leaves the rest of a alone.
spec fn script_to<T: Equal>(grid: Grid<T>, i: Int, j: Int) -> [Edit<T>] {
  opaque

  require 0 <= i <= grid.a.size, 0 <= j <= grid.b.size
  decreases i + j
  claim result.size == cell(grid, i, j)
  claim identical(outcome(grid, result), grid.b[..j] + grid.a[i..])

  proof cells.edge(grid, i, j)

  if i + j == 0 { return [] }
  proof cells.last_step(grid, i, j)
  (k, l) = origin(grid, i, j)
  then_step(grid, script_to(grid, k, l), k, l, i, j)
}

spec fn outcome<T: Equal>(grid: Grid<T>, script: [Edit<T>]) -> [T] {
  after_edits(grid.measure, grid.a, script)
}

// Each of the rest adds some edits to the end of a script.

spec fn then_step<T: Equal>(
  grid: Grid<T>,
  script: [Edit<T>],
  k: Int,
  l: Int,
  i: Int,
  j: Int,
) -> [Edit<T>] {
  opaque

  require is_step(grid, k, l, i, j), i <= grid.a.size, j <= grid.b.size
  require identical(outcome(grid, script), grid.b[..l] + grid.a[k..])
  claim result.size == script.size + step_cost(grid, k, l, i, j)
  claim identical(outcome(grid, result), grid.b[..j] + grid.a[i..])

  if i == k { return then(grid, script, :insert(l, grid.b[l])) }
  if j == l { return then(grid, script, :delete(l)) }
  if i == k + 1 {
    return if same(grid, k, l) { script } else { then(grid, script, :replace(l, grid.b[l])) }
  }

  deleted = then_deletes(grid, script, grid.b[..l] + [grid.a[k]], k + 1, i - 1)
  swapped = then(grid, deleted, :swap(l))
  then_inserts(grid, swapped, l + 1, j - 1, [grid.a[k]] + grid.a[i..])
}

// Deletes a[start..end], which follows `head`.
spec fn then_deletes<T: Equal>(
  grid: Grid<T>,
  script: [Edit<T>],
  head: [T],
  start: Int,
  end: Int,
) -> [Edit<T>] {
  opaque

  require 0 <= start <= end <= grid.a.size, identical(outcome(grid, script), head + grid.a[start..])
  decreases end - start
  claim result.size == script.size + end - start
  claim identical(outcome(grid, result), head + grid.a[end..])

  if start == end { return script }
  then(grid, then_deletes(grid, script, head, start, end - 1), :delete(head.size))
}

// Inserts b[start..end] before `tail`.
spec fn then_inserts<T: Equal>(
  grid: Grid<T>,
  script: [Edit<T>],
  start: Int,
  end: Int,
  tail: [T],
) -> [Edit<T>] {
  opaque

  require 0 <= start <= end <= grid.b.size, identical(outcome(grid, script), grid.b[..start] + tail)
  decreases end - start
  claim result.size == script.size + end - start
  claim identical(outcome(grid, result), grid.b[..end] + tail)

  if start == end { return script }
  then(grid, then_inserts(grid, script, start, end - 1, tail), :insert(end - 1, grid.b[end - 1]))
}

spec fn then<T: Equal>(grid: Grid<T>, script: [Edit<T>], change: Edit<T>) -> [Edit<T>] {
  opaque

  claim result.size == script.size + 1
  claim identical(outcome(grid, result), after_edit(grid.measure, outcome(grid, script), change))

  script + [change]
}
