// Finds a weighted distance by filling in a band of the usual table, whose cell (row, column) holds
// the distance from a[..row] to b[..column]. The diagonal search won't do, since it takes a round
// for each unit of distance, and a cheap swap makes the values fall along a diagonal.
//
// Every route crosses the diagonals between the table's two corners. Straying one diagonal further
// takes an insertion and a deletion more, so a limit on the cost keeps a route to a band. No edit
// need cost more than those two, so a pair that's a few edits apart has a narrow band at any costs.
//
// The band narrows as the rows go by. A cell is dead if its value, plus the insertions or deletions
// that it would still take to reach the far corner, is over the limit, and a diagonal at the band's
// edge is dropped once its cells are dead. Without that, a limit that pays for a large difference
// in size would keep low but useless values in every row, and the search would never give up.

part band_rows

import ../lemmas/weighted_cells { is_step, origin, step_cost }
import ./comparisons { Comparison }
import ./costs { CheckedCosts, Total }
import ./weighted_recurrence { Grid, cell, resizing }

// A diagonal is numbered by its column minus its row.
// For releases (AGENTS.md), the bounds in this file rest on sizes alone.
type Diagonal = Int where -(1 << 61) <= it <= 1 << 61

// The diagonals that a route can still visit if it costs at most `limit`.
type Band { limit: Total, low: Diagonal, high: Diagonal } where limit < 1 << 60

// Looking for diagonals to drop after every row would slow down the pairs whose band is narrow.
const narrowing_interval = 8

// Returns the distance if it's at most `max_distance`.
pub fn search<T: Equal>(given: Comparison<T>, max_distance: Int) -> Total? {
  spec distance = cell(given.grid(), given.a.size, given.b.size)

  claim if distance <= max_distance { result == distance } else { result is none }

  proof weighted_cells.size_gap(given.grid(), given.a.size, given.b.size)
  proof weighted_cells.at_most_worst(given.grid(), given.a.size, given.b.size)

  goal = given.b.size - given.a.size
  least = given.costs.resizing(goal)
  limit = min(max_distance, given.costs.worst(given.a.size, given.b.size))
  if limit < least { return none }

  // A close pair should be quick under a loose cut-off too, so the band starts narrow. Each try
  // about doubles its width, so together they take about twice as long as the last one.
  var trial = least + (given.costs.insert + given.costs.delete) * (goal.abs() / 2 + 2)
  while trial < limit {
    if search_band(given, trial) is some(found) { return found }
    trial += trial - least
  }

  search_band(given, limit)
}

// Returns the distance if it's at most `limit`.
fn search_band<T: Equal>(given: Comparison<T>, limit: Total) -> Total? {
  spec grid = given.grid()
  spec distance = cell(grid, given.a.size, given.b.size)

  require given.costs.resizing(given.b.size - given.a.size) <= limit < 1 << 60

  claim if distance <= limit { result == distance } else { result is none }

  goal = given.b.size - given.a.size
  spare = (limit - given.costs.resizing(goal)) / (given.costs.insert + given.costs.delete)
  var band = Band { limit, low: min(0, goal) - spare, high: max(0, goal) + spare }
  proof starts_wide_enough(grid, band, spare)

  var current = List.filled(given.b.size + 1, Total(0))
  var above = copy current, two_above = copy current, last_in_range = 0
  for row in 0..given.a.size + 1 {
    invariant band.limit == limit and band.low <= goal <= band.high
    invariant is_wide_enough(grid, band, row - 2)
    invariant is_row(grid, band, row - 1, current, current.size)
    invariant is_row(grid, band, row - 2, above, above.size)

    swap(edit two_above, edit above)
    swap(edit above, edit current)
    if fill_row(given, band, row, two_above, above, edit current) <= limit { last_in_range = row }

    // A swap can step over one row that's out of range, but not two.
    if row >= last_in_range + 2 {
      proof stays_dead(grid, limit, row, given.a.size, given.b.size)
      return none
    }

    if (row + 1) % narrowing_interval == 0 { band = narrowed(given, band, row, above, current) }
  }

  if current[given.b.size] <= limit { current[given.b.size] } else { none }
}

// Fills in the part of a row that's in the band, and returns its least value.
fn fill_row<T: Equal>(
  given: Comparison<T>,
  band: Band,
  row: Size,
  two_above: [Total],
  above: [Total],
  edit current: [Total],
) -> Total {
  spec grid = given.grid()
  spec is_next_row = is_wide_enough(grid, band, row - 2)
    and is_row(grid, band, row - 2, two_above, two_above.size)
    and is_row(grid, band, row - 1, above, above.size)

  require row <= given.a.size, two_above.size == above.size == current.size == given.b.size + 1

  claim if is_next_row { is_row(grid, band, row, current, current.size) }
  claim if is_next_row and result > band.limit { is_dead_row(grid, band.limit, row) }

  // This stands for every value that's over the limit.
  too_far: Total = band.limit + 1
  (first, last) = (max(0, row + band.low), min(given.b.size, row + band.high))
  var least = too_far
  for column in first..last + 1 {
    invariant if is_next_row { is_row(grid, band, row, current, min(column, current.size)) }
    invariant every done in first..min(column, current.size) { least <= current[done] }

    var best = if row == 0 and column == 0 { 0 } else { too_far }
    if column > first { best = min(best, current[column - 1] + given.costs.insert) }
    if row > 0 and column < row + band.high { best = min(best, above[column] + given.costs.delete) }
    if row > 0 and column > 0 {
      best = min(best, above[column - 1] + given.pairing(row - 1, column - 1))
    }

    if given.costs.swap is some(cost) and given.ends_in_swap(row, column) {
      best = min(best, two_above[column - 2] + cost)
    }

    // The cell took the best offer of an insertion, a deletion, a pairing and a swap.
    prove if is_next_row { is_right(grid, band.limit, row, column, best) } by {
      if row + column > 0 {
        offer_is_fair(grid, band, current, row, column - 1, row, column)
        offer_is_fair(grid, band, above, row - 1, column, row, column)
        offer_is_fair(grid, band, above, row - 1, column - 1, row, column)
        offer_is_fair(grid, band, two_above, row - 2, column - 2, row, column)
      }
    }

    current[column] = best
    least = min(least, best)
  }

  proof if is_next_row and least > band.limit {
    prove every column in 0..current.size { not is_live(grid, band.limit, row, column) } by {
      live_cells_are_in_band(grid, band, row - 2, row, column)
    }
  }

  least
}

// Returns the band without the spent diagonals at its edges. It always keeps the far corner's.
fn narrowed<T: Equal>(
  given: Comparison<T>,
  band: Band,
  row: Size,
  above: [Total],
  current: [Total],
) -> Band {
  spec grid = given.grid()
  spec is_filled = is_wide_enough(grid, band, row - 2)
    and band.low <= given.b.size - given.a.size <= band.high
    and is_row(grid, band, row - 1, above, above.size)
    and is_row(grid, band, row, current, current.size)

  require row <= given.a.size, above.size == current.size == given.b.size + 1

  claim result.limit == band.limit and band.low <= result.low and result.high <= band.high
  claim if is_filled { result.low <= given.b.size - given.a.size <= result.high }
  claim if is_filled { is_wide_enough(grid, result, row - 1) }

  goal = given.b.size - given.a.size
  var low = band.low, high = band.high
  while low < goal and is_spent(given, band, row, low, above, current) { low += 1 }
  while high > goal and is_spent(given, band, row, high, above, current) { high -= 1 }
  Band { ..band, low, high }
}

// Whether a diagonal's last two cells are dead, so that all the rest are. One isn't enough, since a
// cheap swap can step over it.
fn is_spent<T: Equal>(
  given: Comparison<T>,
  band: Band,
  row: Size,
  diagonal: Diagonal,
  above: [Total],
  current: [Total],
) -> Bool {
  spec grid = given.grid()
  spec is_filled = band.low <= diagonal <= band.high
    and is_row(grid, band, row - 1, above, above.size)
    and is_row(grid, band, row, current, current.size)

  require row <= given.a.size, above.size == current.size == given.b.size + 1

  claim if is_filled and result { is_dead_diagonal(grid, band.limit, row - 1, diagonal) }

  column = row + diagonal
  if row == 0 or column <= 0 { return false }
  if column > given.b.size + 1 { return true }

  most = band.limit - given.costs.resizing(given.b.size - given.a.size - diagonal)
  if above[column - 1] <= most { return false }
  if column <= given.b.size and current[column] <= most { return false }
  proof if is_filled {
    two_dead_cells_are_enough(grid, band.limit, row - 1, diagonal)
  }

  true
}
