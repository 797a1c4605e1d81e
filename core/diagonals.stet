// Finds an edit distance by Ukkonen's diagonal method, which needs nothing of the items but `==`.
//
// Picture the usual table, whose cell (row, column) holds the distance from a[..row] to
// b[..column]. Its values never fall along a diagonal, so it's enough to know the last row that
// each diagonal reaches with 0 edits, then with 1, and so on, until one reaches the far corner.
// The table is taken to go on past the ends of the sequences, where nothing matches.

part reaches

import ../lemmas/cells
import ./measures { EditMeasure }
import ./recurrence { Grid, cell, last_in_a, last_in_b, same }

// For releases (AGENTS.md), these ranges are far wider than any table, and rest on sizes alone.
const max_row = 1 << 60
type Row = Int where -1 <= it <= max_row
type Diagonal = Int where -(1 << 60) <= it <= 1 << 60

// The last cell that a diagonal reaches with some number of edits, and the swaps that are open
// there. An unrestricted swap may have insertions or deletions between its two items. It never
// pays to have both, so two flags do the job of the usual table of the alphabet.
type Reach {
  row: Row,
  // Whether a[row + 1] equals b[column], or an item of b from which only insertions led here.
  is_next_a_seen: Bool = false,
  // Whether b[column + 1] equals a[row], or an item of a from which only deletions led here.
  is_next_b_seen: Bool = false,
  // Whether one swap leads two rows further.
  can_swap: Bool = false,
}

// Stands for a diagonal that needs more edits than have been tried.
const unreached = Reach { row: -1 }

// The slots before the first diagonal, which let every diagonal read its neighbors.
const margin = 2

// Returns the distance if it's at most `max_distance`.
pub fn search<T: Equal>(measure: EditMeasure, a: [T], b: [T], max_distance: Int) -> Size? {
  spec grid = Grid { measure, a, b }
  spec distance = recurrence.distance(measure, a, b)

  claim if distance <= max_distance { result == distance } else { result is none }

  proof cells.size_gap(grid, a.size, b.size)

  // A diagonal is numbered by its column minus its row. This one has the far corner.
  goal = b.size - a.size
  limit = min(max_distance, max(a.size, b.size))
  if limit < goal.abs() { return none }

  // Each round keeps diagonal d in slot edits - d. So a slot is worked out from itself and the two
  // below it, and one list can be updated in place from the top down.
  var front = List.filled(margin, unreached)
  for edits in 0..limit + 1 {
    // No earlier round reached the corner.
    invariant distance >= edits
    invariant front.size == margin + max(0, min(2 * edits - 2, limit - goal) + Int(edits > 0))
    invariant front[0] == unreached and front[1] == unreached
    invariant every at in max(0, 2 * edits - limit - goal)..front.size {
      is_reach(grid, edits - 1, edits + 1 - at, front[at])
    }

    // Leave out the diagonals that are too far from the goal to get back to it within the limit.
    first = max(0, 2 * edits - limit - goal)
    last = min(2 * edits, limit - goal)
    front.grow_to(margin + last + 1, unreached)
    for slot in reverse first..last + 1 {
      invariant front[0] == unreached and front[1] == unreached
      invariant every at in first..margin + slot {
        is_reach(grid, edits - 1, edits + 1 - at, front[at])
      }

      invariant every at in margin + slot..front.size {
        is_reach(grid, edits, edits + 2 - at, front[at])
      }

      at = margin + slot
      front[at] = advance(
        measure,
        a,
        b,
        proof_only(edits),
        edits - slot,
        front[at],
        front[at - 1],
        front[at - 2],
      )
    }

    proof if goal.abs() <= edits {
      divides(grid, edits, front[margin + edits - goal], a.size, b.size)
    }

    if goal.abs() <= edits and front[margin + edits - goal].row >= a.size { return edits }
  }

  none
}

// Returns a diagonal's reach with one more edit, from the last round's reaches: its own, and those
// of the diagonals to its left (for an insertion) and above it (for a deletion).
inline fn advance<T: Equal>(
  measure: EditMeasure,
  a: [T],
  b: [T],
  edits: ProofOnly<Int>,
  diagonal: Diagonal,
  left: Reach,
  own: Reach,
  above: Reach,
) -> Reach {
  spec grid = Grid { measure, a, b }
  spec is_next_round =
    edits <= max(a.size, b.size) and are_last_reaches(grid, edits, diagonal, left, own, above)

  claim if is_next_round { is_reach(grid, edits, diagonal, result) }

  // For releases (AGENTS.md), a row is capped at `max_row`, though the claims show that none gets
  // near it. Only rows past the end of `a` pay for the `min`.
  start = first_row(left, own, above)
  row = if start < a.size { slide(a, b, start, diagonal) } else { min(start, max_row) }
  proof if is_next_round {
    cells.keep_run(grid, start, row, diagonal)
    mismatch_stops(grid, edits, left, own, above, row, row + diagonal)
    flags_carry(grid, edits, left, above, row, row + diagonal)
  }

  if measure is :levenshtein { return Reach { row } }

  column = row + diagonal
  is_next_a_here = is_match(a, b, row + 1, column)
  is_next_b_here = is_match(a, b, row, column + 1)
  if measure is :restricted_damerau {
    return Reach { row, can_swap: is_next_a_here & is_next_b_here }
  }

  is_next_a_seen = is_next_a_here | (left.is_next_a_seen & (left.row == row))
  is_next_b_seen = is_next_b_here | (above.is_next_b_seen & (above.row + 1 == row))
  can_swap = (is_next_a_seen & is_next_b_here) | (is_next_b_seen & is_next_a_here)
  Reach { row, is_next_a_seen, is_next_b_seen, can_swap }
}

// The furthest row that one more edit leads to, before any matches that follow it.
fn first_row(left: Reach, own: Reach, above: Reach) -> Int {
  max(left.row, max(own.row + 1 + Int(own.can_swap), above.row + 1))
}

// Follows a diagonal for as long as the items match, and returns the row where that ends.
fn slide<T: Equal>(a: [T], b: [T], start: Row, diagonal: Diagonal) -> Row {
  claim start <= result <= max(start, a.size)
  claim every row in start..result { is_match(a, b, row, row + diagonal) }
  claim not is_match(a, b, result, result + diagonal)

  var row = start
  while row < a.size and is_match(a, b, row, row + diagonal) { row += 1 }
  row
}

fn is_match<T: Equal>(a: [T], b: [T], row: Int, column: Int) -> Bool {
  0 <= row < a.size and 0 <= column < b.size and a[row] == b[column]
}
