// Finds an edit distance by Ukkonen's diagonal method, which needs nothing of the items but `==`.
//
// Picture the usual table, whose cell (row, column) holds the distance from a[..row] to
// b[..column]. Its values never fall along a diagonal, so it's enough to know the last row that
// each diagonal reaches with 0 edits, then with 1, and so on, until one reaches the far corner.
// The table is taken to go on past the ends of the sequences, where nothing matches.

// The row of a diagonal that needs more edits than have been tried.
const unreached = -1

// The slots before the first diagonal, which let every diagonal read its neighbors.
const margin = 2

// Returns the distance if it's at most `max_distance`.
pub fn search<T: Equal>(a: [T], b: [T], max_distance: Int) -> Size? {
  // A diagonal is numbered by its column minus its row. This one has the far corner.
  goal = b.size - a.size
  limit = min(max_distance, max(a.size, b.size))
  if limit < goal.abs() { return none }

  // Each round keeps diagonal d in slot edits - d. So a slot is worked out from itself and the two
  // below it, and one list can be updated in place from the top down.
  var front = List.filled(margin, unreached)
  for edits in 0..=limit {
    // Leave out the diagonals that are too far from the goal to get back to it within the limit.
    first = max(0, 2 * edits - limit - goal)
    last = min(2 * edits, limit - goal)
    front.grow_to(margin + last + 1, unreached)
    for slot in reverse first..last + 1 {
      at = margin + slot
      start = max(front[at], max(front[at - 1], front[at - 2]) + 1)
      front[at] = slide(a, b, start, edits - slot)
    }

    if goal.abs() <= edits and front[margin + edits - goal] >= a.size { return edits }
  }

  none
}

// Follows a diagonal for as long as the items match, and returns the row where that ends.
fn slide<T: Equal>(a: [T], b: [T], start: Int, diagonal: Int) -> Int {
  var row = start
  while is_match(a, b, row, row + diagonal) { row += 1 }
  row
}

fn is_match<T: Equal>(a: [T], b: [T], row: Int, column: Int) -> Bool {
  0 <= row < a.size and 0 <= column < b.size and a[row] == b[column]
}
