// Finds a weighted distance by filling in a band of the usual table, whose cell (row, column) holds
// the distance from a[..row] to b[..column]. The diagonal search won't do, since it takes a round
// for each unit of distance, and a cheap swap makes the values fall along a diagonal.
//
// Every route crosses the diagonals between the table's two corners. Straying one diagonal further
// takes an insertion and a deletion more, so a limit on the cost keeps a route to a band. No edit
// need cost more than those two, so a pair that's a few edits apart has a narrow band at any costs.

import ./chains { Chains }
import ./costs { CheckedCosts, Total }

// A sequence, with each item's number in the table of chains. Finding a number can take a search,
// so it's done once for each item, and not for each cell.
pub data Numbered<T> { items: [T], numbers: List<Int> } where numbers.size == items.size

// Returns the distance if it's at most `max_distance`.
pub fn search<T: Equal>(
  costs: CheckedCosts,
  chains: Chains,
  a: Numbered<T>,
  b: Numbered<T>,
  max_distance: Int,
) -> Total? {
  (rows, columns) = (a.items.size, b.items.size)
  least = costs.resizing(columns - rows)
  limit = min(max_distance, costs.worst(rows, columns))
  if limit < least { return none }

  // A close pair should be quick under a loose cut-off too, so the band starts narrow. Each try
  // about doubles its width, so together they take about twice as long as the last one.
  detour = costs.insert + costs.delete
  var trial = min(limit, least + detour * ((columns - rows).abs() / 2 + 2))
  while trial < limit {
    if search_band(costs, chains, a, b, trial) is some(distance) { return distance }
    trial = min(limit, trial + (trial - least))
  }

  search_band(costs, chains, a, b, limit)
}

// Returns the distance if it's at most `limit`. As in the diagonal search, the bounds here rest on
// sizes alone, so that a user's release can show them for any items.
fn search_band<T: Equal>(
  costs: CheckedCosts,
  chains: Chains,
  a: Numbered<T>,
  b: Numbered<T>,
  limit: Total,
) -> Total? {
  require costs.resizing(b.items.size - a.items.size) <= limit < 1 << 60

  (rows, columns) = (a.items.size, b.items.size)

  // A diagonal is numbered by its column minus its row.
  goal = columns - rows
  spare = (limit - costs.resizing(goal)) / (costs.insert + costs.delete)
  (low, high) = (min(0, goal) - spare, max(0, goal) + spare)

  // This stands for every value that's over the limit.
  too_far: Total = limit + 1
  var current = List.filled(columns + 1, too_far), above = copy current, two_above = copy current
  var last_in_range = 0
  for row in 0..rows + 1 {
    swap(edit two_above, edit above)
    swap(edit above, edit current)
    (first, last) = (max(0, row + low), min(columns, row + high))
    for column in first..last + 1 {
      var best = if row == 0 and column == 0 { 0 } else { too_far }
      if column > first { best = min(best, current[column - 1] + costs.insert) }
      if row > 0 and column < row + high { best = min(best, above[column] + costs.delete) }
      if row > 0 and column > 0 {
        best = min(best, above[column - 1] + pairing(costs, chains, a, b, row - 1, column - 1))
      }

      if costs.swap is some(cost) and ends_in_swap(a.items, b.items, row, column) {
        best = min(best, two_above[column - 2] + cost)
      }

      current[column] = best
      if best <= limit { last_in_range = row }
    }

    // A swap can step over one row that's out of range, but not two.
    if row >= last_in_range + 2 { return none }
  }

  if current[columns] <= limit { current[columns] } else { none }
}

// What it costs to turn a's item at i into b's item at j.
fn pairing<T: Equal>(
  costs: CheckedCosts,
  chains: Chains,
  a: Numbered<T>,
  b: Numbered<T>,
  i: Size,
  j: Size,
) -> u16 {
  require i < a.items.size, j < b.items.size

  if a.items[i] == b.items[j] { return 0 }

  // If `==` has a tolerance, items that differ may share a number, and mustn't be free to replace.
  (from, to) = (a.numbers[i], b.numbers[j])
  u16(if from == to { costs.replace } else { min(costs.replace, chains.cost(from, to)) })
}

fn ends_in_swap<T: Equal>(a: [T], b: [T], row: Size, column: Size) -> Bool {
  require row <= a.size, column <= b.size

  row >= 2 and column >= 2 and a[row - 2] == b[column - 1] and a[row - 1] == b[column - 2]
}
