// Finds the cheapest chain of near pairs between every two items. Here an item is just its number.

import ./costs { Cost, max_cost }
import ./refusals { Refusal }

// A near pair, by its items' numbers.
pub data Link { first: Size, second: Size, cost: Cost }

// Stands for no chain, or for one that costs more than any replacement.
pub const unlinked: u16 = u16(max_cost + 1)

pub type Chains { rows: List<List<u16>> }

// Takes links between the numbers below `size`, and fails if two of them disagree.
pub fn Chains.new(size: Size, links: [Link]) -> Chains fails Refusal {
  var rows = direct_costs(size, links)
  for via in 0..size { allow_via(edit rows, via) }
  Chains { rows }
}

// An item that's in no pair has a number that's outside the table.
pub fn Chains.cost(self, from: Int, to: Int) -> u16 {
  if @rows.get(from) is some(row) and row.get(to) is some(cost) { cost } else { unlinked }
}

fn direct_costs(size: Size, links: [Link]) -> List<List<u16>> {
  var rows = List.filled(size, List.filled(size, unlinked))
  for item in 0..size { rows[item][item] = 0 }
  for at, link in links {
    earlier = rows[link.first][link.second]
    if earlier != unlinked and earlier != link.cost { fail Refusal.conflicting_costs(at) }
    rows[link.first][link.second] = u16(link.cost)
    rows[link.second][link.first] = u16(link.cost)
  }

  rows
}

// Lets chains pass through one more item, as in Floyd and Warshall's method.
fn allow_via(edit rows: List<List<u16>>, via: Size) {
  onward = copy rows[via]
  for from in 0..rows.size {
    // Thousands of items that are paired off in twos would be slow without this test.
    if onward[from] < unlinked { shorten(edit rows[from], onward[from], onward) }
  }
}

fn shorten(edit row: [u16], to_via: u16, onward: [u16]) {
  for to in 0..row.size { row[to] = u16(min(Int(row[to]), Int(to_via) + onward[to])) }
}
