// Finds the cheapest chain of near pairs between every two items. Here an item is just its number.

import ./linking { Link, agree, any_is_free, cheapest, direct, max_paired, unlinked }
import ./refusals { Refusal }

pub type Chains {
  pub readonly rows: List<List<u16>>,
  pub readonly has_free_link: Bool,
  pub readonly links: ProofOnly<List<Link>>,
}
  claim is_square(@rows) and holds_cheapest(@rows, @links, @rows.size) and agree(@links)
  claim @rows.size <= max_paired
  claim @has_free_link == any_is_free(@links)

// Fails if two links disagree.
// For releases (AGENTS.md), the table's size comes from the links and not from the caller.
pub fn Chains.new(links: [Link]) -> Chains fails Refusal {
  claim succeeds == agree(links)
  claim if succeeds { just_fits(links, result.rows.size) and result.links == links }
  claim never fails :too_many_items(_)

  size = size_for(links)
  var rows = direct_costs(size, links)
  for via in 0..size {
    invariant holds_cheapest(rows, links, via)

    prove every from in 0..size { rows[via][from] == rows[from][via] } by {
      linking.symmetric(links, via, from, via)
    }

    allow_via(edit rows, via)
  }

  Chains { rows, has_free_link: links.any(link => link.cost == 0), links: proof_only(links) }
}

// An item that's in no pair has a number that's outside the table.
pub fn Chains.cost(self, from: Int, to: Int) -> u16 {
  if @rows.get(from) is some(row) and row.get(to) is some(cost) { cost } else { unlinked }
}

spec fn is_square(rows: [List<u16>]) -> Bool {
  every from in 0..rows.size { rows[from].size == rows.size }
}

spec fn holds_cheapest(rows: [List<u16>], links: [Link], vias: Int) -> Bool {
  every from in 0..rows.size {
    every to in 0..rows[from].size { rows[from][to] == cheapest(links, vias, from, to) }
  }
}

pub spec fn just_fits(links: [Link], size: Int) -> Bool {
  (every link in links { max(link.first, link.second) < size })
    and (size == 0 or any link in links { max(link.first, link.second) == size - 1 })
}

fn size_for(links: [Link]) -> Size {
  claim just_fits(links, result)

  var size = 0
  for link in links { size = max(size, max(link.first, link.second) + 1) }
  size
}

fn direct_costs(size: Size, links: [Link]) -> List<List<u16>> {
  proved require every link in links { link.first < size and link.second < size }
  claim succeeds == agree(links)
  claim if succeeds { result.size == size and is_square(result) }
  claim if succeeds { holds_cheapest(result, links, 0) }

  var rows = List.filled_by(size, from => List.filled_by(size, to => if from == to {
    u16(0)
  } else {
    unlinked
  }))

  for at, link in links {
    invariant every from in 0..size {
      every to in 0..size { rows[from][to] == direct(links, at, from, to) }
    }

    earlier = rows[link.first][link.second]
    if earlier != unlinked and earlier != link.cost { fail Refusal.conflicting_costs(at) }
    rows[link.first][link.second] = u16(link.cost)
    rows[link.second][link.first] = u16(link.cost)
  }

  rows
}

// Lets chains pass through one more item, as in Floyd and Warshall's method. The table is
// symmetric, so that item's row gives the costs both to it and onward from it.
fn allow_via(edit rows: List<List<u16>>, via: Size) {
  spec before = old rows

  proved require via < rows.size, every row in rows { row.size == rows.size }
  claim rows.size == before.size and is_square(rows)
  claim every from in 0..rows.size {
    is_shortened(rows[from], before[from], before[via][from], before[via])
  }

  onward = copy rows[via]
  for from in 0..rows.size {
    // Thousands of items that are paired off in twos would be slow without this test.
    if onward[from] < unlinked { shorten(edit rows[from], onward[from], onward) }
  }
}

spec fn is_shortened(row: [u16], before: [u16], to_via: u16, onward: [u16]) -> Bool {
  row.size == before.size == onward.size and every to in 0..row.size {
    if before[to] <= unlinked { row[to] == min(Int(before[to]), Int(to_via) + onward[to]) }
  }
}

fn shorten(edit row: [u16], to_via: u16, onward: [u16]) {
  require row.size == onward.size
  claim is_shortened(row, old row, to_via, onward)

  for to in 0..row.size { row[to] = u16(min(Int(row[to]), Int(to_via) + onward[to])) }
}
