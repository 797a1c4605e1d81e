// Near pairs by their items' numbers, and the cheapest chain of them as textbooks define it.

import ./costs { PairCost, max_cost }

// The table of chains has a cell for every two paired items, so this many take 200 MB.
pub const max_paired = 10_000

pub type Number = Int where 0 <= it < max_paired  // A position among the paired items.

pub data Link { first: Number, second: Number, cost: PairCost } where first != second

// Stands for no chain, or for one that costs more than any replacement.
pub const unlinked: u16 = u16(max_cost + 1)

pub spec fn joins(link: Link, from: Int, to: Int) -> Bool {
  (link.first == from and link.second == to) or (link.first == to and link.second == from)
}

// Whether no two items are linked at two costs.
pub spec fn agree(links: [Link]) -> Bool {
  every later in 0..links.size {
    every earlier in 0..later {
      if joins(links[earlier], links[later].first, links[later].second) {
        links[earlier].cost == links[later].cost
      }
    }
  }
}

pub spec fn any_is_free(links: [Link]) -> Bool {
  any link in links { link.cost == 0 }
}

// The cost of one step between two items, by the first `count` links.
pub spec fn direct(links: [Link], count: Int, from: Int, to: Int) -> Int {
  opaque

  require count <= links.size
  claim 0 <= result <= unlinked
  claim if from == to { result == 0 }
  claim if result == unlinked {
    every at in 0..count { not joins(links[at], from, to) }
  }

  claim if from != to and result < unlinked {
    any at in 0..count { joins(links[at], from, to) and links[at].cost == result }
  }

  if count <= 0 {
    return if from == to { 0 } else { unlinked }
  }

  last = links[count - 1]
  if joins(last, from, to) { last.cost } else { direct(links, count - 1, from, to) }
}

// The cost of the cheapest chain that only passes through the numbers below `vias`, by Floyd and
// Warshall's recurrence.
pub spec fn cheapest(links: [Link], vias: Int, from: Int, to: Int) -> Int {
  opaque

  decreases max(vias, 0)
  claim 0 <= result <= direct(links, links.size, from, to)
  claim if result == 0 { from == to or any_is_free(links) }

  if vias <= 0 { return direct(links, links.size, from, to) }
  via = vias - 1
  min(
    cheapest(links, via, from, to),
    cheapest(links, via, from, via) + cheapest(links, via, via, to),
  )
}

pub proof fn symmetric(links: [Link], vias: Int, from: Int, to: Int) {
  decreases max(vias, 0)
  claim cheapest(links, vias, from, to) == cheapest(links, vias, to, from)

  via = vias - 1
  if via < 0 {
    direct_is_symmetric(links, links.size, from, to)
  } else {
    symmetric(links, via, from, to)
    symmetric(links, via, from, via)
    symmetric(links, via, via, to)
  }
}

proof fn direct_is_symmetric(links: [Link], count: Int, from: Int, to: Int) {
  require count <= links.size
  decreases max(count, 0)
  claim direct(links, count, from, to) == direct(links, count, to, from)

  if count > 0 { direct_is_symmetric(links, count - 1, from, to) }
}
