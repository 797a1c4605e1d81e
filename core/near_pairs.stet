// Checks a caller's near pairs, and numbers their items.

import ./costs { Cost }
import ./linking { Link }
import ./refusals { Refusal }

// Two items, and what replacing either by the other costs.
pub type NearPair<T> = (T, T, Int)

// An item's number is its position among the items that are in pairs. Every other item has this
// one.
pub const unpaired = -1

pub spec fn number<T: Equal>(paired: [T], item: T) -> Int { paired.find(item) else unpaired }

// Returns each item that's in a pair, once, and a link for each pair.
pub fn link<T: Equal + Owned + Copy>(pairs: [NearPair<T>], replace: Cost) -> (List<T>, List<Link>)
    fails Refusal {
  var paired = List<T>(), links = List<Link>()
  for at, (one, other, cost) in pairs {
    if cost < 1 or cost > replace { fail :pair_cost_out_of_range(at) }
    first = enter(edit paired, one)
    second = enter(edit paired, other)

    // These two tests only differ if `==` has a tolerance.
    if one == other or first == second { fail :paired_with_itself(at) }
    links.push(Link { first, second, cost })
  }

  (paired, links)
}

// Returns an item's number, and gives it the next one if it has none.
fn enter<T: Equal + Owned + Copy>(edit paired: List<T>, item: T) -> Size {
  if paired.find(item) is some(number) { return number }
  paired.push(item)
  paired.size - 1
}
