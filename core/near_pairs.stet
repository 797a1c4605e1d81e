// Checks a caller's near pairs, and numbers their items.

import ./costs { Cost }
import ./linking { Link, Number }
import ./refusals { Refusal }

// Two items, and what replacing either by the other costs.
pub type NearPair<T> = (T, T, Int)

// An item's number is its position among the items that are in pairs. Every other item has this
// one.
pub const unpaired = -1

pub spec fn number<T: Equal>(paired: [T], item: T) -> Int { paired.find(item) else unpaired }

// The different items in the first `count` pairs. A side is kept unless it equals one that already
// is.
pub spec fn kept_sides<T: Equal>(pairs: [NearPair<T>], count: Int) -> [T] {
  require count <= pairs.size

  if count <= 0 { return [] }
  (one, other, _) = pairs[count - 1]
  with_side(with_side(kept_sides(pairs, count - 1), one), other)
}

spec fn with_side<T: Equal>(kept: [T], side: T) -> [T] {
  if kept.has(side) { kept } else { kept + [side] }
}

pub spec fn are_links<T: Equal>(paired: [T], pairs: [NearPair<T>], links: [Link]) -> Bool {
  links.size == pairs.size and every at in 0..links.size {
    links[at].first == number(paired, pairs[at].0)
      and links[at].second == number(paired, pairs[at].1)
      and links[at].cost == pairs[at].2
  }
}

pub spec fn has_no_repeats<T: Equal>(paired: [T]) -> Bool {
  every later in 0..paired.size {
    every earlier in 0..later { paired[earlier] != paired[later] }
  }
}

// Returns each item that's in a pair, once, and a link for each pair.
pub fn link<T: Equal + Copy>(pairs: [NearPair<T>], replace: Cost) -> (List<T>, List<Link>)
    fails Refusal {
  claim succeeds == every pair in pairs { pair.0 != pair.1 and 0 <= pair.2 <= replace }
  claim if succeeds {
    are_links(result.0, pairs, result.1) and has_no_repeats(result.0)
  }

  var paired = List<T>(), links = List<Link>()
  for at, (one, other, cost) in pairs {
    if cost < 0 or cost > replace { fail :pair_cost_out_of_range(at) }
    first = enter(edit paired, one)
    second = enter(edit paired, other)

    // These two tests only differ if `==` has a tolerance.
    if one == other or first == second { fail :paired_with_itself(at) }
    links.push(Link { first, second, cost })
  }

  (paired, links)
}

// Returns an item's number, and gives it the next one if it has none.
fn enter<T: Equal + Copy>(edit paired: List<T>, item: T) -> Number {
  from item

  if paired.find(item) is some(number) { return number }
  paired.push(item)
  paired.size - 1
}
