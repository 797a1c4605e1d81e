// Checks a caller's near pairs, and numbers their items.

import ./costs { Cost }
import ./linking { Link, Number, max_paired }
import ./refusals { Refusal }

// Two items, and what replacing either by the other costs.
pub type NearPair<T> = (T, T, Int)

// An item's number is its position among the items that are in pairs. Every other item has this
// one.
pub const unpaired = -1

pub spec fn number<T: Equal>(paired: [T], item: T) -> Int { paired.find(item) else unpaired }

// The different items in the first `count` pairs. A side is kept unless it equals one that already
// is.
pub spec fn kept_sides<T: Equal>(pairs: [NearPair<T>], count: Int) -> [T] {
  require count <= pairs.size

  if count <= 0 { return [] }
  (one, other, _) = pairs[count - 1]
  with_side(with_side(kept_sides(pairs, count - 1), one), other)
}

spec fn with_side<T: Equal>(kept: [T], side: T) -> [T] {
  if kept.has(side) { kept } else { kept + [side] }
}

pub spec fn goes_over_the_limit<T: Equal>(pairs: [NearPair<T>], at: Size) -> Bool {
  at < pairs.size and kept_sides(pairs, at).size <= 10_000 < kept_sides(pairs, at + 1).size
}

pub spec fn are_links<T: Equal>(paired: [T], pairs: [NearPair<T>], links: [Link]) -> Bool {
  links.size == pairs.size and every at in 0..links.size {
    links[at].first == number(paired, pairs[at].0)
      and links[at].second == number(paired, pairs[at].1)
      and links[at].cost == pairs[at].2
  }
}

pub spec fn has_no_repeats<T: Equal>(paired: [T]) -> Bool {
  every later in 0..paired.size {
    every earlier in 0..later { paired[earlier] != paired[later] }
  }
}

// Returns each item that's in a pair, once, and a link for each pair.
pub fn link<T: Equal + Copy>(pairs: [NearPair<T>], replace: Cost) -> (List<T>, List<Link>)
    fails Refusal {
  claim succeeds
    == (kept_sides(pairs, pairs.size).size <= max_paired
      and every pair in pairs { pair.0 != pair.1 and 0 <= pair.2 <= replace })

  claim if fails :too_many_items(at) { goes_over_the_limit(pairs, at) }
  claim if succeeds {
    are_links(result.0, pairs, result.1) and has_no_repeats(result.0)
  }

  var paired = List<T>(), links = List<Link>()
  for at, (one, other, cost) in pairs {
    invariant paired == kept_sides(pairs, at)

    proof sides_stay_kept(pairs, at + 1, pairs.size)
    if cost < 0 or cost > replace { fail :pair_cost_out_of_range(at) }
    first = enter(edit paired, one) else fail :too_many_items(at)
    second = enter(edit paired, other) else fail :too_many_items(at)

    // These two tests only differ if `==` has a tolerance.
    if one == other or first == second { fail :paired_with_itself(at) }
    links.push(Link { first, second, cost })
  }

  (paired, links)
}

// Returns an item's number, and gives it the next one if it has none. That's none past the limit.
fn enter<T: Equal + Copy>(edit paired: List<T>, item: T) -> Number? {
  from item

  if paired.find(item) is some(number) { return Number.of(number) }
  paired.push(item)
  Number.of(paired.size - 1)
}

proof fn sides_stay_kept<T: Equal>(pairs: [NearPair<T>], fewer: Int, more: Int) {
  require 0 <= fewer <= more <= pairs.size
  decreases more
  claim kept_sides(pairs, fewer).size <= kept_sides(pairs, more).size

  if fewer < more { sides_stay_kept(pairs, fewer, more - 1) }
}
