// What the weighted measures for lists and for texts have in common. Each adds only its paired
// items, and a way to look one up.

import ./chains { Chains }
import ./comparisons { Comparison }
import ./costs { CheckedCosts }
import ./near_pairs { unpaired }

// What each edit costs, and what replacing one paired item by another does, by their numbers.
pub data Prices { costs: CheckedCosts, chains: Chains }

pub fn Prices.is_metric(self) -> Bool { @costs.is_metric() and not @chains.has_free_link }

// `look_up` returns an item's position among the paired items, if it's one of them.
pub fn Prices.comparison<T>(self, a: [T], b: [T], look_up: pure fn(T) -> Size?) -> Comparison<T> {
  Comparison {
    costs: @costs,
    chains: @chains,
    a,
    b,
    a_numbers: numbers(a, look_up),
    b_numbers: numbers(b, look_up),
  }
}

fn numbers<T>(items: [T], look_up: pure fn(T) -> Size?) -> List<Int> {
  // For releases (AGENTS.md), the size is claimed apart.
  claim result.size == items.size
  claim every at in 0..items.size { result[at] == (look_up(items[at]) else unpaired) }

  items.map(item => look_up(item) else unpaired)
}
