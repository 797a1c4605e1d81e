// What each edit costs under a weighted measure.

import ./refusals { EditKind, Refusal }

// The measures that can take costs. Only one of them has swaps, so it holds their cost.
pub type Base = levenshtein | restricted_damerau(swap: Int)

// The costs as a caller gives them, which may be out of range.
pub data Costs { base: Base, insert: Int, delete: Int, replace: Int }

pub const max_cost = 1000

pub type Cost = Int where 1 <= it <= max_cost

// Unlike an edit, a near pair may be free.
pub type PairCost = Int where 0 <= it <= max_cost

// What some edits cost together. This has room for editing every item of two of the longest lists.
pub type Total = Int where 0 <= it <= 1 << 60

// `swap` is none if the base has no swaps.
pub data CheckedCosts { insert: Cost, delete: Cost, replace: Cost, swap: Cost? }

pub fn check(given: Costs) -> CheckedCosts fails Refusal {
  CheckedCosts {
    insert: in_range(:insert, given.insert),
    delete: in_range(:delete, given.delete),
    replace: in_range(:replace, given.replace),
    swap: if given.base is :restricted_damerau(cost) { in_range(:swap, cost) } else { none },
  }
}

fn in_range(kind: EditKind, cost: Int) -> Cost {
  Cost.of(cost) else fail Refusal.cost_out_of_range(kind)
}

// Whether these costs make a metric, so long as no near pair is free.
pub fn CheckedCosts.is_metric(self) -> Bool { @swap is none and @insert == @delete }

// The least that it costs to make a sequence longer by `growth` items, which may be negative.
pub fn CheckedCosts.resizing(self, growth: Int) -> Total {
  require -Size.max_items() <= growth <= Size.max_items()

  if growth >= 0 { growth * @insert } else { -growth * @delete }
}

// The distance between sequences of these sizes that have no item in common and no near pairs.
pub fn CheckedCosts.worst(self, a_size: Size, b_size: Size) -> Total {
  require max(a_size, b_size) <= Size.max_items()

  min(a_size, b_size) * min(@replace, @delete + @insert) + @resizing(b_size - a_size)
}
