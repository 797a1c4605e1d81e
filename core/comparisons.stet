// What one call of a weighted measure works on, whether it was given lists or texts.

import ./chains { Chains }
import ./costs { CheckedCosts }
import ./weighted_recurrence { Grid }

// The numbers are the items' places in the table of chains. Finding one can take a search, so
// that's done once for each item, and not for each two that are compared.
pub data Comparison<T> {
  costs: CheckedCosts,
  chains: read Chains,
  a: [T],
  b: [T],
  a_numbers: List<Int>,
  b_numbers: List<Int>,
} where a_numbers.size == a.size and b_numbers.size == b.size

pub spec fn Comparison.grid(self) -> Grid<T> {
  Grid {
    costs: @costs,
    chains: @chains,
    a: @a,
    b: @b,
    a_numbers: @a_numbers,
    b_numbers: @b_numbers,
  }
}

// What it costs to turn a[i] into b[j].
pub fn Comparison.pairing<T: Equal>(self, i: Size, j: Size) -> u16 {
  require i < @a.size, j < @b.size
  claim result == weighted_recurrence.pairing(@grid(), i, j)

  if @a[i] == @b[j] { return 0 }

  // If `==` has a tolerance, items that differ may share a number, and mustn't be free to replace.
  (from, to) = (@a_numbers[i], @b_numbers[j])
  u16(if from == to { @costs.replace } else { min(@costs.replace, @chains.cost(from, to)) })
}

// Whether a[..i] and b[..j] end in the same two items, in opposite orders.
pub fn Comparison.ends_in_swap<T: Equal>(self, i: Size, j: Size) -> Bool {
  require i <= @a.size, j <= @b.size

  // For releases (AGENTS.md), this keeps a caller's index in range.
  claim if result { i >= 2 and j >= 2 }

  i >= 2 and j >= 2 and @a[i - 2] == @b[j - 1] and @a[i - 1] == @b[j - 2]
}
