// What keeps a weighted measure from being made.

import similarity { Refusal, WeightedMeasure }
import ./samples { levenshtein, with_swaps }

test "a cost that's out of range is named" {
  cost = each(Int.min_value(), -1, 0, 1001, Int.max_value())
  expect WeightedMeasure.new(levenshtein(cost, 1, 1000)) fails :cost_out_of_range(:insert)
  expect WeightedMeasure.new(levenshtein(1, cost, 1000)) fails :cost_out_of_range(:delete)
  expect WeightedMeasure.new(levenshtein(1, 1000, cost)) fails :cost_out_of_range(:replace)
  expect WeightedMeasure.new(with_swaps(1, 1, 1000, cost)) fails :cost_out_of_range(:swap)
}

expect "{Refusal.cost_out_of_range(:delete)}" == "the cost to delete isn't from 1 to 1,000"
