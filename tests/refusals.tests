// What keeps a weighted measure from being made.

import similarity { NearPair, Refusal, WeightedMeasure }
import ./samples { levenshtein, with_swaps, without_pairs }

test "a cost that's out of range is named" {
  cost = each(Int.min_value(), -1, 0, 1001, Int.max_value())
  expect without_pairs(levenshtein(cost, 1, 1000)) fails :cost_out_of_range(:insert)
  expect without_pairs(levenshtein(1, cost, 1000)) fails :cost_out_of_range(:delete)
  expect without_pairs(levenshtein(1, 1000, cost)) fails :cost_out_of_range(:replace)
  expect without_pairs(with_swaps(1, 1, 1000, cost)) fails :cost_out_of_range(:swap)
}

expect "{Refusal.cost_out_of_range(:delete)}" == "the cost to delete isn't from 1 to 1,000"

fn with_pairs(pairs: [NearPair<u8>]) -> WeightedMeasure<u8> {
  WeightedMeasure.new(levenshtein(10, 10, 10), pairs)
}

test "a pair costs from 1 to the cost to replace" {
  cost = each(Int.min_value(), 0, 11, Int.max_value())
  expect with_pairs([
    ('a', 'q', 1),
    ('a', 'z', 10),
    ('a', 's', cost),
  ]) fails :pair_cost_out_of_range(2)
}

expect with_pairs([('a', 's', 6), ('a', 'a', 6)]) fails :paired_with_itself(1)

test "a pair can't have two costs, even if one is the ordinary cost" {
  (one, other) = each((u8('a'), u8('s')), (u8('s'), u8('a')))
  (earlier, later) = each((6, 5), (5, 6), (10, 5), (5, 10))
  expect with_pairs([
    ('a', 's', earlier),
    ('a', 'q', 1),
    (one, other, later),
  ]) fails :conflicting_costs(2)
}

test "it may be repeated at the same cost, even if a chain is cheaper" {
  expect with_pairs([('a', 's', 6), ('s', 'a', 6)]).distance("a", "s") == 6
  expect with_pairs([('a', 's', 6), ('a', 'w', 1), ('w', 's', 1), ('a', 's', 6)]).distance("a", "s")
    == 2
}

test "a refusal's message says which pair is at fault" {
  refusal = each(Refusal.pair_cost_out_of_range(7), :paired_with_itself(7), :conflicting_costs(7))
  expect "{refusal}".contains("the pair at index 7")
}
