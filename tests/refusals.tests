// What keeps a weighted measure from being made.

import similarity { NearPair, Refusal, WeightedMeasure, WeightedTextMeasure }
import ./samples { levenshtein, with_swaps, without_pairs }

test "a cost that's out of range is named" {
  cost = each(Int.min_value(), -1, 0, 1001, Int.max_value())
  expect without_pairs(levenshtein(cost, 1, 1000)) fails :cost_out_of_range(:insert)
  expect without_pairs(levenshtein(1, cost, 1000)) fails :cost_out_of_range(:delete)
  expect without_pairs(levenshtein(1, 1000, cost)) fails :cost_out_of_range(:replace)
  expect without_pairs(with_swaps(1, 1, 1000, cost)) fails :cost_out_of_range(:swap)
}

expect "{Refusal.cost_out_of_range(:delete)}" == "the cost to delete isn't from 1 to 1,000"

fn with_pairs(pairs: [NearPair<u8>]) -> WeightedMeasure<u8> {
  WeightedMeasure.new(levenshtein(10, 10, 10), pairs)
}

test "a pair costs from 0 to the cost to replace" {
  cost = each(Int.min_value(), -1, 11, Int.max_value())
  expect with_pairs([
    ('a', 'q', 1),
    ('a', 'z', 10),
    ('a', 's', cost),
  ]) fails :pair_cost_out_of_range(2)
}

expect "{Refusal.pair_cost_out_of_range(2)}"
  == "the cost of the pair at index 2 isn't from 0 to the cost to replace"

expect with_pairs([('a', 's', 6), ('a', 'a', 6)]) fails :paired_with_itself(1)

test "a pair can't have two costs, even if one is the ordinary cost" {
  (one, other) = each((u8('a'), u8('s')), (u8('s'), u8('a')))
  (earlier, later) = each((6, 5), (5, 6), (10, 5), (5, 10))
  expect with_pairs([
    ('a', 's', earlier),
    ('a', 'q', 1),
    (one, other, later),
  ]) fails :conflicting_costs(2)
}

test "a pair may be repeated at the same cost, even if a chain is cheaper" {
  expect with_pairs([('a', 's', 6), ('s', 'a', 6)]).distance("a", "s") == 6
  expect with_pairs([('a', 's', 6), ('a', 'w', 1), ('w', 's', 1), ('a', 's', 6)]).distance("a", "s")
    == 2
}

fn for_text(pairs: [NearPair<Text>]) -> WeightedTextMeasure {
  WeightedTextMeasure.new(levenshtein(10, 10, 10), pairs)
}

test "a measure for text is refused for the same faults as one for lists" {
  expect WeightedTextMeasure.new(levenshtein(-1, 10, 10), []) fails :cost_out_of_range(:insert)
  expect WeightedTextMeasure.new(levenshtein(10, 1001, 10), []) fails :cost_out_of_range(:delete)
  expect for_text([("a", "s", 11)]) fails :pair_cost_out_of_range(0)
  expect for_text([("a", "a", 6)]) fails :paired_with_itself(0)
  expect for_text([("a", "s", 6), ("s", "a", 5)]) fails :conflicting_costs(1)
  expect for_text([("a", "s", 6), ("s", "a", 6)]).distance("a", "s") == 6
}

test "a measure for text is refused for a side that isn't exactly one character" {
  side = each("ph", "", "🇳🇿🇦🇺")
  expect for_text([("a", "s", 6), (side, "f", 3)]) fails :not_one_character(1)
  expect for_text([("f", side, 3)]) fails :not_one_character(0)
}

test "a free pair is refused for the same faults as any other" {
  expect for_text([("a", "A", -1)]) fails :pair_cost_out_of_range(0)
  expect for_text([("a", "a", 0)]) fails :paired_with_itself(0)
  expect for_text([("a", "A", 0), ("A", "a", 1)]) fails :conflicting_costs(1)
  expect for_text([("a", "A", 1), ("A", "a", 0)]) fails :conflicting_costs(1)
  expect for_text([("a", "A", 0), ("A", "a", 0)]).distance("a", "A") == 0
}

test "a pair may be free, but an edit may not" {
  free: List<NearPair<Text>> = [("a", "A", 0)]
  expect WeightedTextMeasure.new(levenshtein(10, 10, 0), free) fails :cost_out_of_range(:replace)
  expect WeightedTextMeasure.new(with_swaps(10, 10, 10, 0), free) fails :cost_out_of_range(:swap)
}

test "one character may be several code points" {
  side = each("🇳🇿", "e\u{301}", "\r\n")
  expect for_text([(side, "🇦🇺", 3)]).distance("a{side}b", "a🇦🇺b") == 3
}

test "a refusal's message says which pair is at fault" {
  refusal = each(
    Refusal.pair_cost_out_of_range(7),
    :paired_with_itself(7),
    :conflicting_costs(7),
    :not_one_character(7),
    :too_many_items(7),
  )
  expect "{refusal}".contains("the pair at index 7")
}

fn refusal_of(pairs: [NearPair<Text>]) -> Text {
  _ = for_text(pairs) catch refusal { return "{refusal}" }
  "accepted"
}

test "a refusal of a text pair prints as a sentence" {
  expect refusal_of([("a", "s", 6), ("d", "d", 6)])
    == "the pair at index 1 has the same item on both sides"
  expect refusal_of([("a", "s", 6), ("s", "a", 5)])
    == "the pair at index 1 repeats an earlier pair at another cost"
  expect refusal_of([("a", "s", 6), ("ph", "f", 3)])
    == "a side of the pair at index 1 isn't exactly one character"
}

// Returns the pairs 0 and 1, 2 and 3, and so on.
fn separate_pairs(count: Size) -> List<NearPair<Int>> {
  List.filled_by(count, at => (2 * at, 2 * at + 1, 3))
}

test "a measure may hold 10,000 paired items, with more pairs among them" {
  set_time_limit(120s)
  measure = WeightedMeasure.new(levenshtein(10, 10, 10), separate_pairs(5000) + [(1, 2, 3)])
  expect measure.distance([0], [3]) == 9
}

test "the first pair that brings in a 10,001st item is refused, by either side" {
  set_time_limit(120s)
  (one, other) = each((1, 10_000), (10_000, 1), (10_000, 10_001))
  pairs = separate_pairs(5000) + [(one, other, 3), (10_002, 10_003, 3)]
  expect WeightedMeasure.new(levenshtein(10, 10, 10), pairs) fails :too_many_items(5000)
}

expect "{Refusal.too_many_items(5000)}"
  == "the pair at index 5000 goes over the limit of 10,000 different paired items"

test "a measure for text is refused for more than 10,000 paired items" {
  set_time_limit(120s)
  ideographs =
    List.filled_by(10_002, at => "{Char.of(u32(0x4e00 + at)) else panic("not a character")}")
  pairs = List.filled_by(5001, at => (ideographs[2 * at], ideographs[2 * at + 1], 3))
  expect for_text(pairs) fails :too_many_items(5000)
}
