// Near pairs that cost 0.

import similarity { Costs, NearPair, WeightedMeasure, WeightedTextMeasure }
import ./cut_offs
import ./samples { Word, levenshtein, varied_costs, with_swaps }

fn with_free_capitals(costs: Costs) -> WeightedTextMeasure {
  var capitals = List<NearPair<Text>>()
  for capital in similarity.characters("ABCDEFGHIJKLMNOPQRSTUVWXYZ") {
    capitals.push((capital, capital.lower_ascii(), 0))
  }

  WeightedTextMeasure.new(costs, capitals)
}

test "free capitals add nothing to a distance" {
  measure = with_free_capitals(levenshtein(10, 10, 10))
  (a, b) = ("ACCOMODATION", "accommodation")
  expect measure.distance(a, b) == 10
  expect measure.score(a, b) == 12.0 / 13.0
  cut_offs.expect_distance(10, limit => measure.distance_within(a, b, limit))
}

fn spelled(word: Word) -> Text { word.map(letter => ["a", "A", "b", "B"][letter]).join("") }

test "without swaps, free capitals act like comparing small letters" (one: Word, other: Word) {
  costs = each(varied_costs.filter(given => given.base is :levenshtein))
  (a, b) = (spelled(one), spelled(other))
  expect with_free_capitals(costs).distance(a, b)
    == WeightedTextMeasure.new(costs, []).distance(a.lower_ascii(), b.lower_ascii())
}

test "a free pair can be a link of a chain" {
  pairs: List<NearPair<Text>> = [("A", "a", 0), ("S", "s", 0), ("a", "s", 6)]
  measure = WeightedTextMeasure.new(levenshtein(10, 10, 10), pairs)
  expect measure.distance("cSt", "cAt") == 6
  expect measure.distance("cAt", "cSt") == 6
  expect measure.score("cSt", "cAt") == 0.8
  expect measure.score("cAt", "cSt") == 0.8
  expect measure.distance("cSt", "cut") == 10
}

test "swapped items aren't replaced, even for free" {
  measure = with_free_capitals(with_swaps(10, 10, 10, 7))
  expect measure.distance("Cta", "cat") == 7
  expect measure.distance("cTa", "cat") == 20
}

test "free capitals don't reach swapped letters" {
  pairs: List<NearPair<Text>> = [("T", "t", 0), ("E", "e", 0), ("H", "h", 0)]
  measure = WeightedTextMeasure.new(with_swaps(10, 10, 10, 7), pairs)
  expect measure.distance(each("teh", "Teh"), "the") == 7
  expect measure.distance("TEH", "the") == 20
}

test "each encoding of an accent needs its own free pair" {
  (composed, decomposed) = ("caf\u{e9}", "cafe\u{301}")
  one = WeightedTextMeasure.new(levenshtein(10, 10, 10), [("\u{e9}", "e", 0)])
  expect one.distance(composed, "cafe") == 0
  expect one.distance(decomposed, "cafe") == 10
  expect one.score(decomposed, "cafe") == 0.75

  pairs: List<NearPair<Text>> = [("\u{e9}", "e", 0), ("e\u{301}", "e", 0)]
  both = WeightedTextMeasure.new(levenshtein(10, 10, 10), pairs)
  expect both.distance(composed, decomposed) == 0
  expect both.score(composed, decomposed) == 0.9999999999999999
}

type Syllable = whistle | slur | trill | buzz

test "a chain of free pairs is free" {
  pairs: List<NearPair<Syllable>> = [(:whistle, :slur, 0), (:slur, :trill, 0)]
  measure = WeightedMeasure.new(levenshtein(3, 4, 5), pairs)
  short: List<Syllable> = [:whistle, :buzz]
  long: List<Syllable> = [:trill, :buzz, :buzz]
  expect measure.distance(short, long) == 3
  expect measure.score(short, long) == 10.0 / 13.0
  expect measure.distance(long, short) == 4
  expect measure.score(long, short) == 10.0 / 14.0
}

test "a free pair puts unequal texts at distance 0, so its measure is no metric" {
  measure = with_free_capitals(each(varied_costs + [levenshtein(1, 1, 1)]))
  expect measure.distance("CAT", "cat") == 0
  cut_offs.expect_distance(0, limit => measure.distance_within("CAT", "cat", limit))
  expect not measure.is_metric()
}

test "only equal texts score 1, and others at distance 0 score just below it" {
  measure = with_free_capitals(each(varied_costs))
  just_below_one = (1.0).nextafter(0.0)
  expect measure.score("CAT", "cat") == just_below_one
  lower = [0.0, 0.99]
  cut_offs.expect_score(just_below_one, limit => measure.score_at_least("CAT", "cat", limit), lower)
  expect measure.score_at_least("Cat", "Cat", 1.0) == 1.0
  expect measure.score("", "") == 1.0
}
