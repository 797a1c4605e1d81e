// The weighted measure for texts.

part of similarity

// A `WeightedMeasure` whose items are a text's `characters`. Unlike other items, those can be
// hashed, so a call takes no longer however many are `paired`.
pub type WeightedTextMeasure { prices: Prices, paired: Set<Text> }

// Fails where `WeightedMeasure.new` would, or if a side of a pair isn't exactly one character.
pub fn WeightedTextMeasure.new(edit_costs: Costs, pairs: [NearPair<Text>]) -> WeightedTextMeasure
    fails Refusal {
  claim succeeds
    == (is_acceptable(edit_costs, pairs) and every pair in pairs {
      characters(pair.0).size == 1 and characters(pair.1).size == 1
    })

  claim if succeeds { result.is_metric() == makes_a_metric(edit_costs, pairs) }
  claim if succeeds { is_made_from(result.weights(), edit_costs, borrowed(pairs)) }
  claim if fails :too_many_items(at) { near_pairs.goes_over_the_limit(pairs, at) }

  claim never panics
  claim terminates

  for at, (one, other, _) in pairs {
    if characters(one).size != 1 or characters(other).size != 1 { fail :not_one_character(at) }
  }

  measure = WeightedMeasure.new(edit_costs, pairs)
  paired = Set.of(measure.paired)
  prove paired.keys() == measure.paired
  prove every pair in pairs {
    keeps_number(paired.keys(), pair.0) and keeps_number(paired.keys(), pair.1)
  }

  WeightedTextMeasure { prices: take measure.prices, paired }
}

// Whether `distance` is a metric, which it never is with a free pair. It says nothing of scores.
pub fn WeightedTextMeasure.is_metric(self) -> Bool { @prices.is_metric() }

// Returns the least total cost of the base's edits that turn a's characters into b's.
pub fn WeightedTextMeasure.distance(self, a: Str, b: Str) -> Int {
  claim result == weighted_recurrence.distance(@weights(), characters(a), characters(b))
  claim never panics
  claim terminates

  weighted_scoring.distance(@comparison(characters(a), characters(b)))
}

// Returns the distance if it's at most `max_distance`, which is a cost, and otherwise none.
pub fn WeightedTextMeasure.distance_within(self, a: Str, b: Str, max_distance: Int) -> Int? {
  spec expected = weighted_recurrence.distance(@weights(), characters(a), characters(b))

  claim if expected <= max_distance { result == expected } else { result is none }
  claim never panics
  claim terminates

  band.search(@comparison(characters(a), characters(b)), max_distance)
}

// Returns how alike the texts' characters are, from 0 to 1, as `WeightedMeasure.score` does.
pub fn WeightedTextMeasure.score(self, a: Str, b: Str) -> F64 {
  claim result == weighted_recurrence.score(@weights(), characters(a), characters(b))
  claim 0.0 <= result <= 1.0
  claim never panics
  claim terminates

  weighted_scoring.score(@comparison(characters(a), characters(b)))
}

// Returns the score if it's at least `min_score`, and otherwise none.
pub fn WeightedTextMeasure.score_at_least(self, a: Str, b: Str, min_score: F64) -> F64? {
  spec expected = weighted_recurrence.score(@weights(), characters(a), characters(b))

  claim if expected >= min_score { result == expected } else { result is none }
  claim never panics
  claim terminates

  weighted_scoring.score_at_least(@comparison(characters(a), characters(b)), min_score)
}

internal spec fn WeightedTextMeasure.weights(self) -> Weights<Str> {
  Weights {
    costs: @prices.costs,
    paired: @paired.keys().map(item => item[..]),
    chains: @prices.chains,
  }
}

fn WeightedTextMeasure.comparison(self, a: [Str], b: [Str]) -> Comparison<Str> {
  claim identical(result.grid(), weighted_recurrence.grid_of(@weights(), a, b))

  @prices.comparison(a, b, item => @paired.position(item))
}

// This is only for claims, which compare a pair's sides with a text's borrowed characters.
internal fn borrowed(pairs: [NearPair<Text>]) -> List<NearPair<Str>> {
  pairs.map(pair => (pair.0[..], pair.1[..], pair.2))
}

// The pairs were numbered as Texts, but `weights` has Strs, as a text's characters are. This says
// that an item has the same number either way, so the table of chains is right for both.
spec fn keeps_number(paired: [Text], item: Text) -> Bool {
  near_pairs.number<Str>(paired.map(other => other[..]), item) == near_pairs.number(paired, item)
}
