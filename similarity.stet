// Measures how alike two texts are, or two sequences of any items that `==` can compare.

pub module

// Read "Releases" in AGENTS.md before you change generic code, here or in core/.
must not panic

part weighted, weighted_text

import unicode
import ./core/band
import ./core/chains { Chains }
import ./core/comparisons { Comparison }
import ./core/costs
import ./core/cut_off
import ./core/defined_scores { defined_score }
import ./core/diagonals
import ./core/jaro
import ./core/making { is_acceptable, is_made_from, makes_a_metric }
import ./core/measures
import ./core/near_pairs
import ./core/prices { Prices }
import ./core/recurrence
import ./core/refusals
import ./core/shares { share }
import ./core/weighted_recurrence { Weights }
import ./core/weighted_scoring
import ./lemmas/relabeling

// One of `:levenshtein`, `:restricted_damerau`, `:damerau` and `:jaro_winkler`. `measure.is_metric`
// says whether its `distance` is a metric. It says nothing of scores.
pub type Measure = measures.Measure

// A measure that counts edits, which is any but `:jaro_winkler`.
pub type EditMeasure = measures.EditMeasure

// Returns the fewest edits that turn `a` into `b`. An edit inserts, deletes or replaces one item.
// Under the Damerau measures it may also swap two neighbors, and under the restricted one, swapped
// items are edited no further and nothing is put in or taken out between them.
pub fn distance<T: Equal>(measure: EditMeasure, a: [T], b: [T]) -> Size {
  claim result == recurrence.distance(measure, a, b)
  claim never panics
  claim terminates

  // Replacing every item always works, so the search is only for something better.
  longer = max(a.size, b.size)
  distance_within(measure, a, b, longer - 1) else longer
}

// Returns the distance if it's at most `max_distance`, and otherwise none. The lower the cut-off,
// the sooner a distant pair is given up.
pub fn distance_within<T: Equal>(measure: EditMeasure, a: [T], b: [T], max_distance: Int) -> Size? {
  spec distance = recurrence.distance(measure, a, b)

  claim if distance <= max_distance { result == distance } else { result is none }
  claim never panics
  claim terminates

  diagonals.search(measure, a, b, max_distance)
}

// Returns how alike `a` and `b` are, from 0 to 1, where only equal sequences get 1. For a measure
// that counts edits, that's 1 - distance / the longer size.
pub fn score<T: Equal>(measure: Measure, a: [T], b: [T]) -> F64 {
  claim result == defined_score(measure, a, b)
  claim 0.0 <= result <= 1.0
  claim never panics
  claim terminates

  if measure is :jaro_winkler { return jaro.score(a, b) }
  longer = max(a.size, b.size)
  share(longer - distance(measure, a, b), longer)
}

// Returns the score if it's at least `min_score`, and otherwise none. The higher the cut-off, the
// sooner a distant pair is given up.
pub fn score_at_least<T: Equal>(measure: Measure, a: [T], b: [T], min_score: F64) -> F64? {
  spec expected = defined_score(measure, a, b)

  claim if expected >= min_score { result == expected } else { result is none }
  claim never panics
  claim terminates

  if measure is :jaro_winkler { return jaro.score_at_least(a, b, min_score) }
  longer = max(a.size, b.size)
  needed = try cut_off.least_count(longer, min_score, unedited => share(unedited, longer))
  edits = try distance_within(measure, a, b, longer - needed)
  share(longer - edits, longer)
}

// Splits a text into the characters that a person sees (Unicode's extended grapheme clusters),
// which are what the text functions compare. Nothing is normalized, and case matters.
pub fn characters(text: Str) -> List<Str> {
  // This is what lets the text functions compare such a text's bytes instead.
  claim if has_byte_characters(text) {
    result.size == text.size and every at in 0..text.size { result[at].bytes == [text[at]] }
  }

  claim never panics
  claim terminates

  unicode.graphemes(text).list()
}

// Returns the `distance` between two texts' characters.
pub fn text_distance(measure: EditMeasure, a: Str, b: Str) -> Size {
  claim result == recurrence.distance(measure, characters(a), characters(b))
  claim never panics
  claim terminates

  if has_byte_characters(a) and has_byte_characters(b) {
    proof relabeling.keeps_distance(measure, a.bytes, b.bytes, characters(a), characters(b))
    return distance(measure, a.bytes, b.bytes)
  }

  distance(measure, characters(a), characters(b))
}

// Returns the `text_distance` if it's at most `max_distance`, and otherwise none.
pub fn text_distance_within(measure: EditMeasure, a: Str, b: Str, max_distance: Int) -> Size? {
  spec expected = recurrence.distance(measure, characters(a), characters(b))

  claim if expected <= max_distance { result == expected } else { result is none }
  claim never panics
  claim terminates

  if has_byte_characters(a) and has_byte_characters(b) {
    proof relabeling.keeps_distance(measure, a.bytes, b.bytes, characters(a), characters(b))
    return distance_within(measure, a.bytes, b.bytes, max_distance)
  }

  distance_within(measure, characters(a), characters(b), max_distance)
}

// Returns the `score` of two texts' characters.
pub fn text_score(measure: Measure, a: Str, b: Str) -> F64 {
  claim result == defined_score(measure, characters(a), characters(b))
  claim 0.0 <= result <= 1.0
  claim never panics
  claim terminates

  if has_byte_characters(a) and has_byte_characters(b) {
    proof bytes_score_the_same(measure, a, b)
    return score(measure, a.bytes, b.bytes)
  }

  score(measure, characters(a), characters(b))
}

// Returns the `text_score` if it's at least `min_score`, and otherwise none.
pub fn text_score_at_least(measure: Measure, a: Str, b: Str, min_score: F64) -> F64? {
  spec expected = defined_score(measure, characters(a), characters(b))

  claim if expected >= min_score { result == expected } else { result is none }
  claim never panics
  claim terminates

  if has_byte_characters(a) and has_byte_characters(b) {
    proof bytes_score_the_same(measure, a, b)
    return score_at_least(measure, a.bytes, b.bytes, min_score)
  }

  score_at_least(measure, characters(a), characters(b), min_score)
}

// Whether each byte is a character, so that the text needn't be split. In ASCII, only CR LF isn't.
fn has_byte_characters(text: Str) -> Bool { text.bytes.all(byte => byte < 0x80 and byte != '\r') }

proof fn bytes_score_the_same(measure: Measure, a: Str, b: Str) {
  require has_byte_characters(a), has_byte_characters(b)
  claim defined_score(measure, a.bytes, b.bytes)
    == defined_score(measure, characters(a), characters(b))

  if measure is :jaro_winkler {
    relabeling.keeps_jaro_winkler(a.bytes, b.bytes, characters(a), characters(b))
  } else {
    relabeling.keeps_distance(measure, a.bytes, b.bytes, characters(a), characters(b))
  }
}
