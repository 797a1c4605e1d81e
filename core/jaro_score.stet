// Turns what Jaro-Winkler has counted into a score.
//
// This works in whole numbers until one last rounding. In floats, some scores of exactly 0.7 would
// be over Winkler's threshold, and some of exactly 0.8 would be under a cut-off.
//
// Jaro's score is 1 - missing / 3, where `missing` adds up three fractions: the unmatched share of
// each sequence, and the transpositions for each match. If that score is over 0.7, each item of the
// common prefix makes up a tenth of what's missing.

part jaro_fractions

import ./jaro_textbook { exact_score, rounded, steps_below_one }

// A common prefix earns a bonus for at most this many items.
pub const max_prefix = 4

pub type Prefix = Int where 0 <= it <= max_prefix

// Fractions are kept as multiples of 1 / one. Any score but 0 is over 1/8, where floats are at
// least two such steps apart, so knowing which step a score lies in is enough to round it.
const one = 1 << 56

// Up to this size, a product of three sizes easily fits in an Int.
const max_short_size = 1 << 16

// What `add_fractions` is given is under a product of two sizes.
const max_numerator: i128 = i128(1) << 112

// How many items are matched, and how many of those are out of order.
pub data Counts { matches: Size, out_of_order: Size }

// A transposition is two matches that are out of order. An odd one over isn't counted.
fn Counts.transpositions(self) -> Size { @out_of_order / 2 }

// Whether two sequences of these sizes could have these counts.
// For releases (AGENTS.md), this is a plain `require` below, and not a `proved` one.
pub fn Counts.fit(self, a_size: Size, b_size: Size) -> Bool {
  @out_of_order <= @matches <= min(a_size, b_size) and max(a_size, b_size) <= Size.max_items()
}

// Returns the float that's nearest to the exact score.
pub fn of(counts: Counts, a_size: Size, b_size: Size, prefix: Prefix) -> F64 {
  require counts.fit(a_size, b_size)
  claim result
    == rounded(exact_score(a_size, b_size, counts.matches, counts.transpositions(), prefix))
  claim never panics

  if counts.matches == 0 {
    return if a_size == 0 and b_size == 0 { 1.0 } else { 0.0 }
  }

  var missing = missing_times(10 * one, counts, a_size, b_size)
  if prefix > 0 and missing < 9 * one {
    missing = missing_times((10 - prefix) * one, counts, a_size, b_size)
  }

  proof steps_of(a_size, b_size, counts.matches, counts.transpositions(), prefix)
  score_without(missing / 30)
}

// Returns at least the score of any pair with no more matches, and very little more than the best
// such score. It's much quicker than `of`, for the search that a cut-off makes.
pub fn upper_bound(matches: Size, a_size: Size, b_size: Size, prefix: Prefix) -> F64 {
  require matches <= min(a_size, b_size)
  claim never panics

  if a_size == 0 or b_size == 0 { return 1.0 }
  missing = (a_size - matches) * (one / a_size) + (b_size - matches) * (one / b_size)
  tenths = if 10 * missing < 9 * one { 10 - prefix } else { 10 }
  score_without(tenths * missing / 30)
}

// Rounds a score that falls short of 1 by `steps` and a fraction of one more. The middle of that
// step stands for all of it.
fn score_without(steps: Int) -> F64 { F64(2 * (one - steps) - 1) / F64(2 * one) }

// Returns scale * missing, rounded down.
fn missing_times(scale: Int, counts: Counts, a_size: Size, b_size: Size) -> Int {
  require 0 <= scale <= 10 * one, counts.matches > 0, counts.fit(a_size, b_size)
  claim result == scaled_missing(scale, a_size, b_size, counts.matches, counts.transpositions())
  claim never panics

  (matches, transpositions) = (counts.matches, counts.transpositions())
  if max(a_size, b_size) <= max_short_size {
    unmatched = (a_size - matches) * b_size + (b_size - matches) * a_size
    top = unmatched * matches + transpositions * a_size * b_size
    proof is_in_range(scale, a_size, b_size, matches, transpositions)
    return Int(i128(scale) * top / (a_size * b_size * matches))
  }

  // A common denominator could overflow even an i128, so the whole parts are taken out first.
  (in_a, in_b) = (i128(scale) * (a_size - matches), i128(scale) * (b_size - matches))
  rests = add_fractions(in_a % a_size * matches, a_size, in_b % b_size * matches, b_size)
  proof {
    whole_parts_come_out(in_a, a_size, in_b, b_size, scale * transpositions, matches)
    is_in_range(scale, a_size, b_size, matches, transpositions)
  }

  Int(in_a / a_size + in_b / b_size + (rests + i128(scale) * transpositions) / matches)
}

// Returns x / a + y / b, rounded down.
fn add_fractions(x: i128, a: Size, y: i128, b: Size) -> i128 {
  require 0 <= x < max_numerator, 0 <= y < max_numerator, a > 0, b > 0
  claim result == (x * b + y * a) / (a * b)
  claim never panics

  x / a + y / b + Int(x % a * b + y % b * a >= i128(a) * b)
}
