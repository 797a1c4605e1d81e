// These give the counts directly, so they reach sizes that no test could hold.

import random
import ../tests/plain

type Bits = Int where 0 <= it <= 48

fn expect_exact(matches: Size, transpositions: Size, a_size: Size, b_size: Size, prefix: Prefix) {
  score = of(Counts { matches, out_of_order: 2 * transpositions }, a_size, b_size, prefix)
  expect score == plain.jaro_winkler_of(a_size, b_size, matches, transpositions, prefix)
  expect score <= upper_bound(matches, a_size, b_size, prefix)
}

test "a score is the float nearest to the exact fraction" (seed: u32, a_bits: Bits, b_bits: Bits) {
  var rng = random.new(seed)
  (a_size, b_size) = (rng.between(1, 1 << a_bits), rng.between(1, 1 << b_bits))
  matches = each(min(a_size, b_size), rng.between(1, min(a_size, b_size)))
  expect_exact(matches, rng.between(0, matches / 2), a_size, b_size, rng.between(0, 4))
}

test "a score at the threshold of 0.7, or one count from it, is the nearest float" (
  seed: u32,
  bits: Bits,
) {
  var rng = random.new(seed)
  unit = rng.between(2, max(2, (1 << bits) / 200))

  // With any unit, each of these has a Jaro score of exactly 0.7.
  (matches, swaps, a, b) = each((10, 4, 10, 20), (10, 1, 10, 50), (30, 7, 45, 45), (20, 0, 20, 200))
  counts = Counts { matches: matches * unit, out_of_order: 2 * swaps * unit }
  expect of(counts, a * unit, b * unit, 4) == 0.7
  for change in -1..=1 {
    expect_exact(matches * unit, swaps * unit, a * unit, b * unit + change, 4)
    expect_exact(matches * unit, max(0, swaps * unit + change), a * unit, b * unit, 4)
  }
}

test "one item in the largest pair still counts" {
  size = Size.max_items()
  expect of(Counts { matches: size, out_of_order: 0 }, size, size, 4) == 1.0
  expect of(Counts { matches: size, out_of_order: 2 }, size, size, 4) < 1.0
  expect of(Counts { matches: size - 1, out_of_order: 0 }, size - 1, size, 4) < 1.0
}

// A bound that's too high would lose no pair, but the cut-off would no longer stop early.
test "the upper bound is close to the best score" (seed: u32) {
  var rng = random.new(seed)
  (a_size, b_size) = (rng.between(1, 1_000_003), rng.between(1, 1_000_003))
  matches = rng.between(1, min(a_size, b_size))
  expect upper_bound(matches, a_size, b_size, 0)
    <= of(Counts { matches, out_of_order: 0 }, a_size, b_size, 0) + 1e-9
}
