// Why the whole numbers that make a score stand for the textbook's fraction.

part of jaro_score

// Whether two sequences of these sizes could have m matches and t transpositions.
pub spec fn are_possible(m: Int, t: Int, a: Int, b: Int) -> Bool {
  0 <= 2 * t <= m <= min(a, b) and max(a, b) <= Size.max_items()
}

// What's missing from Jaro's score is this over a * b * m.
spec fn missing_top(a: Int, b: Int, m: Int, t: Int) -> Int {
  (a - m) * b * m + (b - m) * a * m + t * a * b
}

spec fn scaled_missing(scale: Int, a: Int, b: Int, m: Int, t: Int) -> Int {
  if a * b * m <= 0 { 0 } else { scale * missing_top(a, b, m, t) / (a * b * m) }
}

proof fn is_in_range(scale: Int, a: Int, b: Int, m: Int, t: Int) {
  require are_possible(m, t, a, b), m > 0, scale >= 0
  claim a * b * m > 0 and 0 <= 2 * missing_top(a, b, m, t) <= 5 * (a * b * m)
  claim 0 <= 2 * scaled_missing(scale, a, b, m, t) <= 5 * scale
}

proof fn whole_parts_come_out(x: Int, a: Int, y: Int, b: Int, z: Int, m: Int) {
  spec rests = (x % a * m * b + y % b * m * a) / (a * b)

  require x >= 0, y >= 0, z >= 0, a > 0, b > 0, m > 0

  claim x / a + y / b + (rests + z) / m == (x * b * m + y * a * m + z * a * b) / (a * b * m)

  whole = x / a + y / b + (rests + z) / m
  rest = (rests + z) % m * (a * b) + (x % a * m * b + y % b * m * a) % (a * b)
  division_is_unique(x * b * m + y * a * m + z * a * b, a * b * m, whole, rest)
}

// The tenths of what's missing that the prefix doesn't make up.
spec fn tenths_left(a: Int, b: Int, m: Int, t: Int, prefix: Int) -> Int {
  if scaled_missing(10 * one, a, b, m, t) < 9 * one { 10 - prefix } else { 10 }
}

proof fn steps_of(a: Int, b: Int, m: Int, t: Int, prefix: Prefix) {
  spec steps = steps_below_one(exact_score(a, b, m, t, prefix))

  require are_possible(m, t, a, b), m > 0

  claim steps == scaled_missing(tenths_left(a, b, m, t, prefix) * one, a, b, m, t) / 30
  claim 0 <= steps < one

  (missing, whole) = (missing_top(a, b, m, t), a * b * m)
  tenths = tenths_left(a, b, m, t, prefix)
  is_in_range(tenths * one, a, b, m, t)
  quotient_bound(10 * one * missing, whole, 9 * one)
  exact = exact_score(a, b, m, t, prefix)
  if 10 * missing < 9 * whole {
    // Jaro's score is over 0.7, so this is the textbook's fraction with the bonus.
    prove exact.bottom == 30 * whole and exact.bottom - exact.top == tenths * missing
    divides_in_turn(tenths * one * missing, whole, 30, 1)
  } else {
    divides_in_turn(one * missing, whole, 3, 10)
  }
}

proof fn divides_in_turn(n: Int, first: Int, second: Int, factor: Int) {
  require n >= 0, first > 0, second > 0, factor > 0
  claim factor * n / first / (factor * second) == n / (second * first)

  quotient = n / (second * first)
  quotient_bound(factor * n, first, quotient * factor * second)
}

// No pair with at most `most` matches scores over the bound.
pub proof fn is_upper_bound(most: Size, a: Size, b: Size, m: Int, t: Int, prefix: Prefix) {
  require are_possible(m, t, a, b), m <= most <= min(a, b)
  claim rounded(exact_score(a, b, m, t, prefix)) <= upper_bound(most, a, b, prefix)

  if m > 0 {
    // The bound's own count of what's missing is never too high, at either scale.
    steps_of(a, b, m, t, prefix)
    estimate_is_low(10, most, a, b, m, t)
    estimate_is_low(10 - prefix, most, a, b, m, t)
    missing = estimate(most, a, b)
    tenths = if 10 * missing < 9 * one { 10 - prefix } else { 10 }
    fewer_steps_score_more(tenths * missing / 30, exact_score(a, b, m, t, prefix))
  }
}

proof fn fewer_steps_score_more(steps: Int, fraction: jaro_textbook.Fraction) {
  require 0 <= steps <= steps_below_one(fraction) < one
  claim rounded(fraction) <= score_without(steps)
}

spec fn estimate(most: Int, a: Int, b: Int) -> Int {
  if a <= 0 or b <= 0 { 0 } else { (a - most) * (one / a) + (b - most) * (one / b) }
}

proof fn estimate_is_low(tenths: Int, most: Int, a: Int, b: Int, m: Int, t: Int) {
  spec low = estimate(most, a, b)

  require are_possible(m, t, a, b), 0 < m <= most <= min(a, b), tenths >= 0

  claim 0 <= tenths * low <= scaled_missing(tenths * one, a, b, m, t)

  prove (a - most) * (one / a) * a <= (a - m) * one
  prove (b - most) * (one / b) * b <= (b - m) * one
  prove low * (a * b * m) <= one * missing_top(a, b, m, t)
  quotient_bound(tenths * one * missing_top(a, b, m, t), a * b * m, tenths * low)
}

// Even in the largest pair, one item that's unmatched or transposed takes too much to round away.
pub proof fn is_one_only_if_perfect(a: Int, b: Int, m: Int, t: Int, prefix: Prefix) {
  require are_possible(m, t, a, b)
  claim (rounded(exact_score(a, b, m, t, prefix)) == 1.0) == (m == a and m == b and t == 0)

  if m > 0 {
    steps_of(a, b, m, t, prefix)
    scale = tenths_left(a, b, m, t, prefix) * one
    is_in_range(scale, a, b, m, t)
    if m < a or m < b or t > 0 {
      one_flaw_counts(a, b, m, t)
      quotient_bound(scale * missing_top(a, b, m, t), a * b * m, 1500)
      stays_under_one(exact_score(a, b, m, t, prefix))
    } else {
      prove steps_below_one(exact_score(a, b, m, t, prefix)) == 0
    }
  }
}

proof fn one_flaw_counts(a: Int, b: Int, m: Int, t: Int) {
  require are_possible(m, t, a, b), m > 0, m < a or m < b or t > 0
  claim Size.max_items() * missing_top(a, b, m, t) >= a * b * m

  if m < a {
    prove missing_top(a, b, m, t) >= b * m and Size.max_items() * (b * m) >= a * b * m
  } else if m < b {
    prove missing_top(a, b, m, t) >= a * m and Size.max_items() * (a * m) >= a * b * m
  } else {
    prove missing_top(a, b, m, t) >= a * b and Size.max_items() * (a * b) >= a * b * m
  }
}

proof fn stays_under_one(fraction: jaro_textbook.Fraction) {
  require steps_below_one(fraction) >= 50
  claim rounded(fraction) < 1.0
}
