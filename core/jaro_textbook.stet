// Jaro-Winkler similarity as textbooks define it. This is only for claims, and is never compiled.

pub spec data Fraction { top: Int, bottom: Int }

// The score for two sizes, m matches, t transpositions and a common prefix.
pub spec fn exact_score(a: Int, b: Int, m: Int, t: Int, prefix: Int) -> Fraction {
  if a == 0 and b == 0 { return Fraction { top: 1, bottom: 1 } }
  if m == 0 { return Fraction { top: 0, bottom: 1 } }

  // Jaro's score is (m / a + m / b + (m - t) / m) / 3.
  top = m * m * b + m * m * a + (m - t) * a * b
  bottom = 3 * a * b * m
  if 10 * top <= 7 * bottom { return Fraction { top, bottom } }
  Fraction { top: 10 * top + prefix * (bottom - top), bottom: 10 * bottom }
}

// How far a fraction is below 1, in whole steps of 2^-56.
pub spec fn steps_below_one(fraction: Fraction) -> Int {
  if fraction.bottom <= 0 { return 0 }
  ((fraction.bottom - fraction.top) << 56) / fraction.bottom
}

// The float that's nearest to the middle of the step that a fraction lies in. From 1/8 up, no float
// is nearer to the fraction itself.
pub spec fn rounded(fraction: Fraction) -> F64 {
  steps = steps_below_one(fraction)
  if 0 <= steps < 1 << 56 { F64((1 << 57) - 2 * steps - 1) / F64(1 << 57) } else { 0.0 }
}
