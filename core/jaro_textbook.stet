// Jaro-Winkler similarity as textbooks define it. This is only for claims, and is never compiled.

pub spec data Fraction { top: Int, bottom: Int }

// The score of two sequences.
pub spec fn score<T: Equal>(a: [T], b: [T]) -> F64 {
  rounded(exact_score(a.size, b.size, matches(a, b), transpositions(a, b), prefix(a, b, 0)))
}

pub spec fn matches<T: Equal>(a: [T], b: [T]) -> Int { matching(a, b, a.size).in_a.size }

pub spec fn out_of_order<T: Equal>(a: [T], b: [T]) -> Int {
  out_of_order_in(a, b, matching(a, b, a.size), b.size)
}

// Half the matches that are out of order, rounded down.
pub spec fn transpositions<T: Equal>(a: [T], b: [T]) -> Int { out_of_order(a, b) / 2 }

// Where the common prefix ends, looking from `at` on, or 4 if it's longer.
pub spec fn prefix<T: Equal>(a: [T], b: [T], at: Int) -> Int {
  decreases max(4 - at, 0)
  claim at <= result <= max(at, 4)

  if at < 4 and same(a, b, at, at) { prefix(a, b, at + 1) } else { at }
}

// The positions of a that have been matched, in order, and whether each position of b has.
pub spec data Matching { in_a: List<Int>, is_taken: List<Bool> }

// Gives each of the first n items of a its partner in turn, if it has one.
pub spec fn matching<T: Equal>(a: [T], b: [T], n: Int) -> Matching {
  opaque

  claim result.is_taken.size == b.size

  if n <= 0 { return Matching { in_a: [], is_taken: b.map(_ => false) } }
  before = matching(a, b, n - 1)
  j = partner(a, b, before.is_taken, n - 1, 0)
  if j == b.size { return before }
  Matching { in_a: before.in_a + [n - 1], is_taken: before.is_taken.with_item_at(j, true) }
}

// The first position of b, from j on, that a[i] can be matched with, or else b.size.
pub spec fn partner<T: Equal>(a: [T], b: [T], is_taken: [Bool], i: Int, j: Int) -> Int {
  require j >= 0
  decreases max(b.size - j, 0)
  claim result == b.size or (j <= result < b.size and can_match(a, b, is_taken, i, result))
  claim every earlier in j..result { not can_match(a, b, is_taken, i, earlier) }

  if j >= b.size { return b.size }
  if can_match(a, b, is_taken, i, j) { j } else { partner(a, b, is_taken, i, j + 1) }
}

pub spec fn can_match<T: Equal>(a: [T], b: [T], is_taken: [Bool], i: Int, j: Int) -> Bool {
  is_near = i - window(a.size, b.size) <= j <= i + window(a.size, b.size)
  is_near and same(a, b, i, j) and j < is_taken.size and not is_taken[j]
}

// How far apart two items may be, and still be matched.
pub spec fn window(a_size: Int, b_size: Int) -> Int { max(max(a_size, b_size) / 2 - 1, 0) }

// Lines up the matched items of a with those of b[..n], and counts the pairs that differ.
pub spec fn out_of_order_in<T: Equal>(a: [T], b: [T], found: Matching, n: Int) -> Int {
  claim result >= 0

  if n <= 0 or n > found.is_taken.size { return 0 }
  rank = found.is_taken[..n - 1].count(taken => taken)
  differs = found.is_taken[n - 1] and not same(a, b, found.in_a.get(rank) else -1, n - 1)
  out_of_order_in(a, b, found, n - 1) + if differs { 1 } else { 0 }
}

pub spec fn same<T: Equal>(a: [T], b: [T], i: Int, j: Int) -> Bool {
  0 <= i < a.size and 0 <= j < b.size and a[i] == b[j]
}

// The score for two sizes, m matches, t transpositions and a common prefix.
pub spec fn exact_score(a: Int, b: Int, m: Int, t: Int, prefix: Int) -> Fraction {
  if a == 0 and b == 0 { return Fraction { top: 1, bottom: 1 } }
  if m == 0 { return Fraction { top: 0, bottom: 1 } }

  // Jaro's score is (m / a + m / b + (m - t) / m) / 3.
  top = m * m * b + m * m * a + (m - t) * a * b
  bottom = 3 * a * b * m
  if 10 * top <= 7 * bottom { return Fraction { top, bottom } }
  Fraction { top: 10 * top + prefix * (bottom - top), bottom: 10 * bottom }
}

// How far a fraction is below 1, in whole steps of 2^-56.
pub spec fn steps_below_one(fraction: Fraction) -> Int {
  if fraction.bottom <= 0 { return 0 }
  ((fraction.bottom - fraction.top) << 56) / fraction.bottom
}

// The float that's nearest to the middle of the step that a fraction lies in. From 1/8 up, no float
// is nearer to the fraction itself.
pub spec fn rounded(fraction: Fraction) -> F64 {
  claim 0.0 <= result <= 1.0

  steps = steps_below_one(fraction)
  if 0 <= steps < 1 << 56 { F64((1 << 57) - 2 * steps - 1) / F64(1 << 57) } else { 0.0 }
}
