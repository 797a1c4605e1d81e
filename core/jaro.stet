// Jaro-Winkler similarity, with Winkler's own constants.

import ./cut_off

// A common prefix earns a bonus for at most this many items.
const max_prefix = 4

// Returns the score if it's at least `min_score`.
pub fn score_at_least<T: Equal>(a: [T], b: [T], min_score: F64) -> F64? {
  prefix = a.first_items(max_prefix).common_prefix(b).size

  // Fewer matches than this would fall short even if they were all in order.
  needed = try cut_off.least_count(min(a.size, b.size), min_score, matches => {
    score_of(Counts { matches, transpositions: 0 }, a.size, b.size, prefix)
  })

  score = score_of(try count_matches(a, b, needed), a.size, b.size, prefix)
  if score >= min_score { score } else { none }
}

// A transposition is two matches that are out of order. An odd one over isn't counted.
type Counts { matches: Size, transpositions: Size }

// Matches each item of `a` with the first equal item of `b` that's near enough and still free. It
// gives up once too few items are left to make `needed` matches.
fn count_matches<T: Equal>(a: [T], b: [T], needed: Size) -> Counts? {
  window = max(max(a.size, b.size) / 2 - 1, 0)

  // free[first..] has the positions of b that can still be matched, in order. Searching only those
  // keeps long sequences quick when they're alike.
  var free = List.filled_by(b.size, at => at), first = 0
  var is_taken = List.filled(b.size, false), matched_in_a = List<Size>()
  matched_in_a.reserve(min(a.size, b.size))
  for at, item in a {
    invariant matched_in_a.size == is_taken.count(taken => taken)
    invariant free.size == b.size and 0 <= first <= min(at + window, b.size)
    invariant every i in first..free.size { 0 <= free[i] <= i and not is_taken[free[i]] }
    invariant every i in at + window..free.size { free[i] == i }
    invariant every j in first..free.size {
      every i in first..j { free[i] < free[j] }
    }

    while first < free.size and free[first] < at - window { first += 1 }
    if matched_in_a.size + min(a.size - at, free.size - first) < needed { return none }

    // No position past the window has been matched yet, so each is still at its own index.
    end = min(at + window + 1, b.size)
    if free[first..end].find_where(position => b[position] == item) is some(skipped) {
      is_taken[free[first + skipped]] = true
      matched_in_a.push(at)
      free.copy_items(first, first + 1, skipped)
      first += 1
    }
  }

  var next = 0, out_of_order = 0
  for at, item in b {
    invariant next == is_taken[..at].count(taken => taken)

    if is_taken[at] {
      out_of_order += Int(a[matched_in_a[next]] != item)
      next += 1
    }
  }

  Counts { matches: matched_in_a.size, transpositions: out_of_order / 2 }
}

// Works with whole numbers until one last division. Adding up three rounded fractions would put
// some scores of exactly 0.7 over Winkler's threshold, and some of exactly 0.8 under a cut-off.
fn score_of(counts: Counts, a_size: Size, b_size: Size, prefix: Size) -> F64 {
  if a_size == 0 and b_size == 0 { return 1.0 }
  if counts.matches == 0 { return 0.0 }
  (matches, a, b) = (F64(counts.matches), F64(a_size), F64(b_size))

  // Jaro's score is 1 - missing / whole.
  whole = 3.0 * matches * (a * b)
  unmatched = (a - matches) * b + (b - matches) * a
  missing = unmatched * matches + F64(counts.transpositions) * (a * b)

  // If that's over 0.7, each item of the prefix makes up a tenth of what's missing.
  tenths = if 10.0 * missing < 3.0 * whole { F64(10 - prefix) } else { 10.0 }
  (10.0 * whole - tenths * missing) / (10.0 * whole)
}
