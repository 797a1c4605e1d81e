// Jaro-Winkler similarity, with Winkler's own constants.

import ./cut_off
import ./jaro_score { Counts, max_prefix }

// Returns the score if it's at least `min_score`.
pub fn score_at_least<T: Equal>(a: [T], b: [T], min_score: F64) -> F64? {
  prefix = a.first_items(max_prefix).common_prefix(b).size

  // Fewer matches than this would fall short even if they were all in order.
  needed = try cut_off.least_count(min(a.size, b.size), min_score, matches => {
    jaro_score.upper_bound(matches, a.size, b.size, prefix)
  })

  score = jaro_score.of(try count_matches(a, b, needed), a.size, b.size, prefix)
  if score >= min_score { score } else { none }
}

// Matches each item of `a` with the first equal item of `b` that's near enough and still free. It
// gives up once too few items are left to make `needed` matches.
fn count_matches<T: Equal>(a: [T], b: [T], needed: Size) -> Counts? {
  claim if result is some(counts) {
    jaro_score.are_possible(counts.matches, counts.transpositions, a.size, b.size)
  }

  window = max(max(a.size, b.size) / 2 - 1, 0)

  // free[first..] has the positions of b that can still be matched, in order. Searching only those
  // keeps long sequences quick when they're alike.
  var free = List.filled_by(b.size, at => at), first = 0
  var is_taken = List.filled(b.size, false), matched_in_a = List<Size>()
  matched_in_a.reserve(min(a.size, b.size))
  for at, item in a {
    invariant matched_in_a.size == is_taken.count(taken => taken)
    invariant free.size == b.size and 0 <= first <= min(at + window, b.size)
    invariant every i in first..free.size { 0 <= free[i] <= i and not is_taken[free[i]] }
    invariant every i in at + window..free.size { free[i] == i }
    invariant every j in first..free.size {
      every i in first..j { free[i] < free[j] }
    }

    while first < free.size and free[first] < at - window { first += 1 }
    if matched_in_a.size + min(a.size - at, free.size - first) < needed { return none }

    // No position past the window has been matched yet, so each is still at its own index.
    end = min(at + window + 1, b.size)
    if free[first..end].find_where(position => b[position] == item) is some(skipped) {
      is_taken[free[first + skipped]] = true
      matched_in_a.push(at)
      free.copy_items(first, first + 1, skipped)
      first += 1
    }
  }

  var next = 0, out_of_order = 0
  for at, item in b {
    invariant next == is_taken[..at].count(taken => taken) and 0 <= out_of_order <= next

    if is_taken[at] {
      out_of_order += Int(a[matched_in_a[next]] != item)
      next += 1
    }
  }

  Counts { matches: matched_in_a.size, transpositions: out_of_order / 2 }
}
