// How many matches Jaro-Winkler can find.

import ../core/jaro_score
import ../core/jaro_textbook { matches, matching, out_of_order_in, transpositions, window }

pub proof fn are_possible<T: Equal>(a: [T], b: [T]) {
  require max(a.size, b.size) <= Size.max_items()
  claim jaro_score.are_possible(matches(a, b), transpositions(a, b), a.size, b.size)

  one_partner_each(a, b, a.size)
}

pub proof fn one_partner_each<T: Equal>(a: [T], b: [T], n: Int) {
  spec found = matching(a, b, n)

  require n >= 0
  decreases n

  claim found.in_a.size == found.is_taken.count(taken => taken) <= n

  if n > 0 { one_partner_each(a, b, n - 1) }
}

// Once b[..at] holds every match, the rest of b adds nothing to the count.
pub proof fn only_matches_are_out_of_order<T: Equal>(a: [T], b: [T], at: Int, n: Int) {
  spec found = matching(a, b, a.size)

  require 0 <= at <= n <= b.size
  require found.is_taken[..at].count(taken => taken) == found.is_taken.count(taken => taken)
  decreases n

  claim out_of_order_in(a, b, found, n) == out_of_order_in(a, b, found, at)

  if at < n { only_matches_are_out_of_order(a, b, at, n - 1) }
}

// Each match after a[..at] uses up an item of a, and one of the positions of b that are still free
// and haven't been left behind.
pub proof fn few_are_left<T: Equal>(a: [T], b: [T], at: Int, free: [Int]) {
  spec found = matching(a, b, at)
  spec start = min(max(at - window(a.size, b.size), 0), b.size)

  require 0 <= at <= a.size, every j in start..b.size { found.is_taken[j] or free.has(j) }

  claim matches(a, b) <= found.in_a.size + min(a.size - at, free.size)

  later_matches(a, b, at, a.size, start)
  lists_them_all(found.is_taken, start, b.size, free)
}

proof fn later_matches<T: Equal>(a: [T], b: [T], at: Int, n: Int, start: Int) {
  spec before = matching(a, b, at)
  spec after = matching(a, b, n)

  require 0 <= at <= n, 0 <= start <= b.size, start <= max(at - window(a.size, b.size), 0)
  decreases n

  claim after.in_a.size - before.in_a.size <= n - at
  claim after.in_a.size - before.in_a.size
    == count_free(before.is_taken[start..]) - count_free(after.is_taken[start..])

  if at < n { later_matches(a, b, at, n - 1, start) }
}

spec fn count_free(is_taken: [Bool]) -> Int { is_taken.count(taken => not taken) }

proof fn lists_them_all(is_taken: [Bool], start: Int, end: Int, free: [Int]) {
  require 0 <= start <= end <= is_taken.size, every j in start..end { is_taken[j] or free.has(j) }
  decreases end
  claim count_free(is_taken[start..end]) <= free.count(j => j < end)

  if start < end { lists_them_all(is_taken, start, end - 1, free) }
}
