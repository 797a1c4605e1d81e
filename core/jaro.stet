// Jaro-Winkler similarity, with Winkler's own constants.

import ../lemmas/matchings
import ../lemmas/perfect_score
import ./cut_off
import ./defined_scores { defined_jaro_winkler }
import ./jaro_score { Counts, Prefix, max_prefix }
import ./jaro_textbook as textbook
import ./measures { just_below_one }

// The positions of a that are matched, in order, and whether each position of b is.
data Matching { in_a: List<Size>, is_taken: List<Bool> }

// For releases (AGENTS.md), this has all that the guards need to know of a matching.
fn Matching.fits(self, a_size: Size, b_size: Size) -> Bool {
  @in_a.size <= min(a_size, b_size) and @in_a.all(at => at < a_size) and @is_taken.size == b_size
}

// Returns the score. With no matches needed, the count is never given up.
pub fn score<T: Equal>(a: [T], b: [T]) -> F64 {
  claim result == defined_jaro_winkler(a, b)

  proof perfect_score.when_textbook_gives_one(a, b)

  counts = count_matches(a, b, 0) else never
  score_of(counts, a.size, b.size, common_prefix(a, b))
}

// Returns the score if it's at least `min_score`.
pub fn score_at_least<T: Equal>(a: [T], b: [T], min_score: F64) -> F64? {
  spec expected = defined_jaro_winkler(a, b)

  claim if expected >= min_score { result == expected } else { result is none }

  prefix = common_prefix(a, b)

  spec matches = textbook.matches(a, b)
  spec transpositions = textbook.transpositions(a, b)
  proof matchings.are_possible(a, b)
  prove every most in matches..min(a.size, b.size) + 1 {
    expected <= jaro_score.upper_bound(most, a.size, b.size, prefix)
  } by {
    jaro_score.is_upper_bound(most, a.size, b.size, matches, transpositions, prefix)
  }

  // Fewer matches than this would fall short even if they were all in order.
  needed = try cut_off.least_count(min(a.size, b.size), min_score, most => {
    jaro_score.upper_bound(most, a.size, b.size, prefix)
  })

  proof perfect_score.when_textbook_gives_one(a, b)
  found = score_of(try count_matches(a, b, needed), a.size, b.size, prefix)
  if found >= min_score { found } else { none }
}

// If `==` has a tolerance, a single match can be out of order. The textbook doesn't count that, and
// may then give unequal sequences a score of 1.
fn score_of(counts: Counts, a_size: Size, b_size: Size, prefix: Prefix) -> F64 {
  require counts.fit(a_size, b_size)

  found = jaro_score.of(counts, a_size, b_size, prefix)
  if found == 1.0 and counts.out_of_order > 0 { just_below_one } else { found }
}

// Counts the items that the sequences begin with in common, up to the most that earn a bonus.
fn common_prefix<T: Equal>(a: [T], b: [T]) -> Size {
  claim result <= max_prefix
  claim result == textbook.prefix(a, b, 0)

  a.first_items(max_prefix).common_prefix(b).size
}

// Returns none if it finds early that there are fewer than `needed` matches.
fn count_matches<T: Equal>(a: [T], b: [T], needed: Size) -> Counts? {
  // For releases (AGENTS.md), these two are all that the callers' guards need.
  claim if needed == 0 { result is not none }
  claim if result is some(counts) { counts.fit(a.size, b.size) }

  claim if result is some(counts) {
    counts.matches == textbook.matches(a, b) and counts.out_of_order == textbook.out_of_order(a, b)
  } else {
    textbook.matches(a, b) < needed
  }

  found = try find_matches(a, b, needed)
  Counts { matches: found.in_a.size, out_of_order: count_out_of_order(a, b, found) }
}

// Matches each item of `a` with the first equal item of `b` that's near enough and still free. It
// gives up once too few items are left to make `needed` matches.
fn find_matches<T: Equal>(a: [T], b: [T], needed: Size) -> Matching? {
  claim if needed == 0 { result is not none }
  claim if result is some(found) { found.fits(a.size, b.size) }

  claim if result is some(found) {
    is_textbooks(a, b, found)
  } else {
    textbook.matches(a, b) < needed
  }

  window = max(max(a.size, b.size) / 2 - 1, 0)

  // free[first..] has the positions of b that can still be matched, in order. Searching only those
  // keeps long sequences quick when they're alike.
  var free = List.filled_by(b.size, at => at), first = 0
  var is_taken = List.filled(b.size, false), matched_in_a = List<Size>()
  matched_in_a.reserve(min(a.size, b.size))
  for at, item in a {
    invariant matched_in_a == textbook.matching(a, b, at).in_a
    invariant is_taken == textbook.matching(a, b, at).is_taken
    invariant matched_in_a.size == is_taken.count(taken => taken) <= at
    invariant free.size == b.size and 0 <= first <= min(at + window, b.size)
    invariant every i in first..free.size { 0 <= free[i] <= i and not is_taken[free[i]] }
    invariant every i in at + window..free.size { free[i] == i }
    invariant every j in first..free.size {
      every i in first..j { free[i] < free[j] }
    }

    // The list leaves out no position that's still free.
    invariant every j in max(at - window, 0)..b.size { is_taken[j] or free[first..].has(j) }

    while first < free.size and free[first] < at - window { first += 1 }
    proof matchings.few_are_left(a, b, at, free[first..])
    if matched_in_a.size + min(a.size - at, free.size - first) < needed { return none }

    // No position past the window has been matched yet, so each is still at its own index.
    end = min(at + window + 1, b.size)
    spec partner = textbook.partner(a, b, is_taken, at, 0)
    proof unfold textbook.matching(a, b, at + 1)
    if free[first..end].find_where(position => item == b[position]) is some(skipped) {
      prove partner == free[first + skipped]
      is_taken[free[first + skipped]] = true
      matched_in_a.push(at)
      spec before = free
      free.copy_items(first, first + 1, skipped)
      proof keeps_the_others(before, free, first, skipped)
      first += 1
    } else {
      prove partner == b.size
    }
  }

  Matching { in_a: matched_in_a, is_taken }
}

// Lines up the matched items of `a` with those of `b`, and counts the pairs that differ.
fn count_out_of_order<T: Equal>(a: [T], b: [T], found: Matching) -> Size {
  require found.fits(a.size, b.size)
  claim result <= found.in_a.size
  claim if is_textbooks(a, b, found) { result == textbook.out_of_order(a, b) }

  proof matchings.one_partner_each(a, b, a.size)

  var next = 0, out_of_order = 0
  for at, item in b {
    invariant out_of_order <= next == found.is_taken[..at].count(taken => taken)
    invariant if is_textbooks(a, b, found) {
      out_of_order == textbook.out_of_order_in(a, b, textbook.matching(a, b, a.size), at)
    }

    // For releases (AGENTS.md), this test is what keeps `next` in range.
    if next == found.in_a.size {
      proof if is_textbooks(a, b, found) {
        matchings.only_matches_are_out_of_order(a, b, at, b.size)
      }

      break
    }

    if found.is_taken[at] {
      out_of_order += Int(a[found.in_a[next]] != item)
      next += 1
    }
  }

  out_of_order
}

spec fn is_textbooks<T: Equal>(a: [T], b: [T], found: Matching) -> Bool {
  expected = textbook.matching(a, b, a.size)
  found.in_a == expected.in_a and found.is_taken == expected.is_taken
}

// Moving the skipped positions up by one drops only the position that they're moved over.
proof fn keeps_the_others(before: [Int], after: [Int], first: Int, skipped: Int) {
  require 0 <= first <= first + skipped < before.size, after.size == before.size
  require every i in first..first + skipped { after[i + 1] == before[i] }
  require every i in first + skipped + 1..before.size { after[i] == before[i] }
  claim every j in before[first..] { j == before[first + skipped] or after[first + 1..].has(j) }
}
