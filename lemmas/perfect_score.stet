// A score is 1 only for equal sequences.

import ../core/jaro_score
import ../core/jaro_textbook {
  matches, matching, out_of_order, out_of_order_in, partner, prefix, same, score, transpositions,
}
import ../core/measures { EditMeasure }
import ../core/recurrence { distance }
import ../core/shares
import ./basics
import ./matchings

// Even in the longest pair, one edit takes too much to round away.
pub proof fn of_edits<T: Equal>(measure: EditMeasure, a: [T], b: [T]) {
  spec longer = max(a.size, b.size)

  require longer <= Size.max_items()

  claim if longer > 0 {
    (F64(longer - distance(measure, a, b)) / F64(longer) == 1.0) == (a == b)
  }

  basics.zero_if_equal(measure, a, b)
  if longer > 0 {
    shares.only_the_whole_is_one(longer - distance(measure, a, b), longer)
  }
}

pub proof fn of_jaro_winkler<T: Equal>(a: [T], b: [T]) {
  require max(a.size, b.size) <= Size.max_items()
  claim (score(a, b) == 1.0) == (a == b)

  when_textbook_gives_one(a, b)
  if a == b { items_match_themselves(a, b, a.size) }

  // One item out of order wouldn't count as a transposition, but there's never just one.
  if matches(a, b) == a.size == b.size {
    if range_list(0, a.size).find_where(at => not same(a, b, at, at)) is some(at) {
      matchings.one_partner_each(a, b, a.size)
      same_items(a, b, a.size, a[at])
      another_differs(a, b, at, a.size)
    }
  }
}

// The textbook gives 1 just if every item is matched, and at most one is out of order. Those out of
// order are then the ones that differ. Unlike the last lemma, this holds whatever `==` does.
pub proof fn when_textbook_gives_one<T: Equal>(a: [T], b: [T]) {
  spec all_are_matched = matches(a, b) == a.size == b.size

  require max(a.size, b.size) <= Size.max_items()

  claim (score(a, b) == 1.0) == (all_are_matched and out_of_order(a, b) <= 1)
  claim if all_are_matched { out_of_order(a, b) == differences(a, b, a.size) }

  jaro_score.is_one_only_if_perfect(
    a.size,
    b.size,
    matches(a, b),
    transpositions(a, b),
    prefix(a, b, 0),
  )
  if all_are_matched {
    all_match(a, b, a.size)
    matchings.one_partner_each(a, b, a.size)
    lines_up_in_place(a, b, a.size)
  }
}

proof fn items_match_themselves<T: Equal>(a: [T], b: [T], n: Int) {
  spec found = matching(a, b, n)

  require a == b, 0 <= n <= a.size
  decreases n

  claim found.in_a.size == n and every j in 0..b.size { found.is_taken[j] == (j < n) }

  if n > 0 { items_match_themselves(a, b, n - 1) }
}

proof fn all_match<T: Equal>(a: [T], b: [T], n: Int) {
  spec found = matching(a, b, n)

  require n >= 0, found.in_a.size == n
  decreases n

  claim every i in 0..n { found.in_a[i] == i }

  if n > 0 {
    matchings.one_partner_each(a, b, n - 1)
    all_match(a, b, n - 1)
  }
}

// How many of the first n positions hold different items.
pub spec fn differences<T: Equal>(a: [T], b: [T], n: Int) -> Int {
  claim result >= 0
  claim (result == 0) == every at in 0..n { same(a, b, at, at) }

  if n <= 0 {
    0
  } else {
    differences(a, b, n - 1) + if same(a, b, n - 1, n - 1) { 0 } else { 1 }
  }
}

// If every item is matched, each is lined up with the one at its own position.
proof fn lines_up_in_place<T: Equal>(a: [T], b: [T], n: Int) {
  spec found = matching(a, b, a.size)

  require 0 <= n <= b.size, found.in_a.size == b.size
  require every at in 0..b.size { found.in_a[at] == at and found.is_taken[at] }
  decreases n

  claim out_of_order_in(a, b, found, n) == differences(a, b, n)

  if n > 0 { lines_up_in_place(a, b, n - 1) }
}

// How many of the first n items of b are taken and equal `item`.
spec fn count_taken<T: Equal>(b: [T], is_taken: [Bool], item: T, n: Int) -> Int {
  if n <= 0 or n > min(b.size, is_taken.size) { return 0 }
  count_taken(b, is_taken, item, n - 1) + if is_taken[n - 1] and b[n - 1] == item { 1 } else { 0 }
}

// If all of a[..n] is matched, it has an item as often as its partners do.
proof fn same_items<T: Equal>(a: [T], b: [T], n: Int, item: T) {
  spec found = matching(a, b, n)

  require 0 <= n <= a.size, found.in_a.size == n
  decreases n

  claim a[..n].count(each => each == item) == count_taken(b, found.is_taken, item, b.size)

  if n > 0 {
    before = matching(a, b, n - 1).is_taken
    matchings.one_partner_each(a, b, n - 1)
    same_items(a, b, n - 1, item)
    one_more_taken(b, before, partner(a, b, before, n - 1, 0), item, b.size)
  }
}

proof fn one_more_taken<T: Equal>(b: [T], is_taken: [Bool], j: Int, item: T, n: Int) {
  require 0 <= j < b.size, is_taken.size == b.size, not is_taken[j], 0 <= n <= b.size
  decreases n
  claim count_taken(b, is_taken.with_item_at(j, true), item, n)
    == count_taken(b, is_taken, item, n) + if j < n and b[j] == item { 1 } else { 0 }

  if n > 0 { one_more_taken(b, is_taken, j, item, n - 1) }
}

// b lacks a[at] at that position, so it takes a difference elsewhere to make up for it.
proof fn another_differs<T: Equal>(a: [T], b: [T], at: Int, n: Int) {
  spec is_taken = matching(a, b, a.size).is_taken

  require 0 <= at < a.size, a.size == b.size, a[at] != b[at], 0 <= n <= a.size
  require every j in 0..b.size { is_taken[j] }
  decreases n

  claim count_taken(b, is_taken, a[at], n) + (if at < n { 2 } else { 0 })
    <= a[..n].count(each => each == a[at]) + differences(a, b, n)

  if n > 0 { another_differs(a, b, at, n - 1) }
}
