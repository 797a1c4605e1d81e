// The edit distances as textbooks define them. This is only for claims, and is never compiled.

import ./measures { EditMeasure }

// The distance from `a` to `b`.
pub spec fn distance<T: Equal + Exact>(measure: EditMeasure, a: [T], b: [T]) -> Int {
  cell(measure, a, b, a.size, b.size)
}

// The distance from a[..i] to b[..j], by Lowrance and Wagner's recurrence. It goes on past the ends
// of the sequences, as if they had more items that match nothing.
pub spec fn cell<T: Equal + Exact>(measure: EditMeasure, a: [T], b: [T], i: Int, j: Int) -> Int {
  opaque

  decreases max(i, 0) + max(j, 0)

  if i <= 0 or j <= 0 { return max(i, 0) + max(j, 0) }
  deleted = cell(measure, a, b, i - 1, j) + 1
  inserted = cell(measure, a, b, i, j - 1) + 1
  paired = cell(measure, a, b, i - 1, j - 1) + if same(a, b, i - 1, j - 1) { 0 } else { 1 }
  best = min(paired, min(deleted, inserted))

  k = last_seen(a, i - 1, b, j - 1)
  l = last_seen(b, j - 1, a, i - 1)
  if not is_swap(measure, a, b, k, l, i, j) { return best }
  min(best, cell(measure, a, b, k, l) + swap_cost(k, l, i, j))
}

// Whether the measure lets a[k..i] become b[l..j] by swapping its first and last items.
pub spec fn is_swap<T: Equal + Exact>(
  measure: EditMeasure,
  a: [T],
  b: [T],
  k: Int,
  l: Int,
  i: Int,
  j: Int,
) -> Bool {
  k + 2 <= i
    and l + 2 <= j
    and same(a, b, k, j - 1)
    and same(a, b, i - 1, l)
    and (measure is :damerau or (measure is :restricted_damerau and k + 2 == i and l + 2 == j))
}

// The items between the two are deleted, then the two are swapped, and then b's are inserted.
pub spec fn swap_cost(k: Int, l: Int, i: Int, j: Int) -> Int { (i - k - 2) + 1 + (j - l - 2) }

pub spec fn same<T: Equal + Exact>(a: [T], b: [T], i: Int, j: Int) -> Bool {
  0 <= i < a.size and 0 <= j < b.size and a[i] == b[j]
}

// The last position before `end` where `items` has other[at], or else -1.
pub spec fn last_seen<T: Equal + Exact>(items: [T], end: Int, other: [T], at: Int) -> Int {
  claim result == -1 or (result < end and same(items, other, result, at))
  claim every later in result + 1..end { not same(items, other, later, at) }

  if end <= 0 { return -1 }
  if same(items, other, end - 1, at) { end - 1 } else { last_seen(items, end - 1, other, at) }
}
