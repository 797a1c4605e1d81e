// The edit distances as textbooks define them. This is only for claims, and is never compiled.
//
// No spec or lemma in the package bounds its items by `Exact`. An exact item could be a list that's
// too large for `==`, and then nothing could be proved of items such as lists of floats.

import ./measures { EditMeasure }

// The distance from `a` to `b`.
pub spec fn distance<T: Equal>(measure: EditMeasure, a: [T], b: [T]) -> Int {
  cell(Grid { measure, a, b }, a.size, b.size)
}

// The table of distances between the prefixes of two sequences.
pub spec data Grid<T> { measure: EditMeasure, a: List<T>, b: List<T> }

// The distance from a[..i] to b[..j], by Lowrance and Wagner's recurrence. It goes on past the ends
// of the sequences, as if they had more items that match nothing.
pub spec fn cell<T: Equal>(grid: Grid<T>, i: Int, j: Int) -> Int {
  opaque

  decreases max(i, 0) + max(j, 0)
  claim 0 <= result <= max(0, max(i, j))

  if i <= 0 or j <= 0 { return max(i, 0) + max(j, 0) }
  deleted = cell(grid, i - 1, j) + 1
  inserted = cell(grid, i, j - 1) + 1
  paired = cell(grid, i - 1, j - 1) + if same(grid, i - 1, j - 1) { 0 } else { 1 }
  best = min(paired, min(deleted, inserted))

  k = last_in_a(grid, i - 1, j - 1)
  l = last_in_b(grid, i - 1, j - 1)
  if not is_swap(grid, k, l, i, j) { return best }
  min(best, cell(grid, k, l) + swap_cost(k, l, i, j))
}

// Whether the measure lets a[k..i] become b[l..j] by swapping its first and last items.
pub spec fn is_swap<T: Equal>(grid: Grid<T>, k: Int, l: Int, i: Int, j: Int) -> Bool {
  k + 2 <= i
    and l + 2 <= j
    and same(grid, k, j - 1)
    and same(grid, i - 1, l)
    and (grid.measure is :damerau
      or (grid.measure is :restricted_damerau and k + 2 == i and l + 2 == j))
}

// The items between the two are deleted, then the two are swapped, and then b's are inserted.
pub spec fn swap_cost(k: Int, l: Int, i: Int, j: Int) -> Int { (i - k - 2) + 1 + (j - l - 2) }

pub spec fn same<T: Equal>(grid: Grid<T>, i: Int, j: Int) -> Bool {
  0 <= i < grid.a.size and 0 <= j < grid.b.size and grid.a[i] == grid.b[j]
}

// The last position before i where a has b[j], or else -1.
pub spec fn last_in_a<T: Equal>(grid: Grid<T>, i: Int, j: Int) -> Int {
  claim result == -1 or (result < i and same(grid, result, j))
  claim every later in result + 1..i { not same(grid, later, j) }

  if i <= 0 { return -1 }
  if same(grid, i - 1, j) { i - 1 } else { last_in_a(grid, i - 1, j) }
}

// The last position before j where b has a[i], or else -1.
pub spec fn last_in_b<T: Equal>(grid: Grid<T>, i: Int, j: Int) -> Int {
  claim result == -1 or (result < j and same(grid, i, result))
  claim every later in result + 1..j { not same(grid, i, later) }

  if j <= 0 { return -1 }
  if same(grid, i, j - 1) { j - 1 } else { last_in_b(grid, i, j - 1) }
}
