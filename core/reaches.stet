// What the search knows of each diagonal, and why a round keeps that true.

part of diagonals

// Whether `reach` is right for this diagonal and this many edits.
spec fn is_reach<T: Equal>(grid: Grid<T>, edits: Int, diagonal: Int, reach: Reach) -> Bool {
  opaque

  if diagonal < -edits or diagonal > edits { return reach == unreached }
  is_furthest(grid, edits, reach.row, reach.row + diagonal)
    and has_right_flags(grid, edits, reach.row + diagonal, reach)
}

spec fn is_furthest<T: Equal>(grid: Grid<T>, edits: Int, i: Int, j: Int) -> Bool {
  0 <= i <= grid.a.size + edits and 0 <= j and cell(grid, i, j) <= edits < cell(grid, i + 1, j + 1)
}

spec fn has_right_flags<T: Equal>(grid: Grid<T>, edits: Int, j: Int, reach: Reach) -> Bool {
  i = reach.row
  if grid.measure is :levenshtein { return not reach.can_swap }
  if grid.measure is :restricted_damerau {
    return reach.can_swap == (same(grid, i + 1, j) and same(grid, i, j + 1))
  }

  reach.is_next_a_seen == sees_next_a(grid, edits, i, j)
    and reach.is_next_b_seen == sees_next_b(grid, edits, i, j)
    and reach.can_swap
      == ((reach.is_next_a_seen and same(grid, i, j + 1))
        or (reach.is_next_b_seen and same(grid, i + 1, j)))
}

spec fn sees_next_a<T: Equal>(grid: Grid<T>, edits: Int, i: Int, j: Int) -> Bool {
  l = last_in_b(grid, i + 1, j + 1)
  l >= 0 and cell(grid, i, l) + (j - l) <= edits
}

spec fn sees_next_b<T: Equal>(grid: Grid<T>, edits: Int, i: Int, j: Int) -> Bool {
  k = last_in_a(grid, i + 1, j + 1)
  k >= 0 and cell(grid, k, j) + (i - k) <= edits
}

// A reach divides its diagonal into the cells that so many edits get to, and the rest.
proof fn divides<T: Equal>(grid: Grid<T>, edits: Int, reach: Reach, i: Int, j: Int) {
  require is_reach(grid, edits, j - i, reach)
  claim if i >= 0 and j >= 0 { (cell(grid, i, j) <= edits) == (i <= reach.row) }

  if 0 <= i <= reach.row and j >= 0 { cells.never_falls(grid, i, j, reach.row - i) }
}

// Whether these are the last round's reaches of a diagonal and its neighbors.
spec fn are_last_reaches<T: Equal>(
  grid: Grid<T>,
  edits: Int,
  diagonal: Int,
  left: Reach,
  own: Reach,
  above: Reach,
) -> Bool {
  -edits <= diagonal <= edits
    and is_reach(grid, edits - 1, diagonal - 1, left)
    and is_reach(grid, edits - 1, diagonal, own)
    and is_reach(grid, edits - 1, diagonal + 1, above)
}

spec fn start_of(left: Reach, own: Reach, above: Reach) -> Int {
  max(left.row, max(own.row + if own.can_swap { 2 } else { 1 }, above.row + 1))
}

// From row `start_of(left, own, above)` on, no step leads past a mismatch within this many edits.
proof fn mismatch_stops<T: Equal>(
  grid: Grid<T>,
  edits: Int,
  left: Reach,
  own: Reach,
  above: Reach,
  i: Int,
  j: Int,
) {
  require are_last_reaches(grid, edits, j - i, left, own, above)
  require i >= start_of(left, own, above), i >= 0, j >= 0, not same(grid, i, j)
  claim cell(grid, i + 1, j + 1) > edits

  divides(grid, edits - 1, left, i + 1, j)
  divides(grid, edits - 1, own, i, j)
  divides(grid, edits - 1, above, i, j + 1)
  cells.last_step(grid, i + 1, j + 1)
  (k, l) = cells.origin(grid, i + 1, j + 1)
  if k < i {
    // A swap with gaps on both sides is no better than plain edits, and any other sets `can_swap`.
    cells.rewrite(grid, k, l, i, j)
    cells.rewrite(grid, k, l, i - 1, j - 1)
    divides(grid, edits - 1, own, i - 1, j - 1)
  }
}

// An open swap is either new here, or came with the neighbor's insertion or deletion.
proof fn flags_carry<T: Equal>(
  grid: Grid<T>,
  edits: Int,
  left: Reach,
  above: Reach,
  i: Int,
  j: Int,
) {
  require is_reach(grid, edits - 1, j - i - 1, left), is_reach(grid, edits - 1, j - i + 1, above)
  require is_furthest(grid, edits, i, j), i >= left.row, i > above.row
  claim if grid.measure is :damerau {
    sees_next_a(grid, edits, i, j)
      == (same(grid, i + 1, j) or (left.is_next_a_seen and left.row == i))
  }

  claim if grid.measure is :damerau {
    sees_next_b(grid, edits, i, j)
      == (same(grid, i, j + 1) or (above.is_next_b_seen and above.row + 1 == i))
  }

  divides(grid, edits - 1, left, i, j - 1)
  divides(grid, edits - 1, above, i - 1, j)
  (k, l) = (last_in_a(grid, i, j + 1), last_in_b(grid, i + 1, j))
  if l >= 0 { cells.rewrite(grid, i, l, i, j - 1) }
  if k >= 0 { cells.rewrite(grid, k, j, i - 1, j) }
}
