// What the search knows of each diagonal, and why a round keeps that true.

part of diagonals

// Whether `reach` is right for this diagonal and this many edits.
spec fn is_reach<T: Equal + Exact>(
  m: EditMeasure,
  a: [T],
  b: [T],
  edits: Int,
  diagonal: Int,
  reach: Reach,
) -> Bool {
  opaque

  if diagonal < -edits or diagonal > edits { return reach == unreached }
  is_furthest(m, a, b, edits, reach.row, reach.row + diagonal)
    and has_right_flags(m, a, b, edits, reach.row + diagonal, reach)
}

spec fn is_furthest<T: Equal + Exact>(
  m: EditMeasure,
  a: [T],
  b: [T],
  edits: Int,
  i: Int,
  j: Int,
) -> Bool {
  0 <= i <= a.size + edits and 0 <= j and cell(m, a, b, i, j) <= edits < cell(m, a, b, i + 1, j + 1)
}

spec fn has_right_flags<T: Equal + Exact>(
  m: EditMeasure,
  a: [T],
  b: [T],
  edits: Int,
  j: Int,
  reach: Reach,
) -> Bool {
  i = reach.row
  if m is :levenshtein { return not reach.can_swap }
  if m is :restricted_damerau {
    return reach.can_swap == (same(a, b, i + 1, j) and same(a, b, i, j + 1))
  }

  reach.is_next_a_seen == sees_next_a(m, a, b, edits, i, j)
    and reach.is_next_b_seen == sees_next_b(m, a, b, edits, i, j)
    and reach.can_swap
      == ((reach.is_next_a_seen and same(a, b, i, j + 1))
        or (reach.is_next_b_seen and same(a, b, i + 1, j)))
}

spec fn sees_next_a<T: Equal + Exact>(
  m: EditMeasure,
  a: [T],
  b: [T],
  edits: Int,
  i: Int,
  j: Int,
) -> Bool {
  l = last_seen(b, j + 1, a, i + 1)
  l >= 0 and cell(m, a, b, i, l) + (j - l) <= edits
}

spec fn sees_next_b<T: Equal + Exact>(
  m: EditMeasure,
  a: [T],
  b: [T],
  edits: Int,
  i: Int,
  j: Int,
) -> Bool {
  k = last_seen(a, i + 1, b, j + 1)
  k >= 0 and cell(m, a, b, k, j) + (i - k) <= edits
}

// A reach divides its diagonal into the cells that so many edits get to, and the rest.
proof fn divides<T: Equal + Exact>(
  m: EditMeasure,
  a: [T],
  b: [T],
  edits: Int,
  reach: Reach,
  i: Int,
  j: Int,
) {
  require is_reach(m, a, b, edits, j - i, reach)
  claim if i >= 0 and j >= 0 { (cell(m, a, b, i, j) <= edits) == (i <= reach.row) }

  unfold is_reach(m, a, b, edits, j - i, reach)
  if i >= 0 and j >= 0 {
    cells.size_gap(m, a, b, i, j)
    if i <= reach.row {
      cells.never_falls(m, a, b, i, j, reach.row - i)
    } else if -edits <= j - i <= edits {
      cells.never_falls(m, a, b, reach.row + 1, reach.row + 1 + j - i, i - reach.row - 1)
    }
  }
}

// Whether these are the last round's reaches of a diagonal and its neighbors.
spec fn are_last_reaches<T: Equal + Exact>(
  m: EditMeasure,
  a: [T],
  b: [T],
  edits: Int,
  diagonal: Int,
  left: Reach,
  own: Reach,
  above: Reach,
) -> Bool {
  -edits <= diagonal <= edits
    and is_reach(m, a, b, edits - 1, diagonal - 1, left)
    and is_reach(m, a, b, edits - 1, diagonal, own)
    and is_reach(m, a, b, edits - 1, diagonal + 1, above)
}

spec fn start_of(left: Reach, own: Reach, above: Reach) -> Int {
  max(left.row, max(own.row + if own.can_swap { 2 } else { 1 }, above.row + 1))
}

// One more edit gets to the row where the slide starts.
proof fn start_is_reached<T: Equal + Exact>(
  m: EditMeasure,
  a: [T],
  b: [T],
  edits: Int,
  diagonal: Int,
  left: Reach,
  own: Reach,
  above: Reach,
) {
  spec start = start_of(left, own, above)

  require are_last_reaches(m, a, b, edits, diagonal, left, own, above)

  claim 0 <= start <= a.size + edits and 0 <= start + diagonal
  claim cell(m, a, b, start, start + diagonal) <= edits
  claim left.row >= -1 and own.row >= -1 and above.row >= -1

  unfold is_reach(m, a, b, edits - 1, diagonal - 1, left)
  unfold is_reach(m, a, b, edits - 1, diagonal, own)
  unfold is_reach(m, a, b, edits - 1, diagonal + 1, above)
  (i, j) = (start, start + diagonal)
  cells.edge(m, a, b, i, j)
  cells.step(m, a, b, i, j - 1, i, j)
  cells.step(m, a, b, i - 1, j, i, j)
  cells.step(m, a, b, i - 1, j - 1, i, j)
  cells.any_swap(m, a, b, i - 2, j - 2, i, j)
  cells.any_swap(m, a, b, i - 2, last_seen(b, j - 1, a, i - 1), i, j)
  cells.any_swap(m, a, b, last_seen(a, i - 1, b, j - 1), j - 2, i, j)
}

// No step leads past a mismatch at or after that row.
proof fn mismatch_stops<T: Equal + Exact>(
  m: EditMeasure,
  a: [T],
  b: [T],
  edits: Int,
  left: Reach,
  own: Reach,
  above: Reach,
  i: Int,
  j: Int,
) {
  require are_last_reaches(m, a, b, edits, j - i, left, own, above)
  require i >= start_of(left, own, above), i >= 0, j >= 0, not same(a, b, i, j)
  claim cell(m, a, b, i + 1, j + 1) > edits

  divides(m, a, b, edits - 1, left, i + 1, j)
  divides(m, a, b, edits - 1, own, i, j)
  divides(m, a, b, edits - 1, above, i, j + 1)
  cells.last_step(m, a, b, i + 1, j + 1)
  (k, l) = cells.origin(m, a, b, i + 1, j + 1)
  if k < i {
    // A swap with gaps on both sides is no better than plain edits, and any other sets `can_swap`.
    cells.rewrite(m, a, b, k, l, i, j)
    cells.rewrite(m, a, b, k, l, i - 1, j - 1)
    divides(m, a, b, edits - 1, own, i - 1, j - 1)
    unfold is_reach(m, a, b, edits - 1, j - i, own)
    cells.rewrite(m, a, b, k, l, k, last_seen(b, j, a, i))
    cells.rewrite(m, a, b, k, l, last_seen(a, i, b, j), l)
  }
}

// An open swap is either new here, or came with the neighbor's insertion or deletion.
proof fn flags_carry<T: Equal + Exact>(
  m: EditMeasure,
  a: [T],
  b: [T],
  edits: Int,
  left: Reach,
  above: Reach,
  i: Int,
  j: Int,
) {
  require is_reach(m, a, b, edits - 1, j - i - 1, left),
    is_reach(m, a, b, edits - 1, j - i + 1, above)
  require is_furthest(m, a, b, edits, i, j), i >= left.row, i > above.row
  claim if m is :damerau {
    sees_next_a(m, a, b, edits, i, j)
      == (same(a, b, i + 1, j) or (left.is_next_a_seen and left.row == i))
  }

  claim if m is :damerau {
    sees_next_b(m, a, b, edits, i, j)
      == (same(a, b, i, j + 1) or (above.is_next_b_seen and above.row + 1 == i))
  }

  unfold is_reach(m, a, b, edits - 1, j - i - 1, left)
  unfold is_reach(m, a, b, edits - 1, j - i + 1, above)
  divides(m, a, b, edits - 1, left, i, j - 1)
  divides(m, a, b, edits - 1, above, i - 1, j)
  (k, l) = (last_seen(a, i, b, j + 1), last_seen(b, j, a, i + 1))
  if l >= 0 { cells.rewrite(m, a, b, i, l, i, j - 1) }
  if k >= 0 { cells.rewrite(m, a, b, k, j, i - 1, j) }
}
