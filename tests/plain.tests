// The measures as textbooks give them, with no shortcuts. Nothing here calls the package.

import similarity { EditMeasure }

// Wagner and Fischer's table, with Lowrance and Wagner's rule for swaps.
pub fn distance<T: Equal>(measure: EditMeasure, a: [T], b: [T]) -> Int {
  var cells = List.filled_by(a.size + 1, i => List.filled_by(b.size + 1, j => i + j))
  for i in 0..a.size {
    for j in 0..b.size {
      paired = cells[i][j] + Int(a[i] != b[j])
      var best = min(paired, min(cells[i][j + 1], cells[i + 1][j]) + 1)
      if a[..i].find_last(b[j]) is some(k) and b[..j].find_last(a[i]) is some(l) {
        between = (i - k - 1) + (j - l - 1)
        if measure is :damerau or (measure is :restricted_damerau and between == 0) {
          best = min(best, cells[k][l] + between + 1)
        }
      }

      cells[i + 1][j + 1] = best
    }
  }

  cells[a.size][b.size]
}

// Returns the score as an exact fraction.
pub fn jaro_winkler<T: Equal>(a: [T], b: [T]) -> (Int, Int) {
  if a.is_empty() and b.is_empty() { return (1, 1) }
  window = max(max(a.size, b.size) / 2 - 1, 0)
  var in_a = List<Int>(), in_b = List<Int>()
  for i in 0..a.size {
    for j in 0..b.size {
      if (i - j).abs() <= window and a[i] == b[j] and not in_b.has(j) {
        in_a.push(i)
        in_b.push(j)
        break
      }
    }
  }

  m = in_a.size
  if m == 0 { return (0, 1) }
  in_b.sort()
  var out_of_order = 0, prefix = 0
  for k in 0..m { out_of_order += Int(a[in_a[k]] != b[in_b[k]]) }
  while prefix < min(4, min(a.size, b.size)) and a[prefix] == b[prefix] { prefix += 1 }

  // Jaro's score is (m / a.size + m / b.size + (m - transpositions) / m) / 3.
  top = m * m * b.size + m * m * a.size + (m - out_of_order / 2) * a.size * b.size
  bottom = 3 * a.size * b.size * m
  if 10 * top <= 7 * bottom { return (top, bottom) }
  (10 * top + prefix * (bottom - top), 10 * bottom)
}
