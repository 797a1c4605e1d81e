// The measures as textbooks give them, with no shortcuts. Nothing here calls the package.

import similarity { Measure }

// Wagner and Fischer's table, with Lowrance and Wagner's rule for swaps.
pub fn distance<T: Equal>(measure: Measure, a: [T], b: [T]) -> Int {
  var cells = List.filled_by(a.size + 1, i => List.filled_by(b.size + 1, j => i + j))
  for i in 0..a.size {
    for j in 0..b.size {
      paired = cells[i][j] + Int(a[i] != b[j])
      var best = min(paired, min(cells[i][j + 1], cells[i + 1][j]) + 1)
      if a[..i].find_last(b[j]) is some(k) and b[..j].find_last(a[i]) is some(l) {
        between = (i - k - 1) + (j - l - 1)
        if measure is :damerau or (measure is :restricted_damerau and between == 0) {
          best = min(best, cells[k][l] + between + 1)
        }
      }

      cells[i + 1][j + 1] = best
    }
  }

  cells[a.size][b.size]
}
