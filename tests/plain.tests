// The measures as textbooks give them, with no shortcuts. Nothing here calls the package.

// Wagner and Fischer's table.
pub fn distance<T: Equal>(a: [T], b: [T]) -> Int {
  var cells = List.filled_by(a.size + 1, i => List.filled_by(b.size + 1, j => i + j))
  for i in 0..a.size {
    for j in 0..b.size {
      paired = cells[i][j] + Int(a[i] != b[j])
      cells[i + 1][j + 1] = min(paired, min(cells[i][j + 1], cells[i + 1][j]) + 1)
    }
  }

  cells[a.size][b.size]
}
