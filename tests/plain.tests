// The measures as textbooks give them, with no shortcuts. Nothing here calls the package.

import big { Integer }
import similarity { Costs, EditMeasure, NearPair }

// Wagner and Fischer's table, with Lowrance and Wagner's rule for swaps.
pub fn distance<T: Equal>(measure: EditMeasure, a: [T], b: [T]) -> Int {
  var cells = List.filled_by(a.size + 1, i => List.filled_by(b.size + 1, j => i + j))
  for i in 0..a.size {
    for j in 0..b.size {
      paired = cells[i][j] + Int(a[i] != b[j])
      var best = min(paired, min(cells[i][j + 1], cells[i + 1][j]) + 1)
      if a[..i].find_last(b[j]) is some(k) and b[..j].find_last(a[i]) is some(l) {
        between = (i - k - 1) + (j - l - 1)
        if measure is :damerau or (measure is :restricted_damerau and between == 0) {
          best = min(best, cells[k][l] + between + 1)
        }
      }

      cells[i + 1][j + 1] = best
    }
  }

  cells[a.size][b.size]
}

// Returns each item that near pairs lead to from `start`, with the cost of its cheapest chain.
fn chains_from<T: Equal + Copy>(pairs: [NearPair<T>], start: T) -> List<(T, Int)> {
  var settled = List<(T, Int)>(), open: List<(T, Int)> = [(start, 0)]
  while open.find_min_by(((_, cost)) => cost) is some(nearest) {
    (item, so_far) = open.remove(nearest)
    if settled.any(((other, _)) => other == item) { continue }
    for (one, other, cost) in pairs {
      if one == item { open.push((other, so_far + cost)) }
      if other == item { open.push((one, so_far + cost)) }
    }

    settled.push((item, so_far))
  }

  settled
}

// The same table with costs.
pub fn weighted_distance<T: Equal + Copy>(
  costs: Costs,
  pairs: [NearPair<T>],
  a: [T],
  b: [T],
) -> Int {
  var cells = List.filled_by(a.size + 1, i => {
    List.filled_by(b.size + 1, j => i * costs.delete + j * costs.insert)
  })

  for i in 0..a.size {
    chains = chains_from(pairs, a[i])
    for j in 0..b.size {
      var paired = cells[i][j] + costs.replace
      for (item, cost) in chains {
        if item == b[j] { paired = min(paired, cells[i][j] + cost) }
      }

      var best = min(paired, min(cells[i][j + 1] + costs.delete, cells[i + 1][j] + costs.insert))
      if costs.base is :restricted_damerau(cost) and i > 0 and j > 0 {
        if a[i - 1] == b[j] and a[i] == b[j - 1] { best = min(best, cells[i - 1][j - 1] + cost) }
      }

      cells[i + 1][j + 1] = best
    }
  }

  cells[a.size][b.size]
}

// The score for a distance, where the worst is found by measuring two sequences that share nothing.
pub fn weighted_score<T: Equal>(costs: Costs, a: [T], b: [T], cost: Int) -> F64 {
  worst = weighted_distance<Int>(costs, [], List.filled(a.size, 1), List.filled(b.size, 2))
  if a == b { 1.0 } else { min(F64(worst - cost) / F64(worst), (1.0).nextafter(0.0)) }
}

pub fn jaro_winkler<T: Equal>(a: [T], b: [T]) -> F64 {
  if a.is_empty() and b.is_empty() { return 1.0 }
  window = max(max(a.size, b.size) / 2 - 1, 0)
  var in_a = List<Int>(), in_b = List<Int>()
  for i in 0..a.size {
    for j in 0..b.size {
      if (i - j).abs() <= window and a[i] == b[j] and not in_b.has(j) {
        in_a.push(i)
        in_b.push(j)
        break
      }
    }
  }

  m = in_a.size
  if m == 0 { return 0.0 }
  in_b.sort()
  var out_of_order = 0, prefix = 0
  for k in 0..m { out_of_order += Int(a[in_a[k]] != b[in_b[k]]) }
  while prefix < min(4, min(a.size, b.size)) and a[prefix] == b[prefix] { prefix += 1 }
  score = jaro_winkler_of(a.size, b.size, m, out_of_order / 2, prefix)
  if score == 1.0 and a != b { (1.0).nextafter(0.0) } else { score }
}

// Works out the score for two sizes, m matches and t transpositions as an exact fraction, and
// returns the float that's nearest to it.
pub fn jaro_winkler_of(a: Int, b: Int, m: Int, t: Int, prefix: Int) -> F64 {
  // Jaro's score is (m / a + m / b + (m - t) / m) / 3.
  var top = product([m, m, b]).add(product([m, m, a])).add(product([m - t, a, b]))
  var bottom = product([3, a, b, m])
  if top.mul_int(10).compare(bottom.mul_int(7)) > 0 {
    (top, bottom) = (top.mul_int(10).add(bottom.sub(top).mul_int(prefix)), bottom.mul_int(10))
  }

  top.divide_to_float(bottom) else panic("there is a match, so neither size is 0")
}

fn product(factors: [Int]) -> Integer {
  var total = Integer.from_int(1)
  for factor in factors { total = total.mul_int(factor) }
  total
}
