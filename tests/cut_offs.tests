// What any call with a cut-off has to do, given the right answer.

// The call has to be in range at the distance, out of range just under it, and right at each of the
// `other_limits`.
pub fn expect_distance(distance: Int, within: fn(Int) -> Int?, other_limits: [Int] = []) {
  expect within(distance) == distance
  expect within(distance - 1) is none
  for limit in other_limits {
    if distance <= limit { expect within(limit) == distance } else { expect within(limit) is none }
  }
}

// The same for a score. It and the next float up are the cut-offs that rounding would get wrong.
pub fn expect_score(score: F64, at_least: fn(F64) -> F64?, other_limits: [F64] = []) {
  expect at_least(score) == score
  expect at_least(score.nextafter(2.0)) is none
  for limit in other_limits {
    if score >= limit { expect at_least(limit) == score } else { expect at_least(limit) is none }
  }
}
