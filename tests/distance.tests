import similarity { distance, distance_within }
import ./plain
import ./samples { Letter, all_words }

expect distance("kitten".bytes, "sitting".bytes) == 3
expect distance("".bytes, "".bytes) == 0
expect distance("".bytes, "abc".bytes) == 3
expect distance("abc".bytes, "".bytes) == 3

test "items need nothing but equality" {
  // A Set can't be ordered or hashed.
  chords = [Set.of([1, 5]), Set.of([2]), Set.of([3, 7])]
  expect distance(chords, [Set.of([5, 1]), Set.of([7, 3])]) == 1
}

test "a cut-off includes its own value, and may be any number" {
  (a, b) = ("kitten".bytes, "sitting".bytes)
  expect distance_within(a, b, each(3, 4, Int.max_value())) == 3
  expect distance_within(a, b, each(2, 0, -1, Int.min_value())) is none
  expect distance_within(a, a, 0) == 0
  expect distance_within(a, a, -1) is none
}

fn expect_plain_answers<T: Equal>(a: [T], b: [T]) {
  expected = plain.distance(a, b)
  expect distance(a, b) == expected
  for limit in -1..=max(a.size, b.size) + 1 {
    found = distance_within(a, b, limit)
    if expected <= limit { expect found == expected } else { expect found is none }
  }
}

test "all short pairs get the textbook's answer, at every cut-off" {
  words = all_words("abc", 4)
  for a in words {
    for b in words { expect_plain_answers(a, b) }
  }
}

test "longer pairs get the textbook's answer, at every cut-off" (a: List<Letter>, b: List<Letter>) {
  expect_plain_answers(a, b)
}
