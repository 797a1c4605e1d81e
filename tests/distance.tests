import similarity { EditMeasure, distance, distance_within }
import ./cut_offs
import ./plain
import ./samples { Likeness, Word, all_words, edit_measures }

// Returns the Levenshtein, restricted Damerau and unrestricted Damerau distances.
fn distances(a: Str, b: Str) -> List<Int> {
  edit_measures.map(measure => Int(distance(measure, a.bytes, b.bytes)))
}

expect distances("kitten", "sitting") == [3, 3, 3]
expect distances("", "") == [0, 0, 0]
expect distances("", "abc") == [3, 3, 3]
expect distances("abc", "") == [3, 3, 3]
expect distances("teh", "the") == [2, 1, 1]
expect distances("abcdef", "badcfe") == [4, 3, 3]

// Only the unrestricted form may insert or delete between two items that it swaps.
expect distances("ca", "abc") == [3, 3, 2]
expect distances("a123b", "ba") == [5, 5, 4]

test "items need nothing but equality" {
  // A Set can't be ordered or hashed.
  chords = [Set.of([1, 5]), Set.of([2]), Set.of([3, 7])]
  expect distance(each(edit_measures), chords, [Set.of([5, 1]), Set.of([7, 3])]) == 1
}

test "a cut-off includes its own value, and may be any number" {
  measure = each(edit_measures)
  (a, b) = ("kitten".bytes, "sitting".bytes)
  expect distance_within(measure, a, b, each(3, 4, Int.max_value())) == 3
  expect distance_within(measure, a, b, each(2, 0, -1, Int.min_value())) is none
  expect distance_within(measure, a, a, 0) == 0
  expect distance_within(measure, a, a, -1) is none
}

fn expect_plain_distance<T: Equal>(measure: EditMeasure, a: [T], b: [T]) {
  expected = plain.distance(measure, a, b)
  expect distance(measure, a, b) == expected
  every_limit = List.filled_by(max(a.size, b.size) + 3, at => at - 1)
  cut_offs.expect_distance(expected, limit => distance_within(measure, a, b, limit), every_limit)
}

test "all short pairs get the textbook's distance, at every cut-off" {
  measure = each(edit_measures)
  words = all_words("abc", 4)
  for a in words {
    for b in words { expect_plain_distance(measure, a, b) }
  }
}

test "generated pairs get the textbook's distance, at every cut-off" (
  measure: EditMeasure,
  a: Word,
  b: Word,
) {
  expect_plain_distance(measure, a, b)
}

test "pairs of thousands of items get the textbook's distance, at the cut-offs around it" {
  set_time_limit(120s)
  measure = each(edit_measures)
  (a, b) = samples.long_pair(each(Likeness.all))
  expected = plain.distance(measure, a, b)
  expect distance(measure, a, b) == expected
  cut_offs.expect_distance(expected, limit => distance_within(measure, a, b, limit))
}
