// Items whose `==` isn't plain sameness. The proofs aren't checked for these.

import similarity {
  EditMeasure, Measure, NearPair, WeightedMeasure, distance, distance_within, score, score_at_least,
}
import ./cut_offs
import ./plain
import ./samples { Letter, Word }

// A note equals those that are one step away, so two of its equals may differ from each other.
type Note { pitch: Int }

Note is Equal {
  fn equals(self, other: Note) -> Bool { (@pitch - other.pitch).abs() <= 1 }
}

fn notes(pitches: [Int]) -> List<Note> { pitches.map(pitch => Note { pitch }) }

fn floats(letters: [Letter]) -> List<F64> {
  letters.map(letter => [0.0, -0.0, 1.0, 0.0 / 0.0][letter])
}

fn expect_plain_distance_or_score<T: Equal>(measure: Measure, a: [T], b: [T]) {
  if EditMeasure.of(measure) is some(by_edits) {
    expected = plain.distance(by_edits, a, b)
    expect distance(by_edits, a, b) == expected
    cut_offs.expect_distance(expected, limit => distance_within(by_edits, a, b, limit))
  } else {
    expected = plain.jaro_winkler(a, b)
    expect score(measure, a, b) == expected
    cut_offs.expect_score(expected, limit => score_at_least(measure, a, b, limit))
  }
}

test "any test for == gets the textbook's answers" (a: Word, b: Word) {
  measure = each(Measure.all)
  (a_notes, b_notes) = (notes(a.map(letter => Int(letter))), notes(b.map(letter => Int(letter))))
  expect_plain_distance_or_score(measure, a_notes, b_notes)
  expect_plain_distance_or_score(measure, floats(a), floats(b))
}

test "a list with a NaN in it differs from itself" {
  items = [1.0, 0.0 / 0.0, 2.0]
  expect distance(:levenshtein, items, items) == 1
  expect score(:levenshtein, items, items) == 0.6666666666666666
  expect score(:jaro_winkler, items, items) == 0.8
}

test "an == that isn't transitive breaks the triangle inequality" {
  (low, middle, high) = (notes([0]), notes([1]), notes([2]))
  expect distance(:levenshtein, low, middle) + distance(:levenshtein, middle, high) == 0
  expect distance(:levenshtein, low, high) == 1
}

test "any test for == gets the plain weighted distance" (a: Word, b: Word) {
  costs = samples.with_swaps(3, 4, 6, 2)
  (a_notes, b_notes) = (notes(a.map(letter => Int(letter))), notes(b.map(letter => Int(letter))))
  expect WeightedMeasure<Note>.new(costs, []).distance(a_notes, b_notes)
    == plain.weighted_distance<Note>(costs, [], a_notes, b_notes)

  // NaN equals no item, so its pair is never used.
  pairs = [(-0.0, 1.0, each(5, 0)), (0.0 / 0.0, 1.0, 1), (0.0, 0.0 / 0.0, 1)]
  expect WeightedMeasure.new(costs, pairs).distance(floats(a), floats(b))
    == plain.weighted_distance(costs, pairs, floats(a), floats(b))
}

test "two items that differ aren't free to replace, even if they equal the same paired item" {
  cost = each(2, 0)
  pairs = [(Note { pitch: 1 }, Note { pitch: 9 }, cost)]
  measure = WeightedMeasure.new(samples.levenshtein(5, 5, 5), pairs)
  expect measure.distance(notes([0]), [Note { pitch: 10 }]) == cost
  expect measure.distance(notes([0]), notes([2])) == 5
}

test "two items that equal the same kept side can't be a pair" {
  pairs = [(Note { pitch: 1 }, Note { pitch: 9 }, 2), (Note { pitch: 0 }, Note { pitch: 2 }, 1)]
  expect WeightedMeasure.new(samples.levenshtein(5, 5, 5), pairs) fails :paired_with_itself(1)
}

test "an item that equals several kept sides counts as the first" {
  (low, middle, high) = (Note { pitch: 0 }, Note { pitch: 1 }, Note { pitch: 2 })
  far = Note { pitch: 9 }
  pairs = each([(low, far, 2), (high, far, 3)], [(high, far, 3), (low, far, 2)])
  measure = WeightedMeasure.new(samples.levenshtein(5, 5, 5), pairs)
  expect measure.distance([middle], [far]) == pairs[0].2
}

fn note_pairs(pitches: [NearPair<Int>]) -> List<NearPair<Note>> {
  pitches.map(((one, other, cost)) => (Note { pitch: one }, Note { pitch: other }, cost))
}

fn for_notes(pairs: [NearPair<Int>]) -> WeightedMeasure<Note> {
  WeightedMeasure.new(samples.levenshtein(10, 10, 10), note_pairs(pairs))
}

fn between_notes(pairs: [NearPair<Int>], from: Int, to: Int) -> Int {
  for_notes(pairs).distance(notes([from]), notes([to]))
}

test "two pairs of notes that have the same kept sides need the same cost" {
  expect for_notes([(0, 20, 3), (1, 21, 4)]) fails :conflicting_costs(1)
  expect between_notes([(0, 20, 3), (1, 21, 3)], 1, 19) == 3
}

test "the limit of 10,000 paired items counts only the kept sides" {
  set_time_limit(120s)
  full = List.filled_by(5000, at => (6 * at, 6 * at + 3, 3))
  expect between_notes(full + [(4, 7, 3)], 0, 9) == 9
  expect for_notes(full + [(4, 30_000, 3)]) fails :too_many_items(5000)
}

test "a side that equals an earlier one isn't kept, so an item that equals only it is in no pair" {
  expect between_notes([(0, 20, 9), (1, 40, 0)], 2, 40) == 10
  expect between_notes([(0, 20, 9), (1, 40, 0)], each(0, 1), 40) == 0
  expect between_notes([(0, 20, 9), (1, 40, 2), (3, 40, 7)], 2, 40) == 7
}

test "a weighted distance between notes needn't be the cheapest way" {
  expect between_notes([(1, 40, 0)], each(0, 2), 40) == 0
  expect between_notes([(1, 40, 0)], 0, 2) == 10
}

type Pitch = Int where 0 <= it <= 12
type NearCost = Int where 0 <= it <= 10

test "an item counts as the first kept side that it equals" (
  drawn: List<(Pitch, Pitch, NearCost)>,
) {
  var kept = List<Note>(), pairs = List<NearPair<Note>>(), by_place = List<NearPair<Int>>()
  for (low, high, cost) in drawn {
    (one, other) = (Note { pitch: low }, Note { pitch: high })
    var sides = copy kept
    sides.push_unique(one)
    sides.push_unique(other)
    (first, second) = (sides.find(one) else panic("kept"), sides.find(other) else panic("kept"))
    is_repeat = by_place.any(((x, y, _)) => (x, y) == (first, second) or (y, x) == (first, second))

    // These would be refused, or might be.
    if one == other or first == second or is_repeat { continue }
    kept = sides
    pairs.push((one, other, cost))
    by_place.push((first, second, cost))
  }

  costs = samples.levenshtein(10, 10, 10)
  measure = WeightedMeasure.new(costs, pairs)
  all_notes = List.filled_by(15, at => Note { pitch: at - 1 })
  for from in all_notes {
    for to in all_notes {
      var expected = if from == to { 0 } else { 10 }
      if from != to and kept.find(from) is some(x) and kept.find(to) is some(y) and x != y {
        expected = plain.weighted_distance(costs, by_place, [x], [y])
      }

      expect measure.distance([from], [to]) == expected
    }
  }
}

test "the items' own == decides which sequences at distance 0 score 1" {
  pairs = [(Note { pitch: 0 }, Note { pitch: 3 }, 0)]
  measure = WeightedMeasure.new(samples.levenshtein(5, 5, 5), pairs)
  expect measure.score(notes([0]), notes([1])) == 1.0
  expect measure.score(notes([0]), notes([3])) == (1.0).nextafter(0.0)
}

test "Jaro-Winkler scores unequal notes just under 1, where the textbook gives 1" {
  (one, other) = (notes([62, 61, 70, 80]), notes([60, 62, 70, 80]))
  (a, b) = each((one, other), (other, one))
  expect score(:jaro_winkler, a, b) == 0.9999999999999999
  cut_offs.expect_score(0.9999999999999999, limit => score_at_least(:jaro_winkler, a, b, limit))
}

expect score(:jaro_winkler, notes([62, 61, 70, 80]), notes([61, 62, 71, 79])) == 1.0

// Each bit of `relation` says whether one letter equals another, so this `==` can be any at all.
type Related { letter: Letter, relation: u16 }

Related is Equal {
  fn equals(self, other: Related) -> Bool { ((@relation >> (4 * @letter + other.letter)) & 1) == 1 }
}

test "whatever == does, just the equal sequences score 1" (relation: u16) {
  words = samples.all_words("\u{0}\u{1}\u{2}", 4)
    .map(word => word.map(letter => Related { letter, relation }))

  weighted = WeightedMeasure<Related>.new(samples.with_swaps(3, 4, 6, 2), [])
  for a in words {
    for b in words {
      if a.size != b.size { continue }
      for measure in Measure.all {
        expect (score(measure, a, b) == 1.0) == (a == b)
        expect (score_at_least(measure, a, b, 1.0) is not none) == (a == b)
      }

      expect (weighted.score(a, b) == 1.0) == (a == b)
      expect (weighted.score_at_least(a, b, 1.0) is not none) == (a == b)
    }
  }
}
