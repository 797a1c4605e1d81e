// Items whose `==` isn't plain sameness. The proofs aren't checked for these.

import similarity { EditMeasure, Measure, distance, distance_within, score, score_at_least }
import ./plain
import ./samples { Letter, Word }

// A note equals those that are one step away, so two of its equals may differ from each other.
type Note { pitch: Int }

Note is Equal {
  fn equals(self, other: Note) -> Bool { (@pitch - other.pitch).abs() <= 1 }
}

fn notes(pitches: [Letter]) -> List<Note> { pitches.map(pitch => Note { pitch }) }

fn floats(letters: [Letter]) -> List<F64> {
  letters.map(letter => [0.0, -0.0, 1.0, 0.0 / 0.0][letter])
}

fn expect_plain_answers<T: Equal>(measure: Measure, a: [T], b: [T]) {
  if EditMeasure.of(measure) is some(by_edits) {
    expected = plain.distance(by_edits, a, b)
    expect distance(by_edits, a, b) == expected
    expect distance_within(by_edits, a, b, expected) == expected
    expect distance_within(by_edits, a, b, expected - 1) is none
  } else {
    expected = plain.jaro_winkler(a, b)
    expect score(measure, a, b) == expected
    expect score_at_least(measure, a, b, expected) == expected
    expect score_at_least(measure, a, b, expected.nextafter(2.0)) is none
  }
}

test "any test for == gets the textbook's answers" (a: Word, b: Word) {
  measure = each(Measure.all)
  expect_plain_answers(measure, notes(a), notes(b))
  expect_plain_answers(measure, floats(a), floats(b))
}

test "but a metric's laws need one that's transitive" {
  (low, middle, high) = (notes([0]), notes([1]), notes([2]))
  expect distance(:levenshtein, low, middle) + distance(:levenshtein, middle, high) == 0
  expect distance(:levenshtein, low, high) == 1
}
