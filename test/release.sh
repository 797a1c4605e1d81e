#!/bin/sh
# Releases a small program that uses the package. "Releases" in AGENTS.md says why.
. test/user_project.sh

enter_project <<'END'
must not panic

import local/similarity { Costs, WeightedMeasure, WeightedTextMeasure }

type Note { pitch: F64 }

Note is Equal {
  fn equals(self, other: Note) -> Bool { (@pitch - other.pitch).abs() < 0.5 }
}

fn main() {
  (one, two) = (Map.of_pairs([("wren", 1)]), Map.of_pairs([("wren", 2)]))
  Console.print("{similarity.score(:jaro_winkler, [one, two], [one, two])}")
  Console.print("{similarity.distance(:damerau, [Set.of([1, 5])], [Set.of([5, 1]), Set.of([2])])}")

  contours: List<List<F64>> = [[2.0, 3.5], [4.0]]
  Console.print("{similarity.distance(:levenshtein, contours, contours[1..])}")
  Console.print("{similarity.distance(:levenshtein, [Note { pitch: 1.0 }], [Note { pitch: 1.2 }])}")

  words: List<Text> = ["to", "be"]
  Console.print("{similarity.score(:levenshtein, words, words[1..])}")

  costs = Costs { base: :restricted_damerau(swap: 7), insert: 10, delete: 10, replace: 10 }
  (low, high) = (Note { pitch: 1.0 }, Note { pitch: 2.0 })
  Console.print("{WeightedMeasure.new(costs, [(low, high, 3)]).distance([low], [high])}")
  by_contour = WeightedMeasure.new(costs, [(contours[0], contours[1], 4)])
  Console.print("{by_contour.score(contours[..1], contours[1..])}")
  Console.print("{WeightedTextMeasure.new(costs, [("a", "s", 6)]).distance("cst", "cat")}")
}
END
stet release
test "$(out/main)" = "1
1
1
0
0.5
3
0.6
6"
