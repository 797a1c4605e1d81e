#!/bin/sh
# Releases a program for each kind of item that `==` can compare, which test/ only samples, and
# checks its answers. "Releases" in AGENTS.md says why, and when to run it.
. test/user_project.sh

status=0

# Takes a name and the expected output, and reads a program. Nothing is cached, since a proof that's
# left over from another release can let one pass that would fail on a user's machine.
check_release() {
  enter_project
  if stet release --fresh > log 2>&1 && test "$(out/main)" = "$2"; then
    echo "passed: $1"
  else
    echo "FAILED: $1"
    cat log
    status=1
  fi
}

every_answer="0.5 0
0.75 0.75
0.75 0.75
0.9166666666666666 0.9166666666666666
1 true
4 true 0.9 0.9"
must="must not panic"

# Takes the items' type, two items that differ, and any declarations that they need.
check() {
  check_release "$1" "$every_answer" <<END
$must

import local/similarity { Costs, Measure, WeightedMeasure }

$4

fn main() {
  a: List<$1> = [$2, $3, $2, $2]
  b: List<$1> = [$3, $2, $2, $2]
  for measure in Measure.all {
    high = similarity.score_at_least(measure, a, b, 0.6) else 0.0
    Console.print("{similarity.score(measure, a, b)} {high}")
  }

  is_far = similarity.distance_within(:levenshtein, a, b, 1) is none
  Console.print("{similarity.distance(:damerau, a, b)} {is_far}")

  costs = Costs { base: :restricted_damerau(swap: 7), insert: 10, delete: 10, replace: 10 }
  weighted = WeightedMeasure.new(costs, [(a[0], a[1], 2), (a[1], a[0], 2)])
  is_costly = weighted.distance_within(a, b, 3) is none
  cut = weighted.score_at_least(a, b, 0.6) else 0.0
  Console.print("{weighted.distance(a, b)} {is_costly} {weighted.score(a, b)} {cut}")
}
END
}

check 'Int' '1' '2'
check 'Text' '"a"' '"b"'
check 'Str' '"a"' '"b"'

# Equal values of these needn't be identical, so a proof has to call their `==`.
check 'F64' '1.0' '2.0'
check 'Set<Int>' 'Set.of([1])' 'Set.of([2])'
check 'Map<Int, F64>' 'Map.of_pairs([(1, 1.0)])' 'Map.of_pairs([(2, 1.0)])'

# Each way of holding such a value.
check 'List<F64>' '[1.0]' '[2.0, 3.0]'
check 'List<Set<Int>>' '[Set.of([1])]' '[Set.of([2])]'
check '[F32; 2]' '[1.0, 2.0]' '[2.0, 3.0]'
check 'List<F64>?' 'none' '[1.0]'
check '(Int, List<F64>)' '(1, [1.0])' '(2, [1.0])'
check 'Frozen<F64>' 'Frozen.of(1.0)' 'Frozen.of(2.0)'
check 'Call' 'Call { contour: [1.0] }' 'Call { contour: [2.0] }' 'data Call { contour: List<F32> }'
check 'Sound' ':rest' ':glide([1.0])' 'type Sound = rest | glide(List<F64>)'

# Types with a test of their own, one of which isn't even transitive.
check 'Note' 'Note { pitch: 1.0 }' 'Note { pitch: 2.0 }' 'type Note { pitch: F64 }
Note is Equal { fn equals(self, other: Note) -> Bool { (@pitch - other.pitch).abs() < 0.5 } }'
check 'Word' 'Word { text: "a" }' 'Word { text: "b" }' 'type Word { text: Text }
Word is Equal { fn equals(self, other: Word) -> Bool { @text.equals_no_case_ascii(other.text) } }'
check 'Step' 'Step { pitch: 1 }' 'Step { pitch: 5 }' 'type Step { pitch: i32 }
Step is Equal { fn equals(self, other: Step) -> Bool { (Int(@pitch) - other.pitch) % 12 == 0 } }'

# Comparing two of these may itself panic, by running out of stack or by overflow.
must="must only panic explicitly"
check 'Tree' ':leaf(1.0)' ':node([:leaf(1.0)])' 'type Tree = leaf(F64) | node(List<Tree>)'
must=""
check 'Beat' 'Beat { at: 1 }' 'Beat { at: 9 }' 'type Beat { at: Int }
Beat is Equal { fn equals(self, other: Beat) -> Bool { (@at - other.at).abs() < 2 } }'

# A program that makes just one call has failed where one that makes them all passed. This takes the
# test for two notes being equal, a call on the pitches [1, 5] and [5, 1], and its answer.
check_one_call() {
  check_release "$2" "$3" <<END
import local/similarity

type Note { pitch: Int }

Note is Equal {
  fn equals(self, other: Note) -> Bool { $1 }
}

fn main() {
  a: List<Note> = [Note { pitch: 1 }, Note { pitch: 5 }]
  b: List<Note> = [Note { pitch: 5 }, Note { pitch: 1 }]
  Console.print("{similarity.$2}")
}
END
}

check_one_call '(@pitch - other.pitch).abs() <= 1' 'score(:jaro_winkler, a, b)' 0
check_one_call '(@pitch - other.pitch) % 12 == 0' 'score(:levenshtein, a, b)' 0
check_one_call '@pitch.abs() == other.pitch.abs()' 'score_at_least(:damerau, a, b, 0.5) else -1.0' 0.5

exit $status
