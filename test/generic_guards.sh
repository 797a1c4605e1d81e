#!/bin/sh
# Checks a user's program that makes every call on several kinds of item, and fails if a guard is
# left in any file that has a type parameter. "Releases" in AGENTS.md says why.
. test/user_project.sh

enter_project <<'EOF'
must not panic  // This has the check list the package's guards too.

import local/similarity { Costs, Measure, WeightedMeasure }

type Near { pitch: Int }
type Octave { pitch: Int }
type Tuned { pitch: F64 }
type Chord { pitches: List<Int> }

Near is Equal {
  fn equals(self, other: Near) -> Bool { (@pitch - other.pitch).abs() <= 1 }
}

Octave is Equal {
  fn equals(self, other: Octave) -> Bool { (@pitch - other.pitch) % 12 == 0 }
}

Tuned is Equal {
  fn equals(self, other: Tuned) -> Bool { (@pitch - other.pitch).abs() < 0.5 }
}

Chord is Equal {
  fn equals(self, other: Chord) -> Bool { @pitches.any(pitch => other.pitches.has(pitch)) }
}

const costs = Costs { base: :restricted_damerau(swap: 7), insert: 10, delete: 10, replace: 10 }

fn make_every_call<T: Equal + Copy>(one: T, other: T) {
  (a, b) = ([one, other], [other, one])
  for measure in Measure.all {
    _ = similarity.score(measure, a, b)
    _ = similarity.score_at_least(measure, a, b, 0.5)
  }

  _ = similarity.distance(:damerau, a, b)
  _ = similarity.distance_within(:damerau, a, b, 1)

  weighted = WeightedMeasure.new(costs, [(one, other, 3)])
  _ = (weighted.distance(a, b), weighted.distance_within(a, b, 5))
  _ = (weighted.score(a, b), weighted.score_at_least(a, b, 0.5))
}

fn main() {
  make_every_call(Near { pitch: 1 }, Near { pitch: 5 })
  make_every_call(Octave { pitch: 1 }, Octave { pitch: 5 })
  make_every_call(Tuned { pitch: 1.0 }, Tuned { pitch: 5.0 })
  make_every_call(Chord { pitches: [1] }, Chord { pitches: [5] })
  make_every_call(Set.of([1]), Set.of([5]))
  make_every_call(1, 5)
}
EOF
stet check -v > log 2>&1 || { cat log; exit 1; }

# The table of chains has guards that aren't generic, so a list without those is the wrong list.
grep -q '^deps/local.similarity/core/chains.stet:' log

status=0
for file in $(grep -l '<T[:>]' deps/local.similarity/*.stet deps/local.similarity/core/*.stet); do
  if grep "^$file:[0-9]" log; then status=1; fi
done

exit $status
