#!/bin/sh
# Releases programs that make one call on items with their own `==`. Nothing is cached, since a
# proof that's left over from another release can let one pass that would fail on a user's machine.
# It takes about a minute, so run it by hand from the package's top.
set -e
package=$PWD
programs=$(mktemp -d)
trap 'rm -rf "$programs"' EXIT
status=0

# Takes the test for two notes being equal, a call on the pitches [1, 5] and [5, 1], and its answer.
check() {
  cd "$(mktemp -d "$programs/XXXXXX")"
  mkdir src
  cp "$package/package.stet" .
  cat > src/main.stet <<EOF
import local/similarity

type Note { pitch: Int }

Note is Equal {
  fn equals(self, other: Note) -> Bool { $1 }
}

fn main() {
  a: List<Note> = [Note { pitch: 1 }, Note { pitch: 5 }]
  b: List<Note> = [Note { pitch: 5 }, Note { pitch: 1 }]
  Console.print("{similarity.$2}")
}
EOF
  stet add "$package" local/similarity > /dev/null 2>&1
  if stet release --fresh > log 2>&1 && test "$(out/main)" = "$3"; then
    echo "passed: $2"
  else
    echo "FAILED: $2"
    cat log
    status=1
  fi
}

check '(@pitch - other.pitch).abs() <= 1' 'score(:jaro_winkler, a, b)' 0
check '(@pitch - other.pitch) % 12 == 0' 'score(:levenshtein, a, b)' 0
check '@pitch.abs() == other.pitch.abs()' 'score_at_least(:damerau, a, b, 0.5) else -1.0' 0.5

exit $status
