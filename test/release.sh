#!/bin/sh
# Releases a small program that uses the package. A user's release checks the package's generic code
# again for its own items, so it can fail where the package's own checks pass.
set -e
package=$PWD
program=$(mktemp -d)
trap 'rm -rf "$program"' EXIT
cd "$program"
mkdir src
cp "$package/package.stet" .
cat > src/main.stet <<'END'
import local/similarity

fn main() {
  (one, two) = (Map.of_pairs([("wren", 1)]), Map.of_pairs([("wren", 2)]))
  Console.print("{similarity.score(:jaro_winkler, [one, two], [one, two])}")
  Console.print("{similarity.distance(:damerau, [Set.of([1, 5])], [Set.of([5, 1]), Set.of([2])])}")
}
END
stet add "$package" local/similarity
stet release
test "$(out/main)" = "1
1"
