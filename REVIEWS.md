# Reviews

## 2027-01-06, at 97cb2de (after "Let a near pair be free")
One bug, which needs items whose `==` has a tolerance. None was found for texts or ordinary items.

### Bug: an item can lose the near pair that it matches
Take the `Note` of tests/items.tests, where two notes are equal if their pitches differ by at most 1, and Levenshtein at 10, 10, 10. The numbers below are pitches, and a pair's third is its cost.

| Pairs | Call | Right answer | The program's |
|-|-|-|-|
| (0, 20, 9), (1, 40, 2), (3, 40, 7) | `distance([2], [40])` | 2 | 7 |
| The same | `distance_within([2], [40], 2)` | 2 | none |
| (0, 20, 9), (1, 40, 0), (1, 40, 0) | `distance([2], [40])` | 0 | 10 |

The ticket, README.md and NOTES.md all say that an item that equals several paired items counts as the first that was listed. In the first two rows, note 2 equals the paired notes 1 and 3, and 1 is listed first, but it gets the cost of 3's pair. In the last row it equals only one paired note, 1, and gets no pair at all. Both measures are accepted. Without the pair (0, 20, 9), neither of whose sides equals 2 or 40, the distances are 2 and 0.

The ticket also says that this rule is "as the package stands", and that no existing answer may change. Here the rule and the package differ, so the owner may prefer to reword the rule.

### Known gaps, for the owner to decide
- **Free capitals still lose a swapped word.** Under restricted Damerau at 10, 10, 10, 7 with T, E and H free, "teh" is 7 from "the", but "TEH" is 20. Case 3 asks for this, though it can cost a spelling checker the right word at a cut-off of one edit.
- **"THE" scores 0.9999999999999999 against "the"** with those pairs, so a `min_score` of 1 leaves it out. This is already an open question in NOTES.md.
- **With a tolerance, a distance isn't always the cheapest way.** With only the pair (1, 40, 0), note 2 is 0 from 40, and 40 is 0 from note 0, but 2 is 10 from 0. A test asks for this, but rule 1 in NOTES.md makes no exception.
- **Nothing limits what making a measure takes.** 20,000 separate pairs took 3 GB, so 100,000 would need about 80 GB (not tried), though rule 7 says that no pairs crash it. Pairing one item freely with 3,000 others took 5 s, and with 10,000 others 6 minutes on a busy machine.
- **Long weighted pairs with many edits take minutes.** A million letters against the same with 1,000 more at the end took 25 s. With 10,000 more it took 4 minutes on a busy machine, where plain Levenshtein took 0.5 s.
- **Jaro-Winkler's cut-off is slow on long pairs.** Two texts of 300,000 characters that share nothing took 5 s at a `min_score` of 0.9.
- **Asking for Jaro-Winkler's distance panics** if the measure is chosen at run time, as README.md warns.

### What was tried
All from programs outside the project that add the package, as a user would.
- 100,000 random cases against an independent model in Python, with no difference. Each ran the four measures and both weighted kinds, with cut-offs on, beside and far from the answer, costs from 1 to 1,000, and free and chained pairs. The texts had flags, joined emoji, both encodings of an accent, CR LF and NUL. About 6,000 cases were refusals, and each named a real fault.
- Texts of a million: all ties, repeating, shifted, long against short or empty, runs of flags, accents, joiners and CR LF, a million free replacements, and lopsided costs. Each call took under 0.5 s.
- Splitting of Indic, Thai, Khmer and emoji characters, and lists with NaN and −0.
- README.md's examples, which pass.
- Releases under `must not panic` with ten kinds of item that slow/item_types.sh doesn't have, which all pass.

## 2027-01-06, at efadba2 (a second look at the same code)
Two more bugs, which both need items with their own `==`. No wrong answer was found for texts or ordinary items.

### Bug 1: a program that scores its own items can't be released
Add the package to an empty project, with this as src/main.stet. Its `Note` is that of tests/items.tests, and it has no `must` line.

```stet
import local/similarity

type Note { pitch: Int }
Note is Equal { fn equals(self, other: Note) -> Bool { (@pitch - other.pitch).abs() <= 1 } }

fn main() {
  a: List<Note> = [Note { pitch: 1 }, Note { pitch: 5 }]
  b: List<Note> = [Note { pitch: 5 }, Note { pitch: 1 }]
  Console.print("{similarity.score(:jaro_winkler, a, b)}")
}
```

`stet release --fresh` should pass, since rule 6 in NOTES.md and README.md say that a program can be released whatever its items are. `stet build` passes and the program runs, but the release fails after about 80 s, and builds nothing:

```
deps/local.similarity/core/jaro.stet:112:29: error: unproved: This index may be out of range, and `must not panic` covers it. This is in package `local/similarity`. Its author needs to fix it.
```

- **It also fails** for `score(:levenshtein, …)` and `score_at_least(:damerau, …)`, and with `--thorough`. `distance` and a weighted `score` can be released.
- **It needs no tolerance.** It fails where `equals` is `(@pitch - other.pitch) % 12 == 0` (the same note in any octave), or `@pitch.abs() == other.pitch.abs()`. It passes for `@pitch % 12 == other.pitch % 12`, and for a tolerance on an F64 or a u8.
- **Try it with `--fresh` or an empty cache.** Two such programs passed after other releases on the same machine, and then failed with `--fresh`.
- **slow/item_types.sh misses it.** That script passes from an empty cache, though its own `Beat` fails in the program above.

### Bug 2: Jaro-Winkler gives unequal sequences a score of 1
Take the same `Note`, with the pitches [62, 61, 70, 80] and [60, 62, 70, 80]. The lists aren't `==`, and the other three measures score them 0.75.

| Call | Right answer | The program's |
|-|-|-|
| `score(:jaro_winkler, a, b)`, either way | Less than 1 | 1 |
| `score_at_least(:jaro_winkler, a, b, 1.0)` | none | 1 |

Rule 4 and README.md say that only equal sequences score 1. README.md's exceptions for a tolerance cover a metric's laws and near pairs, and this is neither. But the textbook's score, with NOTES.md's rounding, is 1 here too. So rules 1 and 4 conflict, and the owner may prefer to give rule 4 an exception.

### Known gaps, for the owner to decide
All are within the product of the lengths. The times are from a release, with up to three calls running on four cores.
- **A sequence that's cut short takes minutes without a cut-off.** Levenshtein from a million random items to their own first 950,000 took 10 s. To their first half, it was stopped after nearly 9 minutes. With a cut-off of 500,000, that pair gets its answer in 13 ms.
- **Lists with thousands of pairs miss the tickets' "few seconds".** With 5,000 words each paired freely with its capitalized form, a million words that differ by free replacements and one insertion took 10 s. At a cut-off of three edits, a million unrelated words took 17 s, and a million against one word took 11 s, though their lengths alone rule them out. README.md names this cost, but only times 300 paired items.
- **Jaro-Winkler is slow on long pairs that are alike.** A million items, with every tenth replaced by a new one, took 127 s one way and 33 s the other.
- **Lopsided costs blunt a cut-off.** A million items against 1,001,000 unrelated ones, with a cut-off of 1,000 insertions and 3 replacements, took 14 ms at costs of 10, 10, 10, and 4 s at 1,000, 1,000, 1.
- **README.md's way to ignore case isn't enough for Turkish.** After `unicode.name_key`, "İstanbul" is still 1 from "istanbul", and "ISPARTA" from "ısparta".

### What else was tried
All from programs outside the project that add the package.
- Releases of a web page, a server, a measure made in a constant, a caller with a claim of its own, and libraries for Python, JavaScript and Wasm. All pass, as does `stet prove deps`. Four tasks that shared a measure got the right answers.
- 20,000 random pairs of texts through those three libraries, with the least and greatest Int as cut-offs, and Jaro-Winkler at 65,535 to 65,537 and 200,000 characters. They agreed to the bit.
- 200,000 random cases as optionals, Sets, F32s with −0, and bytes with their own `==`. Each gave the answers and refusals that Ints do. As notes, they kept symmetry, the score's cut-off and the rule for costs of 1, and 29 showed bug 2.
- `characters` against Perl's splitting, for each of Unicode 14's code points in five settings, and on 100,000 hard mixes. They differ only for U+11A3A, and for 651 symbols such as ★ after an emoji and a joiner. That looks like a difference of Unicode versions, which wasn't confirmed. A run of a million conjuncts, jamo or joined emoji split in 30 ms or less.

## 2027-01-07, at 537510a (a third look at the same code)
One more bug, which is about time, and shows on plain texts. No new wrong answer was found. The code hasn't changed, so the three bugs above are still open.

### Bug: a weighted cut-off doesn't stop early when one sequence is much longer
Take a `WeightedTextMeasure` with Levenshtein at 10, 10, 10 and no pairs. Let `a` be "a" repeated 150,000 times, and `b` be "b" repeated 300,000 times. The times are from a release, with up to three calls running on four cores.

| Call | Answer | The program's time | The same question without costs |
|-|-|-|-|
| `distance_within(a, b, 1_500_020)` | none | 191 s | 4 ms |
| `score_at_least(a, b, 0.5)` | none | 184 s | 2 ms |
| The same, on random letters of those lengths | none | 228 s | 2 ms |

The answers are right, but each should take well under a second. The first cut-off allows the 150,000 insertions that the lengths call for, and two more edits, so the pair is certain to be out of range by the third letter of `a`. SPEC.md says that a cut-off lets a call "stop once a pair is certain to be too far apart", and rule 5 in NOTES.md says that it "gives up early on a pair with too many edits". Here it saves nothing: `a` against "a" repeated 300,000 times, which is in range, took 199 s. A user would meet this when looking for long documents that are at least half alike.

- **It happens either way round.** `distance_within(b, a, 1_500_020)` took 107 s.
- **Smaller gaps show it too.** Take a million letters against unrelated ones, with a cut-off of the gap and two edits. Gaps of 10,000, 30,000 and 100,000 took 0.8 s, 8 s and 79 s, and at most 4 ms without costs.
- **It needs no lopsided costs.** The last review listed a slow cut-off at such costs as a gap, and found 10, 10, 10 quick, but its lengths differed by only 1,000.

README.md warns that a weighted distance is slow on long pairs with many edits, and these times are within the product of the lengths. But it names only Jaro-Winkler's cut-off as one that saves less.

### Known gap, for the owner to decide
- **A program whose items are trees can't say `must not panic`.** With `type Tree = leaf(Int) | node(List<Tree>)` and a call of `score`, the release fails, since comparing two trees may run out of stack. It passes without that line. This is Stet's rule, and slow/item_types.sh allows for it, but README.md's last line says "whatever its items are, even if it says `must not panic`".

### What else was tried
All from programs outside the project that add the package.
- The package as it was before free pairs (e855e97) against today's, for the ticket's "same answers as today". On 200,000 random cases, each as Ints, notes, one-sided wildcards, floats with NaN and texts, the answers and refusals were the same. So were the times, for words and for a million letters.
- Releases with `--fresh` that make a single call, as the last review's bug 1 does, with 37 kinds of item. All pass, as do distances, scores and weighted calls on fractions, wildcards, bit masks and items compared through a table. So do callers that say `must terminate`, and a program that uses the package through another one.
- 30,000 cases whose `==` is a random relation, which needn't be reflexive, symmetric or transitive, against a model in Python. There was no difference under the four measures, or under costs with no pairs.
- 20,000 cases with up to 100 pairs, each as 12 kinds of item, such as i8, i128, tuples, variants and Decimals. Each gave the answers and refusals that Ints do.
- README.md's way to ignore case and encoding, on 32,000 pairs of a character and its other cases or its decomposed form. Only the Turkish ı, already listed, wasn't at distance 0.
- A million ideographs with 5,000 free pairs, all replaced, and 3 to 30 insertions near the end, which took 0.7 to 3 s. Making a measure from all 499,500 pairs of 1,000 characters took 2 s.
