# Reviews

## 2027-01-06, at 97cb2de (after "Let a near pair be free")
One bug, which needs items whose `==` has a tolerance. None was found for texts or ordinary items.

### Bug: an item can lose the near pair that it matches
Take the `Note` of tests/items.tests, where two notes are equal if their pitches differ by at most 1, and Levenshtein at 10, 10, 10. The numbers below are pitches, and a pair's third is its cost.

| Pairs | Call | Right answer | The program's |
|-|-|-|-|
| (0, 20, 9), (1, 40, 2), (3, 40, 7) | `distance([2], [40])` | 2 | 7 |
| The same | `distance_within([2], [40], 2)` | 2 | none |
| (0, 20, 9), (1, 40, 0), (1, 40, 0) | `distance([2], [40])` | 0 | 10 |

The ticket, README.md and NOTES.md all say that an item that equals several paired items counts as the first that was listed. In the first two rows, note 2 equals the paired notes 1 and 3, and 1 is listed first, but it gets the cost of 3's pair. In the last row it equals only one paired note, 1, and gets no pair at all. Both measures are accepted. Without the pair (0, 20, 9), neither of whose sides equals 2 or 40, the distances are 2 and 0.

The ticket also says that this rule is "as the package stands", and that no existing answer may change. Here the rule and the package differ, so the owner may prefer to reword the rule.

### Known gaps, for the owner to decide
- **Free capitals still lose a swapped word.** Under restricted Damerau at 10, 10, 10, 7 with T, E and H free, "teh" is 7 from "the", but "TEH" is 20. Case 3 asks for this, though it can cost a spelling checker the right word at a cut-off of one edit.
- **"THE" scores 0.9999999999999999 against "the"** with those pairs, so a `min_score` of 1 leaves it out. This is already an open question in NOTES.md.
- **With a tolerance, a distance isn't always the cheapest way.** With only the pair (1, 40, 0), note 2 is 0 from 40, and 40 is 0 from note 0, but 2 is 10 from 0. A test asks for this, but rule 1 in NOTES.md makes no exception.
- **Nothing limits what making a measure takes.** 20,000 separate pairs took 3 GB, so 100,000 would need about 80 GB (not tried), though rule 7 says that no pairs crash it. Pairing one item freely with 3,000 others took 5 s, and with 10,000 others 6 minutes on a busy machine.
- **Long weighted pairs with many edits take minutes.** A million letters against the same with 1,000 more at the end took 25 s. With 10,000 more it took 4 minutes on a busy machine, where plain Levenshtein took 0.5 s.
- **Jaro-Winkler's cut-off is slow on long pairs.** Two texts of 300,000 characters that share nothing took 5 s at a `min_score` of 0.9.
- **Asking for Jaro-Winkler's distance panics** if the measure is chosen at run time, as README.md warns.

### What was tried
All from programs outside the project that add the package, as a user would.
- 100,000 random cases against an independent model in Python, with no difference. Each ran the four measures and both weighted kinds, with cut-offs on, beside and far from the answer, costs from 1 to 1,000, and free and chained pairs. The texts had flags, joined emoji, both encodings of an accent, CR LF and NUL. About 6,000 cases were refusals, and each named a real fault.
- Texts of a million: all ties, repeating, shifted, long against short or empty, runs of flags, accents, joiners and CR LF, a million free replacements, and lopsided costs. Each call took under 0.5 s.
- Splitting of Indic, Thai, Khmer and emoji characters, and lists with NaN and −0.
- README.md's examples, which pass.
- Releases under `must not panic` with ten kinds of item that slow/item_types.sh doesn't have, which all pass.
