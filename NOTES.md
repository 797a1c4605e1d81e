# Notes

## Open questions about the spec
- Does "metric" cover a measure's similarity score too? It's taken to cover only the distance. The score has the familiar scaling, under which `1 - score` breaks the triangle inequality ("ab", "abc", "bc").
- Are two encodings of one accented letter "equal sequences"? They're taken not to be, so a distance is zero exactly when the texts are `==`. A caller can normalize first.
- Should Jaro-Winkler's cut-off also stop early for items that are out of order? It's taken to be enough that it stops for too few matches. Two random sequences of a million letters score 0.84, and take 2 s with or without a cut-off of 0.99.
- Should asking for Jaro-Winkler's distance be impossible to write? Today one `Measure` serves every call, so a measure that's chosen at run time can panic in a distance call. A separate type for the edit measures would stop that, but callers would have to convert between the two.

## Rules that must always hold
1. An edit distance is the fewest edits that turn one sequence into the other, and a Jaro-Winkler score is the textbook one.
2. A cut-off never changes an answer that lies within range, and every other pair is reported as out of range.
3. A measure that says it's a metric is one: its distance is symmetric, is zero only for equal sequences, and obeys the triangle inequality. Levenshtein and unrestricted Damerau say so, and the other two don't.
4. A score lies between 0 and 1, and is 1 only for equal sequences.
5. No pair takes longer than the product of its lengths calls for, a cut-off gives up early on a pair with too many edits or too few matches, and no sequence or cut-off crashes a call.
6. A program can be released with any items that `==` can compare.

## Other rules
- Any number is a valid cut-off. Every pair is out of range of a negative `max_distance`, and of a `min_score` that's over 1 or NaN.
- Jaro-Winkler matches items that are at most half the longer length (rounded down) less 1 apart, or at the same position. It halves the matches that are out of order, and rounds that down, as Winkler's own code does.
- A Jaro-Winkler score is the float nearest to its exact fraction, at any length. So a Jaro score of exactly 0.7 earns no bonus, and a score of exactly 0.8 meets a cut-off of 0.8.
- CR LF is one character.
- Asking for Jaro-Winkler's distance is a caller's mistake. The checker reports it where the measure is written out, and otherwise the call panics.
