# Notes

## Rules that must always hold
1. An edit distance is the fewest edits that turn one sequence into the other, and a Jaro-Winkler score is the textbook one.
2. A cut-off never changes an answer that lies within range, and every other pair is reported as out of range.
3. A measure that says it's a metric is one: its distance is symmetric, is zero only for equal sequences, and obeys the triangle inequality. Levenshtein and unrestricted Damerau say so, and the other two don't.
4. A score lies between 0 and 1, and is 1 only for equal sequences.
5. No pair takes longer than the product of its lengths calls for, and no sequence or cut-off crashes a call.
