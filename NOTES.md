# Notes

## Rules that must always hold
1. An edit distance is the fewest edits that turn one sequence into the other. A weighted distance is the cheapest way to make the change, unless it has near pairs of items whose `==` has a tolerance. With every cost 1, the pairs' included, each distance and score is exactly the base measure's.
2. A Jaro-Winkler score is the float nearest to the textbook's exact fraction, at any length, except where rule 5 forbids it. So a Jaro score of exactly 0.7 earns no bonus, and a score of exactly 0.8 meets a cut-off of 0.8.
3. A cut-off never changes an answer that lies within range, and every other pair is reported as out of range. Any number is a valid cut-off, so every pair is out of range of a negative `max_distance`, and of a `min_score` that's over 1 or NaN.
4. A measure that says it's a metric is one: its distance is symmetric, is zero only for equal sequences, and obeys the triangle inequality. Levenshtein and unrestricted Damerau say so, and the other two don't. A weighted measure says so exactly when its base is Levenshtein, inserting costs the same as deleting, and no pair is free.
5. A score lies between 0 and 1, and is 1 only for equal sequences. Unequal ones score the largest float below 1 if free pairs put them at distance 0, or if the textbook's Jaro-Winkler score is 1.
6. No pair takes longer than the product of its lengths calls for, and no sequence or cut-off crashes a call. A cut-off gives up early on a pair with too many edits or too few matches, whatever the lengths and costs. It spares the comparing, and needn't spare the search of the paired items, or stop for Jaro-Winkler's matches that are only out of order.
7. A program can be released with any items that `==` can compare, unless it forbids panics while comparing its own items could panic.
8. No costs or pairs crash the making of a weighted measure. It's refused for a cost out of range, an item paired with itself, a pair with two costs, a side of a text pair that isn't one character, or more than 10,000 different paired items. A refusal names one cost or pair at fault, even if there are several, and of a pair's two costs it names the later.
9. Neither the order of the near pairs nor repeating one changes an answer, for items with an ordinary `==`.

## Other rules
- Jaro-Winkler matches items that are at most half the longer length (rounded down) less 1 apart, or at the same position. It halves the matches that are out of order, and rounds that down, as Winkler's own code does.
- CR LF is one character.
