# Notes

## Open questions about the spec
- Should a weighted cut-off on lists also spare the search of the paired items? A call looks up each of its items first, as README.md says, so a million words against thousands of paired ones take seconds even if the pair is out of range at once. Rule 5 is taken to cover the comparing, and not that search.

## Rules that must always hold
1. An edit distance is the fewest edits that turn one sequence into the other, and a Jaro-Winkler score is the textbook one, except where rule 4 forbids it. A weighted distance is the cheapest way to make the change, unless it has near pairs of items whose `==` has a tolerance. With every cost 1, the pairs' included, each distance and score is exactly the base measure's.
2. A cut-off never changes an answer that lies within range, and every other pair is reported as out of range.
3. A measure that says it's a metric is one: its distance is symmetric, is zero only for equal sequences, and obeys the triangle inequality. Levenshtein and unrestricted Damerau say so, and the other two don't. A weighted measure says so exactly when its base is Levenshtein, inserting costs the same as deleting, and no pair is free. There's no second label for one that's only symmetric and obeys the triangle inequality.
4. A score lies between 0 and 1, and is 1 only for equal sequences. Unequal ones score the largest float below 1 if free pairs put them at distance 0, or if the textbook's Jaro-Winkler score is 1.
5. No pair takes longer than the product of its lengths calls for, a cut-off gives up early on a pair with too many edits or too few matches, whatever the lengths and costs, and no sequence or cut-off crashes a call.
6. A program can be released with any items that `==` can compare, unless it forbids panics while comparing its own items could panic.
7. No costs or pairs crash the making of a weighted measure. It's refused, with the cost or pair at fault, for a cost out of range, an item paired with itself, a pair with two costs, a side of a text pair that isn't one character, or more than 10,000 different paired items.
8. Neither the order of the near pairs nor repeating one changes an answer, for items with an ordinary `==`.

## Other rules
- A near pair costs from 0 to the cost to replace. One at 0 is free, and chains like any other. Swapped items are edited no further, even for free.
- Where `==` has a tolerance, each item counts as the first kept side that it equals, by the rule in README.md. Refusals go by those sides too, so for such items alone, the pairs' order can change an answer or a refusal.
- The label "metric" covers distances only. `1 - score` breaks the triangle inequality ("ab", "abc", "bc").
- Texts aren't normalized, and nor are the sides of a near pair. Two encodings of one accented letter differ, so without free pairs a distance is zero exactly when the texts are `==`.
- Jaro-Winkler's cut-off stops early for too few matches, and needn't for items that are only out of order.
- A refusal names one fault, even if there are several. Where a pair has two costs, it names the later of the two.
- Any number is a valid cut-off. Every pair is out of range of a negative `max_distance`, and of a `min_score` that's over 1 or NaN.
- Jaro-Winkler matches items that are at most half the longer length (rounded down) less 1 apart, or at the same position. It halves the matches that are out of order, and rounds that down, as Winkler's own code does.
- A Jaro-Winkler score is the float nearest to its exact fraction, at any length. So a Jaro score of exactly 0.7 earns no bonus, and a score of exactly 0.8 meets a cut-off of 0.8.
- CR LF is one character.
- Asking for Jaro-Winkler's distance is a caller's mistake. The checker reports it where the measure is written out, and otherwise the call panics.
