# similarity
This Stet package measures how alike two texts are, or two lists of anything that `==` can compare. A spelling checker can rank corrections with it, and a wildlife study can compare the syllables of birdsongs. It offers Levenshtein distance, Damerau distance in two forms, and Jaro-Winkler similarity. A cut-off lets a call give up early on a distant pair, and edits can have [costs](#costs).

## Getting started
Add the package to your project with `stet add PATH/TO/THIS/FOLDER local/similarity`. Then save this program as src/main.stet, and run it with `stet run src/main.stet`:

```stet
import local/similarity

type Syllable = whistle | trill | buzz

fn main() {
  // With a cut-off of 2 edits, a word that's further away gives none.
  for word in ["receive", "believe", "perform"] {
    if similarity.text_distance_within(:damerau, "recieve", word, 2) is some(edits) {
      Console.print("recieve is {edits} from {word}")
    }
  }

  // A score is from 0 to 1.
  names = similarity.text_score(:jaro_winkler, "MARTHA", "MARHTA")
  Console.print("the names score {names.to_fixed(3)}")

  // The calls for lists have the same names, without `text_`.
  dawn: List<Syllable> = [:whistle, :trill, :buzz, :buzz]
  dusk: List<Syllable> = [:trill, :whistle, :buzz, :buzz]
  Console.print("the songs score {similarity.score(:damerau, dawn, dusk)}")
}
```

It prints:

```text
recieve is 1 from receive
recieve is 2 from believe
the names score 0.961
the songs score 0.75
```

demo/main.stet is a longer program, which also gives costs to a keyboard's slips. Run it from this folder with `stet run demo/main.stet`.

## Calls
Each call takes a measure and then two lists. Put `text_` before its name to pass it two texts.

| Call | Returns |
|-|-|
| `distance(measure, a, b)` | The fewest edits that turn `a` into `b` |
| `distance_within(measure, a, b, max_distance)` | The distance if it's at most `max_distance`, or else none |
| `score(measure, a, b)` | A number from 0 to 1, where only equal sequences get 1 |
| `score_at_least(measure, a, b, min_score)` | The score if it's at least `min_score`, or else none |

A cut-off never changes an answer that's in range, so use one whenever you only want close pairs.

## Measures
| Measure | What it counts | `is_metric` |
|-|-|-|
| `:levenshtein` | Insertions, deletions and replacements | true |
| `:damerau` | Those, and swaps of two neighbors | true |
| `:restricted_damerau` | The same, but no stretch is edited twice (optimal string alignment) | false |
| `:jaro_winkler` | Items that match nearby, with a bonus for a common prefix | false |

For the three measures that count edits, the score is 1 − distance / the longer length. Two empty sequences score 1.

Jaro-Winkler uses Winkler's constants: the bonus is 0.1 for each of up to 4 items of prefix, and is only given where Jaro's score is over 0.7. It has a score and no distance, so the distance calls take an `EditMeasure`, which is any of the other three. The checker reports `:jaro_winkler` where it's written out in such a call, but if it only arrives at run time, the call panics. So check a measure that comes from a setting with `EditMeasure.of(measure)`, which gives none for it.

Each measure says whether it's a metric, as in `Measure.damerau.is_metric`. A metric's distance is symmetric, is zero only for equal sequences, and obeys the triangle inequality, as an index such as a BK-tree needs. The label is only about the distance, and `1 - score` isn't a metric for any measure.

## Texts
A character is what a person sees as one (an extended grapheme cluster), so a flag or an accented letter takes one edit. `characters(text)` gives the list that's compared, which you can keep if you compare one non-ASCII text many times.

Texts aren't normalized, so case matters, and so does how an accent is encoded. To ignore those, pass each text through `unicode.name_key` first, which also spells ß as ss and drops whitespace at either end. It doesn't fold the Turkish İ and ı, so "İstanbul" is still 1 from "istanbul", and "ISPARTA" from "ısparta".

## Costs
A weighted measure gives each kind of edit a cost, and lets some replacements be cheaper. Make it once, and use it for many comparisons. With these keyboard costs, "cst" is nearer to "cat" than to "cut". This example and the next are tests, which `stet test` runs:

```stet
import local/similarity { Costs, WeightedTextMeasure }

test "a slip onto the next key is cheap" {
  costs = Costs { base: :restricted_damerau(swap: 7), insert: 10, delete: 10, replace: 10 }
  keyboard = WeightedTextMeasure.new(costs, [("a", "s", 6), ("s", "d", 6), ("u", "i", 6)])

  expect keyboard.distance("cst", "cat") == 6
  expect keyboard.distance("cst", "cut") == 10
  expect keyboard.distance_within("cst", "cut", 9) is none
  expect keyboard.score("cst", "cat") == 0.8
  expect keyboard.score_at_least("cst", "cut", 0.8) is none
  expect not keyboard.is_metric()
}
```

`WeightedMeasure` has the same calls for lists, as in `WeightedMeasure<Syllable>.new(costs, [(:whistle, :trill, 2)])`. It keeps a copy of each item that's in a pair.

- The base is `:levenshtein` or `:restricted_damerau(swap: cost)`. Each edit costs from 1 to 1,000.
- A near pair is two items and what replacing either by the other costs, which is from 0 up to `replace`. The pairs' order doesn't matter, and one may be repeated at the same cost. [Items with a tolerance](#items-with-a-tolerance) are the exception.
- The distance is the least total cost of the base's edits that turn the first sequence into the second, and its cut-off is a cost too. A replacement costs the cheapest chain of near pairs between its items, or `replace` if that's less. Swapped items are edited no further, even for free.
- The score is (worst − distance) / worst, where worst is the distance between sequences of the same lengths with no item in common and no near pairs. Equal sequences score 1, even if they're empty. No others do, so unequal ones at distance 0 get the largest float below 1.
- `is_metric()` is true exactly when the base is Levenshtein, `insert` equals `delete` and no pair is free.

### Free capitals
A pair that costs 0 is free, and can be a link of a chain like any other. To make capitals free, pair each one with its small letter:

```stet
import local/similarity { Costs, NearPair, WeightedTextMeasure }

test "capitals are free" {
  var capitals = List<NearPair<Text>>()
  for capital in similarity.characters("ABCDEFGHIJKLMNOPQRSTUVWXYZ") {
    capitals.push((capital, capital.lower_ascii(), 0))
  }

  costs = Costs { base: :levenshtein, insert: 10, delete: 10, replace: 10 }
  spelling = WeightedTextMeasure.new(costs, capitals)

  expect spelling.distance_within("ACCOMODATION", "accommodation", 20) == 10
  expect spelling.distance("CAT", "cat") == 0
  expect spelling.score("CAT", "cat") == 0.9999999999999999
  expect not spelling.is_metric()
}
```

Free capitals don't reach swapped letters. With free capitals, a swap at 7 and the other edits at 10, "teh" is 7 from "the", but "TEH" is 20. So a spelling checker that wants both should fold case first, as under [Texts](#texts).

Accents can be made free in the same way, with a pair such as `("é", "e", 0)`. A pair's sides aren't normalized, so give a pair for each encoding that your texts use. To find the sequences that differ only by free replacements, use a `max_distance` of 0, since a `min_score` of 1 finds only equal ones.

### Refusals
`new` fails with a `Refusal`, which prints as a sentence. The first of these names the edit, and the others give the pair's index in your list, counted from 0.

| Refusal | The fault |
|-|-|
| `:cost_out_of_range` | An edit's cost isn't from 1 to 1,000. |
| `:pair_cost_out_of_range` | A pair's cost isn't from 0 to `replace`. |
| `:paired_with_itself` | A pair has the same item on both sides. |
| `:conflicting_costs` | A pair repeats an earlier one at another cost. |
| `:not_one_character` | A side of a pair for texts isn't exactly one character. |
| `:too_many_items` | This is the first pair that goes over the limit of 10,000 different paired items. There may be any number of pairs among those. |

## Speed
The worst case grows with the product of the lengths, and memory with their sum. An edit distance takes at most about the longer length times the distance or the cut-off, whichever is less. A text is always read to its end first, whatever the cut-off. These times are for the three edit measures, on one core:

| Pair | Time |
|-|-|
| Two words, with a cut-off of about 2 edits | 50 ns |
| Two words, with no cut-off | 0.3 to 0.4 µs |
| A million items each, 1,000 edits apart | 10 ms |
| 20,000 unrelated items each, with no cut-off | 0.7 to 1.2 s |

Some long pairs are slow although they're alike. Without a cut-off, a million items against their own first half take minutes. Jaro-Winkler can take minutes on a million items where every tenth one is new.

Jaro-Winkler's cut-off saves less than the others'. It stops once too few items are left to match, so a pair whose items match in the wrong order is measured in full. On a pair that shares nothing, a cut-off of 0.9 saves about nine tenths of the time, which still grows with the product of the lengths.

### With costs
A weighted distance takes about the length times the number of edits, whatever they cost, so it's much slower on long pairs with many edits:

| Pair of texts | Time |
|-|-|
| Two words, with a cut-off of about 2 edits | 0.5 µs |
| Two words, with no cut-off | 2 µs |
| A million characters each, a few edits and any number of free replacements apart | 0.1 s |
| A million unrelated characters each, with a cut-off of a few edits | 40 ms |
| 150,000 a's and 300,000 b's, with a least score of 0.5 | 10 ms |
| The same, with unrelated letters from a to z | 3.5 s |
| A million characters each, 1,000 edits apart | 22 s |
| 20,000 unrelated characters each, with no cut-off | 12 s |

A weighted cut-off reads from the start, and gives up once the edits so far, plus the insertions or deletions that the lengths still call for, cost too much. So a pair that only goes out of range near its end takes about as long as one that's in range.

On lists, a weighted call first searches the paired items for each of its own, and a cut-off doesn't spare that. For a million `Text` items each, 300 paired ones add 1.5 s. With thousands of paired words, such a call takes seconds, whatever the cut-off.

Making a measure from 5,000 pairs among 300 items takes about 10 ms. It searches the paired items for each side of each pair, and at worst its time grows with the cube of their number. It can take minutes if thousands of items are linked, so that chains lead from each to all the others. The measure's memory grows with the square of the number of paired items, from 180 KB for 300 to 200 MB at the limit of 10,000.

## What's proved
The proofs cover **lists of Ints, and texts**, where a text is the list that `characters` gives. Lists of any other item, even words or the syllables above, are only tested. The proofs take the claims of Stet's own libraries as given.

These are proved of the eight calls without costs, in their own claims and in proved.stet:
- Each edit distance is the textbook's (core/recurrence.stet), and its score is 1 − distance / the longer length.
- Jaro-Winkler finds the textbook's matches, transpositions and prefix (core/jaro_textbook.stet). Its score is their exact fraction, taken to within 2⁻⁵⁷ and then rounded to a float, and the exact fraction decides the threshold of 0.7.
- Under all four measures, a cut-off never changes a distance or a score that's in range, and every other pair gives none.
- A score lies between 0 and 1, and is 1 exactly when the sequences are equal.
- Every measure that says it's a metric is symmetric, is zero only for equal sequences and obeys the triangle inequality.
- The shortcut that compares ASCII text by its bytes changes no answer.
- Every call returns, given enough memory, unless it asks for Jaro-Winkler's distance.

These are proved of the weighted measures, in their own claims and in weighted_laws.stet:
- `new` fails exactly for the faults listed under [Refusals](#refusals). Otherwise the measure has the costs and pairs that it was given, and `is_metric()` follows the rule under [Costs](#costs).
- A measure's table of chains is never for more than 10,000 items, and a refusal for too many names the first pair that goes over.
- Each distance is the textbook's weighted one (core/weighted_recurrence.stet), and its score follows the rule under Costs.
- With every cost 1, the pairs' included, each distance and score is exactly the base measure's.
- A cut-off never changes a distance or a score that's in range, and every other pair gives none.
- A score lies between 0 and 1. For sequences of up to 2⁴⁰ items (a trillion), it's 1 exactly when they're equal.
- A measure that says it's a metric is one, whatever its costs and pairs.
- Every call returns or is refused, given enough memory.

These are proved for lists of Ints alone, and not for texts:
- A Levenshtein or unrestricted Damerau distance is the fewest edits that make the change.
- A weighted distance is the cost of the cheapest edits that make the change. Under restricted Damerau, that's among edits that go from left to right and touch no stretch twice.
- A replacement costs the cheapest chain of near pairs, or the ordinary cost if that's less.
- The "worst" in a weighted score is the distance between sequences of those lengths with nothing shared or near.
- A weighted distance is 0 exactly when the sequences differ only by free replacements. Without a free pair, that's exactly when they're equal.

## What's only tested
- `characters` splits a text where a person would, and loses none of it. So two texts at distance 0 without free pairs, or with a score of 1, are proved to have equal characters, and only tested to be `==`.
- Other items, such as words, floats and types with their own `==`, get the textbook's answers, and score 1 just when they're equal. Where `==` has a tolerance, near pairs follow [their own rule](#items-with-a-tolerance) instead, which is only tested too.
- The textbook definitions are written down rightly. The calls are compared with published values, and with plain versions on all short words, on generated ones, and on a few pairs of thousands of items.
- A refusal other than `:too_many_items` names the right cost or pair, and reordering or repeating near pairs changes no answer.
- Jaro-Winkler's score is the very nearest float to its fraction. It's compared with big integers on pairs of over 100,000 items, and on counts up to the largest size that a list can have.
- Jaro-Winkler gives the same score with its sequences exchanged.
- Restricted Damerau and Jaro-Winkler break the triangle inequality, which an example of each shows.
- Calls finish in time, and a cut-off stops early, on the lists and texts of up to a million items in test/large.stet.
- A program can be released whatever its items are, with the one exception [below](#unusual-items). The tests release programs with about 20 kinds of item, most of them in a script that's run by hand, and check that a release needs no proof about the items.

## Unusual items
Items may have any `==`, but a metric's laws need an ordinary one. They fail for a float that's NaN, which doesn't equal itself. They also fail for a type with a tolerance, which calls nearby values equal, so that `a == b` and `b == c` don't give `a == c`.

A program can be released whatever its items are. The one exception is a program that forbids panics, as with `must not panic`, while comparing its own items could panic. Comparing two trees could, by running out of stack.

### Items with a tolerance
With a tolerance, the textbook's Jaro-Winkler score can be 1 for unequal sequences. Those get the largest float below 1.

An item may also equal several sides of your near pairs, and then the pairs' order matters:
- The pairs are read in order, each from left to right. A side is kept unless it equals one that's already kept.
- Any item, a side included, counts as the first kept side that it equals. If it equals none, it's in no pair.
- Replacing between unequal items that count as the same side costs the ordinary amount.

Say that notes are equal if their pitches differ by at most 1, and every edit costs 10. With the pairs `(0, 20, 9)` and `(1, 40, 0)`, the kept sides are 0, 20 and 40. So notes 0 and 1 are both 0 from 40, but note 2 is in no pair, and is 10 from it. Refusals go by the kept sides too, so the pairs' order can change those. The limit of 10,000 counts kept sides. A pair whose sides count as the same one is refused as `:paired_with_itself`, and two pairs that give the same two kept sides different costs as `:conflicting_costs`.

**Such items' distance needn't be the cheapest way.** With only the pair `(1, 40, 0)`, notes 0 and 2 are each 0 from 40, but 10 from each other.

## Changing the package
AGENTS.md says where things are and how to check a change. Read its section on releases before you touch generic code. NOTES.md has the rules that must always hold.
