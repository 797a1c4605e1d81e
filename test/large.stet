// Runs long sequences through an optimized build. A whole table for any of the pairs of a million
// would take most of an hour, so the time limit catches a shortcut that has stopped working.

import random
import similarity { EditMeasure, distance, distance_within, score, score_at_least }

const million = 1_000_000
const time_limit = 20s

data Failure { name: Text }

fn check(name: Str, is_right: fn() -> Bool) {
  start = Clock.monotonic()
  passed = is_right()
  elapsed = Clock.monotonic() - start
  Console.print("{name}: {elapsed}")
  if not passed or elapsed > time_limit { fail Failure { name } }
}

fn main() {
  // `long` has only the numbers below 26, so each 99 in another sequence costs one edit.
  var rng = random.new(1)
  long = List.filled_by(million, _ => rng.below(26))
  alike = List.filled_by(million, at => if at % 1000 == 500 { 99 } else { long[at] })
  unlike = List.filled(million, 99)
  short = unlike[..10]

  measures: List<EditMeasure> = [:levenshtein, :restricted_damerau, :damerau]
  for measure in measures {
    check("{measure}, alike", () => distance(measure, long, alike) == 1000)
    check("{measure}, cut off", () => distance_within(measure, long, unlike, 1000) is none)
    check("{measure}, score cut off", () => score_at_least(measure, long, unlike, 0.999) is none)
    check("{measure}, long and short", () => distance(measure, long, short) == million)
    check("{measure}, short and long", () => distance(measure, short, long) == million)
    check("{measure}, worst case", () => {
      distance(measure, long[..10_000], unlike[..10_000]) == 10_000
    })
  }

  check("jaro_winkler, equal", () => score(:jaro_winkler, long, long) == 1.0)
  check("jaro_winkler, alike", () => 0.8 < score(:jaro_winkler, long, alike) < 1.0)
  check("jaro_winkler, cut off", () => score_at_least(:jaro_winkler, long, unlike, 0.9999) is none)
  check("jaro_winkler, long and short", () => score(:jaro_winkler, long, short) == 0.0)
  check("jaro_winkler, short and long", () => score(:jaro_winkler, short, long) == 0.0)
  check("jaro_winkler, worst case", () => {
    score(:jaro_winkler, long[..10_000], unlike[..10_000]) == 0.0
  })

  text = "naïve 日本 ".repeat(100_000)
  check("text", () => similarity.text_distance(:damerau, "ab{text}", "ba{text}é") == 2)
}
