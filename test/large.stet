// Runs long sequences through an optimized build. A whole table for any of the pairs of a million
// would take most of an hour, so the time limit catches a shortcut that has stopped working.

import random
import similarity { EditMeasure, Measure, distance, distance_within, score, score_at_least }
import tasks

const million = 1_000_000
const time_limit = 20s

data Failure { name: Text }

const edit_measures: List<EditMeasure> = [:levenshtein, :restricted_damerau, :damerau]

// A check that runs over the limit is stopped there, rather than left to finish.
fn check(name: Str, is_right: concurrent fn() -> Bool) {
  start = Clock.monotonic()
  passed = tasks.isolated(
    limits: tasks.Limits { cpu: :total(time_limit) },
    () => is_right(),
  ) catch tasks.StopReport(_) {
    false
  }

  elapsed = Clock.monotonic() - start
  Console.print("{name}: {elapsed}")
  if not passed or elapsed > time_limit { fail Failure { name } }
}

fn main() {
  // `long` has only the numbers below 26, so each 99 in another sequence costs one edit.
  var rng = random.new(1)
  long = List.filled_by(million, _ => rng.below(26))
  alike = List.filled_by(million, at => if at % 1000 == 500 { 99 } else { long[at] })
  unlike = List.filled(million, 99)
  short = unlike[..10]

  for measure in edit_measures {
    check("{measure}, alike", () => distance(measure, long, alike) == 1000)
    check("{measure}, cut off", () => distance_within(measure, long, unlike, 1000) is none)
    check("{measure}, score cut off", () => score_at_least(measure, long, unlike, 0.999) is none)
    check("{measure}, long and short", () => distance(measure, long, short) == million)
    check("{measure}, short and long", () => distance(measure, short, long) == million)
    check("{measure}, worst case", () => {
      distance(measure, long[..10_000], unlike[..10_000]) == 10_000
    })
  }

  check("jaro_winkler, equal", () => score(:jaro_winkler, long, long) == 1.0)
  check("jaro_winkler, alike", () => 0.8 < score(:jaro_winkler, long, alike) < 1.0)
  check("jaro_winkler, cut off", () => score_at_least(:jaro_winkler, long, unlike, 0.9999) is none)
  check("jaro_winkler, long and short", () => score(:jaro_winkler, long, short) == 0.0)
  check("jaro_winkler, short and long", () => score(:jaro_winkler, short, long) == 0.0)
  check("jaro_winkler, worst case", () => {
    score(:jaro_winkler, long[..10_000], unlike[..10_000]) == 0.0
  })

  text = "naïve 日本 ".repeat(100_000)
  check("text", () => similarity.text_distance(:damerau, "ab{text}", "ba{text}é") == 2)
  check_text_cut_offs("ASCII", "a", "b")
  check_text_cut_offs("non-ASCII", "é", "日")
  check_text_cut_offs("mixed", "a", "日")
}

// The two texts are as long as each other and share nothing, so only stopping early is quick.
fn check_text_cut_offs(kind: Str, in_a: Str, in_b: Str) {
  (a, b) = (in_a.repeat(million), in_b.repeat(million))
  for measure in edit_measures {
    check(
      "{measure}, {kind} text cut off",
      () => similarity.text_distance_within(measure, a, b, 100) is none,
    )
  }

  for measure in Measure.all {
    check(
      "{measure}, {kind} text score cut off",
      () => similarity.text_score_at_least(measure, a, b, 0.99999) is none,
    )
  }
}
