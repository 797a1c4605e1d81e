// Runs long sequences through an optimized build. A whole table for any of the pairs of a million
// would take most of an hour, so the time limit catches a shortcut that has stopped working.

import random
import similarity {
  Base, Costs, EditMeasure, Measure, NearPair, WeightedMeasure, WeightedTextMeasure, distance,
  distance_within, score, score_at_least,
}
import tasks

const million = 1_000_000
const time_limit = 20s
const memory_limit = 500_000_000

data Failure { name: Text }

const edit_measures: List<EditMeasure> = [:levenshtein, :restricted_damerau, :damerau]
const levenshtein = Costs { base: :levenshtein, insert: 10, delete: 10, replace: 10 }
const with_swaps = Costs { base: :restricted_damerau(swap: 7), insert: 10, delete: 10, replace: 10 }

// Each of these builds its own input, so any can be run alone.
fn main() {
  check_edit_measures()
  check_jaro_winkler()
  check_texts()
  check_keyboard()
  check_free_capitals()
  check_free_items()
  check_lopsided_costs()
  check_uneven_texts()
  check_uneven_lists()
  check_uneven_letters()
  check_drawn_cut_offs()
  check_many_pairs()
  check_too_many_items()
}

// A check that runs over a limit is stopped there, rather than left to finish.
fn check(name: Str, is_right: concurrent fn() -> Bool, limit: Duration = time_limit) {
  start = Clock.monotonic()
  passed = tasks.isolated(
    limits: tasks.Limits { cpu: :total(limit), memory: memory_limit },
    () => is_right(),
  ) catch tasks.StopReport(_) {
    false
  }

  elapsed = Clock.monotonic() - start
  Console.print("{name}: {elapsed}")
  if not passed or elapsed > limit { fail Failure { name } }
}

// Returns a million numbers below 26, so each 99 in another sequence costs one edit.
fn random_letters() -> List<Int> {
  var rng = random.new(1)
  List.filled_by(million, _ => rng.below(26))
}

// Returns the letters with one in each thousand replaced.
fn lightly_edited(letters: [Int]) -> List<Int> {
  List.filled_by(letters.size, at => if at % 1000 == 500 { 99 } else { letters[at] })
}

// Returns a different character for each number below 200,000.
fn character(number: Int) -> Text {
  "{Char.of(u32(0x20000 + number)) else panic("out of range")}"
}

fn check_edit_measures() {
  long = random_letters()
  (alike, unlike) = (lightly_edited(long), List.filled(million, 99))
  short = unlike[..10]
  for measure in edit_measures {
    check("{measure}, alike", () => distance(measure, long, alike) == 1000)
    check("{measure}, cut off", () => distance_within(measure, long, unlike, 1000) is none)
    check("{measure}, score cut off", () => score_at_least(measure, long, unlike, 0.999) is none)
    check("{measure}, long and short", () => distance(measure, long, short) == million)
    check("{measure}, short and long", () => distance(measure, short, long) == million)
    check("{measure}, worst case", () => {
      distance(measure, long[..10_000], unlike[..10_000]) == 10_000
    })
  }
}

fn check_jaro_winkler() {
  long = random_letters()
  (alike, unlike) = (lightly_edited(long), List.filled(million, 99))
  short = unlike[..10]
  check("jaro_winkler, equal", () => score(:jaro_winkler, long, long) == 1.0)
  check("jaro_winkler, alike", () => 0.8 < score(:jaro_winkler, long, alike) < 1.0)
  check("jaro_winkler, cut off", () => score_at_least(:jaro_winkler, long, unlike, 0.9999) is none)
  check("jaro_winkler, long and short", () => score(:jaro_winkler, long, short) == 0.0)
  check("jaro_winkler, short and long", () => score(:jaro_winkler, short, long) == 0.0)
  check("jaro_winkler, worst case", () => {
    score(:jaro_winkler, long[..10_000], unlike[..10_000]) == 0.0
  })
}

fn check_texts() {
  text = "naïve 日本 ".repeat(100_000)
  check("text", () => similarity.text_distance(:damerau, "ab{text}", "ba{text}é") == 2)
  check_text_cut_offs("ASCII", "a", "b")
  check_text_cut_offs("non-ASCII", "é", "日")
  check_text_cut_offs("mixed", "a", "日")
}

// The two texts are as long as each other and share nothing, so only stopping early is quick.
fn check_text_cut_offs(kind: Str, in_a: Str, in_b: Str) {
  (a, b) = (in_a.repeat(million), in_b.repeat(million))
  for measure in edit_measures {
    check(
      "{measure}, {kind} text cut off",
      () => similarity.text_distance_within(measure, a, b, 100) is none,
    )
  }

  for measure in Measure.all {
    check(
      "{measure}, {kind} text score cut off",
      () => similarity.text_score_at_least(measure, a, b, 0.99999) is none,
    )
  }
}

fn check_keyboard() {
  keyboard = WeightedTextMeasure.new(with_swaps, [("a", "s", 6)])
  text = "abcd".repeat(250_000)
  slipped = "sbcd{"abcd".repeat(249_998)}sbcd"
  check("keyboard, alike", () => keyboard.distance(text, slipped) == 12)
  check("keyboard, cut off", () => keyboard.distance_within(text, "z".repeat(million), 30) is none)
}

// Free replacements don't widen the band, however many there are.
fn check_free_capitals() {
  var capitals = List<NearPair<Text>>()
  for capital in similarity.characters("ABCDEFGHIJKLMNOPQRSTUVWXYZ") {
    capitals.push((capital, capital.lower_ascii(), 0))
  }

  measure = WeightedTextMeasure.new(levenshtein, capitals)
  (small, large) = ("abcd".repeat(250_000), "ABCD".repeat(250_000))
  check("free capitals, alike", () => measure.distance(small, "{large}z") == 10)
  check("free capitals, score", () => measure.score(small, large) == (1.0).nextafter(0.0))
  check("free capitals, cut off", () => {
    measure.distance_within(small, "Z".repeat(million), 30) is none
  })
}

fn check_free_items() {
  long = random_letters()
  measure = WeightedMeasure.new(with_swaps, List.filled_by(26, item => (item, item + 26, 0)))
  raised = long.map(item => item + 26)

  // This takes an insertion, a replacement and a deletion.
  alike = [99] + raised[..500_000] + [99] + raised[500_001..million - 1]
  check("free items, alike", () => measure.distance(long, alike) == 30)
}

// However lopsided the costs are, a few edits take only a narrow band of the table.
fn check_lopsided_costs() {
  for (insert, delete, replace) in [(10, 10, 10), (1, 1000, 1000), (1000, 1, 1), (1, 1, 1000)] {
    check_costs(Costs { base: :levenshtein, insert, delete, replace })
    check_costs(Costs { base: :restricted_damerau(swap: 1), insert, delete, replace })
  }
}

fn check_costs(costs: Costs) {
  (long, unlike) = (random_letters(), List.filled(million, 99))
  name = "{costs.base} at {costs.insert}, {costs.delete}, {costs.replace}"
  measure = WeightedMeasure.new(costs, [(1, 2, 1)])
  replacing = min(costs.replace, costs.insert + costs.delete)

  // This takes three insertions, a replacement and two deletions.
  alike = unlike[..3] + long[..500_000] + [99] + long[500_001..million - 2]
  few = 3 * costs.insert + replacing + 2 * costs.delete
  check("{name}, alike", () => measure.distance(long, alike) == few)
  check("{name}, loose cut-off", () => measure.distance_within(long, alike, million) == few)
  check("{name}, cut off", () => measure.distance_within(long, unlike, 5000) is none)
  check("{name}, score cut off", () => measure.score_at_least(long, unlike, 0.999) is none)
  check("{name}, long and short", () => measure.score(long, unlike[..10]) == 0.0)
  check("{name}, short and long", () => measure.score(unlike[..10], long) == 0.0)
  check(
    "{name}, worst case",
    () => measure.distance(long[..5000], unlike[..5000]) == 5000 * replacing,
  )
}

// Each cut-off pays for the difference in length, and for little else.
fn check_uneven_texts() {
  measure = WeightedTextMeasure.new(levenshtein, [])
  (short, long) = ("a".repeat(150_000), "b".repeat(300_000))
  for (way, a, b) in [("growing", short, long), ("shrinking", long, short)] {
    check("{way} text, cut off", () => measure.distance_within(a, b, 1_500_020) is none)
    check("{way} text, score cut off", () => measure.score_at_least(a, b, 0.5) is none)
  }

  // These match from the fourth letter on, but by then it's too late.
  late = "ccc{long[..150_000]}"
  check("growing text, bad start", () => measure.distance_within(late, long, 1_499_990) is none)
  check("shrinking text, bad start", () => measure.distance_within(long, late, 1_499_990) is none)

  costs = Costs { base: :levenshtein, insert: 1000, delete: 1000, replace: 1 }
  lopsided = WeightedTextMeasure.new(costs, [])
  check("growing text, lopsided costs", () => {
    lopsided.distance_within("a".repeat(million), "b".repeat(1_001_000), 1_000_003) is none
  })
}

fn check_uneven_lists() {
  costs = Costs { base: :restricted_damerau(swap: 2), insert: 3, delete: 4, replace: 5 }
  measure = WeightedMeasure.new(costs, [(1, 2, 0)])
  (zeros, ones) = (List.filled(150_000, 0), List.filled(300_000, 1))
  check("growing list, cut off", () => measure.distance_within(zeros, ones, 450_010) is none)
  check("shrinking list, cut off", () => measure.distance_within(ones, zeros, 600_010) is none)
}

// Unrelated letters often match, so it takes thousands of them to be certain.
fn check_uneven_letters() {
  letters = random_letters()
  measure = WeightedMeasure<Int>.new(levenshtein, [])
  (short, long) = (letters[..150_000], letters[150_000..450_000])
  check("growing letters, score cut off", () => measure.score_at_least(short, long, 0.5) is none)
  check("shrinking letters, score cut off", () => measure.score_at_least(long, short, 0.5) is none)
}

fn check_drawn_cut_offs() {
  var rng = random.new(1)
  for _ in 0..40 { check_drawn_cut_off(edit rng) }
}

// Draws any costs, and two long sequences that share only their first few items. The cut-off leaves
// a few edits to spare, so whatever the lengths are, the pair is soon certain to be out of range.
fn check_drawn_cut_off(edit rng: random.Rng) {
  (insert, delete, replace) = (draw_cost(edit rng), draw_cost(edit rng), draw_cost(edit rng))
  base: Base = if rng.below(2) == 0 {
    :levenshtein
  } else {
    :restricted_damerau(draw_cost(edit rng))
  }

  costs = Costs { base, insert, delete, replace }
  short = rng.between(200_000, 400_000)
  long = short + rng.below([2, 1000, 100_000, 600_000][rng.below(4)])
  shared = "ab".repeat(rng.below(5))
  replacing = min(replace, insert + delete)
  spare = rng.below(5 * replacing)

  for_text = WeightedTextMeasure.new(costs, [("a", "c", 0)])
  for_lists = WeightedMeasure<u8>.new(costs, [('a', 'c', 0)])
  for (a_size, b_size, resizing) in [(short, long, insert), (long, short, delete)] {
    (a, b) = ("{shared}{"a".repeat(a_size)}", "{shared}{"b".repeat(b_size)}")
    max_distance = (long - short) * resizing + spare
    worst = (long - short) * resizing + (shared.size + short) * replacing
    min_score = 1.0 - F64(max_distance) / F64(worst)
    check("{base} at {insert}, {delete}, {replace}, from {a_size} to {b_size}", () => {
      for_text.distance_within(a, b, max_distance) is none
        and for_text.score_at_least(a, b, min_score) is none
        and for_lists.distance_within(a.bytes, b.bytes, max_distance) is none
        and for_lists.score_at_least(a.bytes, b.bytes, min_score) is none
    })
  }
}

// A cost of 1 is as likely as one of 1,000, so the costs are often lopsided.
fn draw_cost(edit rng: random.Rng) -> Int { [1, 2, 7, 10, 90, 1000][rng.below(6)] }

fn check_many_pairs() {
  // Each of 300 items in a ring is paired with the next 16 or 17, at the square of their gap.
  ring: List<NearPair<Text>> = List.filled_by(5000, at => {
    gap = at / 300 + 1
    (character(at % 300), character((at + gap) % 300), gap * gap)
  })

  costs = Costs { base: :levenshtein, insert: 1000, delete: 1000, replace: 1000 }
  check("5,000 pairs, made twice", limit: 1s, is_right: () => {
    _ = WeightedMeasure.new(costs, ring) catch _ { return false }
    _ = WeightedTextMeasure.new(costs, ring) catch _ { return false }
    true
  })

  (for_lists, for_text) = (WeightedMeasure.new(costs, ring), WeightedTextMeasure.new(costs, ring))
  middle = List.filled_by(million, at => character(at % 400))
  a = [character(0)] + middle + [character(0)]
  b = [character(150)] + middle + [character(7)]
  (a_text, b_text) = (a.join(""), b.join(""))
  check("5,000 pairs, lists", () => for_lists.distance(a, b) == 157)
  check("5,000 pairs, text", () => for_text.distance(a_text, b_text) == 157)

  twos = List.filled_by(5000, at => (character(2 * at), character(2 * at + 1), 3))
  check("5,000 pairs among 10,000 items", () => {
    measure = WeightedTextMeasure.new(costs, twos) catch _ { return false }
    measure.distance(character(9999), character(9998)) == 3
  })
}

fn check_too_many_items() {
  numbers = List.filled_by(100_000, at => (2 * at, 2 * at + 1, 3))
  check("100,000 separate pairs, lists", () => {
    _ = WeightedMeasure.new(with_swaps, numbers) catch e { return e is :too_many_items(5000) }
    false
  })

  texts = List.filled_by(100_000, at => (character(2 * at), character(2 * at + 1), 3))
  check("100,000 separate pairs, text", () => {
    _ = WeightedTextMeasure.new(with_swaps, texts) catch e { return e is :too_many_items(5000) }
    false
  })
}
