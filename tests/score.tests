import similarity { Measure, score, score_at_least }
import ./cut_offs
import ./plain
import ./samples { Likeness, Word, all_words }

fn jaro_winkler(a: Str, b: Str) -> Text { score(:jaro_winkler, a.bytes, b.bytes).to_fixed(3) }

// These are published values, most of them Winkler's.
expect jaro_winkler("MARTHA", "MARHTA") == "0.961"
expect jaro_winkler("DWAYNE", "DUANE") == "0.840"
expect jaro_winkler("DIXON", "DICKSONX") == "0.813"
expect jaro_winkler("SHACKLEFORD", "SHACKELFORD") == "0.982"
expect jaro_winkler("DUNNINGHAM", "CUNNIGHAM") == "0.896"
expect jaro_winkler("NICHLESON", "NICHULSON") == "0.956"
expect jaro_winkler("JONES", "JOHNSON") == "0.832"
expect jaro_winkler("MASSEY", "MASSIE") == "0.933"

// Neighbors are outside the window of so short a pair.
expect jaro_winkler("ab", "ba") == "0.000"

// Three matches that are out of order count as one transposition.
expect jaro_winkler("abcxyz", "bcaxyz") == "0.944"

// Jaro's score here is exactly 0.7, which earns no bonus for the prefix.
expect score(:jaro_winkler, "a".bytes, "abcdefghij".bytes) == 0.7

expect score(:levenshtein, "abcdefghij".bytes, "a".bytes) == 0.1
expect score(:damerau, "form".bytes, "from".bytes) == 0.75

test "an empty sequence is just like itself, and nothing like any other" {
  measure = each(Measure.all)
  expect score(measure, "".bytes, "".bytes) == 1.0
  expect score(measure, "".bytes, "a".bytes) == 0.0
}

test "a cut-off may be any float" {
  measure = each(Measure.all)
  word = each("", "same").bytes
  expect score_at_least(measure, word, word, each(1.0, 0.0, -1.0, -F64.infinity())) == 1.0
  expect score_at_least(measure, word, word, each(1.01, F64.infinity(), 0.0 / 0.0)) is none
}

fn plain_score<T: Equal>(measure: Measure, a: [T], b: [T]) -> F64 {
  if measure is :jaro_winkler { return plain.jaro_winkler(a, b) }
  longer = max(1, max(a.size, b.size))
  F64(longer - plain.distance(measure, a, b)) / F64(longer)
}

fn expect_sound_score<T: Equal>(measure: Measure, a: [T], b: [T]) {
  found = score(measure, a, b)
  expect found == plain_score(measure, a, b)
  expect found == score(measure, b, a)
  expect 0.0 <= found <= 1.0
  expect (found == 1.0) == (a == b)
  round_limits = [0.25, 0.5, 0.7, 0.8, 0.9, 1.0]
  cut_offs.expect_score(found, limit => score_at_least(measure, a, b, limit), round_limits)
}

test "all short pairs get the textbook's score, with or without a cut-off" {
  measure = each(Measure.all)
  words = all_words("abc", 4)
  for a in words {
    for b in words { expect_sound_score(measure, a, b) }
  }
}

test "generated pairs get the textbook's score, with or without a cut-off" (a: Word, b: Word) {
  expect_sound_score(each(Measure.all), a, b)
}

test "pairs of thousands of items get the textbook's score, with or without a cut-off" {
  set_time_limit(120s)
  (a, b) = samples.long_pair(each(Likeness.all))
  expect_sound_score(each(Measure.all), a, b)
}
