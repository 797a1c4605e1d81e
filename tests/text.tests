import random
import similarity { Measure, NearPair, WeightedTextMeasure, characters, text_distance, text_score }
import unicode
import ./cut_offs
import ./plain
import ./samples { DrawnCosts, edit_measures }

expect text_distance(:levenshtein, "kitten", "sitting") == 3
expect text_distance(:damerau, "日本語", "本日語") == 1
expect text_score(:levenshtein, "café", "cafe") == 0.75

test "what a person sees as one character takes one edit" {
  family = "👩\u{200d}👩\u{200d}👧"
  character = each("é", "e\u{301}", "🇳🇿", family, "\r\n")
  expect characters("a{character}b") == ["a", character, "b"]
  expect text_distance(each(edit_measures), "a{character}b", each("ab", "axb")) == 1
}

// This is how the README says to ignore case and the spelling of an accent.
fn loose_distance(a: Str, b: Str) -> Size {
  text_distance(:levenshtein, unicode.name_key(a), unicode.name_key(b))
}

test "case and the spelling of an accent matter, unless the caller removes them" {
  (a, b) = ("Café", "cafe\u{301}")
  expect text_distance(:levenshtein, a, b) == 2
  expect loose_distance(a, b) == 0
}

test "name_key folds letters that have more than one lower case" {
  expect loose_distance("ΚΟΣ ΜΟΣ", "ΚΟΣΜΟΣ") == 1
  expect loose_distance("οδος", "ΟΔΟΣ") == 0
  expect loose_distance("Straße", "STRASSE") == 0
}

test "name_key drops the spaces around a text, but doesn't fold the Turkish İ and ı" {
  expect loose_distance(" Wren ", "wren") == 0
  expect loose_distance("İstanbul", "istanbul") == 1
  expect loose_distance("ISPARTA", "ısparta") == 1
}

test "any two ASCII bytes count as the characters that they make" {
  for first in 0..128 {
    for second in 0..128 {
      text = "{Char(u8(first))}{Char(u8(second))}"
      expect text_distance(:levenshtein, text, "") == unicode.grapheme_count(text)
    }
  }
}

// Some of these join their neighbors.
table Piece | text: Str {
  a         | "a"
  b         | "b"
  cr        | "\r"
  lf        | "\n"
  accent    | "\u{301}"
  half_flag | "🇳"
}

// This is short enough for the plain table.
type Pieces = List<Piece> where it.size <= 300

fn text_of(pieces: [Piece]) -> Text { pieces.map(piece => piece.text).join("") }

fn expect_measured_by_characters(measure: Measure, a: Str, b: Str) {
  (in_a, in_b) = (characters(a), characters(b))
  score = similarity.score(measure, in_a, in_b)
  expect text_score(measure, a, b) == score
  expect (score == 1.0) == (a == b)
  cut_offs.expect_score(score, limit => similarity.text_score_at_least(measure, a, b, limit))
  if measure is :jaro_winkler { return }

  distance = similarity.distance(measure, in_a, in_b)
  expect text_distance(measure, a, b) == distance
  cut_offs.expect_distance(distance, limit => similarity.text_distance_within(measure, a, b, limit))
}

test "texts whose pieces join are measured as their characters are" (
  a: List<Piece>,
  b: List<Piece>,
) {
  expect_measured_by_characters(each(Measure.all), text_of(a), text_of(b))
}

test "any generated text is measured as its characters are" (a: Text, b: Text) {
  expect_measured_by_characters(each(Measure.all), a, b)
}

test "one character that isn't a byte counts once, however far into a long text it is" {
  character = each("é", "e\u{301}", "\r\n")
  (before, after) = each((0, 5000), (1000, 1000), (4095, 1), (70_000, 0))
  (start, end) = ("a".repeat(before), "b".repeat(after))
  (a, b) =
    each(("{start}{character}{end}", "{start}x{end}"), ("{start}x{end}", "{start}{character}{end}"))
  size = before + 1 + after
  expect text_distance(:levenshtein, a, b) == 1
  expect similarity.text_distance_within(:damerau, a, b, 1) == 1
  expect text_score(:restricted_damerau, a, b) == F64(size - 1) / F64(size)
  expect similarity.text_score_at_least(:jaro_winkler, a, b, 0.9)
    == plain.jaro_winkler_of(size, size, size - 1, 0, min(before, 4))
}

test "long texts are measured as their characters are" (seed: u32, a: List<Piece>, b: List<Piece>) {
  var rng = random.new(seed)
  start = List.filled_by(rng.below(3000), _ => u8(rng.between('a', 'z'))).utf8_lossy()
  expect_measured_by_characters(each(Measure.all), start + text_of(a), start + text_of(b))
}

test "splitting a text loses nothing" (pieces: List<Piece>, other: Text) {
  text = text_of(pieces) + other
  expect characters(text).join("") == text
}

test "a weighted measure gives the plain table's answers" (
  drawn: DrawnCosts,
  in_a: Pieces,
  in_b: Pieces,
) {
  sides = ["a", "a\u{301}", "\r", "\r\n"]
  numbered = each(drawn.pairs(), drawn.partly_free_pairs())
  pairs: List<NearPair<Text>> =
    numbered.map(((one, other, cost)) => ("{sides[one]}", "{sides[other]}", cost))
  measure = WeightedTextMeasure.new(drawn.costs(), pairs)
  (a, b) = (text_of(in_a), text_of(in_b))
  (a_items, b_items) = (characters(a).map(item => "{item}"), characters(b).map(item => "{item}"))
  distance = plain.weighted_distance(drawn.costs(), pairs, a_items, b_items)
  expect measure.distance(a, b) == distance
  cut_offs.expect_distance(distance, limit => measure.distance_within(a, b, limit))

  score = plain.weighted_score(drawn.costs(), a_items, b_items, distance)
  expect measure.score(a, b) == score
  cut_offs.expect_score(score, limit => measure.score_at_least(a, b, limit))
}
