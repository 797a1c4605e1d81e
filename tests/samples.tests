// Inputs that the other tests share.

import random
import similarity { EditMeasure }

pub const edit_measures: List<EditMeasure> = [:levenshtein, :restricted_damerau, :damerau]

// There are few letters, so that generated sequences have much in common.
pub type Letter = u8 where it < 4

// This is short enough for the plain table, and for trying every cut-off.
pub type Word = List<Letter> where it.size <= 300

// Returns every word of up to `max_size` letters from the alphabet.
pub fn all_words(alphabet: Str, max_size: Int) -> List<List<u8>> {
  var words: List<List<u8>> = [[]], at = 0
  while words[at].size < max_size {
    for letter in alphabet.bytes { words.push(words[at] + [letter]) }
    at += 1
  }

  words
}

expect all_words("ab", 2).map(word => word.utf8_lossy()) == ["", "a", "b", "aa", "ab", "ba", "bb"]

// How the two sequences of a long pair are related.
pub type Likeness = lightly_edited | heavily_edited | shifted | unrelated

// Draws a pair of 2,000 items or more each. The plain table takes a second or so for one.
pub fn long_pair(likeness: Likeness) -> (List<Letter>, List<Letter>) {
  var rng = random.new(1)
  a = letters(edit rng, 2200)
  b = match likeness {
    :lightly_edited => edited(edit rng, a, 12)
    :heavily_edited => edited(edit rng, a, 500)
    :shifted => a[150..] + letters(edit rng, 100)
    :unrelated => letters(edit rng, 3000)
  }

  (a, b)
}

fn letters(edit rng: random.Rng, size: Size) -> List<Letter> {
  List.filled_by(size, _ => Letter(rng.below(4)))
}

fn edited(edit rng: random.Rng, take items: List<Letter>, edits: Size) -> List<Letter> {
  for letter in letters(edit rng, edits) {
    at = rng.below(items.size - 1)
    match rng.below(4) {
      0 => items.insert(at, letter)
      1 => _ = items.remove(at)
      2 => items[at] = letter
      else => items.swap(at, at + 1)
    }
  }

  items
}
