// Inputs that the other tests share.

import similarity { EditMeasure }

pub const edit_measures: List<EditMeasure> = [:levenshtein, :restricted_damerau, :damerau]

// There are few letters, so that generated sequences have much in common.
pub type Letter = u8 where it < 4

// This is short enough for the plain table, and for trying every cut-off.
pub type Word = List<Letter> where it.size <= 300

// Returns every word of up to `max_size` letters from the alphabet.
pub fn all_words(alphabet: Str, max_size: Int) -> List<List<u8>> {
  var words: List<List<u8>> = [[]], at = 0
  while words[at].size < max_size {
    for letter in alphabet.bytes { words.push(words[at] + [letter]) }
    at += 1
  }

  words
}

expect all_words("ab", 2).map(word => word.utf8_lossy()) == ["", "a", "b", "aa", "ab", "ba", "bb"]
