// Inputs that the other tests share.

import random
import similarity { Costs, EditMeasure, NearPair, WeightedMeasure }

pub const edit_measures: List<EditMeasure> = [:levenshtein, :restricted_damerau, :damerau]

// There are few letters, so that generated sequences have much in common.
pub type Letter = u8 where it < 4

// This is short enough for the plain table, and for trying every cut-off.
pub type Word = List<Letter> where it.size <= 300

// Returns every word of up to `max_size` letters from the alphabet.
pub fn all_words(alphabet: Str, max_size: Int) -> List<List<u8>> {
  var words: List<List<u8>> = [[]], at = 0
  while words[at].size < max_size {
    for letter in alphabet.bytes { words.push(words[at] + [letter]) }
    at += 1
  }

  words
}

expect all_words("ab", 2).map(word => word.utf8_lossy()) == ["", "a", "b", "aa", "ab", "ba", "bb"]

// How the two sequences of a long pair are related.
pub type Likeness = lightly_edited | heavily_edited | shifted | unrelated

// Draws a pair of 2,000 items or more each. The plain table takes a second or so for one.
pub fn long_pair(likeness: Likeness) -> (List<Letter>, List<Letter>) {
  var rng = random.new(1)
  a = letters(edit rng, 2200)
  b = match likeness {
    :lightly_edited => edited(edit rng, a, 12)
    :heavily_edited => edited(edit rng, a, 500)
    :shifted => a[150..] + letters(edit rng, 100)
    :unrelated => letters(edit rng, 3000)
  }

  (a, b)
}

fn letters(edit rng: random.Rng, size: Size) -> List<Letter> {
  List.filled_by(size, _ => Letter(rng.below(4)))
}

fn edited(edit rng: random.Rng, take items: List<Letter>, edits: Size) -> List<Letter> {
  for letter in letters(edit rng, edits) {
    at = rng.below(items.size - 1)
    match rng.below(4) {
      0 => items.insert(at, letter)
      1 => _ = items.remove(at)
      2 => items[at] = letter
      else => items.swap(at, at + 1)
    }
  }

  items
}

pub fn levenshtein(insert: Int, delete: Int, replace: Int) -> Costs {
  Costs { base: :levenshtein, insert, delete, replace }
}

pub fn with_swaps(insert: Int, delete: Int, replace: Int, swap: Int) -> Costs {
  Costs { base: :restricted_damerau(swap), insert, delete, replace }
}

pub fn without_pairs(costs: Costs) -> WeightedMeasure<u8> { WeightedMeasure<u8>.new(costs, []) }

// Each edit is the cheapest in one of these, and the dearest in another.
pub const varied_costs: List<Costs> = [
  levenshtein(10, 10, 10),
  levenshtein(1, 4, 9),
  levenshtein(1000, 1000, 9),
  with_swaps(10, 10, 10, 1),
  with_swaps(1000, 1, 1000, 7),
  with_swaps(3, 1000, 10, 15),
  with_swaps(7, 5, 9, 1000),
]

pub type Cost = Int where 1 <= it <= 1000

// Four letters make six pairs.
pub type FreeCount = Int where 1 <= it <= 6

// Any costs and near pairs, for a test to generate.
pub data DrawnCosts {
  insert: Cost,
  delete: Cost,
  replace: Cost,
  swap: Cost?,
  wishes: List<(Letter, Letter, Cost)>,
  free_count: FreeCount,
}

pub fn DrawnCosts.costs(self) -> Costs {
  cost = @swap else return levenshtein(@insert, @delete, @replace)
  with_swaps(@insert, @delete, @replace, cost)
}

// Scales the pairs' costs into range, and leaves out the pairs that would still be refused.
pub fn DrawnCosts.pairs(self) -> List<NearPair<u8>> {
  var pairs = List<NearPair<u8>>(), seen = Set<(u8, u8)>()
  for (one, other, cost) in @wishes {
    if one != other and seen.add((min(one, other), max(one, other))) {
      pairs.push((one, other, (cost * @replace).ceil_div(1000)))
    }
  }

  pairs
}

// The same pairs, with the first few of them free.
pub fn DrawnCosts.partly_free_pairs(self) -> List<NearPair<u8>> {
  var pairs = @pairs()
  for at in 0..min(@free_count, pairs.size) { pairs[at].2 = 0 }
  pairs
}
