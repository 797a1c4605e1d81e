// A program that uses the package, to correct some typing and to compare birdsongs.

import similarity { Costs, Measure, NearPair, WeightedTextMeasure }

const dictionary: List<Text> = ["believe", "deceive", "naïve", "native", "receive", "relieve"]

// Returns the words that are within two edits, nearest first.
fn corrections(typed: Str) -> List<Text> {
  var near = List<(Int, Text)>()
  for word in dictionary {
    if similarity.text_distance_within(:damerau, typed, word, 2) is some(edits) {
      near.push((edits, word))
    }
  }

  near.sorted().map(((edits, word)) => "{word} ({edits})")
}

const key_rows: List<Text> = ["qwertyuiop", "asdfghjkl", "zxcvbnm"]

// Hitting the next key in a row, or two keys in the wrong order, is likelier than other slips.
fn keyboard_measure() -> WeightedTextMeasure {
  var neighbors = List<NearPair<Text>>()
  for row in key_rows {
    keys = similarity.characters(row)
    for at in 1..keys.size { neighbors.push((keys[at - 1], keys[at], 6)) }
  }

  costs = Costs { base: :restricted_damerau(swap: 7), insert: 10, delete: 10, replace: 10 }
  WeightedTextMeasure.new(costs, neighbors)
}

type Syllable = whistle | trill | buzz | chip

fn main() {
  for typed in ["recieve", "naive"] { Console.print("{typed}: {corrections(typed).join(", ")}") }

  keyboard = keyboard_measure()
  for word in ["cat", "cut"] {
    Console.print("cst is {keyboard.distance("cst", word)} from {word} by keyboard costs")
  }

  dawn: List<Syllable> = [:whistle, :whistle, :trill, :buzz, :chip, :chip]
  dusk: List<Syllable> = [:whistle, :whistle, :buzz, :whistle, :trill, :chip, :chip]
  for measure in Measure.all {
    label = if measure.is_metric { "a metric" } else { "not a metric" }
    score = similarity.score(measure, dawn, dusk)
    Console.print("the songs score {score.to_fixed(2)} by {measure.name} ({label})")
  }
}
