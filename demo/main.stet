// A program that uses the package, to correct some typing and to compare birdsongs.

import similarity { Measure }

const dictionary: List<Text> = ["believe", "deceive", "naïve", "native", "receive", "relieve"]

// Returns the words that are within two edits, nearest first.
fn corrections(typed: Str) -> List<Text> {
  var near = List<(Int, Text)>()
  for word in dictionary {
    if similarity.text_distance_within(:damerau, typed, word, 2) is some(edits) {
      near.push((edits, word))
    }
  }

  near.sorted().map(((edits, word)) => "{word} ({edits})")
}

type Syllable = whistle | trill | buzz | chip

fn main() {
  for typed in ["recieve", "naive"] { Console.print("{typed}: {corrections(typed).join(", ")}") }

  dawn: List<Syllable> = [:whistle, :whistle, :trill, :buzz, :chip, :chip]
  dusk: List<Syllable> = [:whistle, :whistle, :buzz, :whistle, :trill, :chip, :chip]
  for measure in Measure.all {
    label = if measure.is_metric { "a metric" } else { "not a metric" }
    score = similarity.score(measure, dawn, dusk)
    Console.print("the songs score {score.to_fixed(2)} by {measure.name} ({label})")
  }
}
