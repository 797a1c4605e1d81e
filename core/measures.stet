// The measures that the package offers.

pub table Measure    | is_metric: Bool {
  levenshtein        | true
  restricted_damerau | false
  damerau            | true
  jaro_winkler       | false
}

// The measures that count edits.
pub type EditMeasure = Measure where it is not :jaro_winkler
