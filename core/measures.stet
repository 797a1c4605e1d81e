// The measures that the package offers.

pub table Measure    | is_metric: Bool {
  levenshtein        | true
  restricted_damerau | false
  damerau            | true
  jaro_winkler       | false
}

// The measures that count edits.
pub type EditMeasure = Measure where it is not :jaro_winkler

// Only equal sequences score 1, so any others that a formula gives 1 get this.
pub const just_below_one = 1.0 - F64.epsilon() / 2.0
