// The measures that the package offers.

pub type Measure = levenshtein | restricted_damerau | damerau
