// The distance and the score of one comparison, for the weighted measures of both lists and texts.

import ../lemmas/weighted_cells
import ./band
import ./comparisons { Comparison }
import ./costs { Total }
import ./cut_off
import ./measures { just_below_one }
import ./shares { share }
import ./weighted_recurrence { cell, score_in }

pub fn distance<T: Equal>(given: Comparison<T>) -> Total {
  claim result == cell(given.grid(), given.a.size, given.b.size)

  proof weighted_cells.at_most_worst(given.grid(), given.a.size, given.b.size)

  // The worst always works, so the search is only for something better.
  worst = given.costs.worst(given.a.size, given.b.size)
  band.search(given, worst - 1) else worst
}

pub fn score<T: Equal>(given: Comparison<T>) -> F64 {
  claim result == score_in(given.grid())

  score_at_distance(given, distance(given))
}

pub fn score_at_least<T: Equal>(given: Comparison<T>, min_score: F64) -> F64? {
  spec expected = score_in(given.grid())
  spec exact = cell(given.grid(), given.a.size, given.b.size)

  claim if expected >= min_score { result == expected } else { result is none }

  proof weighted_cells.at_most_worst(given.grid(), given.a.size, given.b.size)

  worst = given.costs.worst(given.a.size, given.b.size)
  prove expected == score_at_distance(given, exact)
  prove expected <= share(worst - exact, worst) by { shares.whole_is_one(worst) }

  // Saving more never gives a smaller share, so `needed` parts the shares in range from the rest.
  proof shares.never_falls(worst - exact, worst, worst)
  needed = try cut_off.least_count(worst, min_score, saved => share(saved, worst))
  proof shares.never_falls(worst - exact, needed - 1, worst)
  proof shares.never_falls(needed, worst - exact, worst)
  cost = try band.search(given, worst - needed)

  // A distance of 0 isn't enough for a `min_score` of 1.
  found = score_at_distance(given, cost)
  if found >= min_score { found } else { none }
}

fn score_at_distance<T: Equal>(given: Comparison<T>, cost: Total) -> F64 {
  // Free pairs can put unequal sequences at distance 0, but only equal ones may score 1.
  if cost == 0 and given.a != given.b { return just_below_one }
  worst = given.costs.worst(given.a.size, given.b.size)
  share(worst - cost, worst)
}
