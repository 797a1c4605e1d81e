// What a list of edits costs. This is only for claims, and is never compiled.

import ./edits { Edit, after_edits }
import ./measures { EditMeasure }
import ./weighted_recurrence { Weights, replacing }

pub spec fn base_of<T: Equal>(weights: Weights<T>) -> EditMeasure {
  if weights.costs.swap is none { :levenshtein } else { :restricted_damerau }
}

// An edit that does nothing, as `after_edit` has it, is free.
pub spec fn edit_cost<T: Equal>(weights: Weights<T>, items: [T], change: Edit<T>) -> Int {
  match change {
    :insert(at, _) if 0 <= at <= items.size => weights.costs.insert
    :delete(at) if 0 <= at < items.size => weights.costs.delete
    :replace(at, item) if 0 <= at < items.size => replacing(weights, items[at], item)
    :swap(at) if 0 <= at < items.size - 1 and weights.costs.swap is some(cost) => cost
    else => 0
  }
}

pub spec fn script_cost<T: Equal>(weights: Weights<T>, items: [T], script: [Edit<T>]) -> Int {
  if script.size == 0 { return 0 }
  earlier = script[..script.size - 1]
  edited = after_edits(base_of(weights), items, earlier)
  script_cost(weights, items, earlier) + edit_cost(weights, edited, script[script.size - 1])
}

// Whether each edit is to the right of those before it, so that no stretch is edited twice.
pub spec fn is_restricted<T>(script: [Edit<T>]) -> Bool {
  if script.size == 0 { return true }
  earlier = script[..script.size - 1]
  is_restricted(earlier) and end_of(earlier) <= stretch(script[script.size - 1]).0
}

pub spec fn end_of<T>(script: [Edit<T>]) -> Int {
  if script.size == 0 { 0 } else { stretch(script[script.size - 1]).1 }
}

// Where the items that an edit leaves behind start and end.
pub spec fn stretch<T>(change: Edit<T>) -> (Int, Int) {
  match change {
    :delete(at) => (at, at)
    :insert(at, _) | :replace(at, _) => (at, at + 1)
    :swap(at) => (at, at + 2)
  }
}
