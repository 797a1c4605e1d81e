// What it means to edit a sequence. This is only for claims, and is never compiled.

import ./measures { EditMeasure }

// Each case holds a position, and a swap's is the first of the two.
pub spec type Edit<T> = insert(Int, T) | delete(Int) | replace(Int, T) | swap(Int)

// An edit does nothing if it's out of range, or if the measure doesn't have it.
pub spec fn after_edit<T>(measure: EditMeasure, items: [T], change: Edit<T>) -> [T] {
  match change {
    :insert(at, item) if 0 <= at <= items.size => items[..at] + [item] + items[at..]
    :delete(at) if 0 <= at < items.size => items[..at] + items[at + 1..]
    :replace(at, item) if 0 <= at < items.size => items[..at] + [item] + items[at + 1..]
    :swap(at) if measure is not :levenshtein and 0 <= at < items.size - 1 => {
      items[..at] + [items[at + 1], items[at]] + items[at + 2..]
    }
    else => items
  }
}

// Makes the edits one after another.
pub spec fn after_edits<T>(measure: EditMeasure, items: [T], edits: [Edit<T>]) -> [T] {
  if edits.size == 0 { return items }
  after_edit(measure, after_edits(measure, items, edits[..edits.size - 1]), edits[edits.size - 1])
}
