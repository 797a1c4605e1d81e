// Why a weighted measure couldn't be made.

pub type EditKind = insert | delete | replace | swap

// A `pair` is a position in the caller's list of near pairs, counted from 0.
pub type Refusal =
  | cost_out_of_range(EditKind)
  | pair_cost_out_of_range(pair: Size)
  | paired_with_itself(pair: Size)
  | conflicting_costs(pair: Size)
  | not_one_character(pair: Size)
  | too_many_items(pair: Size)

pub Refusal is Shown {
  fn text(self) -> Text {
    match self {
      :cost_out_of_range(kind) => "the cost to {kind.name} isn't from 1 to 1,000"
      :pair_cost_out_of_range(at) =>
        "the cost of the pair at index {at} isn't from 0 to the cost to replace"
      :paired_with_itself(at) => "the pair at index {at} has the same item on both sides"
      :conflicting_costs(at) => "the pair at index {at} repeats an earlier pair at another cost"
      :not_one_character(at) => "a side of the pair at index {at} isn't exactly one character"
      :too_many_items(at) =>
        "the pair at index {at} goes over the limit of 10,000 different paired items"
    }
  }
}
