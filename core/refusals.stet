// Why a weighted measure couldn't be made.

pub type EditKind = insert | delete | replace | swap

pub type Refusal = cost_out_of_range(EditKind)

pub Refusal is Shown {
  fn text(self) -> Text {
    match self {
      :cost_out_of_range(kind) => "the cost to {kind.name} isn't from 1 to 1,000"
    }
  }
}
