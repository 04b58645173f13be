// Why a call was refused. A refused call changes nothing.
pub type Problem =
  // This atom's group isn't in the list of roles.
  | unknown_group(Int)

pub Problem is Shown {
  fn text(self) -> Text {
    match self {
      :unknown_group(atom) => "atom {atom} is in a group that has no role"
    }
  }
}
