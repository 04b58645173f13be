// Why a call was refused. A refused call changes nothing.
pub type Problem =
  // This atom's group isn't in the list of roles.
  | unknown_group(Int)
  | slice_out_of_range
  // This atom has already been pushed in this frame.
  | repeated_atom(Int)
  // This atom has a coordinate that's infinite or NaN.
  | not_finite(Int)

pub Problem is Shown {
  fn text(self) -> Text {
    match self {
      :unknown_group(atom) => "atom {atom} is in a group that has no role"
      :slice_out_of_range => "the slice has atoms that the system doesn't"
      :repeated_atom(atom) => "atom {atom} has already been pushed in this frame"
      :not_finite(atom) => "atom {atom} has a coordinate that isn't finite"
    }
  }
}
