// Why a call was refused. A refused call changes nothing.
pub type Problem =
  // This atom's group isn't in the list of roles.
  | unknown_group(Int)
  | bad_cutoff
  | negative_grace
  | bad_box
  // The slice is for this frame, which isn't the one that's being filled.
  | frame_not_open(Int)
  | slice_out_of_range
  // This atom has already been pushed in this frame, in another place.
  | repeated_atom(Int)
  // This atom has a coordinate that's infinite or NaN.
  | not_finite(Int)
  // The open frame still lacks this many atoms.
  | frame_incomplete(Int)
  | run_finished
  // An edge of a skewed box isn't finite, or is too short or too long.
  | bad_edge
  | bad_angles
  | flat_box
  // This atom is over a million edges away, in a skewed box.
  | too_far(Int)

pub Problem is Shown {
  fn text(self) -> Text {
    match self {
      :unknown_group(atom) => "atom {atom} is in a group that has no role"
      :bad_cutoff => "a cutoff has to be positive, with a square that a double can hold"
      :negative_grace => "the grace period can't be negative"
      :bad_box => "a box's sides have to be positive, with squares that a double can hold"
      :frame_not_open(frame) => "frame {frame} isn't open"
      :slice_out_of_range => "the slice has atoms that the system doesn't"
      :repeated_atom(atom) => "atom {atom} has already been pushed in this frame, in another place"
      :not_finite(atom) => "atom {atom} has a coordinate that isn't finite"
      :frame_incomplete(missing) =>
        "the open frame still lacks {missing.with_noun("atom", "atoms")}"
      :run_finished => "the run has finished"
      :bad_edge => "a skewed box's edges have to be finite, with lengths from 1e-15 to 1e15"
      :bad_angles =>
        "each angle has to be between 0 and 180 degrees and less than the sum of the others, "
          + "and the three have to total less than 360"
      :flat_box =>
        "the box is nearly flat: its volume is under a thousandth of the product of its lengths"
      :too_far(atom) => "atom {atom} is more than a million boxes away"
    }
  }
}
