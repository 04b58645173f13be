// Rules about several calls, which are proved here and never run.

import ./contacts { Tracker }
import ./src/space { Point }

// A slice that was accepted is accepted again. That changes nothing, and returns no episodes.
pub fn sending_again_is_harmless(
  edit tracker: Tracker,
  frame: Int,
  first_atom: Int,
  positions: [Point],
) -> ProofOnly<Bool> {
  claim result

  first = tracker.push_slice(frame, first_atom, positions) catch _ { return proof_only(true) }
  spec before = tracker
  again = tracker.push_slice(frame, first_atom, positions) catch _ { return proof_only(false) }
  proof_only(
    identical(tracker, before)
      and again.missing_atoms == first.missing_atoms
      and again.episodes.is_empty()
  )
}
