# Notes

## Open questions
None.

## Rules that must always hold
1. In any box, the contacts are those that a direct check of every pair of atoms, at every image, would find.
2. A separation shorter than the grace period never splits an episode, and any other always does.
3. An episode that the start or the end of the run may have cut off is marked as incomplete, and no other is.
4. Every frame of contact is in exactly one episode, and is counted once in the totals.
5. The answers never depend on how a frame is sliced, the order of its slices, which accepted image of an atom is pushed, or which accepted edges describe its box. The one exception is in a skewed box, where the edges, the image or the copy of an atom that came first may decide a pair within the rounding that README.md gives.
6. A valid call is accepted. Any other, such as a slice that reaches beyond the system's atoms, is refused, changes nothing, and never brings the simulator down.
7. Memory doesn't grow with the length of the run, apart from a total for each new pair that touches.
8. A box whose edges point along +x, +y and +z, in that order, or whose angles are all exactly 90, is the rectangular box with those sides in every way, ties and limits included.
9. A frame with atoms missing is never counted, and nor is any position that was sent for a discarded frame.
10. An atom counts once toward completing its frame, however often it's pushed. Sending a slice again never counts a frame twice, or returns an episode twice.

## Other rules
- Two ligands, or two parts of the protein, never make a contact.
- A bridge's water may use a different atom for each end. A chain of two waters isn't a bridge.
- A grace period of 0 acts like one of 1, since a separation lasts at least a frame.
- Each frame starts with no atoms, so an atom that hasn't moved still has to be pushed again.
- A slice that comes after its frame's last atom is checked in that frame's own box. If the next frame is begun and discarded, only an empty slice is accepted again.
- An empty slice's `first_atom` may be from 0 to the number of atoms.
- A system with no atoms still needs an empty slice to complete each frame.
- A slice is refused whole for a coordinate that isn't finite, or one that's too far in a skewed box, even if that atom is ignored or repeated. A rectangular box accepts any finite position.
- Whether an atom is too far goes by the edges as they were given.
- A slice that's bad in several ways is refused for the first of these: it's out of turn, it's out of range, a coordinate isn't finite, an atom is too far, or a repeat is in another place. The refusal names the first atom with that fault.
- A frame that's begun out of turn is refused for that, whatever its box. A skewed box that's bad in several ways is refused for its lengths, then its angles, and then its flatness. A number that isn't finite counts as a bad length or angle.
- A tracker with several bad settings is refused for its cutoffs, then its grace period, and then its groups.
