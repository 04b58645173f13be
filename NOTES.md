# Notes

## Open questions
None.

## Rules that must always hold
1. In any box, the contacts are those that a direct check of every pair of atoms, at every image, would find.
2. A separation shorter than the grace period never splits an episode, and any other always does.
3. An episode that the start or the end of the run may have cut off is marked as incomplete, and no other is.
4. Every frame of contact is in exactly one episode, and is counted once in the totals.
5. How a frame is sliced never changes the answer, and a frame with atoms missing is never counted. The one exception is that in a skewed box, which copy of an atom came first may decide a pair within the rounding that README.md gives.
6. A valid call is accepted. One that's refused changes nothing, and doesn't bring the simulator down.
7. Memory doesn't grow with the length of the run, apart from a total for each new pair that touches.
8. Apart from the rounding that README.md gives for a skewed box, the answers never depend on which accepted edges describe a box, or which accepted image of an atom is pushed.
9. A box whose edges point along +x, +y and +z, in that order, or whose angles are all exactly 90, is the rectangular box with those sides in every way, ties and limits included. Callers that give a box by its sides work unedited, get the answers that they always have unless rounding decided them, and keep all that's proved of their runs.
10. An atom counts once toward completing its frame, however often it's pushed.
11. Sending a slice again never counts a frame twice, or returns an episode twice.
12. Allowing overlaps costs a caller whose slices never overlap nothing: it works unedited, gets the same answers, and is no slower for it.
13. No position sent for a discarded frame is ever counted.
14. A slice that reaches beyond the system's atoms is refused, and never brings the simulator down.
15. In a rectangular box, neither which exact image is pushed nor the order of the slices ever changes an answer.

## Other rules
- Only a ligand group and a protein group make a contact. Two ligands, or two parts of the protein, never do.
- A bridge is one water molecule, which may use a different atom for each end. A chain of two isn't a bridge.
- A box may be steeply tilted, or thinner than the cutoff. Only the image of an atom that's truly nearest counts.
- One frame is open at a time, and the atoms of any other are refused.
- A grace period of 0 acts like one of 1, since a separation lasts at least a frame.
- The totals, and the episodes from each call, are sorted by ligand group, protein group and kind. A pair that has never touched has no total.
- Each frame starts with no atoms. A frame that's refused takes no number.
- A slice may repeat atoms of its frame. Those are passed over, and the rest are added.
- A slice with nothing new changes nothing. It may come after its frame's last atom, until the next frame is begun or the run is finished, and is checked in its own frame's box. If that next frame is discarded, only an empty slice is accepted again.
- An empty slice's `first_atom` may be from 0 to the number of atoms.
- A slice is refused whole if it has a coordinate that isn't finite, even for an atom that's ignored or repeated.
- A slice is refused whole if it repeats an atom in another place, even one that the simulator only rounded, unless that atom is ignored. README.md says which images count as the same place. The refusal names the first such atom, and comes after every other reason.
- A system with no atoms still needs an empty slice to complete each frame.
- A rectangular box accepts any finite position. A skewed one refuses a slice whole if a position is ua + vb + wc with u, v or w beyond a million either way, even for an atom that's ignored or repeated. That goes by the edges as they were given, names the first such atom, and comes after every reason but a repeat in another place.
- A skewed box is refused if an edge's length isn't from 1e-15 to 1e15, if its angles aren't strictly between 0 and 180 or make no box, or if its volume is under a thousandth of the product of its lengths. The first of those that applies is the reason given, and a number that isn't finite counts as a bad length or angle. A call that's out of turn is refused for that, whatever its box.
- A cutoff or a rectangular box's side has to be between about 1e-154 and 1e154, so that its square fits in a double.
