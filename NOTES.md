# Notes

## Open questions
- **Is a bridged contact part of a direct one's episode?** The spec could mean either, so each pair of groups is followed in three ways: `direct`, `bridged` and `either`. A caller picks one kind, and doesn't add them up.
- **Is an episode near an end of the run cut off?** We say yes if a contact just outside the run would have belonged to it. With a grace period of 3, that's an episode with a contact in the first 3 frames or the last 3.
- **Are boxes always rectangular?** We assume so. A skewed (triclinic) box can't be described, and passing just its three lengths gives wrong contacts across its faces, with no warning.
- **Can slices of two frames arrive mixed?** We assume not, and refuse the atoms of any frame but the open one.
- **Should a discarded frame keep its number?** We give it to the next frame. So frame numbers fall behind the simulator's steps, a discarded frame isn't part of a separation, and a slice of it that arrives late is taken as part of the next frame. The caller has to stop its workers before it discards. The alternative is to skip the number and refuse such a slice, which needs a rule for whether the gap counts against the grace period.
- **Should a frame be refused if the simulation has blown up?** We take an atom at any finite distance to be at its image in the box, so only an infinite or NaN coordinate is noticed. The alternative is a limit on how far out an atom may be, which the owner would have to choose.

## Rules that must always hold
1. The neighbors found are those that a direct distance check finds, including across the box's faces.
2. A separation shorter than the grace period never splits an episode, and any other always does.
3. An episode that the start or the end of the run may have cut off is marked as incomplete, and no other is.
4. Every frame of contact is in exactly one episode, and is counted once in the totals.
5. How a frame is sliced never changes the answer, and a frame with atoms missing is never counted.
6. A valid call is accepted. One that's refused changes nothing, and doesn't bring the simulator down.
7. Memory doesn't grow with the length of the run, apart from a total for each new pair that touches.

## Other rules
- Only a ligand group and a protein group make a contact. Two ligands, or two parts of the protein, never do.
- A bridge is one water molecule, which may use a different atom for each end. A chain of two isn't a bridge.
- A box may be thinner than twice the cutoff. Only the nearest image of an atom counts.
- A grace period of 0 acts like one of 1, since a separation lasts at least a frame.
- The totals, and the episodes from each call, are sorted by ligand group, protein group and kind. A pair that has never touched has no total.
- A slice is refused whole if it repeats an atom or has a coordinate that isn't finite, even for an ignored atom. An empty slice is accepted, even after its frame's last atom, until the next frame is begun or the run is finished. Its `first_atom` may be from 0 to the number of atoms.
- A system with no atoms still needs an empty slice to complete each frame.
- A cutoff or a box's side has to be between about 1e-154 and 1e154, so that its square fits in a double.
- With a cutoff under 1e-15, or a box's side that's over 1e15 or over 1e12 cutoffs, the answer is the same but slower, since the grid may measure every pair.
