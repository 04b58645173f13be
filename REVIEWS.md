# Reviews

## 2027-01-08, after "Let slices overlap"

I found one small bug, which only affects a pair that's at a cutoff to within rounding.

### What I tried
All of it went through the built library and its C++ wrapper. Nothing else went wrong.

- 53,000 random runs against a model that stores the trajectory, with overlapping, repeated, late,
  empty and bad slices, discards, changing boxes, no atoms, and grace periods from 0 to 2^63 - 1.
- 320,000 checks of a skewed box's distances against exact fractions, with the cutoff just either side,
  for edges from 1e-15 to 1e15, nearly flat boxes and distant atoms. README.md's bounds on rounding
  for given edges held. I also tried 20,000 sets of angles, and 20,000 atoms at and near the limit of
  a million boxes.
- Three million extreme boxes, for an abort or a loop that doesn't end.
- 20 million atoms, a ligand of 20,000, slices of one atom, large and tiny cutoffs, atoms that have
  flown off, memory over 200,000 frames, and a caller with floating-point traps or another rounding mode.
- README.md's build commands and both of its examples.

### Bug: in a rectangular box, the image that's pushed or the order of the slices can decide a contact
**Input.** The box is a cube of 20, the cutoffs are 3.6 and 3.5, and the grace period is 1. Atom 0 is the
ligand and atom 1 is a residue. Push atom 1 as below, and then atom 0 at (0.4, 0, 0). Every slice is accepted.

| Atom 1 is pushed at | What `totals()` gave |
|-|-|
| (4, 0, 0) | 1 frame each for `direct` and `either` |
| (24, 0, 0), or (-16, 0, 0) | nothing |
| (4, 0, 0) and then (24, 0, 0) | 1 frame each for `direct` and `either` |
| (24, 0, 0) and then (4, 0, 0) | nothing |

**The right answer** is the contact, in every row. The positions are exact images of each other, and the
atoms are at most 3.6 apart, both as decimals and as the doubles' exact values. NOTES.md's rule 8 says
that the image never matters, and only excepts rounding in a skewed box. Rule 5 says that slicing never
matters, and the last two rows differ only in the order of two slices.

### For the owner to decide
README.md or NOTES.md names each of these but the last. I tried them, and each could hurt a user.

1. **A late slice of a discarded frame is counted in the next one, with no warning.** In a cube of 20 with
   a direct cutoff of 4, push the ligand at (2, 1, 5), discard the frame, and begin frame 0 again. The
   old slice is sent again and accepted, and a residue at (2, 19, 5) completes the frame with a contact.
   The ligand's real position, (2, 10, 15), is then refused, and the false contact stays in the totals.
   The simulator is now known to resend slices. Should the library be able to tell the two frames apart?
2. **A repeat that differs by rounding still loses its slice's new atoms,** though the ticket says to pass
   over repeats. In a cube of 20, push atom 0 at (0.1, 1, 5), and then a slice of (20.1, 1, 5) and a new
   atom. It's refused as `repeated_atom`, and the new atom is still missing. A simulator whose blocks
   each wrap their own copy of an atom would meet this often. It's NOTES.md's open question.
3. **In a skewed box, even an exact image can be refused.** With edges (-30, 30, 30), (30, -30, 30) and
   (30, 30, -30), push an atom at (43, 40, -13) and then at (-47, 70, 17). The refusal says that it's "in
   another place". That happened to 2% of whole-number positions in this box, and to none of 5,000 on
   a fine grid. NOTES.md's open question reads as if every image were accepted.
4. **A vast side or a tiny cutoff is hundreds of times slower.** With a million atoms and 100 ligands, a
   frame took 0.13 s with sides of 1e9 or 1e12, and 59 s with 1e15. A bridge cutoff of 1e-20, which a
   caller might choose since 0 is refused, took 38 s. README.md only warns of the side.
5. **A frame whose atoms all coincide takes minutes,** as from a buffer that was never filled. With
   100,000 atoms at the origin it took 96 s, and recorded the ligand as touching every residue.
