# Reviews

## 2027-01-08, after "Let slices overlap"

I found one small bug, which only affects a pair that's at a cutoff to within rounding.

### What I tried
All of it went through the built library and its C++ wrapper. Nothing else went wrong.

- 53,000 random runs against a model that stores the trajectory, with overlapping, repeated, late,
  empty and bad slices, discards, changing boxes, no atoms, and grace periods from 0 to 2^63 - 1.
- 320,000 checks of a skewed box's distances against exact fractions, with the cutoff just either side,
  for edges from 1e-15 to 1e15, nearly flat boxes and distant atoms. README.md's bounds on rounding
  for given edges held. I also tried 20,000 sets of angles, and 20,000 atoms at and near the limit of
  a million boxes.
- Three million extreme boxes, for an abort or a loop that doesn't end.
- 20 million atoms, a ligand of 20,000, slices of one atom, large and tiny cutoffs, atoms that have
  flown off, memory over 200,000 frames, and a caller with floating-point traps or another rounding mode.
- README.md's build commands and both of its examples.

### Bug: in a rectangular box, the image that's pushed or the order of the slices can decide a contact
**Input.** The box is a cube of 20, the cutoffs are 3.6 and 3.5, and the grace period is 1. Atom 0 is the
ligand and atom 1 is a residue. Push atom 1 as below, and then atom 0 at (0.4, 0, 0). Every slice is accepted.

| Atom 1 is pushed at | What `totals()` gave |
|-|-|
| (4, 0, 0) | 1 frame each for `direct` and `either` |
| (24, 0, 0), or (-16, 0, 0) | nothing |
| (4, 0, 0) and then (24, 0, 0) | 1 frame each for `direct` and `either` |
| (24, 0, 0) and then (4, 0, 0) | nothing |

**The right answer** is the contact, in every row. The positions are exact images of each other, and the
atoms are at most 3.6 apart, both as decimals and as the doubles' exact values. NOTES.md's rule 8 says
that the image never matters, and only excepts rounding in a skewed box. Rule 5 says that slicing never
matters, and the last two rows differ only in the order of two slices.

### For the owner to decide
README.md or NOTES.md names each of these but the last. I tried them, and each could hurt a user.

1. **A late slice of a discarded frame is counted in the next one, with no warning.** In a cube of 20 with
   a direct cutoff of 4, push the ligand at (2, 1, 5), discard the frame, and begin frame 0 again. The
   old slice is sent again and accepted, and a residue at (2, 19, 5) completes the frame with a contact.
   The ligand's real position, (2, 10, 15), is then refused, and the false contact stays in the totals.
   The simulator is now known to resend slices. Should the library be able to tell the two frames apart?
2. **A repeat that differs by rounding still loses its slice's new atoms,** though the ticket says to pass
   over repeats. In a cube of 20, push atom 0 at (0.1, 1, 5), and then a slice of (20.1, 1, 5) and a new
   atom. It's refused as `repeated_atom`, and the new atom is still missing. A simulator whose blocks
   each wrap their own copy of an atom would meet this often. It's NOTES.md's open question.
3. **In a skewed box, even an exact image can be refused.** With edges (-30, 30, 30), (30, -30, 30) and
   (30, 30, -30), push an atom at (43, 40, -13) and then at (-47, 70, 17). The refusal says that it's "in
   another place". That happened to 2% of whole-number positions in this box, and to none of 5,000 on
   a fine grid. NOTES.md's open question reads as if every image were accepted.
4. **A vast side or a tiny cutoff is hundreds of times slower.** With a million atoms and 100 ligands, a
   frame took 0.13 s with sides of 1e9 or 1e12, and 59 s with 1e15. A bridge cutoff of 1e-20, which a
   caller might choose since 0 is refused, took 38 s. README.md only warns of the side.
5. **A frame whose atoms all coincide takes minutes,** as from a buffer that was never filled. With
   100,000 atoms at the origin it took 96 s, and recorded the ligand as touching every residue.

## 2027-01-08, a second look

I looked where the review above didn't. I found one new bug, which takes a caller's mistake to reach,
and a wider case of the bug above.

### What I tried
All of it went through the built library and its C++ wrapper. Nothing else gave a wrong answer.

- Separate trackers on four threads, one passed between threads, a `fork` during a run, and a 32 KB stack.
- Callers built with `-Ofast`, LTO, static linking, C++23 and sanitizers, run under valgrind, and loaded
  twice as a plugin. They all agreed. One built with `-fkeep-inline-functions` doesn't link.
- NOTES.md's rules 9 and 12, against builds from before each of the last two tickets. The answers matched
  in 5,000 runs for each, and slices from one atom to a whole frame were no slower.
- Two million distances and two million repeats in rectangular boxes, against exact remainders, for sides
  from about 1e-144 to 1e144 and coordinates of any size.
- 9,000 frames on whole-number lattices, which are full of ties, against exact contacts and bridges. The
  skewed ones were mirrored, rescaled and given other edges, with the cutoffs just either side of the ties.
- Every history of one contact for up to 12 frames, with each grace period and each slice sent twice.
  Each episode came from the right call, which README.md says is only tested.
- The speed of skewed boxes with steep or vast edges, scattered images, meters, and the water ignored.
  They took 1.5 to 2.8 times a cube's, which is within the limit of three but over README.md's 2.3.
- 200,000 ligand atoms, a million atoms in shuffled order, and 1.3 million totals over 10,000 frames.

### Bug: a slice with a bad count can abort the simulator
**Input.** Make a `std::vector<Point> p(5)`, and right after it a tracker for TICKET.md's five atoms, whose
roles and groups were made earlier. Begin frame 0 in a cube of 20, and push inside a `try`.

| The slice | What the program did |
|-|-|
| `push_slice(0, 2, &p[2], 4)`, which is one atom too long, as in TICKET.md's case 5 | aborted, with "contacts: Where: an edited argument overlaps another" |
| The same, but `p` is made after the tracker | threw `slice_out_of_range` |
| A count of -1, starting at atom 6 of a larger buffer | aborted, with "contacts: Memory" |

The last is what `std::min(2, 5 - first)` gives the fourth of four workers that take two atoms each. It
compiles with no warning under `-Wall -Wextra`.

**The right answer** is `slice_out_of_range` in every row. README.md says that bad input throws, and
NOTES.md's rule 6 says that a refusal doesn't bring the simulator down. An abort also loses the run's
totals and open episodes. These counts do overstate the buffer, and the generated contacts.h says to pass
true sizes, but neither README.md nor contacts.hpp makes that exception.

### The earlier bug, again: with a vast side, it reaches pairs that are far from the cutoff
**Input.** The direct cutoff is 4. One ligand atom and one residue atom are on the x axis of a cube.

| Side | Ligand | No contact if the residue is at | But `direct` and `either` if it's at |
|-|-|-|-|
| 1e9 | 4.00006 | 0 | 1e12 |
| 1e12 | 4.06 | 0 | 1e15 |
| 1e15 | 60 | 0, or 2e18 | 1e18 |

**The right answer** is no contact, by NOTES.md's rules 1 and 8, since each of those is an exact image
of 0. The error is within README.md's 2e-11 of a side. But rewording those rules to excuse only a pair
that's right at a cutoff wouldn't make them true.

### For the owner to decide
**With a side of 1e12, one atom that has flown off can make a frame 270 times slower.** Take a million
atoms and 100 ligands in a box of 215 by 215 by 1e12, with cutoffs of 4 and 3.5. A frame took 0.06 s, and
17 s with one water atom at z = 9e14. That side is under the 1e12 cutoffs that README.md and NOTES.md warn
of. It's quick again with the atom at 2e15, or with a side of 1e9. Should the warning start lower?
