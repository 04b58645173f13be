# Molecular Contact Episode Tracker

This library tells a C++ molecular simulator how long a candidate medicine, called the *ligand*,
touches each part of a protein. The simulator hands over its atoms' positions as it runs, and the
library reports each spell of contact and keeps running totals. It never stores the trajectory, but
only one frame and a few numbers for each pair that has touched.

The rest of this page uses these words:

- A **group** is a set of atoms that's treated as one thing. Each atom is in one group, and each group
  has a role: `ligand`, `protein` (a part of it, such as a residue), `water` (one molecule) or `ignored`.
- A **frame** is every atom's position at one moment. You push it in **slices**, each of which holds
  some consecutive atoms.
- A frame has a **box**, which is rectangular or skewed, and may change from frame to frame. Its opposite
  faces join, so a position that's moved by whole edges is the same place, and is called an **image**.
- A **contact** is a ligand group and a protein group that touch in a frame. They touch directly or
  through a water, and a **cutoff** for each says how near their atoms have to be.
- An **episode** is a spell of frames in which one contact holds. It carries on over any separation
  that's shorter than the **grace period**, which is a number of frames that you choose.

## Try it

You need Stet and a C++17 compiler. These commands build the library, and then build and run the demo.

    stet release contacts.stet --lib c -o dist/c
    c++ -std=c++17 -O2 -Idist/c -Ihosts/cpp hosts/cpp/demo.cpp dist/c/libcontacts.a -pthread -o dist/demo
    dist/demo

In the demo, a ligand drifts past three residues for 200 frames. It prints each episode, and then the
number of frames that each contact held in.

    Episodes
      ASP25 direct  frames 0 to 30, touching in 26, cut off by the start
      ASP25 either  frames 0 to 30, touching in 26, cut off by the start
      ILE50 bridged frames 68 to 122, touching in 49
      ILE50 either  frames 68 to 122, touching in 49
      VAL82 direct  frames 160 to 199, touching in 36, cut off by the end
      VAL82 either  frames 160 to 199, touching in 36, cut off by the end
    Totals
      ASP25 direct  26 of 200 frames
      ASP25 either  26 of 200 frames
      ILE50 bridged 49 of 200 frames
      ILE50 either  49 of 200 frames
      VAL82 direct  36 of 200 frames
      VAL82 either  36 of 200 frames

The ligand was already touching ASP25 when the run began, and it parted from it for 5 of those 31 frames,
but never for long enough to end the episode. It only reached ILE50 through a water.

## Write your own caller

In this program, a ligand touches a residue across a face of the box for ten frames. Save it in a file,
and build it as above, with that file in place of hosts/cpp/demo.cpp.

```cpp
#include <iostream>

#include "contacts.hpp"

int main() {
  contacts::Settings settings{};
  settings.cutoffs.direct = 4.0;  // Lengths are in the coordinates' unit.
  settings.cutoffs.bridge = 3.5;
  settings.grace_frames = 3;

  // Group 0 is the ligand, with atom 0. Group 1 is a residue, with atoms 1 and 2.
  contacts::Tracker tracker({contacts_Role_ligand, contacts_Role_protein}, {0, 1, 1}, settings);

  auto print = [](const std::vector<contacts::Episode>& episodes) {
    for (const auto& episode : episodes) {
      if (episode.contact.kind != contacts_Kind_either) continue;
      std::cout << "group " << episode.contact.protein << ": frames " << episode.first_frame
                << " to " << episode.last_frame
                << (episode.cut_by_start || episode.cut_by_end ? ", incomplete\n" : "\n");
    }
  };

  contacts::Point ligand[] = {{1, 0, 0}}, residue[] = {{29, 0, 0}, {28, 1, 0}};
  for (int step = 0; step < 10; ++step) {
    auto frame = tracker.begin_frame({30, 30, 30});
    print(tracker.push_slice(frame, 1, residue, 2).episodes);
    print(tracker.push_slice(frame, 0, ligand, 1).episodes);  // This completes the frame.
  }
  print(tracker.finish());
}
```

It prints `group 1: frames 0 to 9, incomplete`.

A `Tracker` follows one run. You make it from each group's role, each atom's group and the settings, and
then use these calls.

| Call | What it does |
|-|-|
| `begin_frame(box)` | Opens the next frame in a rectangular box with these sides, and returns its number, counting from 0. |
| `begin_frame_with_edges({a, b, c})` | Does the same for a box with these three edge vectors. They may point any way, and be right- or left-handed. |
| `begin_frame_with_angles({a, b, c}, {alpha, beta, gamma})` | Does the same from three lengths and three angles in degrees. Alpha is between b and c, beta is between a and c, and gamma is between a and b. Then a points along +x, b lies in the xy plane with positive y, and c has positive z. |
| `push_slice(frame, first_atom, positions, count)` | Adds consecutive atoms, which needn't be inside the box, and says how many are still missing. Slices may be empty, overlap, be sent again, and come in any order. The one that completes the frame returns the episodes that are now known to be over, which the tracker then forgets. |
| `discard_frame()` | Drops a frame that can't be completed. Its number is never used again, and any slice with that number is refused. |
| `totals()`, `frames_completed()` | Say how many frames each contact has held in so far, and out of how many. |
| `finish()` | Ends the run, and returns the episodes that are still open. |

## Reading the results

Each pair of a ligand group and a protein group is followed in three ways. They overlap, so choose
the kind that you want, and don't add them up.

| Kind | It holds in a frame when |
|-|-|
| `direct` | an atom of one is at most the direct cutoff from an atom of the other |
| `bridged` | one water molecule is at most the bridge cutoff from both. It needn't be the same one in each frame |
| `either` | either of those does |

An episode's `first_frame` and `last_frame` are the numbers that those frames were begun with. A
separation of fewer than `grace_frames` frames doesn't split an episode, but its frames aren't counted
in the episode's `contact_frames` or in the totals. An episode is incomplete (`cut_by_start` or
`cut_by_end`) if a contact in the frame just before or after the run would have belonged to it.

Apart from using up a number, a discarded frame counts for nothing. It's left out of the frames completed,
the totals and any separation, and has no say in whether an episode is incomplete.

## Errors

Bad input throws `contacts::Error`. The call has then changed nothing, so you can carry on with the same
tracker. The error's `what()` explains it in English, and its `problem.kind` is one of these, with
`contacts_Problem_` in front.

| Problem | What was wrong |
|-|-|
| `bad_cutoff`, `bad_box` | A cutoff, or a rectangular box's side, isn't between about 1e-154 and 1e154. |
| `negative_grace` | The grace period is negative. |
| `unknown_group` | An atom is in a group that has no role. |
| `bad_edge` | A skewed box's edge isn't finite, or its length is outside 1e-15 to 1e15. |
| `bad_angles` | An angle isn't strictly between 0 and 180, or no box has the three. |
| `flat_box` | A skewed box's volume is under a thousandth of the product of its lengths. |
| `frame_incomplete` | You began a frame or finished the run while a frame was still open. |
| `frame_not_open` | The slice is for a frame that isn't open, such as one that was discarded. |
| `slice_out_of_range` | The slice reaches beyond the system's atoms. |
| `not_finite` | A coordinate is infinite or NaN. |
| `too_far` | In a skewed box, a position is ua + vb + wc with u, v or w beyond a million either way. |
| `repeated_atom` | An atom has already been pushed in this frame, in another place. |
| `run_finished` | You began a frame, pushed a slice or finished again after `finish()`. |

A number that isn't a role throws `std::invalid_argument`. Running out of memory aborts the process, or
throws `std::bad_alloc` from a call that has changed nothing. Threads that share a tracker need a lock.

A slice that reaches beyond the system's atoms is refused whatever its count, and its buffer isn't read.
Any other needs a buffer that really holds `count` positions. That check is in contacts.hpp, so a caller
that uses the generated contacts.h directly has to pass true sizes.

## Skewed boxes

A box whose edges point along +x, +y and +z, in that order, or whose angles are all exactly 90, is
rectangular in every way. Any other is skewed. Contacts go by the image that's truly nearest, however
thin or tilted the box is, so edges that give the same images give the same contacts.

Here a water bridges the faces of a truncated octahedron, which is given in each of the two ways.

```cpp
#include <iostream>

#include "contacts.hpp"

int main() {
  contacts::Tracker tracker({contacts_Role_ligand, contacts_Role_water, contacts_Role_protein},
                            {0, 1, 2}, {{4.0, 3.5}, 3});
  contacts::Point atoms[] = {{1, 0, 0}, {24, 28.3, 49}, {-13, 56.6, 0}};

  auto frame = tracker.begin_frame_with_angles({60, 60, 60}, {109.4712, 109.4712, 109.4712});
  (void)tracker.push_slice(frame, 0, atoms, 3);  // No episode can end this early.
  frame = tracker.begin_frame_with_edges({{60, 0, 0}, {-20, 56.569, 0}, {-20, -28.284, 48.99}});
  (void)tracker.push_slice(frame, 0, atoms, 3);

  for (const auto& episode : tracker.finish()) {
    if (episode.contact.kind != contacts_Kind_bridged) continue;
    std::cout << "bridged in " << episode.contact_frames << " frames\n";
  }
}
```

It prints `bridged in 2 frames`.

## Repeats and rounding

A slice's atoms that have already arrived are passed over, and the rest are added. One with nothing new
changes nothing. It may even come after its frame's last atom, until the next frame is begun or the run
is finished, and then reports no atoms missing and no episodes.

**Send a repeated atom with the same coordinates.** If it's in another place, the slice is refused whole,
since the contacts would otherwise depend on which slice came first. An ignored atom may be anywhere.
Every exact image of the first position is accepted too, unless it's too far. All of this goes by the
doubles that you push, so an image that your own arithmetic has rounded is a slightly different place.

**In a rectangular box,** exact images always give the same contacts, even right at a cutoff, and the
order of the slices never matters. Rounding may only decide a pair whose distance is nearer to a cutoff
than **1e-15 of that cutoff**, however vast the box or distant the atoms.

**In a skewed box,** rounding may decide a pair whose distance is nearer to a cutoff than **1e-12 of the
longest edge** that you gave, whichever images you push. The box measures the copy of an atom that came
first, and may accept a later one that's within this rounding of an image.

- A vast edge needn't cost that much. If both atoms have images within a distance r of the origin, the
  rounding is also at most 1e-10 of r, plus 1e-23 of the longest edge.
- Edges that come from angles are themselves rounded, by about 1e-15 of their lengths, or up to 1e-11 in
  a nearly flat box. Add that once for each edge that lies between the two positions that you pushed.
  An edge that lies along an axis isn't rounded.

## Speed and memory

On one core, a frame with one ligand of 50 atoms takes roughly 1.5 ms among 100,000 atoms, and 14 ms
among a million. With 100 such ligands among 100,000 atoms, it takes roughly 27 ms. To get your own
machine's times, run `sh test/scale.sh`.

A frame in a truncated octahedron or a rhombic dodecahedron takes about 1.3 to 2.8 times as long as
one in a cube, whichever edges describe it. So does one with a vast edge at right angles to the others.
A skewed frame also keeps each position as it was pushed, which takes 24 more bytes an atom.

If your faces don't join, pass a vast side, such as 1e9. An atom that has flown off costs little
or nothing, wherever it is. **These can make a frame hundreds of times slower,** with the same answer:

- A cutoff under 1e-15, as you might choose to turn a kind off, or one over 1e15.
- A rectangular box's side of over 1e12 cutoffs, or over 1e15.
- Atoms that all coincide, as from a buffer that was never filled. They all touch each other.

## What's proved, and what's tested

Stet proves claims about the code before it builds a release. It's **proved**, for every input and in both
kinds of box, that:

- The grid that finds nearby atoms finds just the pairs of groups that the library's direct distance check
  would, if it were run on every pair of atoms, across faces too. Its own rounding never makes it miss one.
- A frame is recorded with just the `direct`, `bridged` and `either` contacts of the positions that
  were pushed, in the box that it was begun with, and with the run's groups, roles and cutoffs.
- A repeated atom keeps its first position. So how a frame is sliced makes no difference, as long as
  each atom is always sent with the same coordinates. In a rectangular box that holds for any copies that
  are accepted, since the same position is measured whichever came first.
- An atom counts once toward completing its frame, however often it's pushed. A slice that's sent again
  right after it was accepted is accepted too. No slice with nothing new changes anything or returns an
  episode, apart from the empty one that completes a frame in a system with no atoms.
- Edges along +x, +y and +z, or three right angles, are accepted just when `begin_frame` would accept
  those sides, and then open the very same frame.
- A separation shorter than the grace period never splits an episode, and any other always does.
- Each episode is returned exactly once, with the right first frame, last frame and count. One part of
  that is only tested: that `push_slice` returns the episode that has just ended, and not an earlier
  one of the same contact.
- An episode is marked as incomplete exactly when the start or the end of the run may have cut it off.
- Each contact that has held has one total, which is the number of frames that it held in. No other
  contact has one.
- The totals, and the episodes from each call, are sorted by ligand group, protein group and kind.
- A frame is counted just when its last atom is accepted, and a discarded one never is.
  `missing_atoms`, `frames_completed` and the number that `begin_frame` returns are right.
- No slice with a discarded frame's number is ever accepted.
- Each call is accepted exactly when its input is valid and it comes in turn. One that's refused
  changes nothing.
- No index goes out of range, and no integer overflows, apart from the counters below.

The proofs stop at these, which are **only tested**. Where the claims share a step with the code, a
mistake in that step would be in both, and the proofs would still pass.

- **The direct distance check itself,** which the claims above share with the code. Along one axis
  of a rectangular box, it's proved to use the nearest image, to within 2e-14 of a side, for sides from
  1e-15 to 1e15 and atoms that have been brought into the box. Combining the three axes and comparing
  with the cutoff is tested against a search of the images, in Stet and in C++. The bound of 1e-15 of a
  cutoff is tested against exact sums.
- **Bringing an atom into a rectangular box.** Each coordinate is replaced by its exact remainder, within
  half a side of 0, before anything is measured. The claims share this step with the code too. That exact
  images all come to the same point, and so give the same contacts, is tested.
- **That a skewed box's check finds the nearest image.** The edges are swapped for short ones, each
  atom is moved into one cell of those, and the check tries every image up to three cells away. The
  grid is proved to agree with that. That the nearest image is always among them, and so that neither
  the edges given nor the image pushed matters, is tested against a search of the images, in Stet and
  in C++. The bounds on rounding above are measured and not proved, and it isn't proved that the loops
  that shorten the edges and move an atom always end.
- **A skewed box's geometry,** which the claims also share with the code: telling it from a rectangular
  one, the edges that its angles give, and whether a length is in range, angles make a box, a box is
  nearly flat or an atom is too far.
- **Whether a repeated atom is in the same place,** which the claims share with the code as well. It's
  proved that the same coordinates always pass this check, and that a repeat that fails it is refused,
  unless the atom is ignored. It's tested that other places fail, and that exact images pass.
- **Which lengths are valid.** It's proved that any from 1e-15 to 1e15 is, and that a valid one is
  positive and finite. The real limits, near 1e-154 and 1e154, are tested, and so is checking all three
  sides of a box.
- **The reason that a refusal gives.** It's only proved which calls are refused.
- **Speed and memory.** It's tested that memory stays level over a long run, that a skewed frame takes at
  most three times a cube's, and that a stray atom at most doubles a frame's time.
- **The C++ wrapper.** Its tests cover bad counts, threads that share a tracker under a lock, and running
  out of memory.

The proofs also rely on what Stet's standard library says of itself.

The counters that go up by one in each frame are **checked at run time**. One would abort the process
if it overflowed, which takes at least 2^56 frames.

## Working on the library

To check a change, run `stet prove --thorough` and then `stet test --thorough --scripts`. NOTES.md has the
rules that a change has to keep.

| Path | What's there |
|-|-|
| contacts.stet | This has the tracker's calls and their claims, whose terms are defined in src/call_rules.stet. |
| proved.stet | This has the claims about several calls. |
| src/ | These are the library's modules, each with its own tests beside it. |
| tracker_tests/ | These are Stet tests of the whole tracker, with a file for each kind of rule. |
| hosts/cpp/ | These are the C++ wrapper, the demo, and the tests and timings that are written in C++. |
| test/ | These scripts build the library and run the programs in hosts/cpp/. |
| proofs/ | Stet saves slow proofs here. Commit them. |
