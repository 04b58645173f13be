// Atoms that are pushed at other images of their positions.

import math
import random
import /contacts { Settings, Tracker }
import /src/edges { BoxEdges }
import /src/samples { at }
import /src/space { BoxSize, Point }
import /src/touching { Cutoffs, Kind }

fn start(direct: F64 = 4.0) -> Tracker {
  settings = Settings { cutoffs: Cutoffs { direct, bridge: 3.5 }, grace_frames: 1 }
  Tracker.new([:ligand, :protein], [0, 1], settings)
}

fn cube(side: F64) -> BoxSize { BoxSize { x: side, y: side, z: side } }

fn on_x(x: F64) -> Point { at(x, 0, 0) }

// Says whether the one frame so far had a direct contact.
fn has_contact(tracker: Tracker) -> Bool {
  totals = tracker.totals().map(total => (total.contact.kind, total.frames))
  expect tracker.frames_completed() == 1
  expect totals == [] or totals == [(Kind.direct, 1), (Kind.either, 1)]
  not totals.is_empty()
}

// Pushes each copy of the residue, and then the ligand.
fn touches(box: BoxSize, cutoff: F64, copies: [Point], ligand: Point) -> Bool {
  var tracker = start(cutoff)
  _ = tracker.begin_frame(box)
  for residue in copies {
    expect tracker.push_slice(0, 1, [residue]).missing_atoms == 1
  }

  _ = tracker.push_slice(0, 0, [ligand])
  has_contact(tracker)
}

test "a pair that's right at the cutoff touches, whichever images are pushed and in any order" {
  choices: List<List<F64>> = [[4.0], [24.0], [-16.0], [4.0, 24.0], [24.0, 4.0]]
  expect touches(cube(20), 3.6, each(choices).map(on_x), on_x(0.4))
}

test "an image that's a thousand vast sides away is measured as finely as one in the box" {
  residue = on_x(each(0.0, 1e15, 1e18, 2e18))
  for x in [3.99, -3.99] { expect touches(cube(1e15), 4.0, [residue], on_x(x)) }
  for x in [4.06, -4.06, 60.0] { expect not touches(cube(1e15), 4.0, [residue], on_x(x)) }
  expect not touches(cube(1e9), 4.0, [on_x(1e12)], on_x(4.00006))
}

// An axis on which two atoms are close. Its side and `first` are whole numbers of `unit`, and small
// enough that `first` has exact images for thousands of boxes around.
type Line { unit: F64, side: F64, first: F64, second: F64 }

fn Line.new(edit rng: random.Rng, unit: F64) -> Line {
  side = F64(8 + rng.below(1 << (3 + rng.below(37))))

  // Half of the pairs are at the middle of the box or at a face, where images part ways.
  place = [0.0, 0.5, rng.float(), rng.float()][rng.below(4)]
  first = (side * place).round() + F64(rng.below(3) - 1)
  Line { unit, side: side * unit, first: first * unit, second: (first + rng.normal()) * unit }
}

fn Line.image_of_first(self, edit rng: random.Rng) -> F64 {
  limit = [1, 3, 4000][rng.below(3)]
  @first + @side * F64(rng.below(2 * limit + 1) - limit)
}

// Returns the offset between the nearest images, which is only rounded once.
fn Line.gap(self) -> F64 {
  boxes = ((@second - @first) / @side).round()
  math.exact_dot([1.0, -1.0, -boxes], [@second, @first, @side])
}

test "exact images touch alike, and rounding only matters within 1e-15 of the cutoff" (seed: u32) {
  var rng = random.new(seed)
  for _ in 0..20 {
    unit = F64(2).powi([-400, -33, 0, 0, 400][rng.below(5)])
    (x, y, z) = (Line.new(edit rng, unit), Line.new(edit rng, unit), Line.new(edit rng, unit))
    box = BoxSize { x: x.side, y: y.side, z: z.side }
    (first, second) = (at(x.first, y.first, z.first), at(x.second, y.second, z.second))
    images = List.filled_by(2, _ => {
      at(x.image_of_first(edit rng), y.image_of_first(edit rng), z.image_of_first(edit rng))
    })

    distance = at(x.gap(), y.gap(), z.gap()).length()
    for cutoff in [distance.nextafter(0.0), distance, distance.nextafter(F64.infinity())] {
      expected = touches(box, cutoff, [first], second)
      expect touches(box, cutoff, images, second) == expected
      expect touches(box, cutoff, images.reversed(), second) == expected
      expect touches(box, cutoff, [second], images[0]) == expected
    }

    expect touches(box, distance * (1.0 + 1e-15), images, second)
    expect not touches(box, distance * (1.0 - 1e-15), images, second)
  }
}

const pyramid = BoxEdges { a: at(30, 0, 0), b: at(0, 30, 0), c: at(15, 15, 21) }
const octahedron = BoxEdges { a: at(-30, 30, 30), b: at(30, -30, 30), c: at(30, 30, -30) }

test "a skewed box accepts an exact image of an atom that's on a face, in either order" {
  (box, copies, residue) = each(
    (pyramid, [at(0, 15, 0), at(0, 45, 0)], at(0, 18, 0)),
    (octahedron, [at(43, 40, -13), at(-47, 70, 17)], at(43, 43, -13)),
  )

  first = each(0, 1)
  var tracker = start()
  _ = tracker.begin_frame_with_edges(box)
  expect tracker.push_slice(0, 0, [copies[first]]).missing_atoms == 1
  expect tracker.push_slice(0, 0, [copies[1 - first]]).missing_atoms == 1
  _ = tracker.push_slice(0, 1, [residue])
  expect has_contact(tracker)
}

test "a copy that's only near an image is still in another place" {
  (box, first, second) = each(
    (BoxEdges { a: at(20, 0, 0), b: at(0, 20, 0), c: at(0, 0, 20) }, at(0.1, 1, 5), at(20.1, 1, 5)),
    (pyramid, at(0, 15, 0), at(0, 45.000001, 0)),
    (
      BoxEdges { a: at(30, 0, 0), b: at(15, 30, 0), c: at(0, 0, 1e9) },
      at(1, 2, 3),
      at(1, 2, 3.000001),
    ),
  )

  var tracker = start()
  _ = tracker.push_slice(tracker.begin_frame_with_edges(box), 0, [first])
  expect tracker.push_slice(0, 0, [second]) fails :repeated_atom(0)
}
