// Atoms that are pushed at other images of their positions.

import math
import random
import /contacts { Tracker }
import /src/edges { BoxAngles, BoxEdges, BoxLengths }
import /src/samples { along, at, cube, other_edges, whole_box, whole_point }
import /src/space { BoxSize, Point }
import /src/touching { Cutoffs }
import ./helpers { System, once_directly, p, pair, start, totals }

// Pushes each copy of the residue, and then the ligand. Says whether they touch.
fn touches(box: BoxSize, cutoff: F64, copies: [Point], ligand: Point) -> Bool {
  var tracker = start(System { ..pair, cutoffs: Cutoffs { ..pair.cutoffs, direct: cutoff } })
  _ = tracker.begin_frame(box)
  for position in copies {
    expect tracker.push_slice(0, 1, [position]).missing_atoms == 1
  }

  _ = tracker.push_slice(0, 0, [ligand])
  expect tracker.frames_completed() == 1
  expect totals(tracker) == [] or totals(tracker) == once_directly(p)
  totals(tracker) != []
}

test "a pair that's right at the cutoff touches, whichever images are pushed and in any order" {
  choices: List<List<F64>> = [[4.0], [24.0], [-16.0], [4.0, 24.0], [24.0, 4.0]]
  expect touches(cube(20), 3.6, along(:x, each(choices)), at(0.4, 0, 0))
}

test "an image that's a thousand vast sides away is measured as finely as one in the box" {
  position = at(each(0.0, 1e15, 1e18, 2e18), 0, 0)
  for x in [3.99, -3.99] { expect touches(cube(1e15), 4.0, [position], at(x, 0, 0)) }
  for x in [4.06, -4.06, 60.0] { expect not touches(cube(1e15), 4.0, [position], at(x, 0, 0)) }
  expect not touches(cube(1e9), 4.0, [at(1e12, 0, 0)], at(4.00006, 0, 0))
}

// An axis on which two atoms are close. Its side and `first` are whole numbers of `unit`, and small
// enough that `first` has exact images for thousands of boxes around.
type Line { unit: F64, side: F64, first: F64, second: F64 }

fn Line.new(edit rng: random.Rng, unit: F64) -> Line {
  side = F64(8 + rng.below(1 << (3 + rng.below(37))))

  // Half of the pairs are at the middle of the box or at a face, where images part ways.
  place = [0.0, 0.5, rng.float(), rng.float()][rng.below(4)]
  first = (side * place).round() + F64(rng.below(3) - 1)
  Line { unit, side: side * unit, first: first * unit, second: (first + rng.normal()) * unit }
}

fn Line.image_of_first(self, edit rng: random.Rng) -> F64 {
  limit = [1, 3, 4000][rng.below(3)]
  @first + @side * F64(rng.below(2 * limit + 1) - limit)
}

// Returns the offset between the nearest images, which is only rounded once.
fn Line.gap(self) -> F64 {
  boxes = ((@second - @first) / @side).round()
  math.exact_dot([1.0, -1.0, -boxes], [@second, @first, @side])
}

test "exact images touch alike, and rounding only matters within 1e-15 of the cutoff" (seed: u32) {
  var rng = random.new(seed)
  for _ in 0..20 {
    unit = F64(2).powi([-400, -33, 0, 0, 400][rng.below(5)])
    (x, y, z) = (Line.new(edit rng, unit), Line.new(edit rng, unit), Line.new(edit rng, unit))
    box = BoxSize { x: x.side, y: y.side, z: z.side }
    (first, second) = (at(x.first, y.first, z.first), at(x.second, y.second, z.second))
    images = List.filled_by(2, _ => {
      at(x.image_of_first(edit rng), y.image_of_first(edit rng), z.image_of_first(edit rng))
    })

    distance = at(x.gap(), y.gap(), z.gap()).length()
    for cutoff in [distance.nextafter(0.0), distance, distance.nextafter(F64.infinity())] {
      expected = touches(box, cutoff, [first], second)
      expect touches(box, cutoff, images, second) == expected
      expect touches(box, cutoff, images.reversed(), second) == expected
      expect touches(box, cutoff, [second], images[0]) == expected
    }

    expect touches(box, distance * (1.0 + 1e-15), images, second)
    expect not touches(box, distance * (1.0 - 1e-15), images, second)
  }
}

const pyramid = BoxEdges { a: at(30, 0, 0), b: at(0, 30, 0), c: at(15, 15, 21) }
const octahedron = BoxEdges { a: at(-30, 30, 30), b: at(30, -30, 30), c: at(30, 30, -30) }

test "a skewed box accepts an exact image of an atom that's on a face, in either order" {
  (box, copies, position) = each(
    (pyramid, [at(0, 15, 0), at(0, 45, 0)], at(0, 18, 0)),
    (octahedron, [at(43, 40, -13), at(-47, 70, 17)], at(43, 43, -13)),
  )

  first = each(0, 1)
  var tracker = start(pair)
  _ = tracker.begin_frame_with_edges(box)
  expect tracker.push_slice(0, 0, [copies[first]]).missing_atoms == 1
  expect tracker.push_slice(0, 0, [copies[1 - first]]).missing_atoms == 1
  _ = tracker.push_slice(0, 1, [position])
  expect tracker.frames_completed() == 1 and totals(tracker) == once_directly(p)
}

test "a copy that's only near an image is still in another place" {
  (box, first, second) = each(
    (BoxEdges { a: at(20, 0, 0), b: at(0, 20, 0), c: at(0, 0, 20) }, at(0.1, 1, 5), at(20.1, 1, 5)),
    (pyramid, at(0, 15, 0), at(0, 45.000001, 0)),
    (
      BoxEdges { a: at(30, 0, 0), b: at(15, 30, 0), c: at(0, 0, 1e9) },
      at(1, 2, 3),
      at(1, 2, 3.000001),
    ),
  )

  var tracker = start(pair)
  _ = tracker.push_slice(tracker.begin_frame_with_edges(box), 0, [first])
  expect tracker.push_slice(0, 0, [second]) fails :repeated_atom(0)
}

// Returns the point that's these numbers of edges away, unless that would have to be rounded.
fn exact_image(box: BoxEdges, point: Point, boxes: Point) -> Point? {
  BoxEdges { a, b, c } = box
  weights = [1.0, boxes.x, boxes.y, boxes.z]
  var image = List<F64>()
  for terms in [[point.x, a.x, b.x, c.x], [point.y, a.y, b.y, c.y], [point.z, a.z, b.z, c.z]] {
    sum = math.exact_dot(weights, terms)
    if math.exact_dot([-1.0] + weights, [sum] + terms) != 0.0 { return none }
    image.push(sum)
  }

  at(image[0], image[1], image[2])
}

// Pushes the copies in each order, both while the frame is open and once it's complete.
fn check_both_accepted(begun: Tracker, a: Point, b: Point) {
  for (first, second) in [(a, b), (b, a)] {
    var tracker = copy begun
    expect tracker.push_slice(0, 0, [first]).missing_atoms == 1
    expect tracker.push_slice(0, 0, [second, first]).missing_atoms == 0
    expect tracker.push_slice(0, 0, [second, second]).missing_atoms == 0
  }
}

test "a skewed box accepts every exact image, and none that's off by more than its rounding" (
  seed: u32,
) {
  var rng = random.new(seed), tried = 0
  while tried < 10 {
    // The edges may be tiny or vast beside each other, and have many digits.
    BoxEdges { a, b, c } = other_edges(edit rng, whole_box(edit rng))
    scales = List.filled_by(
      3,
      _ => [1.0, 1.0, 1.0, 1234.5625, 0.1, F64(2).powi(rng.below(80) - 45)][rng.below(6)],
    )
    box = BoxEdges { a: a * scales[0], b: b * scales[1], c: c * scales[2] }
    if box.are_nearly_flat() or not box.lengths().are_in_range() or box.are_along_axes() {
      continue
    }

    // Many of the points are on a face, an edge or a corner.
    step = min(scales[0], min(scales[1], scales[2])) * [0.0, 1.0 / 1024.0, 1.0][rng.below(3)]
    aside = whole_point(edit rng, 30) * step
    point = exact_image(box, aside, whole_point(edit rng, 2) / 2.0) else continue
    boxes = List.filled_by(2, _ => {
      counts = List.filled_by(3, _ => {
        limit = [0, 2, 900_000][rng.below(3)]
        F64(rng.below(2 * limit + 1) - limit)
      })

      at(counts[0], counts[1], counts[2])
    })

    first = exact_image(box, point, boxes[0]) else continue
    second = exact_image(box, point, boxes[1]) else continue
    var tracker = start(pair)
    _ = tracker.begin_frame_with_edges(box)
    check_both_accepted(tracker, first, second)
    tried += 1

    // This is README.md's bound on rounding. A much larger slip could reach another image.
    longest = max(box.a.length(), max(box.b.length(), box.c.length()))
    shortest = min(box.a.length(), min(box.b.length(), box.c.length()))
    rounding = min(1e-12 * longest, 1e-10 * point.length() + 1e-23 * longest)
    moved = second + [at(1, 0, 0), at(0, 1, 0), at(0, 0, 1)][rng.below(3)] * (2.0 * rounding)
    if rounding < (moved - second).length() < 1e-4 * shortest {
      _ = tracker.push_slice(0, 0, [first])
      expect tracker.push_slice(0, 0, [moved]) fails :repeated_atom(0)
    }
  }
}

test "a box that's given by angles accepts exact images along each edge that lies on an axis" (
  seed: u32,
) {
  var rng = random.new(seed)
  (a, b, c) = (F64(20 + rng.below(80)), F64(20 + rng.below(80)), F64(20 + rng.below(80)))
  tilt = [60.0, 120.0, 30.0 + 120.0 * rng.float()][rng.below(3)]
  (angles, edges) = each(
    (BoxAngles { alpha: tilt, beta: 90.0, gamma: 90.0 }, [at(a, 0, 0), at(0, b, 0)]),
    (BoxAngles { alpha: 90.0, beta: tilt, gamma: 90.0 }, [at(a, 0, 0), at(0, b, 0)]),
    (BoxAngles { alpha: 90.0, beta: 90.0, gamma: tilt }, [at(a, 0, 0), at(0, 0, c)]),
  )

  var tracker = start(pair)
  _ = tracker.begin_frame_with_angles(BoxLengths { a, b, c }, angles)
  point = whole_point(edit rng, 200) / 2.0
  for edge in edges {
    for boxes in [1.0, -2.0, 900_000.0] {
      check_both_accepted(tracker, point, point + edge * boxes)
    }
  }
}
