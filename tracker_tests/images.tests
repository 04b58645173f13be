// Atoms that are pushed at other images of their positions, and how far away those may be.

import math
import random
import /src/samples { along, at, cube, staggered }
import /src/space { BoxSize, Point }
import /src/topology { Role }
import /src/touching { Cutoffs }
import ./helpers {
  System, once_directly, p, pair, play, push, start, totals, trio, trio_box, two_residues,
  with_atom,
}

// Pushes each copy of the residue, and then the ligand. Says whether they touch.
fn touches(box: BoxSize, cutoff: F64, copies: [Point], ligand: Point) -> Bool {
  var tracker = start(System { ..pair, cutoffs: Cutoffs { ..pair.cutoffs, direct: cutoff } })
  _ = tracker.begin_frame(box)
  for position in copies {
    expect tracker.push_slice(0, 1, [position]).missing_atoms == 1
  }

  _ = tracker.push_slice(0, 0, [ligand])
  expect tracker.frames_completed() == 1
  expect totals(tracker) == [] or totals(tracker) == once_directly(p)
  totals(tracker) != []
}

test "a pair that's right at the cutoff touches, whichever images are pushed and in any order" {
  choices: List<List<F64>> = [[4.0], [24.0], [-16.0], [4.0, 24.0], [24.0, 4.0]]
  expect touches(cube(20), 3.6, along(:x, each(choices)), at(0.4, 0, 0))
}

test "an image that's a thousand vast sides away is measured as finely as one in the box" {
  position = at(each(0.0, 1e15, 1e18, 2e18), 0, 0)
  for x in [3.99, -3.99] { expect touches(cube(1e15), 4.0, [position], at(x, 0, 0)) }
  for x in [4.06, -4.06, 60.0] { expect not touches(cube(1e15), 4.0, [position], at(x, 0, 0)) }
  expect not touches(cube(1e9), 4.0, [at(1e12, 0, 0)], at(4.00006, 0, 0))
}

// An axis on which two atoms are close. Its side and `first` are whole numbers of `unit`, and small
// enough that `first` has exact images for thousands of boxes around.
type Line { unit: F64, side: F64, first: F64, second: F64 }

fn Line.new(edit rng: random.Rng, unit: F64) -> Line {
  side = F64(8 + rng.below(1 << (3 + rng.below(37))))

  // Half of the pairs are at the middle of the box or at a face, where images part ways.
  place = [0.0, 0.5, rng.float(), rng.float()][rng.below(4)]
  first = (side * place).round() + F64(rng.below(3) - 1)
  Line { unit, side: side * unit, first: first * unit, second: (first + rng.normal()) * unit }
}

fn Line.image_of_first(self, edit rng: random.Rng) -> F64 {
  limit = [1, 3, 4000][rng.below(3)]
  @first + @side * F64(rng.below(2 * limit + 1) - limit)
}

// Returns the offset between the nearest images, which is only rounded once.
fn Line.gap(self) -> F64 {
  boxes = ((@second - @first) / @side).round()
  math.exact_dot([1.0, -1.0, -boxes], [@second, @first, @side])
}

test "exact images touch alike, and rounding only matters within 1e-15 of the cutoff" (seed: u32) {
  var rng = random.new(seed)
  for _ in 0..20 {
    unit = F64(2).powi([-400, -33, 0, 0, 400][rng.below(5)])
    (x, y, z) = (Line.new(edit rng, unit), Line.new(edit rng, unit), Line.new(edit rng, unit))
    box = BoxSize { x: x.side, y: y.side, z: z.side }
    (first, second) = (at(x.first, y.first, z.first), at(x.second, y.second, z.second))
    images = List.filled_by(2, _ => {
      at(x.image_of_first(edit rng), y.image_of_first(edit rng), z.image_of_first(edit rng))
    })

    distance = at(x.gap(), y.gap(), z.gap()).length()
    for cutoff in [distance.nextafter(0.0), distance, distance.nextafter(F64.infinity())] {
      expected = touches(box, cutoff, [first], second)
      expect touches(box, cutoff, images, second) == expected
      expect touches(box, cutoff, images.reversed(), second) == expected
      expect touches(box, cutoff, [second], images[0]) == expected
    }

    expect touches(box, distance * (1.0 + 1e-15), images, second)
    expect not touches(box, distance * (1.0 - 1e-15), images, second)
  }
}

test "a ligand that has flown off touches only the residue that its image is next to" {
  var tracker = start(System { ..trio, roles: [:ligand, :protein, :protein, :protein] })

  // 1e20 is a whole number of boxes from 0.
  play(edit tracker, trio_box, [along(:x, [1.0e20, 0.5, 3.0, 5.0])])
  expect tracker.totals().map(total => total.contact.protein) == [1, 1]
}

// Draws a coordinate of any size up to 2^610, and returns it with its image in the box. The image
// is worked out in whole numbers, so it's exact, and shares nothing with the library.
fn coordinate_and_image(edit rng: random.Rng, side: Int) -> (F64, F64) {
  start = rng.below(2001) - 1000
  doublings = rng.below(rng.choice([1, 64, 600]) else panic("the list has items"))
  var image = start.floor_mod(side)
  for _ in 0..doublings { image = 2 * image % side }
  (F64(start).ldexp(doublings), F64(image))
}

test "atoms touch what their images in the box do, however far away they are" (seed: u32) {
  var rng = random.new(seed)
  unit = F64(2).powi(each(-500, -33, 0, 400))
  sides = List.filled_by(3, _ => 2 + rng.below(7))

  var far = List<Point>(), inside = List<Point>()
  for _ in 0..24 {
    x = coordinate_and_image(edit rng, sides[0])
    y = coordinate_and_image(edit rng, sides[1])
    z = coordinate_and_image(edit rng, sides[2])
    far.push(Point { x: x.0 * unit, y: y.0 * unit, z: z.0 * unit })
    inside.push(Point { x: x.1 * unit, y: y.1 * unit, z: z.1 * unit })
  }

  size = BoxSize { x: F64(sides[0]) * unit, y: F64(sides[1]) * unit, z: F64(sides[2]) * unit }
  cutoffs = Cutoffs { direct: 1.5 * unit, bridge: 2.0 * unit }
  roles = List.filled_by(24, group => Role.all[group % 3])
  found = [far, inside].map(positions => {
    var tracker = start(System { roles, cutoffs })
    play(edit tracker, :sides(size), [positions])
    tracker.totals()
  })

  expect found[0] == found[1]
}

test "an atom may be up to a million skewed boxes away" {
  var tracker = start(two_residues)
  _ = tracker.begin_frame_with_edges(staggered)
  expect push(edit tracker, 0, 2, with_atom(p, at(12, 19, 30_000_000))) fails :too_far(1)
  expect push(edit tracker, 0, 2, with_atom(p, at(9_000_012, 18_000_019, 5))) == 0
  expect totals(tracker) == once_directly(p)
}

test "the first distant atom is named, even an ignored one, unless there's another reason" {
  var tracker = start(System { roles: [:ignored], atoms_per_group: 5 })
  (near, far) = (at(1, 1, 1), at(0, 0, -3e7))
  _ = tracker.push_slice(tracker.begin_frame_with_edges(staggered), 4, [near])
  expect tracker.push_slice(0, 1, [near, far, far]) fails :too_far(2)
  expect tracker.push_slice(0, 1, [far, at(F64.nan(), 0, 0)]) fails :not_finite(2)
  expect tracker.push_slice(0, 3, [far, near]) fails :too_far(3)
  expect tracker.push_slice(0, 3, [near, far]) fails :too_far(4)
  expect tracker.push_slice(0, 5, [far]) fails :slice_out_of_range
  expect tracker.push_slice(1, 0, [far]) fails :frame_not_open(1)
}
