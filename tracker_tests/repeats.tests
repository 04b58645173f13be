// Slices that repeat atoms of their frame, and which copies count as being in the same place.

import math
import random
import /contacts { Tracker }
import /src/edges { BoxAngles, BoxEdges, BoxLengths }
import /src/samples { at, other_edges, staggered, whole_box, whole_point }
import /src/space { Point }
import /src/topology { Role }
import ./helpers {
  System, atoms, begin, beside, five_atoms, once_directly, once_in_each_way, p, pair, play, push, q,
  rectangular, residue, skewed, spans, start, totals, with_atom,
}

test "slices may overlap at their ends" {
  var tracker = start(five_atoms)
  begin(edit tracker, rectangular)
  expect push(edit tracker, 0, 2) == 2
  expect push(edit tracker, 1, 3) == 1
  expect push(edit tracker, 3, 4) == 0
  expect totals(tracker) == once_in_each_way(q)
}

test "a slice that's sent three times counts once" {
  var tracker = start(five_atoms)
  begin(edit tracker, rectangular)
  for _ in 0..3 { expect push(edit tracker, 0, 1) == 3 }
  expect tracker.finish() fails :frame_incomplete(3)
  expect push(edit tracker, 2, 4) == 0
  expect totals(tracker) == once_in_each_way(q)
}

test "a slice fills the gaps between the atoms that have arrived" {
  var tracker = start(five_atoms)
  begin(edit tracker, rectangular)
  expect push(edit tracker, 1, 1) == 4
  expect push(edit tracker, 3, 3) == 3
  expect push(edit tracker, 0, 4) == 0
  expect totals(tracker) == once_in_each_way(q)
}

test "a slice that overlaps is still refused whole for any other reason" {
  var tracker = start(five_atoms)
  begin(edit tracker, each(rectangular, skewed))
  _ = push(edit tracker, 0, 2)
  bad = each(4, 2)
  expect push(edit tracker, 2, 4, with_atom(bad, at(F64.nan(), 10, 10))) fails :not_finite(bad)
  expect tracker.push_slice(0, 2, atoms[2..] + [atoms[0]]) fails :slice_out_of_range
  expect push(edit tracker, 2, 2) == 2
}

test "slices may overlap in a skewed box" {
  var tracker = start(five_atoms)
  begin(edit tracker, skewed)
  positions = with_atom(p, at(9_000_012, 18_000_019, 5))
  expect push(edit tracker, 0, 2, positions) == 2
  expect push(edit tracker, 1, 3, positions) == 1
  expect push(edit tracker, 3, 4, positions) == 0
  expect totals(tracker) == once_in_each_way(p)
}

test "two slices that put an atom in different places are never both accepted" {
  var tracker = start(five_atoms)
  begin(edit tracker, each(rectangular, skewed))
  atom = each(0..4)
  moved = with_atom(atom, atoms[atom] + each(at(10, 0, 0), at(0, 1e-12, 0), at(0, 0, -5)))
  (first, second) = each((atoms, moved), (moved, atoms))
  expect push(edit tracker, 0, 3, first) == 1
  expect push(edit tracker, 0, 4, second) fails :repeated_atom(atom)
  expect push(edit tracker, 0, 0, first) == 1
}

test "the first atom in another place is named, unless there's another reason" {
  var tracker = start(five_atoms)
  begin(edit tracker, skewed)
  _ = push(edit tracker, 0, 3)
  moved = at(7, 7, 7)
  expect tracker.push_slice(0, 1, [atoms[1], moved, moved]) fails :repeated_atom(2)
  expect tracker.push_slice(0, 1, [moved, at(0, 0, 3e7)]) fails :too_far(2)
  expect tracker.push_slice(0, 1, [moved, at(0, 0, F64.infinity())]) fails :not_finite(2)
}

test "a repeat may be at another image, and an ignored one may be anywhere" {
  (box, edge, touched) = each((rectangular, at(0, 20, 0), q), (skewed, staggered.b, p))
  var tracker = start(five_atoms)
  begin(edit tracker, box)
  _ = push(edit tracker, 1, 4)
  boxes = each(1.0, -1.0, 900_000.0)
  images = atoms[..4].map(point => point + edge * boxes)
  expect push(edit tracker, 0, 4, images + [at(1, 2, 3)]) == 0
  expect totals(tracker) == once_in_each_way(touched)
}

test "slices that overlap at random give the answers of whole frames" (seed: u32) {
  var rng = random.new(seed)
  roles = List.filled_by(12, group => Role.all[group % 4])
  var whole = start(System { roles, atoms_per_group: 2 })
  var sliced = copy whole

  for _ in 0..6 {
    box = [rectangular, skewed][rng.below(2)]
    positions = List.filled_by(24, _ => whole_point(edit rng, 5))
    expected = play(edit whole, box, [positions])
    number = begin(edit sliced, box)

    var pushed = Set<Int>(), late_slices = 0
    while late_slices < 3 {
      first = rng.below(24)
      end = min(first + rng.below(12), 24)
      was_complete = pushed.size == 24
      for atom in first..end { pushed.add(atom) }
      late_slices += Int(was_complete)

      progress = sliced.push_slice(number, first, positions[first..end])
      expect progress.missing_atoms == 24 - pushed.size
      expect progress.episodes == if pushed.size == 24 and not was_complete { expected } else { [] }
      expect sliced.frames_completed() == number + Int(pushed.size == 24)
    }

    expect sliced.totals() == whole.totals()
  }

  expect sliced.finish() == whole.finish()
}

const pyramid = BoxEdges { a: at(30, 0, 0), b: at(0, 30, 0), c: at(15, 15, 21) }
const octahedron = BoxEdges { a: at(-30, 30, 30), b: at(30, -30, 30), c: at(30, 30, -30) }

test "a skewed box accepts an exact image of an atom that's on a face, in either order" {
  (box, copies, position) = each(
    (pyramid, [at(0, 15, 0), at(0, 45, 0)], at(0, 18, 0)),
    (octahedron, [at(43, 40, -13), at(-47, 70, 17)], at(43, 43, -13)),
  )

  first = each(0, 1)
  var tracker = start(pair)
  _ = tracker.begin_frame_with_edges(box)
  expect tracker.push_slice(0, 0, [copies[first]]).missing_atoms == 1
  expect tracker.push_slice(0, 0, [copies[1 - first]]).missing_atoms == 1
  _ = tracker.push_slice(0, 1, [position])
  expect tracker.frames_completed() == 1 and totals(tracker) == once_directly(p)
}

test "a repeat is compared with its own frame's first copy, and not an earlier frame's" {
  var tracker = start(pair)
  play(edit tracker, :edges(pyramid), [[at(0, 15, 0), at(0, 18, 0)]])
  play(edit tracker, rectangular, [[beside, residue]])
  expect begin(edit tracker, :edges(pyramid)) == 2
  expect tracker.push_slice(2, 0, [at(15, 0, 0)]).missing_atoms == 1
  expect tracker.push_slice(2, 0, [at(0, 45, 0)]) fails :repeated_atom(0)
  expect tracker.push_slice(2, 0, [at(45, 0, 0)]).missing_atoms == 1

  ended = tracker.push_slice(2, 1, [at(0, 18, 0)]).episodes
  expect spans(ended) == [(:direct, 0, 1), (:either, 0, 1)]
  expect ended.all(it => it.contact_frames == 2 and it.cut_by_start and not it.cut_by_end)
}

test "a copy that's only near an image is still in another place" {
  (box, first, second) = each(
    (BoxEdges { a: at(20, 0, 0), b: at(0, 20, 0), c: at(0, 0, 20) }, at(0.1, 1, 5), at(20.1, 1, 5)),
    (pyramid, at(0, 15, 0), at(0, 45.000001, 0)),
    (
      BoxEdges { a: at(30, 0, 0), b: at(15, 30, 0), c: at(0, 0, 1e9) },
      at(1, 2, 3),
      at(1, 2, 3.000001),
    ),
  )

  var tracker = start(pair)
  _ = tracker.push_slice(tracker.begin_frame_with_edges(box), 0, [first])
  expect tracker.push_slice(0, 0, [second]) fails :repeated_atom(0)
}

// Returns the point that's these numbers of edges away, unless that would have to be rounded.
fn exact_image(box: BoxEdges, point: Point, boxes: Point) -> Point? {
  BoxEdges { a, b, c } = box
  weights = [1.0, boxes.x, boxes.y, boxes.z]
  var image = List<F64>()
  for terms in [[point.x, a.x, b.x, c.x], [point.y, a.y, b.y, c.y], [point.z, a.z, b.z, c.z]] {
    sum = math.exact_dot(weights, terms)
    if math.exact_dot([-1.0] + weights, [sum] + terms) != 0.0 { return none }
    image.push(sum)
  }

  at(image[0], image[1], image[2])
}

// Pushes the copies in each order, both while the frame is open and once it's complete.
fn check_both_accepted(begun: Tracker, a: Point, b: Point) {
  for (first, second) in [(a, b), (b, a)] {
    var tracker = copy begun
    expect tracker.push_slice(0, 0, [first]).missing_atoms == 1
    expect tracker.push_slice(0, 0, [second, first]).missing_atoms == 0
    expect tracker.push_slice(0, 0, [second, second]).missing_atoms == 0
  }
}

test "a skewed box accepts every exact image, and none that's off by more than its rounding" (
  seed: u32,
) {
  var rng = random.new(seed), tried = 0
  while tried < 10 {
    // The edges may be tiny or vast beside each other, and have many digits.
    BoxEdges { a, b, c } = other_edges(edit rng, whole_box(edit rng))
    scales = List.filled_by(
      3,
      _ => [1.0, 1.0, 1.0, 1234.5625, 0.1, F64(2).powi(rng.below(80) - 45)][rng.below(6)],
    )
    box = BoxEdges { a: a * scales[0], b: b * scales[1], c: c * scales[2] }
    if box.are_nearly_flat() or not box.lengths().are_in_range() or box.are_along_axes() {
      continue
    }

    // Many of the points are on a face, an edge or a corner.
    step = min(scales[0], min(scales[1], scales[2])) * [0.0, 1.0 / 1024.0, 1.0][rng.below(3)]
    aside = whole_point(edit rng, 30) * step
    point = exact_image(box, aside, whole_point(edit rng, 2) / 2.0) else continue
    boxes = List.filled_by(2, _ => {
      counts = List.filled_by(3, _ => {
        limit = [0, 2, 900_000][rng.below(3)]
        F64(rng.below(2 * limit + 1) - limit)
      })

      at(counts[0], counts[1], counts[2])
    })

    first = exact_image(box, point, boxes[0]) else continue
    second = exact_image(box, point, boxes[1]) else continue
    var tracker = start(pair)
    _ = tracker.begin_frame_with_edges(box)
    check_both_accepted(tracker, first, second)
    tried += 1

    // This is README.md's bound on rounding. A much larger slip could reach another image.
    longest = max(box.a.length(), max(box.b.length(), box.c.length()))
    shortest = min(box.a.length(), min(box.b.length(), box.c.length()))
    rounding = min(1e-12 * longest, 1e-10 * point.length() + 1e-23 * longest)
    moved = second + [at(1, 0, 0), at(0, 1, 0), at(0, 0, 1)][rng.below(3)] * (2.0 * rounding)
    if rounding < (moved - second).length() < 1e-4 * shortest {
      _ = tracker.push_slice(0, 0, [first])
      expect tracker.push_slice(0, 0, [moved]) fails :repeated_atom(0)
    }
  }
}

test "a box that's given by angles accepts exact images along each edge that lies on an axis" (
  seed: u32,
) {
  var rng = random.new(seed)
  (a, b, c) = (F64(20 + rng.below(80)), F64(20 + rng.below(80)), F64(20 + rng.below(80)))
  tilt = [60.0, 120.0, 30.0 + 120.0 * rng.float()][rng.below(3)]
  (angles, edges) = each(
    (BoxAngles { alpha: tilt, beta: 90.0, gamma: 90.0 }, [at(a, 0, 0), at(0, b, 0)]),
    (BoxAngles { alpha: 90.0, beta: tilt, gamma: 90.0 }, [at(a, 0, 0), at(0, b, 0)]),
    (BoxAngles { alpha: 90.0, beta: 90.0, gamma: tilt }, [at(a, 0, 0), at(0, 0, c)]),
  )

  var tracker = start(pair)
  _ = tracker.begin_frame_with_angles(BoxLengths { a, b, c }, angles)
  point = whole_point(edit rng, 200) / 2.0
  for edge in edges {
    for boxes in [1.0, -2.0, 900_000.0] {
      check_both_accepted(tracker, point, point + edge * boxes)
    }
  }
}
