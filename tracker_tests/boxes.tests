// Boxes of each shape and form: the contacts across their faces, and which are refused.

import /contacts { describe }
import /src/edges { BoxAngles, BoxEdges, BoxLengths }
import /src/episodes { Episode }
import /src/samples { at, cube, staggered }
import /src/space { BoxSize, Point }
import /src/touching { Contact, Kind }
import ./helpers {
  GivenBox, System, atoms, begin, direct, once_directly, p, pair, play, q, skewed, spans, start,
  totals, trio, two_residues,
}

fn lengths(a: F64, b: F64, c: F64) -> BoxLengths { BoxLengths { a, b, c } }
fn angles(alpha: F64, beta: F64, gamma: F64) -> BoxAngles { BoxAngles { alpha, beta, gamma } }

// Returns the rectangular box with these sides, in each form.
fn in_every_form(x: F64, y: F64, z: F64) -> List<GivenBox> {
  [
    :sides(BoxSize { x, y, z }),
    :edges(BoxEdges { a: at(x, 0, 0), b: at(-0.0, y, 0), c: at(0, 0, z) }),
    :angles(lengths(x, y, z), angles(90, 90, 90)),
  ]
}

test "a ligand touches across a skewed face, whichever edges describe it" {
  left_handed = BoxEdges { a: at(70, 20, 0), b: at(20, 0, 0), c: at(10, 20, 20) }
  var tracker = start(two_residues)
  box = each(staggered, left_handed, BoxEdges { ..staggered, c: at(0, 0, 1e9) })
  play(edit tracker, :edges(box), [atoms[..3]])
  expect totals(tracker) == once_directly(p)
}

test "a water bridges across the faces of a truncated octahedron" {
  var tracker = start(System { roles: [:ligand, :protein, :water] })
  box = GivenBox.angles(lengths(60, 60, 60), angles(109.4712206, 109.4712206, 109.4712206))
  play(edit tracker, box, [[at(1, 0, 0), at(-13, 56.6, 0), at(24, 28.3, 49)]])
  expect totals(tracker) == [(p, :bridged, 1), (p, :either, 1)]
}

test "alpha is between b and c, and beta is between a and c" {
  (alpha, beta, expected) =
    each((90.0, 60.0, once_directly(p)), (60.0, 90.0, List<(Int, Kind, Int)>()))
  var tracker = start(pair)
  box = GivenBox.angles(lengths(20, 30, 40), angles(alpha, beta, 90))
  play(edit tracker, box, [[at(0, 0, 1), at(20, 0, 33)]])
  expect totals(tracker) == expected
}

test "the nearest image is found in a tilted box that's thinner than the cutoff" {
  var tracker = start(two_residues)
  box = BoxEdges { a: at(10, 0, 0), b: at(5, 3, 0), c: at(0, 0, 50) }
  play(edit tracker, :edges(box), [[at(0, 0, 0), at(5, 5, 0), at(5, 5, 3.5)]])
  expect totals(tracker) == once_directly(p)
}

fn both_kinds(episode: Episode) -> List<Episode> {
  [episode, Episode { ..episode, contact: Contact { ..episode.contact, kind: :either } }]
}

test "episodes and totals carry on as the box changes its form and shape" {
  var tracker = start(two_residues), ended = List<Episode>()
  cubes = in_every_form(20, 20, 20)
  for frame, box in [skewed, skewed, cubes[0], cubes[1], skewed, cubes[2], cubes[2], cubes[2]] {
    expect begin(edit tracker, box) == frame and ended == []
    ended = tracker.push_slice(frame, 0, atoms[..3]).episodes
  }

  expect ended == both_kinds(Episode {
    contact: Contact { ligand: 0, protein: p, kind: :direct },
    first_frame: 0,
    last_frame: 4,
    contact_frames: 3,
    cut_by_start: true,
    cut_by_end: false,
  })

  expect tracker.finish() == both_kinds(Episode {
    contact: Contact { ligand: 0, protein: q, kind: :direct },
    first_frame: 2,
    last_frame: 7,
    contact_frames: 5,
    cut_by_start: true,
    cut_by_end: true,
  })

  expect tracker.totals().map(total => total.frames) == [3, 3, 5, 5]
}

test "a cube keeps its ties and its distant atoms, in every form" {
  var tracker = start(two_residues)
  play(edit tracker, each(in_every_form(20, 20, 20)), [[at(1, 1, 1), at(1, 17, 1), at(1e20, 1, 1)]])
  expect totals(tracker) == once_directly(p) + once_directly(q)
}

test "a rectangular box keeps its own sides and limits, in every form" {
  var tracker = start(two_residues)
  for bad in in_every_form(20, each(1e-200, 1e200, F64.infinity()), 20) {
    expect begin(edit tracker, bad) fails :bad_box
  }

  box = each(in_every_form(1e-100, 20, 1e100))
  play(edit tracker, box, [[at(1, 1, 1), at(9, 19, 1), at(1, 1, 19)]])
  expect totals(tracker) == once_directly(p)
}

test "a box is skewed if its edges are only just off the axes, or backward, or out of order" {
  (x, y, z) = (at(20, 0, 0), at(0, 20, 0), at(0, 0, 20))
  var boxes: List<[Point; 3]> = [[y, x, z], [-x, y, z], [x, -y, z], [x, y, -z]]
  for edge in 0..3 {
    for turn in 1..3 {
      var box = [x, y, z]
      box[edge] += box[(edge + turn) % 3] * 1e-300
      boxes.push(box)
    }
  }

  box = each(boxes)
  var tracker = start(two_residues)
  _ = tracker.begin_frame_with_edges(BoxEdges { a: box[0], b: box[1], c: box[2] })
  expect tracker.push_slice(0, 0, [at(1e20, 1, 1)]) fails :too_far(0)
}

test "a rectangular box is refused if any side is bad" {
  (box, bad) = (cube(10), each(0.0, -1.0, F64.nan(), F64.infinity()))
  var tracker = start(trio)
  for size in [BoxSize { ..box, x: bad }, BoxSize { ..box, y: bad }, BoxSize { ..box, z: bad }] {
    expect tracker.begin_frame(size) fails :bad_box
  }
}

test "a bad box is refused for its own reason, and begins no frame" {
  var tracker = start(two_residues)
  (a, b) = (at(20, 0, 0), at(0, 20, 0))
  for c in [at(20, 20, 0), at(20, 0, 0.01)] {
    expect tracker.begin_frame_with_edges(BoxEdges { a, b, c }) fails :flat_box
  }

  expect tracker.begin_frame_with_edges(BoxEdges {
    ..staggered,
    b: at(F64.nan(), 20, 0),
  }) fails :bad_edge

  for bad in [1e16, 1e-16, 0.0, F64.nan(), F64.infinity()] {
    expect tracker.begin_frame_with_edges(BoxEdges {
      ..staggered,
      c: at(0, 0, bad),
    }) fails :bad_edge

    for given in [lengths(bad, 20, 20), lengths(20, bad, 20), lengths(20, 20, -20)] {
      expect tracker.begin_frame_with_angles(given, angles(90, 90, 60)) fails :bad_edge
    }
  }

  for bad in [angles(30, 30, 90), angles(90, 90, 180), angles(90, 90, 270)] {
    expect tracker.begin_frame_with_angles(lengths(20, 20, 20), bad) fails :bad_angles
  }

  for flat in [angles(90, 90, 179.99), angles(1e-300, 1e-300, 1e-300)] {
    expect tracker.begin_frame_with_angles(lengths(20, 20, 20), flat) fails :flat_box
  }

  expect tracker.begin_frame_with_edges(BoxEdges { a, b, c: at(20, 0, 0.04) }) == 0
}

test "a box that's bad in two ways is refused for its lengths" {
  var tracker = start(pair)
  expect tracker.begin_frame_with_angles(lengths(0, 20, 20), angles(30, 30, 90)) fails :bad_edge
  flat = BoxEdges { a: at(20, 0, 0), b: at(0, 20, 0), c: at(1e16, 0, 0) }
  expect tracker.begin_frame_with_edges(flat) fails :bad_edge
  expect tracker.begin_frame_with_angles(lengths(0, 20, 20), angles(90, 90, 90)) fails :bad_box
  expect describe(:bad_box)
    == "a box's sides have to be positive, with squares that a double can hold"

  expect tracker.begin_frame(cube(20)) == 0
  expect tracker.begin_frame(cube(20)) fails :frame_incomplete(2)
  expect describe(:frame_incomplete(2)) == "the open frame still lacks 2 atoms"
}

test "a box that's out of turn is refused for that, whether it's good or bad" {
  var tracker = start(two_residues)
  _ = tracker.begin_frame_with_angles(lengths(1e-15, 20, 1e15), angles(80, 70, 60))
  box = each(in_every_form(each(20.0, F64.nan()), 20, 20))
  expect begin(edit tracker, box) fails :frame_incomplete(3)
  tracker.discard_frame()
  _ = tracker.finish()
  expect begin(edit tracker, box) fails :run_finished
}

test "any numbers are refused or measured, and atoms that coincide touch" (
  box: BoxEdges,
  sizes: BoxLengths,
  corners: BoxAngles,
  point: Point,
) {
  for given in [GivenBox.edges(box), GivenBox.angles(sizes, corners)] {
    var tracker = start(pair)
    frame = begin(edit tracker, given) catch _ { continue }
    _ = tracker.push_slice(frame, 0, [point, point]) catch e {
      expect e is :not_finite(0) | :too_far(0)
      continue
    }

    expect tracker.totals().size == 2
  }
}

test "each frame is measured in its own box" {
  var tracker = start(trio)
  for x in [10.0, 11.0] {
    play(edit tracker, :sides(BoxSize { ..cube(10), x }), [direct])
  }

  expect spans(tracker.finish()) == [(:direct, 0, 0), (:either, 0, 0)]
}
