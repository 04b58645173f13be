// Whole runs in boxes that are given by their edges, or by lengths and angles.

import /contacts { Settings, Tracker }
import /src/edges { BoxAngles, BoxEdges, BoxLengths }
import /src/episodes { Episode }
import /src/samples { at, staggered }
import /src/space { BoxSize, Point }
import /src/touching { Contact, Cutoffs, Kind }

const settings = Settings { cutoffs: Cutoffs { direct: 4.0, bridge: 3.5 }, grace_frames: 3 }

// The ligand is group 0, and these are residues.
const p = 1
const q = 2
const atoms = [at(2, 1, 5), at(12, 19, 5), at(2, 19, 5)]

fn two_residues() -> Tracker {
  Tracker.new([:ligand, :protein, :protein], [0, 1, 2], settings)
}

fn lengths(a: F64, b: F64, c: F64) -> BoxLengths { BoxLengths { a, b, c } }
fn angles(alpha: F64, beta: F64, gamma: F64) -> BoxAngles { BoxAngles { alpha, beta, gamma } }

type Form = sides | edges | angles

fn begin_rectangular(edit tracker: Tracker, form: Form, x: F64, y: F64, z: F64) -> Int {
  match form {
    :sides => tracker.begin_frame(BoxSize { x, y, z })
    :edges =>
      tracker.begin_frame_with_edges(BoxEdges { a: at(x, 0, 0), b: at(-0.0, y, 0), c: at(0, 0, z) })
    :angles => tracker.begin_frame_with_angles(lengths(x, y, z), angles(90, 90, 90))
  }
}

// Completes frame 0, and returns each residue that the ligand touches, and how.
fn touched(edit tracker: Tracker, positions: [Point]) -> List<(Int, Kind)> {
  expect tracker.push_slice(0, 0, positions).missing_atoms == 0
  tracker.totals().map(total => (total.contact.protein, total.contact.kind))
}

fn directly(residue: Int) -> List<(Int, Kind)> { [(residue, :direct), (residue, :either)] }

test "a ligand touches across a skewed face, whichever edges describe it" {
  left_handed = BoxEdges { a: at(70, 20, 0), b: at(20, 0, 0), c: at(10, 20, 20) }
  var tracker = two_residues()
  _ = tracker.begin_frame_with_edges(each(staggered, left_handed, BoxEdges {
    ..staggered,
    c: at(0, 0, 1e9),
  }))

  expect touched(edit tracker, atoms) == directly(p)
}

test "a water bridges across the faces of a truncated octahedron" {
  var tracker = Tracker.new([:ligand, :protein, :water], [0, 2, 1], settings)
  _ = tracker.begin_frame_with_angles(
    lengths(60, 60, 60),
    angles(109.4712206, 109.4712206, 109.4712206),
  )
  positions = [at(1, 0, 0), at(24, 28.3, 49), at(-13, 56.6, 0)]
  expect touched(edit tracker, positions) == [(p, :bridged), (p, :either)]
}

test "alpha is between b and c, and beta is between a and c" {
  (alpha, beta, expected) = each((90.0, 60.0, directly(p)), (60.0, 90.0, List<(Int, Kind)>()))
  var tracker = Tracker.new([:ligand, :protein], [0, 1], settings)
  _ = tracker.begin_frame_with_angles(lengths(20, 30, 40), angles(alpha, beta, 90))
  expect touched(edit tracker, [at(0, 0, 1), at(20, 0, 33)]) == expected
}

test "the nearest image is found in a tilted box that's thinner than the cutoff" {
  var tracker = two_residues()
  _ = tracker.begin_frame_with_edges(BoxEdges { a: at(10, 0, 0), b: at(5, 3, 0), c: at(0, 0, 50) })
  expect touched(edit tracker, [at(0, 0, 0), at(5, 5, 0), at(5, 5, 3.5)]) == directly(p)
}

fn both_kinds(episode: Episode) -> List<Episode> {
  [episode, Episode { ..episode, contact: Contact { ..episode.contact, kind: :either } }]
}

test "episodes and totals carry on as the box changes its form and shape" {
  var tracker = two_residues(), ended = List<Episode>()
  for frame in 0..8 {
    number = match frame {
      0 | 1 | 4 => tracker.begin_frame_with_edges(staggered)
      2 => begin_rectangular(edit tracker, :sides, 20, 20, 20)
      3 => begin_rectangular(edit tracker, :edges, 20, 20, 20)
      else => begin_rectangular(edit tracker, :angles, 20, 20, 20)
    }

    expect number == frame and ended == []
    ended = tracker.push_slice(frame, 0, atoms).episodes
  }

  expect ended == both_kinds(Episode {
    contact: Contact { ligand: 0, protein: p, kind: :direct },
    first_frame: 0,
    last_frame: 4,
    contact_frames: 3,
    cut_by_start: true,
    cut_by_end: false,
  })

  expect tracker.finish() == both_kinds(Episode {
    contact: Contact { ligand: 0, protein: q, kind: :direct },
    first_frame: 2,
    last_frame: 7,
    contact_frames: 5,
    cut_by_start: true,
    cut_by_end: true,
  })

  expect tracker.totals().map(total => total.frames) == [3, 3, 5, 5]
}

test "a cube keeps its ties and its distant atoms, in every form" {
  var tracker = two_residues()
  _ = begin_rectangular(edit tracker, each(Form.all), 20, 20, 20)
  expect touched(edit tracker, [at(1, 1, 1), at(1, 17, 1), at(1e20, 1, 1)])
    == directly(p) + directly(q)
}

test "a rectangular box keeps its own sides and limits, in every form" {
  form = each(Form.all)
  var tracker = two_residues()
  expect begin_rectangular(
    edit tracker,
    form,
    20,
    each(1e-200, 1e200, F64.infinity()),
    20,
  ) fails :bad_box
  _ = begin_rectangular(edit tracker, form, 1e-100, 20, 1e100)
  expect touched(edit tracker, [at(1, 1, 1), at(9, 19, 1), at(1, 1, 19)]) == directly(p)
}

test "a box is skewed if its edges are only just off the axes, or backward, or out of order" {
  (x, y, z) = (at(20, 0, 0), at(0, 20, 0), at(0, 0, 20))
  var boxes: List<[Point; 3]> = [[y, x, z], [-x, y, z], [x, -y, z], [x, y, -z]]
  for edge in 0..3 {
    for turn in 1..3 {
      var box = [x, y, z]
      box[edge] += box[(edge + turn) % 3] * 1e-300
      boxes.push(box)
    }
  }

  box = each(boxes)
  var tracker = two_residues()
  _ = tracker.begin_frame_with_edges(BoxEdges { a: box[0], b: box[1], c: box[2] })
  expect tracker.push_slice(0, 0, [at(1e20, 1, 1)]) fails :too_far(0)
}

test "a bad box is refused for its own reason, and begins no frame" {
  var tracker = two_residues()
  (a, b) = (at(20, 0, 0), at(0, 20, 0))
  for c in [at(20, 20, 0), at(20, 0, 0.01)] {
    expect tracker.begin_frame_with_edges(BoxEdges { a, b, c }) fails :flat_box
  }

  expect tracker.begin_frame_with_edges(BoxEdges {
    ..staggered,
    b: at(F64.nan(), 20, 0),
  }) fails :bad_edge

  for bad in [1e16, 1e-16, 0.0, F64.nan(), F64.infinity()] {
    expect tracker.begin_frame_with_edges(BoxEdges {
      ..staggered,
      c: at(0, 0, bad),
    }) fails :bad_edge

    for given in [lengths(bad, 20, 20), lengths(20, bad, 20), lengths(20, 20, -20)] {
      expect tracker.begin_frame_with_angles(given, angles(90, 90, 60)) fails :bad_edge
    }
  }

  for bad in [angles(30, 30, 90), angles(90, 90, 180), angles(90, 90, 270)] {
    expect tracker.begin_frame_with_angles(lengths(20, 20, 20), bad) fails :bad_angles
  }

  for flat in [angles(90, 90, 179.99), angles(1e-300, 1e-300, 1e-300)] {
    expect tracker.begin_frame_with_angles(lengths(20, 20, 20), flat) fails :flat_box
  }

  expect tracker.begin_frame_with_edges(BoxEdges { a, b, c: at(20, 0, 0.04) }) == 0
}

test "a box that's out of turn is refused for that, whether it's good or bad" {
  var tracker = two_residues()
  _ = tracker.begin_frame_with_angles(lengths(1e-15, 20, 1e15), angles(80, 70, 60))
  (form, side) = (each(Form.all), each(20.0, F64.nan()))
  expect begin_rectangular(edit tracker, form, side, 20, 20) fails :frame_incomplete(3)
  tracker.discard_frame()
  _ = tracker.finish()
  expect begin_rectangular(edit tracker, form, side, 20, 20) fails :run_finished
}

test "an atom may be up to a million skewed boxes away" {
  var tracker = two_residues()
  _ = tracker.begin_frame_with_edges(staggered)
  expect tracker.push_slice(0, 0, [atoms[0], at(12, 19, 30_000_000), atoms[2]]) fails :too_far(1)
  expect touched(edit tracker, [atoms[0], at(9_000_012, 18_000_019, 5), atoms[2]]) == directly(p)
}

test "the first distant atom is named, even an ignored one, unless there's another reason" {
  var tracker = Tracker.new([:ignored], [0, 0, 0, 0, 0], settings)
  (near, far) = (at(1, 1, 1), at(0, 0, -3e7))
  _ = tracker.push_slice(tracker.begin_frame_with_edges(staggered), 4, [near])
  expect tracker.push_slice(0, 1, [near, far, far]) fails :too_far(2)
  expect tracker.push_slice(0, 1, [far, at(F64.nan(), 0, 0)]) fails :not_finite(2)
  expect tracker.push_slice(0, 3, [far, near]) fails :too_far(3)
  expect tracker.push_slice(0, 3, [near, far]) fails :too_far(4)
  expect tracker.push_slice(0, 5, [far]) fails :slice_out_of_range
  expect tracker.push_slice(1, 0, [far]) fails :frame_not_open(1)
}

test "any numbers are refused or measured, and atoms that coincide touch" (
  box: BoxEdges,
  sizes: BoxLengths,
  corners: BoxAngles,
  point: Point,
) {
  for form in [Form.edges, Form.angles] {
    var tracker = Tracker.new([:ligand, :protein], [0, 1], settings)
    frame = (if form is :edges {
      tracker.begin_frame_with_edges(box)
    } else {
      tracker.begin_frame_with_angles(sizes, corners)
    }) catch _ {
      continue
    }

    _ = tracker.push_slice(frame, 0, [point, point]) catch e {
      expect e is :not_finite(0) | :too_far(0)
      continue
    }

    expect tracker.totals().size == 2
  }
}
