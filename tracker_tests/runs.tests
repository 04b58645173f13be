// Whole runs.

import random
import /contacts { Progress }
import /src/episodes { Episode }
import /src/samples { along, at, cube }
import /src/space { BoxSize, Point }
import /src/topology { Role }
import /src/touching { Cutoffs }
import ./helpers {
  System, begin, bridged, direct, no_contact, nothing_new, play, spans, start, trio, trio_box,
}

test "a contact that a water takes over is one episode of the kind `either`" {
  var tracker = start(trio)
  frames = [no_contact, no_contact, direct, direct, no_contact, bridged, no_contact, no_contact]
  ended = play(edit tracker, trio_box, frames)
  expect spans(ended) == [(:direct, 2, 3), (:bridged, 5, 5), (:either, 2, 5)]
  expect ended.all(episode => not episode.cut_by_start and not episode.cut_by_end)
  expect tracker.finish() == []
  expect tracker.totals().map(total => total.frames) == [2, 1, 3]
  expect tracker.frames_completed() == 8
}

test "each frame is measured in its own box" {
  var tracker = start(trio)
  for x in [10.0, 11.0] {
    play(edit tracker, :sides(BoxSize { ..cube(10), x }), [direct])
  }

  expect spans(tracker.finish()) == [(:direct, 0, 0), (:either, 0, 0)]
}

test "a frame with atoms missing isn't counted, and has to be completed or discarded" {
  var tracker = start(trio)
  expect begin(edit tracker, trio_box) == 0
  expect tracker.push_slice(0, 0, direct[..2]) == Progress { missing_atoms: 1, episodes: [] }
  expect begin(edit tracker, trio_box) fails :frame_incomplete(1)
  expect tracker.finish() fails :frame_incomplete(1)
  expect tracker.totals() == [] and tracker.frames_completed() == 0

  tracker.discard_frame()
  expect play(edit tracker, trio_box, [bridged]) == []
  expect spans(tracker.finish()) == [(:bridged, 1, 1), (:either, 1, 1)]
}

test "a discarded frame leaves behind neither its atoms nor its box, and its number is skipped" {
  var tracker = start(trio)
  play(edit tracker, trio_box, [no_contact])
  expect tracker.begin_frame(BoxSize { ..cube(10), x: 50.0 }) == 1
  expect tracker.push_slice(1, 0, no_contact[..2]).missing_atoms == 1
  tracker.discard_frame()
  expect tracker.push_slice(1, 2, no_contact[2..]) fails :frame_not_open(1)

  expect begin(edit tracker, trio_box) == 2
  expect tracker.push_slice(2, 3, []).missing_atoms == 3
  expect tracker.push_slice(2, 2, direct[2..]).missing_atoms == 2
  expect tracker.push_slice(2, 0, direct[..2]).missing_atoms == 0
  tracker.discard_frame()
  expect tracker.frames_completed() == 2
  expect spans(tracker.finish()) == [(:direct, 2, 2), (:either, 2, 2)]
}

test "a slice has to be for the open frame, or the one that was just completed" {
  var tracker = start(trio)
  expect tracker.push_slice(0, 0, direct) fails :frame_not_open(0)
  play(edit tracker, trio_box, [direct])
  expect tracker.push_slice(0, 0, direct[..1]).missing_atoms == 0
  expect tracker.push_slice(1, 0, direct[..1]) fails :frame_not_open(1)
  expect begin(edit tracker, trio_box) == 1
  expect tracker.push_slice(0, 0, direct) fails :frame_not_open(0)
  expect tracker.push_slice(2, 0, direct) fails :frame_not_open(2)
}

test "a finished run stays finished" {
  var tracker = start(trio)
  expect tracker.finish() == []
  tracker.discard_frame()
  expect begin(edit tracker, trio_box) fails :run_finished
  expect tracker.push_slice(0, 0, direct) fails :run_finished
  expect tracker.finish() fails :run_finished
}

test "bad settings and boxes are refused" {
  bad = each(0.0, -1.0, F64.nan(), F64.infinity())
  for cutoffs in [Cutoffs { direct: bad, bridge: 1.0 }, Cutoffs { direct: 1.0, bridge: bad }] {
    expect start(System { roles: [], cutoffs }) fails :bad_cutoff
  }

  expect start(System { roles: [], grace_frames: -1 }) fails :negative_grace

  var tracker = start(trio)
  for size in [
    BoxSize { ..cube(10), x: bad },
    BoxSize { ..cube(10), y: bad },
    BoxSize { ..cube(10), z: bad },
  ] {
    expect tracker.begin_frame(size) fails :bad_box
  }
}

test "neither slicing nor refused slices change the answer" (seed: u32) {
  var rng = random.new(seed)
  roles = List.filled_by(12, group => Role.all[group % 3])
  var whole = start(System { ..trio, roles, atoms_per_group: 2 })
  var sliced = copy whole

  for _ in 0..8 {
    positions = along(:x, List.filled_by(24, _ => 20.0 * rng.normal()))
    size = 1 + rng.below(24)
    var starts = List.filled_by(positions.size.ceil_div(size), at => at * size)
    rng.shuffle(edit starts)

    number = begin(edit sliced, trio_box)
    var ended = List<Episode>()
    for start in starts {
      expect sliced.push_slice(number, start, along(:x, [F64.nan()])) fails :not_finite(_)
      slice = positions[start..].first_items(size)
      ended.append(sliced.push_slice(number, start, slice).episodes)
    }

    expect ended == play(edit whole, trio_box, [positions])
    expect sliced.totals() == whole.totals()
  }

  expect sliced.finish() == whole.finish()
}

test "a ligand that has flown off touches only the residue that its image is next to" {
  var tracker = start(System { ..trio, roles: [:ligand, :protein, :protein, :protein] })

  // 1e20 is a whole number of boxes from 0.
  play(edit tracker, trio_box, [along(:x, [1.0e20, 0.5, 3.0, 5.0])])
  expect tracker.totals().map(total => total.contact.protein) == [1, 1]
}

// Draws a coordinate of any size up to 2^610, and returns it with its image in the box. The image
// is worked out in whole numbers, so it's exact, and shares nothing with the library.
fn coordinate_and_image(edit rng: random.Rng, side: Int) -> (F64, F64) {
  start = rng.below(2001) - 1000
  doublings = rng.below(rng.choice([1, 64, 600]) else panic("the list has items"))
  var image = start.floor_mod(side)
  for _ in 0..doublings { image = 2 * image % side }
  (F64(start).ldexp(doublings), F64(image))
}

test "atoms touch what their images in the box do, however far away they are" (seed: u32) {
  var rng = random.new(seed)
  unit = F64(2).powi(each(-500, -33, 0, 400))
  sides = List.filled_by(3, _ => 2 + rng.below(7))

  var far = List<Point>(), inside = List<Point>()
  for _ in 0..24 {
    x = coordinate_and_image(edit rng, sides[0])
    y = coordinate_and_image(edit rng, sides[1])
    z = coordinate_and_image(edit rng, sides[2])
    far.push(Point { x: x.0 * unit, y: y.0 * unit, z: z.0 * unit })
    inside.push(Point { x: x.1 * unit, y: y.1 * unit, z: z.1 * unit })
  }

  size = BoxSize { x: F64(sides[0]) * unit, y: F64(sides[1]) * unit, z: F64(sides[2]) * unit }
  cutoffs = Cutoffs { direct: 1.5 * unit, bridge: 2.0 * unit }
  roles = List.filled_by(24, group => Role.all[group % 3])
  found = [far, inside].map(positions => {
    var tracker = start(System { roles, cutoffs })
    play(edit tracker, :sides(size), [positions])
    tracker.totals()
  })

  expect found[0] == found[1]
}

test "a worker that has no atoms may push last" {
  var tracker = start(trio)
  number = begin(edit tracker, trio_box)
  _ = tracker.push_slice(number, 0, direct)
  expect tracker.push_slice(number, 3, []) == nothing_new
  expect tracker.frames_completed() == 1
}

type Cut = Int where 0 <= it <= 3

test "any slices that cover a frame are accepted, in any order" (cuts: List<Cut>, seed: u32) {
  var rng = random.new(seed)
  ends = [0] + cuts.map(cut => Int(cut)).sorted() + [3]
  var slices = List.filled_by(ends.size - 1, at => (ends[at], ends[at + 1]))
  var whole = start(trio), sliced = start(trio)

  for positions in [direct, no_contact, no_contact, bridged] {
    rng.shuffle(edit slices)
    number = begin(edit sliced, trio_box)
    var missing = 3, ended = List<Episode>()
    for (start, end) in slices {
      progress = sliced.push_slice(number, start, positions[start..end])
      missing -= end - start
      expect progress.missing_atoms == missing
      ended.append(progress.episodes)
    }

    expect ended == play(edit whole, trio_box, [positions])
  }

  expect sliced.totals() == whole.totals() and sliced.finish() == whole.finish()
}

test "a late empty slice has to be in range, and for the frame that was just completed" {
  var tracker = start(trio)
  expect tracker.push_slice(-1, 0, []) fails :frame_not_open(-1)
  play(edit tracker, trio_box, [direct, direct])
  expect tracker.push_slice(each(-1, 0, 2), 0, []) fails :frame_not_open(_)
  expect tracker.push_slice(1, each(-1, 4), []) fails :slice_out_of_range
  begin(edit tracker, trio_box)
  expect tracker.push_slice(1, 0, []) fails :frame_not_open(1)
}
