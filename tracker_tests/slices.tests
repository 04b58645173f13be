// How slices make up a frame, in any sizes and any order.

import random
import /contacts { Progress }
import /src/episodes { Episode }
import /src/samples { along }
import /src/topology { Role }
import ./helpers {
  System, begin, bridged, direct, no_contact, nothing_new, pair, play, rectangular, spans, start,
  trio, trio_box,
}

test "a frame with atoms missing isn't counted, and has to be completed or discarded" {
  var tracker = start(trio)
  expect begin(edit tracker, trio_box) == 0
  expect tracker.push_slice(0, 0, direct[..2]) == Progress { missing_atoms: 1, episodes: [] }
  expect begin(edit tracker, trio_box) fails :frame_incomplete(1)
  expect tracker.finish() fails :frame_incomplete(1)
  expect tracker.totals() == [] and tracker.frames_completed() == 0

  tracker.discard_frame()
  expect play(edit tracker, trio_box, [bridged]) == []
  expect spans(tracker.finish()) == [(:bridged, 1, 1), (:either, 1, 1)]
}

test "a system with no atoms needs an empty slice to complete a frame" {
  var tracker = start(System { ..pair, atoms_per_group: 0 })
  expect begin(edit tracker, rectangular) == 0
  expect tracker.finish() fails :frame_incomplete(0)
  expect tracker.push_slice(0, 1, []) fails :slice_out_of_range
  for _ in 0..2 {
    expect tracker.push_slice(0, 0, []) == nothing_new and tracker.frames_completed() == 1
  }

  expect tracker.totals() == [] and tracker.finish() == []
}

test "neither slicing nor refused slices change the answer" (seed: u32) {
  var rng = random.new(seed)
  roles = List.filled_by(12, group => Role.all[group % 3])
  var whole = start(System { ..trio, roles, atoms_per_group: 2 })
  var sliced = copy whole

  for _ in 0..8 {
    positions = along(:x, List.filled_by(24, _ => 20.0 * rng.normal()))
    size = 1 + rng.below(24)
    var firsts = List.filled_by(positions.size.ceil_div(size), at => at * size)
    rng.shuffle(edit firsts)

    number = begin(edit sliced, trio_box)
    var ended = List<Episode>()
    for first in firsts {
      expect sliced.push_slice(number, first, along(:x, [F64.nan()])) fails :not_finite(_)
      slice = positions[first..].first_items(size)
      ended.append(sliced.push_slice(number, first, slice).episodes)
    }

    expect ended == play(edit whole, trio_box, [positions])
    expect sliced.totals() == whole.totals()
  }

  expect sliced.finish() == whole.finish()
}

type Cut = Int where 0 <= it <= 3

test "any slices that cover a frame are accepted, in any order" (cuts: List<Cut>, seed: u32) {
  var rng = random.new(seed)
  ends = [0] + cuts.map(cut => Int(cut)).sorted() + [3]
  var slices = List.filled_by(ends.size - 1, at => (ends[at], ends[at + 1]))
  var whole = start(trio), sliced = start(trio)

  for positions in [direct, no_contact, no_contact, bridged] {
    rng.shuffle(edit slices)
    number = begin(edit sliced, trio_box)
    var missing = 3, ended = List<Episode>()
    for (first, end) in slices {
      progress = sliced.push_slice(number, first, positions[first..end])
      missing -= end - first
      expect progress.missing_atoms == missing
      ended.append(progress.episodes)
    }

    expect ended == play(edit whole, trio_box, [positions])
  }

  expect sliced.totals() == whole.totals() and sliced.finish() == whole.finish()
}
