// Slices that come after their frame's last atom.

import /src/samples { at, cube, staggered }
import /src/space { BoxSize }
import /src/touching { Kind }
import ./helpers {
  apart, atoms, begin, beside, direct, five_atoms, nothing_new, once_in_each_way, p, pair, play,
  push, q, rectangular, residue, skewed, start, totals, trio, trio_box, with_atom,
}

test "a slice has to be for the open frame, or the one that was just completed" {
  var tracker = start(trio)
  expect tracker.push_slice(0, 0, direct) fails :frame_not_open(0)
  play(edit tracker, trio_box, [direct])
  expect tracker.push_slice(0, 0, direct[..1]).missing_atoms == 0
  expect tracker.push_slice(1, 0, direct[..1]) fails :frame_not_open(1)
  expect begin(edit tracker, trio_box) == 1
  expect tracker.push_slice(0, 0, direct) fails :frame_not_open(0)
  expect tracker.push_slice(2, 0, direct) fails :frame_not_open(2)
}

test "a worker that has no atoms may push last" {
  var tracker = start(trio)
  number = begin(edit tracker, trio_box)
  _ = tracker.push_slice(number, 0, direct)
  expect tracker.push_slice(number, 3, []) == nothing_new
  expect tracker.frames_completed() == 1
}

test "a late empty slice has to be in range, and for the frame that was just completed" {
  var tracker = start(trio)
  expect tracker.push_slice(-1, 0, []) fails :frame_not_open(-1)
  play(edit tracker, trio_box, [direct, direct])
  expect tracker.push_slice(each(-1, 0, 2), 0, []) fails :frame_not_open(_)
  expect tracker.push_slice(1, each(-1, 4), []) fails :slice_out_of_range
  begin(edit tracker, trio_box)
  expect tracker.push_slice(1, 0, []) fails :frame_not_open(1)
}

test "a slice may come again after its frame's last atom, until the next frame is begun" {
  var tracker = start(five_atoms)
  begin(edit tracker, rectangular)
  _ = push(edit tracker, 0, 4)
  moved = with_atom(0, apart)
  ended = play(edit tracker, rectangular, [moved])
  expect ended.map(episode => (episode.contact.protein, episode.contact.kind))
    == Kind.all.map(kind => (q, kind))
  expect ended.all(episode => episode.first_frame == 0 and episode.last_frame == 0)
  expect ended.all(episode => episode.cut_by_start and not episode.cut_by_end)

  expect tracker.push_slice(1, 0, moved) == nothing_new
  expect tracker.frames_completed() == 2 and totals(tracker) == once_in_each_way(q)
  expect tracker.begin_frame(cube(20)) == 2
  expect tracker.push_slice(1, 0, moved) fails :frame_not_open(1)
}

test "a late slice is checked in its own frame's box, like any other" {
  var tracker = start(five_atoms)
  begin(edit tracker, skewed)
  _ = push(edit tracker, 0, 4)
  expect tracker.push_slice(0, 4, [at(0, 0, 3e7)]) fails :too_far(4)
  expect tracker.push_slice(0, 4, [at(0, 0, F64.nan())]) fails :not_finite(4)
  expect tracker.push_slice(0, 1, atoms) fails :slice_out_of_range
  expect tracker.push_slice(0, p, [atoms[q]]) fails :repeated_atom(p)
  expect tracker.push_slice(0, p, [atoms[p] + staggered.b]) == nothing_new

  _ = tracker.push_slice(tracker.begin_frame(cube(20)), 0, atoms)
  expect tracker.push_slice(1, 4, [at(0, 0, 3e7)]) == nothing_new
  expect push(edit tracker, 0, 4) fails :frame_not_open(0)
}

test "a late slice outlasts calls that change nothing, but not the end of the run" {
  var tracker = start(five_atoms)
  begin(edit tracker, rectangular)
  _ = push(edit tracker, 0, 4)
  tracker.discard_frame()
  expect tracker.begin_frame(BoxSize { ..cube(20), x: 0.0 }) fails :bad_box
  expect tracker.push_slice(0, 1, atoms[1..3]) == nothing_new
  expect tracker.finish().size == 3
  expect push(edit tracker, 0, 4) fails :run_finished
}

test "once the next frame has been begun and discarded, only an empty slice may be late" {
  var tracker = start(five_atoms)
  begin(edit tracker, rectangular)
  _ = push(edit tracker, 0, 4)
  _ = tracker.push_slice(tracker.begin_frame(cube(20)), 0, atoms[..each(0, 2)])
  tracker.discard_frame()
  expect push(edit tracker, 0, 4) fails :frame_not_open(0)
  expect tracker.push_slice(0, 0, []) == nothing_new
}

test "an empty slice may still be late after two discards, but not for a discarded frame" {
  var tracker = start(pair)
  play(edit tracker, rectangular, [[beside, residue]])
  for _ in 0..2 {
    begin(edit tracker, rectangular)
    tracker.discard_frame()
  }

  expect tracker.push_slice(0, 2, []) == nothing_new
  expect tracker.push_slice(0, 3, []) fails :slice_out_of_range
  expect tracker.push_slice(0, 0, [beside]) fails :frame_not_open(0)
  expect tracker.push_slice(1, 0, []) fails :frame_not_open(1)
  expect tracker.push_slice(2, 0, []) fails :frame_not_open(2)
  expect begin(edit tracker, rectangular) == 3
  expect tracker.push_slice(0, 2, []) fails :frame_not_open(0)
}
