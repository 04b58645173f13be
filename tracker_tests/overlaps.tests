// Slices that repeat atoms of their frame.

import random
import /src/samples { at, cube, staggered, whole_point }
import /src/space { BoxSize }
import /src/topology { Role }
import /src/touching { Kind }
import ./helpers {
  System, apart, atoms, begin, five_atoms, nothing_new, once_in_each_way, p, play, push, q,
  rectangular, skewed, start, totals, with_atom,
}

test "slices may overlap at their ends" {
  var tracker = start(five_atoms)
  begin(edit tracker, rectangular)
  expect push(edit tracker, 0, 2) == 2
  expect push(edit tracker, 1, 3) == 1
  expect push(edit tracker, 3, 4) == 0
  expect totals(tracker) == once_in_each_way(q)
}

test "a slice that's sent three times counts once" {
  var tracker = start(five_atoms)
  begin(edit tracker, rectangular)
  for _ in 0..3 { expect push(edit tracker, 0, 1) == 3 }
  expect tracker.finish() fails :frame_incomplete(3)
  expect push(edit tracker, 2, 4) == 0
  expect totals(tracker) == once_in_each_way(q)
}

test "a slice fills the gaps between the atoms that have arrived" {
  var tracker = start(five_atoms)
  begin(edit tracker, rectangular)
  expect push(edit tracker, 1, 1) == 4
  expect push(edit tracker, 3, 3) == 3
  expect push(edit tracker, 0, 4) == 0
  expect totals(tracker) == once_in_each_way(q)
}

test "a slice that overlaps is still refused whole for any other reason" {
  var tracker = start(five_atoms)
  begin(edit tracker, each(rectangular, skewed))
  _ = push(edit tracker, 0, 2)
  bad = each(4, 2)
  expect push(edit tracker, 2, 4, with_atom(bad, at(F64.nan(), 10, 10))) fails :not_finite(bad)
  expect tracker.push_slice(0, 2, atoms[2..] + [atoms[0]]) fails :slice_out_of_range
  expect push(edit tracker, 2, 2) == 2
}

test "slices may overlap in a skewed box" {
  var tracker = start(five_atoms)
  begin(edit tracker, skewed)
  positions = with_atom(p, at(9_000_012, 18_000_019, 5))
  expect push(edit tracker, 0, 2, positions) == 2
  expect push(edit tracker, 1, 3, positions) == 1
  expect push(edit tracker, 3, 4, positions) == 0
  expect totals(tracker) == once_in_each_way(p)
}

test "a frame that follows a discarded one starts with no atoms" {
  var tracker = start(five_atoms)
  begin(edit tracker, rectangular)
  _ = push(edit tracker, 0, 2, each(atoms, with_atom(q, at(9, 9, 9))))
  tracker.discard_frame()
  expect tracker.begin_frame(cube(20)) == 1
  expect tracker.push_slice(1, 1, atoms[1..]).missing_atoms == 1
  expect tracker.push_slice(1, 0, atoms[..2]).missing_atoms == 0
  expect totals(tracker) == once_in_each_way(q)
}

test "two slices that put an atom in different places are never both accepted" {
  var tracker = start(five_atoms)
  begin(edit tracker, each(rectangular, skewed))
  atom = each(0..4)
  moved = with_atom(atom, atoms[atom] + each(at(10, 0, 0), at(0, 1e-12, 0), at(0, 0, -5)))
  (first, second) = each((atoms, moved), (moved, atoms))
  expect push(edit tracker, 0, 3, first) == 1
  expect push(edit tracker, 0, 4, second) fails :repeated_atom(atom)
  expect push(edit tracker, 0, 0, first) == 1
}

test "the first atom in another place is named, unless there's another reason" {
  var tracker = start(five_atoms)
  begin(edit tracker, skewed)
  _ = push(edit tracker, 0, 3)
  moved = at(7, 7, 7)
  expect tracker.push_slice(0, 1, [atoms[1], moved, moved]) fails :repeated_atom(2)
  expect tracker.push_slice(0, 1, [moved, at(0, 0, 3e7)]) fails :too_far(2)
  expect tracker.push_slice(0, 1, [moved, at(0, 0, F64.infinity())]) fails :not_finite(2)
}

test "a repeat may be at another image, and an ignored one may be anywhere" {
  (box, edge, touched) = each((rectangular, at(0, 20, 0), q), (skewed, staggered.b, p))
  var tracker = start(five_atoms)
  begin(edit tracker, box)
  _ = push(edit tracker, 1, 4)
  boxes = each(1.0, -1.0, 900_000.0)
  images = atoms[..4].map(point => point + edge * boxes)
  expect push(edit tracker, 0, 4, images + [at(1, 2, 3)]) == 0
  expect totals(tracker) == once_in_each_way(touched)
}

test "a slice may come again after its frame's last atom, until the next frame is begun" {
  var tracker = start(five_atoms)
  begin(edit tracker, rectangular)
  _ = push(edit tracker, 0, 4)
  moved = with_atom(0, apart)
  ended = play(edit tracker, rectangular, [moved])
  expect ended.map(episode => (episode.contact.protein, episode.contact.kind))
    == Kind.all.map(kind => (q, kind))
  expect ended.all(episode => episode.first_frame == 0 and episode.last_frame == 0)
  expect ended.all(episode => episode.cut_by_start and not episode.cut_by_end)

  expect tracker.push_slice(1, 0, moved) == nothing_new
  expect tracker.frames_completed() == 2 and totals(tracker) == once_in_each_way(q)
  expect tracker.begin_frame(cube(20)) == 2
  expect tracker.push_slice(1, 0, moved) fails :frame_not_open(1)
}

test "a late slice is checked in its own frame's box, like any other" {
  var tracker = start(five_atoms)
  begin(edit tracker, skewed)
  _ = push(edit tracker, 0, 4)
  expect tracker.push_slice(0, 4, [at(0, 0, 3e7)]) fails :too_far(4)
  expect tracker.push_slice(0, 4, [at(0, 0, F64.nan())]) fails :not_finite(4)
  expect tracker.push_slice(0, 1, atoms) fails :slice_out_of_range
  expect tracker.push_slice(0, p, [atoms[q]]) fails :repeated_atom(p)
  expect tracker.push_slice(0, p, [atoms[p] + staggered.b]) == nothing_new

  _ = tracker.push_slice(tracker.begin_frame(cube(20)), 0, atoms)
  expect tracker.push_slice(1, 4, [at(0, 0, 3e7)]) == nothing_new
  expect push(edit tracker, 0, 4) fails :frame_not_open(0)
}

test "a late slice outlasts calls that change nothing, but not the end of the run" {
  var tracker = start(five_atoms)
  begin(edit tracker, rectangular)
  _ = push(edit tracker, 0, 4)
  tracker.discard_frame()
  expect tracker.begin_frame(BoxSize { ..cube(20), x: 0.0 }) fails :bad_box
  expect tracker.push_slice(0, 1, atoms[1..3]) == nothing_new
  expect tracker.finish().size == 3
  expect push(edit tracker, 0, 4) fails :run_finished
}

test "once the next frame has been begun and discarded, only an empty slice may be late" {
  var tracker = start(five_atoms)
  begin(edit tracker, rectangular)
  _ = push(edit tracker, 0, 4)
  _ = tracker.push_slice(tracker.begin_frame(cube(20)), 0, atoms[..each(0, 2)])
  tracker.discard_frame()
  expect push(edit tracker, 0, 4) fails :frame_not_open(0)
  expect tracker.push_slice(0, 0, []) == nothing_new
}

test "slices that overlap at random give the answers of whole frames" (seed: u32) {
  var rng = random.new(seed)
  roles = List.filled_by(12, group => Role.all[group % 4])
  var whole = start(System { roles, atoms_per_group: 2 })
  var sliced = copy whole

  for _ in 0..6 {
    box = [rectangular, skewed][rng.below(2)]
    positions = List.filled_by(24, _ => whole_point(edit rng, 5))
    expected = play(edit whole, box, [positions])
    number = begin(edit sliced, box)

    var pushed = Set<Int>(), late_slices = 0
    while late_slices < 3 {
      first = rng.below(24)
      end = min(first + rng.below(12), 24)
      was_complete = pushed.size == 24
      for atom in first..end { pushed.add(atom) }
      late_slices += Int(was_complete)

      progress = sliced.push_slice(number, first, positions[first..end])
      expect progress.missing_atoms == 24 - pushed.size
      expect progress.episodes == if pushed.size == 24 and not was_complete { expected } else { [] }
      expect sliced.frames_completed() == number + Int(pushed.size == 24)
    }

    expect sliced.totals() == whole.totals()
  }

  expect sliced.finish() == whole.finish()
}
