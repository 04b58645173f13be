// Frames that are discarded, and the numbers of those that follow.

import /src/episodes { Episode }
import /src/samples { at, cube }
import /src/space { BoxSize }
import /src/touching { Contact, Kind }
import ./helpers {
  System, apart, atoms, begin, beside, direct, five_atoms, no_contact, nothing_new,
  once_in_each_way, pair, play, push, q, rectangular, residue, spans, start, totals, trio, trio_box,
  with_atom,
}

test "a discarded frame's slice is refused, and makes no contact in the next frame" {
  var tracker = start(pair)
  expect tracker.begin_frame(cube(20)) == 0
  _ = tracker.push_slice(0, 0, [beside])
  tracker.discard_frame()
  tracker.discard_frame()
  expect tracker.begin_frame(BoxSize { ..cube(20), x: 0.0 }) fails :bad_box

  number = tracker.begin_frame(cube(20))
  expect tracker.push_slice(0, 0, [beside]) fails :frame_not_open(0)
  expect tracker.push_slice(0, 0, []) fails :frame_not_open(0)
  expect number == 1
  expect tracker.push_slice(1, 1, [residue]).missing_atoms == 1
  expect tracker.push_slice(1, 0, [apart]).missing_atoms == 0
  expect tracker.frames_completed() == 1 and tracker.totals() == []
}

test "episodes go by the frames' numbers, and a discarded frame counts for nothing else" {
  var tracker = start(System { ..pair, grace_frames: 2 }), ended = List<Episode>()
  for frame in 0..8 {
    expect tracker.begin_frame(cube(20)) == frame and ended == []
    match frame % 3 {
      0 => tracker.discard_frame()
      else => {
        ligand = if frame is 1 | 4 { beside } else { apart }
        ended = tracker.push_slice(frame, 0, [ligand, residue]).episodes
      }
    }
  }

  expect ended == [Kind.direct, Kind.either].map(kind => Episode {
    contact: Contact { ligand: 0, protein: 1, kind },
    first_frame: 1,
    last_frame: 4,
    contact_frames: 2,
    cut_by_start: true,
    cut_by_end: false,
  })

  expect tracker.push_slice(7, 0, [apart, residue]) == nothing_new
  expect tracker.push_slice(6, 0, [apart, residue]) fails :frame_not_open(6)
  expect tracker.frames_completed() == 5 and tracker.totals().map(total => total.frames) == [2, 2]
  expect tracker.finish() == []
}

type Step = touch | stay_apart | discard
type Steps = List<Step> where it.size <= 40

test "discarded frames only change a run's numbers, however their slices are resent" (
  steps: Steps,
) {
  system = System { ..pair, grace_frames: each(1, 3) }
  var tracker = start(system), ended = List<Episode>(), discarded = List<Int>()
  var plain = start(system), expected = List<Episode>(), numbers = List<Int>()
  for number, step in steps {
    expect tracker.begin_frame(cube(20)) == number
    ligand = if step is :stay_apart { apart } else { beside }
    _ = tracker.push_slice(number, 0, [ligand])
    if step is :discard {
      tracker.discard_frame()
      discarded.push(number)
    } else {
      ended.append(tracker.push_slice(number, 1, [residue]).episodes)
      expected.append(play(edit plain, rectangular, [[ligand, residue]]))
      numbers.push(number)
    }

    for stale in discarded {
      expect tracker.push_slice(stale, 0, [beside]) fails :frame_not_open(_)
      expect tracker.push_slice(stale, 0, []) fails :frame_not_open(_)
    }
  }

  expect tracker.totals() == plain.totals() and tracker.frames_completed() == numbers.size
  expect ended + tracker.finish() == (expected + plain.finish()).map(episode => Episode {
    ..episode,
    first_frame: numbers[episode.first_frame],
    last_frame: numbers[episode.last_frame],
  })
}

test "a discarded frame leaves behind neither its atoms nor its box, and its number is skipped" {
  var tracker = start(trio)
  play(edit tracker, trio_box, [no_contact])
  expect tracker.begin_frame(BoxSize { ..cube(10), x: 50.0 }) == 1
  expect tracker.push_slice(1, 0, no_contact[..2]).missing_atoms == 1
  tracker.discard_frame()
  expect tracker.push_slice(1, 2, no_contact[2..]) fails :frame_not_open(1)

  expect begin(edit tracker, trio_box) == 2
  expect tracker.push_slice(2, 3, []).missing_atoms == 3
  expect tracker.push_slice(2, 2, direct[2..]).missing_atoms == 2
  expect tracker.push_slice(2, 0, direct[..2]).missing_atoms == 0
  tracker.discard_frame()
  expect tracker.frames_completed() == 2
  expect spans(tracker.finish()) == [(:direct, 2, 2), (:either, 2, 2)]
}

test "a frame that follows a discarded one starts with no atoms" {
  var tracker = start(five_atoms)
  begin(edit tracker, rectangular)
  _ = push(edit tracker, 0, 2, each(atoms, with_atom(q, at(9, 9, 9))))
  tracker.discard_frame()
  expect tracker.begin_frame(cube(20)) == 1
  expect tracker.push_slice(1, 1, atoms[1..]).missing_atoms == 1
  expect tracker.push_slice(1, 0, atoms[..2]).missing_atoms == 0
  expect totals(tracker) == once_in_each_way(q)
}
