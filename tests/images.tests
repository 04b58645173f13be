// Atoms that are pushed at other images of their positions.

import /contacts { Settings, Tracker }
import /src/samples { at }
import /src/space { BoxSize, Point }
import /src/touching { Cutoffs, Kind }

fn start(direct: F64 = 4.0) -> Tracker {
  settings = Settings { cutoffs: Cutoffs { direct, bridge: 3.5 }, grace_frames: 1 }
  Tracker.new([:ligand, :protein], [0, 1], settings)
}

fn cube(side: F64) -> BoxSize { BoxSize { x: side, y: side, z: side } }

fn on_x(x: F64) -> Point { at(x, 0, 0) }

// Says whether the one frame so far had a direct contact.
fn has_contact(tracker: Tracker) -> Bool {
  totals = tracker.totals().map(total => (total.contact.kind, total.frames))
  expect tracker.frames_completed() == 1
  expect totals == [] or totals == [(Kind.direct, 1), (Kind.either, 1)]
  not totals.is_empty()
}

// Pushes each copy of the residue, and then the ligand.
fn touches(box: BoxSize, cutoff: F64, copies: [Point], ligand: Point) -> Bool {
  var tracker = start(cutoff)
  _ = tracker.begin_frame(box)
  for residue in copies {
    expect tracker.push_slice(0, 1, [residue]).missing_atoms == 1
  }

  _ = tracker.push_slice(0, 0, [ligand])
  has_contact(tracker)
}

test "a pair that's right at the cutoff touches, whichever images are pushed and in any order" {
  choices: List<List<F64>> = [[4.0], [24.0], [-16.0], [4.0, 24.0], [24.0, 4.0]]
  expect touches(cube(20), 3.6, each(choices).map(on_x), on_x(0.4))
}

test "an image that's a thousand vast sides away is measured as finely as one in the box" {
  residue = on_x(each(0.0, 1e15, 1e18, 2e18))
  for x in [3.99, -3.99] { expect touches(cube(1e15), 4.0, [residue], on_x(x)) }
  for x in [4.06, -4.06, 60.0] { expect not touches(cube(1e15), 4.0, [residue], on_x(x)) }
  expect not touches(cube(1e9), 4.0, [on_x(1e12)], on_x(4.00006))
}
