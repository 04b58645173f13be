// How a run starts and finishes, and the episodes that it reports.

import /contacts { Settings, Tracker, describe }
import /src/touching { Cutoffs }
import ./helpers {
  System, begin, bridged, direct, no_contact, pair, play, spans, start, trio, trio_box,
}

test "a contact that a water takes over is one episode of the kind `either`" {
  var tracker = start(trio)
  frames = [no_contact, no_contact, direct, direct, no_contact, bridged, no_contact, no_contact]
  ended = play(edit tracker, trio_box, frames)
  expect spans(ended) == [(:direct, 2, 3), (:bridged, 5, 5), (:either, 2, 5)]
  expect ended.all(episode => not episode.cut_by_start and not episode.cut_by_end)
  expect tracker.finish() == []
  expect tracker.totals().map(total => total.frames) == [2, 1, 3]
  expect tracker.frames_completed() == 8
}

test "a finished run stays finished" {
  var tracker = start(trio)
  expect tracker.finish() == []
  tracker.discard_frame()
  expect begin(edit tracker, trio_box) fails :run_finished
  expect tracker.push_slice(0, 0, direct) fails :run_finished
  expect tracker.finish() fails :run_finished
}

test "bad settings are refused" {
  bad = each(0.0, -1.0, F64.nan(), F64.infinity())
  for cutoffs in [Cutoffs { direct: bad, bridge: 1.0 }, Cutoffs { direct: 1.0, bridge: bad }] {
    expect start(System { roles: [], cutoffs }) fails :bad_cutoff
  }

  expect start(System { roles: [], grace_frames: -1 }) fails :negative_grace
}

test "several bad settings are refused for the cutoffs, then the grace period, then the groups" {
  (direct_cutoff, grace_frames, reason) = each(
    (0.0, -1, "a cutoff has to be positive, with a square that a double can hold"),
    (4.0, -1, "the grace period can't be negative"),
    (4.0, 1, "atom 1 is in a group that has no role"),
  )

  settings = Settings { cutoffs: Cutoffs { direct: direct_cutoff, bridge: 3.5 }, grace_frames }
  _ = Tracker.new(pair.roles, [0, 2], settings) catch refusal {
    expect describe(refusal) == reason
    return
  }

  panic("the settings were accepted")
}
