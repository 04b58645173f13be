// Defines the terms that the tracker's claims use. None of this runs, and it's kept apart from the
// code that it judges, so that one slip can't change both.

part of contacts

spec fn Tracker.is_between_frames(self) -> Bool { @phase is :not_begun | :completed | :discarded }

// The frame with this number is open in this box, and has no atoms yet.
spec fn Tracker.has_begun(self, number: Int, box: PeriodicBox) -> Bool {
  @phase is :filling
    and number == @current_number
    and identical(@frame.box, box)
    and @frame.missing == @frame.measured.size
}

// The slice is for the open frame. Or it's late: no frame is open, and it's for the last one that
// was recorded. If another has been begun since, a late slice has to be empty.
spec fn Tracker.is_in_turn(self, frame_number: Int, positions: [Point]) -> Bool {
  is_for_open_frame = @phase is :filling and frame_number == @current_number
  is_late = @is_between_frames() and @ledger.numbers.last() == frame_number
  is_for_open_frame or (is_late and (@phase is :completed or positions.is_empty()))
}

// The system has the slice's atoms, their coordinates are finite, and the frame accepts them.
spec fn Tracker.is_valid_slice(self, first_atom: Int, positions: [Point]) -> Bool {
  0 <= first_atom
    and first_atom + positions.size <= @topology.group_of.size
    and (every point in positions {
      point.x.is_finite() and point.y.is_finite() and point.z.is_finite()
    })
    and @frame.accepts(@topology.is_ignored, first_atom, positions)
}

// The slice's atoms have all arrived. This leaves out a system with no atoms, whose frames are each
// completed by an empty slice.
spec fn Tracker.has_all_of(self, first_atom: Int, positions: [Point]) -> Bool {
  @topology.group_of.size > 0 and every atom, has_arrived in @frame.has_arrived {
    if first_atom <= atom < first_atom + positions.size { has_arrived }
  }
}

// Each of the slice's atoms is where the slice says, unless it's ignored. In a rectangular box,
// it's measured at the very point that it would be if this copy had come first.
spec fn Tracker.agrees_with(self, first_atom: Int, positions: [Point]) -> Bool {
  0 <= first_atom <= @frame.measured.size - positions.size and every at, point in positions {
    atom = first_atom + at
    if not @topology.is_ignored[atom] {
      @frame.is_same_place(atom, point)
        and if @frame.box is :rectangular(size) {
          identical(@frame.measured[atom], size.centered_image(point))
        }
    }
  }
}

// This many atoms haven't arrived, and the frame is open unless that's none.
spec fn Tracker.is_waiting_for(self, missing_atoms: Int) -> Bool {
  missing_atoms == @frame.has_arrived.count(arrived => not arrived)
    and if @frame.has_arrived.has(false) { @phase is :filling } else { @phase is :completed }
}

// The ledger has gained one frame, with this number, and the earlier ones are as they were. Its
// contacts are those of the frame's atoms, in the frame's box and with the run's cutoffs.
spec fn Tracker.has_recorded(self, before: Ledger, frame_number: Int) -> Bool {
  frame = touching.snapshot(@topology, @cutoffs, @frame.box, @frame.measured)
  @ledger.frames == before.frames + 1
    and @ledger.numbers == before.numbers + [frame_number]
    and identical(@ledger.history[..before.frames], before.history)
    and every contact: Contact {
      @ledger.history[before.frames].has(contact) == frame.has(contact)
    }
}

// These are true episodes, in order, with one for each contact that the last frame has ended.
spec fn Tracker.have_just_ended(self, found: [Episode]) -> Bool {
  (every episode in found {
    episodes.is_episode(@ledger.history, @ledger.numbers, @ledger.min_gap, episode)
  })
    and episodes.is_in_order(found.map(episode => episode.contact))
    and every contact: Contact {
      found.count(episode => episode.contact == contact)
        == Int(episodes.has_just_ended(@ledger.history, @ledger.min_gap, contact))
    }
}
