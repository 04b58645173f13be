// Reports how long a ligand stays in contact with each part of a protein, as frames go by.
//
// The exports take plain numbers and refuse bad ones with a Problem, since a broken `where` or
// `require` would abort the simulator.

must only panic explicitly

part src/call_rules

import ./src/edges { BoxAngles, BoxEdges, BoxLengths }
import ./src/episodes { Episode, Ledger, Total }
import ./src/frame { Frame }
import ./src/periodic { PeriodicBox }
import ./src/problem { Problem }
import ./src/skewed { SkewedBox }
import ./src/space { BoxSize, Point }
import ./src/topology { Role, Topology }
import ./src/touching { Contact, Cutoffs }

pub data Settings {
  cutoffs: Cutoffs,
  // A separation of fewer frames than this doesn't split an episode.
  grace_frames: Int,
}

// What a slice led to. The one that leaves no atoms missing completes the frame, and brings the
// episodes that are then known to be over. The tracker doesn't keep them.
pub data Progress { missing_atoms: Int, episodes: List<Episode> }

// What has become of the frame that was begun last, unless the run has finished.
type Phase = not_begun | filling | completed | discarded | finished

// Follows one run of a simulation.
pub type Tracker {
  topology: Topology,
  cutoffs: Cutoffs,
  // The frame that was begun last.
  frame: Frame,
  ledger: Ledger,
  phase: Phase = :not_begun,
  // The number of the open frame, or else of the next.
  current_number: Size = 0,
  // The number of the frame that was completed last.
  last_completed: Int? = none,
  // The numbers of the frames that were discarded. Only the claims see this.
  discarded: ProofOnly<List<Int>> = proof_only([]),
}
  claim @frame.measured.size == @topology.group_of.size
  claim @cutoffs.are_valid()
  claim if @phase is :not_begun { @current_number == 0 }
  claim if @phase is :filling { @frame.missing > 0 or @frame.measured.is_empty() }
  claim if @phase is :completed { @frame.missing == 0 and @ledger.frames > 0 }

  // Each frame that's completed or discarded uses up one number, and no number is both.
  claim @current_number == @ledger.history.size + @discarded.size
  claim @last_completed == @ledger.numbers.last()
  claim every number in @ledger.numbers { 0 <= number < @current_number }
  claim every number in @discarded { number < @current_number and not @ledger.numbers.has(number) }

  // The settings never change, and only a slice can record a frame.
  claim every method { @ledger.min_gap == old @ledger.min_gap }
  claim every method {
    identical(@topology, old @topology) and identical(@cutoffs, old @cutoffs)
  }
  claim every method except [push_slice] { identical(@ledger, old @ledger) }
  claim every method except [discard_frame] { @discarded == old @discarded }

// Starts a run. `roles` has an item for each group, and `group_of_atom` has each atom's group, as
// an index into `roles`.
export fn Tracker.new(roles: [Role], group_of_atom: [Int], settings: Settings) -> Tracker
    fails Problem {
  claim succeeds
    == (space.is_length(settings.cutoffs.direct)
      and space.is_length(settings.cutoffs.bridge)
      and settings.grace_frames >= 0
      and every group in group_of_atom { 0 <= group < roles.size })
  claim if succeeds {
    result.topology.roles == roles
      and result.topology.group_of == group_of_atom
      and identical(result.cutoffs, settings.cutoffs)
      and result.phase is :not_begun
  }

  claim if succeeds {
    result.ledger.min_gap == max(settings.grace_frames, 1)
      and result.ledger.frames == 0
      and result.discarded.is_empty()
  }

  Settings { cutoffs, grace_frames } = settings
  if not cutoffs.are_valid() { fail :bad_cutoff }
  if grace_frames < 0 { fail :negative_grace }

  Tracker {
    topology: Topology.new(roles, group_of_atom),
    cutoffs,
    frame: Frame.new(group_of_atom.size),
    ledger: Ledger.new(grace_frames),
  }
}

// Opens the next frame in a rectangular box of its own, and returns its number. The first is 0.
export fn Tracker.begin_frame(edit self, box: BoxSize) -> Int fails Problem {
  claim succeeds == ((old self).is_between_frames() and box.is_valid())
  claim if fails { identical(self, old self) } else { @has_begun(result, :rectangular(box)) }

  @check_between_frames()
  @open_frame(PeriodicBox.from_sides(box))
}

// Like `begin_frame`, for a box of any shape. It's rectangular if the edges point along +x, +y and
// +z, in that order, and otherwise it's skewed.
export fn Tracker.begin_frame_with_edges(edit self, box: BoxEdges) -> Int fails Problem {
  spec sides = BoxSize { x: box.a.x, y: box.b.y, z: box.c.z }
  spec is_valid = if box.are_along_axes() {
    sides.is_valid()
  } else {
    box.lengths().are_in_range() and not box.are_nearly_flat()
  }

  claim succeeds == ((old self).is_between_frames() and is_valid)
  claim if fails {
    identical(self, old self)
  } else {
    @has_begun(
      result,
      if box.are_along_axes() { :rectangular(sides) } else { :skewed(SkewedBox.new(box)) },
    )
  }

  @check_between_frames()
  periodic = PeriodicBox.from_edges(box)
  @frame.make_room_for(periodic)
  @open_frame(periodic)
}

// Like `begin_frame`, for a box of any shape. Edge a points along +x, b lies in the xy plane with
// positive y, and c has positive z. It's rectangular if the angles are all exactly 90.
export fn Tracker.begin_frame_with_angles(edit self, lengths: BoxLengths, angles: BoxAngles) -> Int
    fails Problem {
  spec sides = BoxSize { x: lengths.a, y: lengths.b, z: lengths.c }
  spec box = BoxEdges.from_angles(lengths, angles)
  spec is_valid = if angles.are_right() {
    sides.is_valid()
  } else {
    lengths.are_in_range() and angles.make_a_box() and not box.are_nearly_flat()
  }

  claim succeeds == ((old self).is_between_frames() and is_valid)
  claim if fails {
    identical(self, old self)
  } else {
    @has_begun(
      result,
      if angles.are_right() { :rectangular(sides) } else { :skewed(SkewedBox.new(box)) },
    )
  }

  @check_between_frames()
  periodic = PeriodicBox.from_angles(lengths, angles)
  @frame.make_room_for(periodic)
  @open_frame(periodic)
}

// Adds the positions of atoms `first_atom`, `first_atom + 1` and so on to the open frame. Slices
// may have any size, overlap and come in any order. An atom that has already arrived is passed
// over, but has to be in the same place unless it's ignored. A slice with nothing new may follow
// the frame's last atom, until the next frame is begun or the run is finished.
export fn Tracker.push_slice(
  edit self,
  frame_number: Int,
  first_atom: Int,
  positions: [Point],
) -> Progress fails Problem {
  spec was_open = old @phase is :filling

  // A slice is accepted just when it's in turn and valid. One that's refused changes nothing.
  claim succeeds
    == ((old self).is_in_turn(frame_number, positions)
      and (old self).is_valid_slice(first_atom, positions))
  claim if fails { identical(self, old self) }

  // No position that was sent for a discarded frame is ever counted.
  claim if @discarded.has(frame_number) { fails }

  // A slice that's late, or that only repeats atoms, changes nothing.
  claim if not was_open or (old self).has_all_of(first_atom, positions) {
    identical(self, old self)
  }

  claim if succeeds and not was_open { result.missing_atoms == 0 }

  // The slice's new atoms arrive at these positions, and the others are left alone.
  claim if succeeds {
    @frame.has_gained(old @frame, @topology.is_ignored, first_atom, positions)
  }

  // No position that could make a contact is accepted and then lost, even if it's a repeat.
  claim if succeeds { @agrees_with(first_atom, positions) }

  // The frame stays open for as long as atoms are missing, and the caller is told how many.
  claim if succeeds and was_open { @is_waiting_for(result.missing_atoms) }

  // A frame is recorded just when it's completed, with the contacts of the atoms that it holds.
  claim if was_open and @phase is :completed {
    @has_recorded(old @ledger, frame_number)
  } else {
    identical(@ledger, old @ledger)
  }

  // Each episode is returned once, by the slice that completes the frame that ends it.
  claim if succeeds {
    if was_open and @phase is :completed {
      @have_just_ended(result.episodes)
    } else {
      result.episodes.is_empty()
    }
  }

  if @phase is :finished { fail :run_finished }
  if not @takes_slice(frame_number, positions) { fail :frame_not_open(frame_number) }
  @frame.add(@topology.is_ignored, first_atom, positions)

  // A late slice has only been checked, since it can have nothing new.
  if @phase is not :filling { return Progress { missing_atoms: 0, episodes: [] } }
  if @frame.missing > 0 {
    return Progress { missing_atoms: @frame.missing, episodes: [] }
  }

  found = touching.find_contacts(@topology, @cutoffs, @frame.box, @frame.measured)
  @phase = :completed
  @last_completed = frame_number
  @current_number += 1
  Progress { missing_atoms: 0, episodes: @ledger.record(frame_number, found) }
}

// Says which frames may take a slice.
fn Tracker.takes_slice(self, frame_number: Int, positions: [Point]) -> Bool {
  match @phase {
    :filling => frame_number == @current_number
    :completed => frame_number == @last_completed
    // The completed frame's atoms have been overwritten, but an empty slice repeats none of them.
    :discarded => frame_number == @last_completed and positions.is_empty()
    :not_begun | :finished => false
  }
}

// Drops the open frame, if there is one. Its number is never used again.
export fn Tracker.discard_frame(edit self) {
  claim if old @phase is :filling {
    @phase is :discarded and @discarded == old @discarded + [old @current_number]
  } else {
    identical(self, old self)
  }

  if @phase is not :filling { return }
  @phase = :discarded
  @discarded = proof_only(@discarded + [@current_number])
  @current_number += 1
}

// Ends the run, and returns the episodes that this cuts off. The totals can still be read.
export fn Tracker.finish(edit self) -> List<Episode> fails Problem {
  claim succeeds == (old self).is_between_frames()
  claim if fails { identical(self, old self) }
  claim if succeeds { result == @ledger.unfinished() and @phase is :finished }

  @check_between_frames()
  @phase = :finished
  @ledger.unfinished()
}

// Returns how many frames each contact has held in, of those completed so far.
export fn Tracker.totals(self) -> List<Total> {
  claim episodes.are_totals(@ledger.history, result)

  @ledger.totals()
}

export fn Tracker.frames_completed(self) -> Int {
  claim result == @ledger.history.size

  @ledger.frames
}

// Says what a problem is, in English.
export fn describe(refusal: Problem) -> Text { "{refusal}" }

fn Tracker.open_frame(edit self, box: PeriodicBox) -> Int {
  proved require box.is_valid(), @frame.has_room_for(box)

  @frame.begin(box)
  @phase = :filling
  @current_number
}

fn Tracker.check_between_frames(self) fails Problem {
  match @phase {
    :not_begun | :completed | :discarded => {}
    :filling => fail :frame_incomplete(@frame.missing)
    :finished => fail :run_finished
  }
}
