// Puts one frame together from slices, which may overlap and come in any order.

import ./periodic { PeriodicBox }
import ./problem { Problem }
import ./space { Point }

pub type Frame {
  // Each atom's `measured_point` in the frame's box. This is stale for an atom that hasn't arrived,
  // and may be for one that's ignored.
  pub readonly measured: List<Point>,
  // A skewed box's images are rounded, so it also keeps what each measured atom's first slice said.
  pub readonly as_pushed: List<Point>,
  pub readonly has_arrived: List<Bool>,
  pub readonly missing: Int,
}
  claim @has_arrived.size == @as_pushed.size == @measured.size
  claim @missing == @has_arrived.count(arrived => not arrived)

pub fn Frame.new(atom_count: Size) -> Frame {
  Frame {
    measured: List.filled(atom_count, Point { x: 0.0, y: 0.0, z: 0.0 }),
    as_pushed: List.filled(atom_count, Point { x: 0.0, y: 0.0, z: 0.0 }),
    has_arrived: List.filled(atom_count, false),
    missing: atom_count,
  }
}

// Forgets every atom, and keeps the memory for the next frame.
pub fn Frame.clear(edit self) {
  claim @missing == @measured.size

  @has_arrived.fill(false)
  @missing = @has_arrived.size
}

// Each position is valid, and each repeated atom that will be measured is where it was before.
pub spec fn Frame.accepts(
  self,
  box: PeriodicBox,
  is_ignored: [Bool],
  first_atom: Int,
  slice: [Point],
) -> Bool {
  0 <= first_atom and first_atom + slice.size <= @measured.size and every at, point in slice {
    atom = first_atom + at
    point.is_finite()
      and not box.is_too_far(point)
      and if @has_arrived[atom] and not is_ignored[atom] {
        box.is_same_place(@measured[atom], @as_pushed[atom], point)
      }
  }
}

// The slice's atoms have all arrived, and only the new ones have been given its positions.
pub spec fn Frame.has_gained(
  self,
  before: Frame,
  box: PeriodicBox,
  is_ignored: [Bool],
  first_atom: Int,
  slice: [Point],
) -> Bool {
  @measured.size == before.measured.size == is_ignored.size and every atom in 0..@measured.size {
    is_in_slice = first_atom <= atom < first_atom + slice.size
    is_new = is_in_slice and not before.has_arrived[atom]
    @has_arrived[atom] == (before.has_arrived[atom] or is_in_slice)
      and identical(
        @measured[atom],
        if is_new and (box is :rectangular(_) or not is_ignored[atom]) {
          box.measured_point(slice[atom - first_atom])
        } else {
          before.measured[atom]
        },
      )
      and identical(
        @as_pushed[atom],
        if is_new and box is :skewed(_) and not is_ignored[atom] {
          slice[atom - first_atom]
        } else {
          before.as_pushed[atom]
        },
      )
  }
}

// Adds the slice's new atoms, and passes over those that have already arrived.
pub fn Frame.add(edit self, box: PeriodicBox, is_ignored: [Bool], first_atom: Int, slice: [Point])
    fails Problem {
  proved require is_ignored.size == @measured.size

  claim succeeds == (old self).accepts(box, is_ignored, first_atom, slice)
  claim if fails or old @missing == 0 { identical(self, old self) }
  claim if succeeds { @has_gained(old self, box, is_ignored, first_atom, slice) }

  @check_positions(box, first_atom, slice)
  if @has_arrived[first_atom..first_atom + slice.size].has(true) {
    @add_overlapping(box, is_ignored, first_atom, slice)
  } else {
    @store(box, is_ignored, first_atom, slice)
  }
}

// Refuses a slice for any reason that doesn't depend on which atoms have arrived.
inline fn Frame.check_positions(self, box: PeriodicBox, first_atom: Int, slice: [Point])
    fails Problem {
  if not 0 <= first_atom <= @measured.size - slice.size { fail :slice_out_of_range }
  if slice.find_where(point => not point.is_finite()) is some(at) {
    fail :not_finite(first_atom + at)
  }

  if box is :skewed(skewed) and slice.find_where(point => skewed.is_too_far(point)) is some(at) {
    fail :too_far(first_atom + at)
  }
}

fn Frame.add_overlapping(
  edit self,
  box: PeriodicBox,
  is_ignored: [Bool],
  first_atom: Int,
  slice: [Point],
) fails Problem {
  proved require is_ignored.size == @measured.size
  proved require 0 <= first_atom <= @measured.size - slice.size

  claim succeeds == every at, point in slice {
    atom = first_atom + at
    if (old @has_arrived)[atom] and not is_ignored[atom] {
      box.is_same_place((old @measured)[atom], (old @as_pushed)[atom], point)
    }
  }

  // If an atom could be given two places, the order of the slices would decide its contacts.
  for at, point in slice {
    atom = first_atom + at
    if not @has_arrived[atom] or is_ignored[atom] { continue }
    if not box.is_same_place(@measured[atom], @as_pushed[atom], point) { fail :repeated_atom(atom) }
  }

  for at in 0..slice.size {
    // The frame is as if the slice had ended here.
    invariant @has_gained(old self, box, is_ignored, first_atom, slice[..at])

    atom = first_atom + at
    if not @has_arrived[atom] { @store(box, is_ignored, atom, slice[at..at + 1]) }
  }
}

// Adds atoms that are all new.
inline fn Frame.store(
  edit self,
  box: PeriodicBox,
  is_ignored: [Bool],
  first_atom: Int,
  slice: [Point],
) {
  proved require is_ignored.size == @measured.size
  proved require 0 <= first_atom <= @measured.size - slice.size
  proved require not @has_arrived[first_atom..first_atom + slice.size].has(true)

  claim @has_gained(old self, box, is_ignored, first_atom, slice)

  match box {
    :rectangular(size) => {
      for at, point in slice {
        atom = first_atom + at
        @measured[atom] = size.centered_image(point)
        @has_arrived[atom] = true
      }
    }
    :skewed(skewed) => {
      for at, point in slice {
        atom = first_atom + at
        @has_arrived[atom] = true

        // Turning a point is slow enough to be worth skipping, where centering one isn't.
        if is_ignored[atom] { continue }
        @measured[atom] = skewed.turn_into_brick(point)
        @as_pushed[atom] = point
      }
    }
  }

  @missing -= slice.size
}
