// Puts one frame together from slices, which may overlap and come in any order.

import ./periodic { PeriodicBox }
import ./problem { Problem }
import ./space { BoxSize, Point }

pub type Frame {
  pub readonly box: PeriodicBox,
  pub readonly has_arrived: List<Bool>,
  pub readonly missing: Int,
  // Each atom's `box.measured_point`. This is stale for an atom that hasn't arrived, and may be for
  // one that's ignored.
  pub readonly measured: List<Point>,
  // A skewed box's measured points are rounded, so it also needs each atom's first position, to
  // tell whether a repeat is an exact image. This is empty until a run's first skewed frame. It's
  // then kept, so that a box that keeps changing shape doesn't allocate it again.
  as_pushed: List<Point> = [],
}
  claim @box.is_valid()
  claim @has_arrived.size == @measured.size
  claim if @box is :skewed(_) { @as_pushed.size == @measured.size }
  claim @missing == @has_arrived.count(arrived => not arrived)

const origin = Point { x: 0.0, y: 0.0, z: 0.0 }

// The box and the points are placeholders, until `begin` is called and the atoms arrive.
pub fn Frame.new(atom_count: Size) -> Frame {
  Frame {
    box: :rectangular(BoxSize { x: 1.0, y: 1.0, z: 1.0 }),
    has_arrived: List.filled(atom_count, false),
    missing: atom_count,
    measured: List.filled(atom_count, origin),
  }
}

pub spec fn Frame.has_room_for(self, box: PeriodicBox) -> Bool {
  box is :rectangular(_) or @as_pushed.size == @measured.size
}

// This isn't part of `begin`, since contacts.h promises that `begin_frame` never uses the heap.
pub fn Frame.make_room_for(edit self, box: PeriodicBox) {
  claim @has_room_for(box)

  if box is :skewed(_) and @as_pushed.size != @measured.size {
    @as_pushed = List.filled(@measured.size, origin)
  }
}

// Starts again in this box, with no atoms. The memory is reused.
pub fn Frame.begin(edit self, box: PeriodicBox) {
  proved require box.is_valid(), @has_room_for(box)

  claim identical(@box, box) and @missing == @measured.size

  @box = box
  @has_arrived.fill(false)
  @missing = @has_arrived.size
}

// Whether `position` is where this atom has already arrived, or at an image of that. The atom
// mustn't be ignored, and the position mustn't be too far.
pub fn Frame.is_same_place(self, atom: Int, position: Point) -> Bool {
  proved require 0 <= atom < @measured.size

  claim if identical(@measured[atom], @box.measured_point(position)) { result }

  match @box {
    :rectangular(size) => @measured[atom].has_same_bits(size.centered_image(position))
    // Most images are measured at the same place, which is quick to see. The rest are settled
    // exactly, since a tolerance would add to the rounding that can decide a pair.
    :skewed(skewed) => skewed.brick.is_same_place(@measured[atom], skewed.turn_into_brick(position))
      or skewed.are_images(@as_pushed[atom], position)
  }
}

// Each position is valid, and each repeated atom that will be measured is where it was before.
pub spec fn Frame.accepts(self, is_ignored: [Bool], first_atom: Int, slice: [Point]) -> Bool {
  0 <= first_atom and first_atom + slice.size <= @measured.size and every at, point in slice {
    atom = first_atom + at
    point.is_finite()
      and not @box.is_too_far(point)
      and if @has_arrived[atom] and not is_ignored[atom] { @is_same_place(atom, point) }
  }
}

// The slice's atoms have all arrived, and only the new ones have been given its positions.
pub spec fn Frame.has_gained(
  self,
  before: Frame,
  is_ignored: [Bool],
  first_atom: Int,
  slice: [Point],
) -> Bool {
  identical(@box, before.box)
    and (if @box is :rectangular(_) { identical(@as_pushed, before.as_pushed) })
    and @measured.size == before.measured.size == is_ignored.size
    and every atom in 0..@measured.size {
      is_in_slice = first_atom <= atom < first_atom + slice.size
      is_stored = is_in_slice
        and not before.has_arrived[atom]
        and (@box is :rectangular(_) or not is_ignored[atom])

      @has_arrived[atom] == (before.has_arrived[atom] or is_in_slice)
        and identical(
          @measured[atom],
          if is_stored {
            @box.measured_point(slice[atom - first_atom])
          } else {
            before.measured[atom]
          },
        )
        and if @box is :skewed(_) {
          identical(
            @as_pushed[atom],
            if is_stored { slice[atom - first_atom] } else { before.as_pushed[atom] },
          )
        }
    }
}

// Adds the slice's new atoms, and passes over those that have already arrived.
pub fn Frame.add(edit self, is_ignored: [Bool], first_atom: Int, slice: [Point]) fails Problem {
  proved require is_ignored.size == @measured.size

  claim succeeds == (old self).accepts(is_ignored, first_atom, slice)
  claim if fails or old @missing == 0 { identical(self, old self) }
  claim if succeeds { @has_gained(old self, is_ignored, first_atom, slice) }

  @check_positions(first_atom, slice)
  if @has_arrived[first_atom..first_atom + slice.size].has(true) {
    @add_overlapping(is_ignored, first_atom, slice)
  } else {
    @store(is_ignored, first_atom, slice)
  }
}

// Refuses a slice for any reason that doesn't depend on which atoms have arrived.
inline fn Frame.check_positions(self, first_atom: Int, slice: [Point]) fails Problem {
  if not 0 <= first_atom <= @measured.size - slice.size { fail :slice_out_of_range }
  if slice.find_where(point => not point.is_finite()) is some(at) {
    fail :not_finite(first_atom + at)
  }

  if @box is :skewed(skewed) and slice.find_where(point => skewed.is_too_far(point)) is some(at) {
    fail :too_far(first_atom + at)
  }
}

fn Frame.add_overlapping(edit self, is_ignored: [Bool], first_atom: Int, slice: [Point])
    fails Problem {
  proved require is_ignored.size == @measured.size
  proved require 0 <= first_atom <= @measured.size - slice.size

  claim succeeds == every at, point in slice {
    atom = first_atom + at
    if (old @has_arrived)[atom] and not is_ignored[atom] { (old self).is_same_place(atom, point) }
  }

  // If an atom could be given two places, the order of the slices would decide its contacts.
  for at, point in slice {
    atom = first_atom + at
    if not @has_arrived[atom] or is_ignored[atom] { continue }
    if not @is_same_place(atom, point) { fail :repeated_atom(atom) }
  }

  for at in 0..slice.size {
    // The frame is as if the slice had ended here.
    invariant @has_gained(old self, is_ignored, first_atom, slice[..at])

    atom = first_atom + at
    if not @has_arrived[atom] { @store(is_ignored, atom, slice[at..at + 1]) }
  }
}

// Adds atoms that are all new.
inline fn Frame.store(edit self, is_ignored: [Bool], first_atom: Int, slice: [Point]) {
  proved require is_ignored.size == @measured.size
  proved require 0 <= first_atom <= @measured.size - slice.size
  proved require not @has_arrived[first_atom..first_atom + slice.size].has(true)

  claim @has_gained(old self, is_ignored, first_atom, slice)

  match @box {
    :rectangular(size) => {
      for at, point in slice {
        atom = first_atom + at
        @measured[atom] = size.centered_image(point)
        @has_arrived[atom] = true
      }
    }
    :skewed(skewed) => {
      for at, point in slice {
        atom = first_atom + at
        @has_arrived[atom] = true

        // Turning a point is slow enough to be worth skipping, where centering one isn't.
        if is_ignored[atom] { continue }
        @measured[atom] = skewed.turn_into_brick(point)
        @as_pushed[atom] = point
      }
    }
  }

  @missing -= slice.size
}
