// A frame's box, of either kind.

import ./edges { BoxAngles, BoxEdges, BoxLengths }
import ./problem { Problem }
import ./skewed { SkewedBox }
import ./space { BoxSize, Point }

pub type PeriodicBox = rectangular(BoxSize) | skewed(SkewedBox)

pub fn PeriodicBox.from_sides(size: BoxSize) -> PeriodicBox fails Problem {
  if not size.is_valid() { fail :bad_box }
  :rectangular(size)
}

pub fn PeriodicBox.from_edges(given: BoxEdges) -> PeriodicBox fails Problem {
  if given.are_along_axes() {
    return PeriodicBox.from_sides(BoxSize { x: given.a.x, y: given.b.y, z: given.c.z })
  }

  if not given.lengths().are_in_range() { fail :bad_edge }
  if given.are_nearly_flat() { fail :flat_box }
  :skewed(SkewedBox.new(given))
}

pub fn PeriodicBox.from_angles(lengths: BoxLengths, angles: BoxAngles) -> PeriodicBox
    fails Problem {
  if angles.are_right() {
    return PeriodicBox.from_sides(BoxSize { x: lengths.a, y: lengths.b, z: lengths.c })
  }

  if not lengths.are_in_range() { fail :bad_edge }
  if not angles.make_a_box() { fail :bad_angles }
  given = BoxEdges.from_angles(lengths, angles)
  if given.are_nearly_flat() { fail :flat_box }
  :skewed(SkewedBox.new(given))
}

pub fn PeriodicBox.is_valid(self) -> Bool {
  match self {
    :rectangular(size) => size.is_valid()
    :skewed(_) => true
  }
}

// A rectangular box has no limit on how far out a point is.
pub spec fn PeriodicBox.is_too_far(self, point: Point) -> Bool {
  self is :skewed(box) and box.is_too_far(point)
}

// The point that an atom at this position is measured at. A rectangular box's is an exact image of
// the position. A skewed box's isn't, since it's in the brick's turned axes, and is rounded.
pub spec fn PeriodicBox.measured_point(self, position: Point) -> Point {
  match self {
    :rectangular(size) => size.centered_image(position)
    :skewed(box) => box.turn_into_brick(position)
  }
}

// The direct distance check, between the nearest images of two atoms' measured points.
pub fn PeriodicBox.is_within(self, a: Point, b: Point, cutoff: F64) -> Bool {
  match self {
    :rectangular(size) => size.is_within(a, b, cutoff)
    :skewed(box) => box.brick.is_within(a, b, cutoff)
  }
}
