// Points, and their distances in a rectangular box whose opposite faces join.

// An atom's position, which needn't be inside the box, or an edge of a box.
pub data Point { x: F64, y: F64, z: F64 }

pub Point is vector

// The lengths of the box's sides.
pub data BoxSize { x: F64, y: F64, z: F64 }

pub fn Point.is_finite(self) -> Bool { @x.is_finite() and @y.is_finite() and @z.is_finite() }

pub fn Point.has_same_bits(self, other: Point) -> Bool {
  @x.bits() == other.x.bits() and @y.bits() == other.y.bits() and @z.bits() == other.z.bits()
}

pub fn Point.abs(self) -> Point { Point { x: @x.abs(), y: @y.abs(), z: @z.abs() } }

pub fn Point.dot(self, other: Point) -> F64 { @x * other.x + @y * other.y + @z * other.z }

pub fn Point.cross(self, other: Point) -> Point {
  Point {
    x: @y * other.z - @z * other.y,
    y: @z * other.x - @x * other.z,
    z: @x * other.y - @y * other.x,
  }
}

pub fn Point.length(self) -> F64 { @dot(self).sqrt() }

pub fn BoxSize.is_valid(self) -> Bool { is_length(@x) and is_length(@y) and is_length(@z) }

// Distances are compared by their squares, so a length's square mustn't overflow or vanish.
pub fn is_length(length: F64) -> Bool {
  // The real limits are beyond the numbers that the prover follows, so they're tested.
  claim if 1e-15 <= length <= 1e15 { result }
  claim if result { length > 0.0 and length.is_finite() }

  prove if 1e-15 <= length <= 1e15 { 1e-31 <= length * length <= 1e31 }
  length > 0.0 and F64.smallest_normal() <= length * length <= F64.max_value()
}

// Returns an image of the point that's within `max_drift` boxes of the origin. Rounding in the
// distance check grows with the coordinates, and far enough out it would hide the whole box.
pub fn BoxSize.bring_near(self, point: Point) -> Point {
  Point { x: near(point.x, @x), y: near(point.y, @y), z: near(point.z, @z) }
}

// A remainder is exact but slow, so it's spared for atoms that have only diffused out of the box.
const max_drift = 1000.0

fn near(coordinate: F64, side: F64) -> F64 {
  if coordinate.abs() <= max_drift * side { coordinate } else { coordinate % side }
}

// The points are exactly a whole number of sides apart along each axis.
pub fn BoxSize.are_images(self, a: Point, b: Point) -> Bool {
  are_sides_apart(a.x, b.x, @x) and are_sides_apart(a.y, b.y, @y) and are_sides_apart(a.z, b.z, @z)
}

fn are_sides_apart(a: F64, b: F64, side: F64) -> Bool {
  // Remainders are exact, but keep their signs. If they're a side apart, one of the sums is exact.
  (low, high) = (min(a % side, b % side), max(a % side, b % side))
  low == high or (low + side == high and high - side == low)
}

// The direct distance check, between `a` and the nearest image of `b`. Bring both near first.
pub fn BoxSize.is_within(self, a: Point, b: Point, cutoff: F64) -> Bool {
  x = nearest_image(a.x - b.x, @x)
  y = nearest_image(a.y - b.y, @y)
  z = nearest_image(a.z - b.z, @z)
  x * x + y * y + z * z <= cutoff * cutoff
}

pub fn nearest_image(offset: F64, side: F64) -> F64 { offset - side * (offset / side).round() }

// Up to rounding, the answer is a whole number of sides from the offset, so it's an image. It's at
// most half a side from 0, so no other image is nearer.
pub proof fn image_is_the_nearest(offset: F64, side: F64) {
  require 1e-15 <= side <= 1e15, offset.abs() <= 1e15

  spec image = nearest_image(offset, side)
  spec boxes = (offset / side).round()
  spec rounding = 1e-14 * (offset.abs() + side)
  claim (image + side * boxes - offset).abs() <= rounding by { cases offset >= 0.0 }
  claim image.abs() <= side / 2.0 + rounding by {
    cases offset >= 0.0
    cases image >= 0.0
  }

  prove (offset / side * side - offset).abs() <= 1e-15 * (offset.abs() + side) by {
    cases offset >= 0.0
  }

  prove if offset >= 0.0 { boxes >= 0.0 } else { boxes <= 0.0 }
}
