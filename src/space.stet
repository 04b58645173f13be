// Points, and their distances in a rectangular box whose opposite faces join.

// An atom's position, which needn't be inside the box, or an edge of a box.
pub data Point { x: F64, y: F64, z: F64 }

pub Point is vector

// The lengths of the box's sides.
pub data BoxSize { x: F64, y: F64, z: F64 }

pub fn Point.is_finite(self) -> Bool { @x.is_finite() and @y.is_finite() and @z.is_finite() }

pub fn Point.has_same_bits(self, other: Point) -> Bool {
  @x.bits() == other.x.bits() and @y.bits() == other.y.bits() and @z.bits() == other.z.bits()
}

pub fn Point.abs(self) -> Point { Point { x: @x.abs(), y: @y.abs(), z: @z.abs() } }

// No coordinate is further from 0 than the limit's.
pub spec fn Point.is_bounded(self, limit: Point) -> Bool {
  not (@x.abs() > limit.x or @y.abs() > limit.y or @z.abs() > limit.z)
}

pub fn Point.dot(self, other: Point) -> F64 { @x * other.x + @y * other.y + @z * other.z }

pub fn Point.cross(self, other: Point) -> Point {
  Point {
    x: @y * other.z - @z * other.y,
    y: @z * other.x - @x * other.z,
    z: @x * other.y - @y * other.x,
  }
}

pub fn Point.length(self) -> F64 { @dot(self).sqrt() }

pub fn BoxSize.is_valid(self) -> Bool { is_length(@x) and is_length(@y) and is_length(@z) }

// Distances are compared by their squares, so a length's square mustn't overflow or vanish.
pub fn is_length(length: F64) -> Bool {
  // The real limits are beyond the numbers that the prover follows, so they're tested.
  claim if 1e-15 <= length <= 1e15 { result }
  claim if result { length > 0.0 and length.is_finite() }

  prove if 1e-15 <= length <= 1e15 { 1e-31 <= length * length <= 1e31 }
  length > 0.0 and F64.smallest_normal() <= length * length <= F64.max_value()
}

// Returns the point's one image in the box that's centered on the origin. Nothing is rounded, so
// exact images all give the same bits.
pub inline fn BoxSize.centered_image(self, point: Point) -> Point {
  (x, y, z) = (minus_boxes(point.x, @x), minus_boxes(point.y, @y), minus_boxes(point.z, @z))
  if x.abs() < @x / 2.0 and y.abs() < @y / 2.0 and z.abs() < @z / 2.0 { return Point { x, y, z } }
  @centered_image_slowly(point)
}

// This only rounds at the end. So an answer that's within half a side of 0 is exact, since such a
// remainder always fits in a double.
fn minus_boxes(coordinate: F64, side: F64) -> F64 {
  (coordinate * (1.0 / side)).round_half_even().mul_add(-side, coordinate)
}

// This is for a point that's at a face, or so far out that the count of its boxes rounds.
fn BoxSize.centered_image_slowly(self, point: Point) -> Point {
  Point { x: centered(point.x, @x), y: centered(point.y, @y), z: centered(point.z, @z) }
}

// Returns the image that's at least -side / 2, and under side / 2.
fn centered(coordinate: F64, side: F64) -> F64 {
  rest = coordinate % side + 0.0  // The sum turns -0 into 0.
  if rest >= side / 2.0 { return rest - side }
  if rest < -side / 2.0 { rest + side } else { rest }
}

// The direct distance check, between `a` and the nearest image of `b`. It takes any points, but its
// rounding grows with their distance from the origin. README.md's bound of 1e-15 of the cutoff is
// for the results of `centered_image`, which are all that a frame gives it.
pub fn BoxSize.is_within(self, a: Point, b: Point, cutoff: F64) -> Bool {
  x = nearest_offset(a.x, b.x, @x)
  y = nearest_offset(a.y, b.y, @y)
  z = nearest_offset(a.z, b.z, @z)
  x * x + y * y + z * z <= cutoff * cutoff
}

// Across a face, each coordinate is measured from that face. Their plain difference would be about
// a side long, and in a vast box its rounding would swamp the cutoff.
pub fn nearest_offset(a: F64, b: F64, side: F64) -> F64 {
  shift = side * ((a - b) / side).round() * 0.5
  (a - shift) - (b + shift)
}

// Up to rounding, the answer is a whole number of sides from `a - b`, so it's an image. It's at
// most half a side from 0, so no other image is nearer.
pub proof fn image_is_the_nearest(a: F64, b: F64, side: F64) {
  require 1e-15 <= side <= 1e15, a.abs() <= 1e15, b.abs() <= 1e15

  spec offset = a - b
  spec image = nearest_offset(a, b, side)
  spec boxes = (offset / side).round()
  spec rounding = 1e-14 * (a.abs() + b.abs() + side)
  claim (image + side * boxes - offset).abs() <= rounding by { cases offset >= 0.0 }
  claim image.abs() <= side / 2.0 + rounding by {
    cases offset >= 0.0
    cases image >= 0.0
  }

  prove (offset / side * side - offset).abs() <= 1e-15 * (offset.abs() + side) by {
    cases offset >= 0.0
  }

  prove if offset >= 0.0 { boxes >= 0.0 } else { boxes <= 0.0 }
}
