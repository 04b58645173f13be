// Describes a box of any shape, by its edges or by their lengths and angles.

import math
import ./space { Point }

// A box's three edges. They may point any way, and be right- or left-handed.
pub data BoxEdges { a: Point, b: Point, c: Point }

// The lengths of a box's three edges.
pub data BoxLengths { a: F64, b: F64, c: F64 }

// In degrees. Alpha is between b and c, beta is between a and c, and gamma is between a and b.
pub data BoxAngles { alpha: F64, beta: F64, gamma: F64 }

// The edges point along +x, +y and +z, in that order.
pub fn BoxEdges.are_along_axes(self) -> Bool {
  (@a.x > 0.0 and @a.y == 0.0 and @a.z == 0.0)
    and (@b.x == 0.0 and @b.y > 0.0 and @b.z == 0.0)
    and (@c.x == 0.0 and @c.y == 0.0 and @c.z > 0.0)
}

pub fn BoxEdges.lengths(self) -> BoxLengths {
  BoxLengths { a: @a.length(), b: @b.length(), c: @c.length() }
}

pub fn BoxEdges.are_nearly_flat(self) -> Bool {
  not @signed_volume().abs() >= 1e-3 * (@a.length() * @b.length() * @c.length())
}

// This is negative for left-handed edges. It's rounded just once, however much its terms cancel.
pub fn BoxEdges.signed_volume(self) -> F64 {
  var volume = math.ExactSum.new()
  for (p, q, r) in [(@a, @b, @c), (@b, @c, @a), (@c, @a, @b)] {
    for (y, z) in [(q.y, r.z), (-r.y, q.z)] {
      (product, error) = exact_product(y, z)
      volume.add_product(p.x, product)
      volume.add_product(p.x, error)
    }
  }

  volume.value()
}

// Returns the rounded product, and what the rounding left out.
pub fn exact_product(a: F64, b: F64) -> (F64, F64) { (a * b, a.mul_add(b, -(a * b))) }

// These are a skewed box's limits. They also rule out an edge that isn't finite.
pub fn BoxLengths.are_in_range(self) -> Bool {
  1e-15 <= @a <= 1e15 and 1e-15 <= @b <= 1e15 and 1e-15 <= @c <= 1e15
}

pub fn BoxAngles.are_right(self) -> Bool { @alpha == 90.0 and @beta == 90.0 and @gamma == 90.0 }

// Three edges can meet at these angles.
pub fn BoxAngles.make_a_box(self) -> Bool {
  half_sum = (@alpha + @beta + @gamma) / 2.0
  half_sum < 180.0
    and 0.0 < @alpha < half_sum
    and 0.0 < @beta < half_sum
    and 0.0 < @gamma < half_sum
}

// Puts a along +x, b in the xy plane with positive y, and c on the side of positive z.
pub fn BoxEdges.from_angles(lengths: BoxLengths, angles: BoxAngles) -> BoxEdges {
  BoxAngles { alpha, beta, gamma } = angles
  half_sum = (alpha + beta + gamma) / 2.0
  sines = sin(half_sum) * sin(half_sum - alpha) * sin(half_sum - beta) * sin(half_sum - gamma)

  // An upright c has to be exact, or the box's true images along it wouldn't be accepted as
  // repeats.
  height = if alpha == 90.0 and beta == 90.0 { 1.0 } else { 2.0 * sines.sqrt() / sin(gamma) }
  BoxEdges {
    a: Point { x: lengths.a, y: 0.0, z: 0.0 },
    b: lengths.b * Point { x: cos(gamma), y: sin(gamma), z: 0.0 },
    c: lengths.c
      * Point { x: cos(beta), y: (cos(alpha) - cos(beta) * cos(gamma)) / sin(gamma), z: height },
  }
}

fn sin(degrees: F64) -> F64 { min(degrees, 180.0 - degrees).to_radians().sin() }

// This is exactly 0 for a right angle. In radians it wouldn't be, and a vast edge would lean.
fn cos(degrees: F64) -> F64 { sin(90.0 - degrees) }
