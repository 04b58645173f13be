// A skewed box: which positions it accepts, and how they're turned into its brick.

import math
import ./brick { Brick }
import ./edges { BoxEdges }
import ./space { Point }

pub type SkewedBox {
  // These are as the caller gave them, since the limit on positions goes by them.
  edges: BoxEdges,
  // If a position is ua + vb + wc, its dot products with these are u, v and w.
  reciprocals: [Point; 3],
  // The most that u, v and w change in all, for each unit that a position moves along each axis.
  boxes_per_unit: Point,
  pub readonly brick: Brick,
}

// The edges' lengths have to be in range, and they mustn't be nearly flat.
pub fn SkewedBox.new(given: BoxEdges) -> SkewedBox {
  BoxEdges { a, b, c } = given
  volume = given.signed_volume()
  (u, v, w) = (exact_cross(b, c) / volume, exact_cross(c, a) / volume, exact_cross(a, b) / volume)
  SkewedBox {
    edges: given,
    reciprocals: [u, v, w],
    boxes_per_unit: u.abs() + v.abs() + w.abs(),
    brick: Brick.new(given),
  }
}

fn exact_cross(p: Point, q: Point) -> Point {
  Point {
    x: math.exact_dot([p.y, -p.z], [q.z, q.y]),
    y: math.exact_dot([p.z, -p.x], [q.x, q.z]),
    z: math.exact_dot([p.x, -p.y], [q.y, q.x]),
  }
}

const max_boxes = 1e6

// The point is ua + vb + wc, with u, v or w beyond `max_boxes` either way.
pub fn SkewedBox.is_too_far(self, point: Point) -> Bool {
  at_most = point.abs().dot(@boxes_per_unit)
  if at_most <= max_boxes / 2.0 { return false }

  // Far along a vast edge, the terms for a short one cancel, and their rounding can dwarf the sum.
  sure_limit = max_boxes - 1e-15 * at_most
  if @reciprocals.all(reciprocal => point.dot(reciprocal).abs() <= sure_limit) { return false }
  not is_exactly_near(@edges, point)
}

fn is_exactly_near(box: BoxEdges, point: Point) -> Bool {
  limit = max_boxes * box.signed_volume().abs()
  Point { x: u, y: v, z: w } = boxes_times_volume(box, point).abs()
  u <= limit and v <= limit and w <= limit
}

// Returns u, v and w, each times the box's signed volume and rounded just once. This is Cramer's
// rule. It's slow, so it's kept for the points that are in doubt.
fn boxes_times_volume(box: BoxEdges, point: Point) -> Point {
  Point {
    x: BoxEdges { ..box, a: point }.signed_volume(),
    y: BoxEdges { ..box, b: point }.signed_volume(),
    z: BoxEdges { ..box, c: point }.signed_volume(),
  }
}

// The points are exactly a whole number of each edge apart. Neither may be too far.
pub fn SkewedBox.are_images(self, from: Point, to: Point) -> Bool {
  boxes =
    (boxes_times_volume(@edges, to) - boxes_times_volume(@edges, from)) / @edges.signed_volume()
  weights = [boxes.x.round(), boxes.y.round(), boxes.z.round(), 1.0, -1.0]
  BoxEdges { a, b, c } = @edges
  math.exact_dot(weights, [a.x, b.x, c.x, from.x, to.x]) == 0.0
    and math.exact_dot(weights, [a.y, b.y, c.y, from.y, to.y]) == 0.0
    and math.exact_dot(weights, [a.z, b.z, c.z, from.z, to.z]) == 0.0
}

// Moves the point into the brick, and turns it to the brick's own axes. So the result is only
// comparable with others of its kind. It's inline for the sake of the loop over a slice.
pub inline fn SkewedBox.turn_into_brick(self, point: Point) -> Point {
  // Whole boxes come off first. Turning a distant point would round away its place in the box.
  var boxes = [0.0; 3]
  for i, reciprocal in @reciprocals { boxes[i] = point.dot(reciprocal).round_half_even() }

  BoxEdges { a, b, c } = @edges
  @brick.place(Point {
    x: minus_products(point.x, boxes, [a.x, b.x, c.x]),
    y: minus_products(point.y, boxes, [a.y, b.y, c.y]),
    z: minus_products(point.z, boxes, [a.z, b.z, c.z]),
  })
}

// Subtracts each count times its length. What each step rounds off is put back at the end, which is
// as good as working with twice the digits.
fn minus_products(start: F64, counts: [F64; 3], lengths: [F64; 3]) -> F64 {
  var left = start, lost = 0.0
  for i in 0..3 {
    (product, error) = edges.exact_product(-counts[i], lengths[i])
    sum = left + product
    added = sum - left
    lost += (left - (sum - added)) + (product - added) + error
    left = sum
  }

  left + lost
}
