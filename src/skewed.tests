import math
import random
import ./samples { at, other_edges, staggered, whole_box, whole_point }

fn BoxEdges.position(self, u: F64, v: F64, w: F64) -> Point { @a * u + @b * v + @c * w }

test "the limit is a million of each edge as it was given, either way" (seed: u32) {
  var rng = random.new(seed)
  given = other_edges(edit rng, whole_box(edit rng))
  box = SkewedBox.new(given)
  for edge in 0..3 {
    for count in [999_999.9, 1e6, 1_000_000.1, 1e9, -999_999.9, -1e6, -1_000_000.1] {
      var counts = List.filled_by(3, _ => F64(rng.below(1_999_999) - 999_999))
      counts[edge] = count
      expect box.is_too_far(given.position(counts[0], counts[1], counts[2])) == (count.abs() > 1e6)
    }
  }
}

test "a position that overflows the arithmetic is too far" {
  unit = each(1e-15, 1.0, 1e14)
  box = SkewedBox.new(BoxEdges {
    a: at(1, 1, 0) * unit,
    b: at(-1, 1, 0) * unit,
    c: at(0, 1, 1) * unit,
  })

  far = each(1e200, F64.max_value())
  expect box.is_too_far(at(far, each(0.0, far, -far), each(0.0, far)))
}

test "a position along a vast edge is none of a tiny one, however the two point" {
  vast = at(0.3, 0.7, 0.2) * 1e14
  tiny = at(0.7, -0.3, 0.1) * 1e-14
  box = SkewedBox.new(BoxEdges { a: tiny, b: at(0.1, 0.2, -0.9), c: vast })
  expect not box.is_too_far(vast * each(0.5, -1.0, 524_288.0))
  expect box.is_too_far(Point { ..vast, x: vast.x.nextafter(0.0) })
}

test "an image a million boxes out is measured as finely as one in the box" (seed: u32) {
  var rng = random.new(seed)
  drawn = whole_box(edit rng)
  given = BoxEdges { ..drawn, c: drawn.c * each(1.0, 123_456_789.0) }
  box = SkewedBox.new(given)
  point = whole_point(edit rng, 30)
  Point { x: u, y: v, z: w } = whole_point(edit rng, 900_000)
  far = point + given.position(u, v, w)
  expect not box.is_too_far(far)
  expect box.brick.is_within(box.turn_into_brick(point), box.turn_into_brick(far), 1e-11)
}

test "whole boxes come off exactly, even where their product would round" {
  edge = 1e9 + 0.1
  box = SkewedBox.new(BoxEdges { ..staggered, c: at(0, 0, edge) })
  z = edge * 999_999.0 + 5.0
  expect box.turn_into_brick(at(1, 2, z)) == at(1, 2, z % edge)
}

// Returns the length of `to - from`, less these numbers of edges. Only the last steps round.
fn true_distance(box: BoxEdges, from: Point, to: Point, boxes: Point) -> F64 {
  BoxEdges { a, b, c } = box
  weights = [1.0, -1.0, -boxes.x, -boxes.y, -boxes.z]
  at(
    math.exact_dot(weights, [to.x, from.x, a.x, b.x, c.x]),
    math.exact_dot(weights, [to.y, from.y, a.y, b.y, c.y]),
    math.exact_dot(weights, [to.z, from.z, a.z, b.z, c.z]),
  ).length()
}

fn any_direction(edit rng: random.Rng) -> Point {
  point = at(rng.normal(), rng.normal(), rng.normal())
  point / point.length()
}

// Measures from an image of `start` to an image of a point beside it. Both may be far out.
fn check_rounding(edit rng: random.Rng, given: BoxEdges, start: Point, tolerance: F64) {
  box = SkewedBox.new(given)
  thinnest = 1.0 / box.reciprocals.sum(reciprocal => reciprocal.length())
  limit = [0, 3, 990_000][rng.below(3)]
  (out, back) = (whole_point(edit rng, limit), whole_point(edit rng, limit))
  from = start + given.position(out.x, out.y, out.z)
  to = start + any_direction(edit rng) * (thinnest / 4.0) + given.position(back.x, back.y, back.z)
  distance = true_distance(given, from, to, back - out)

  (a, b) = (box.turn_into_brick(from), box.turn_into_brick(to))
  expect box.brick.is_within(a, b, distance + tolerance)

  // Far out, `to` may have been rounded so much that another of its images is nearer.
  if tolerance < distance < thinnest / 2.0 {
    expect not box.brick.is_within(a, b, distance - tolerance)
  }
}

test "rounding only decides a pair that's within 1e-12 of the longest edge of a cutoff" (
  seed: u32,
) {
  var rng = random.new(seed)
  for _ in 0..50 {
    spread = [0.0, 3.0, 28.0][rng.below(3)]
    drawn =
      List.filled_by(3, _ => any_direction(edit rng) * F64(10).pow(spread * (rng.float() - 0.5)))
    given = other_edges(edit rng, BoxEdges { a: drawn[0], b: drawn[1], c: drawn[2] })
    if given.are_nearly_flat() or not given.lengths().are_in_range() { continue }

    // At half an edge, the two points are brought in from opposite faces.
    Point { x: u, y: v, z: w } = whole_point(edit rng, 4) / 4.0
    longest = max(given.a.length(), max(given.b.length(), given.c.length()))
    check_rounding(edit rng, given, given.position(u, v, w), 1e-12 * longest)
  }
}

test "a vast edge adds no rounding for atoms that have images near the origin" (seed: u32) {
  var rng = random.new(seed)
  for _ in 0..50 {
    (a, b) = (any_direction(edit rng) * 60.0, any_direction(edit rng) * 60.0)
    c = a.cross(b) * (F64(10).pow(3.0 + 11.9 * rng.float()) / a.cross(b).length())
    given = other_edges(edit rng, BoxEdges { a, b, c })
    if given.are_nearly_flat() or not given.lengths().are_in_range() { continue }

    check_rounding(edit rng, given, any_direction(edit rng) * 100.0, 1e-10 * 100.0)
  }
}
