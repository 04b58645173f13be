import random
import ./samples { at, other_edges, staggered, whole_box, whole_point }

fn BoxEdges.position(self, u: F64, v: F64, w: F64) -> Point { @a * u + @b * v + @c * w }

test "the limit is a million of each edge as it was given, either way" (seed: u32) {
  var rng = random.new(seed)
  given = other_edges(edit rng, whole_box(edit rng))
  box = SkewedBox.new(given)
  for edge in 0..3 {
    for count in [999_999.9, 1e6, 1_000_000.1, 1e9, -999_999.9, -1e6, -1_000_000.1] {
      var counts = List.filled_by(3, _ => F64(rng.below(1_999_999) - 999_999))
      counts[edge] = count
      expect box.is_too_far(given.position(counts[0], counts[1], counts[2])) == (count.abs() > 1e6)
    }
  }
}

test "a position that overflows the arithmetic is too far" {
  unit = each(1e-15, 1.0, 1e14)
  box = SkewedBox.new(BoxEdges {
    a: at(1, 1, 0) * unit,
    b: at(-1, 1, 0) * unit,
    c: at(0, 1, 1) * unit,
  })

  far = each(1e200, F64.max_value())
  expect box.is_too_far(at(far, each(0.0, far, -far), each(0.0, far)))
}

test "a position along a vast edge is none of a tiny one, however the two point" {
  vast = at(0.3, 0.7, 0.2) * 1e14
  tiny = at(0.7, -0.3, 0.1) * 1e-14
  box = SkewedBox.new(BoxEdges { a: tiny, b: at(0.1, 0.2, -0.9), c: vast })
  expect not box.is_too_far(vast * each(0.5, -1.0, 524_288.0))
  expect box.is_too_far(Point { ..vast, x: vast.x.nextafter(0.0) })
}

test "an image a million boxes out is measured as finely as one in the box" (seed: u32) {
  var rng = random.new(seed)
  drawn = whole_box(edit rng)
  given = BoxEdges { ..drawn, c: drawn.c * each(1.0, 123_456_789.0) }
  box = SkewedBox.new(given)
  point = whole_point(edit rng, 30)
  Point { x: u, y: v, z: w } = whole_point(edit rng, 900_000)
  far = point + given.position(u, v, w)
  expect not box.is_too_far(far)
  expect box.brick.is_within(box.bring_near(point), box.bring_near(far), 1e-11)
}

test "whole boxes come off exactly, even where their product would round" {
  edge = 1e9 + 0.1
  box = SkewedBox.new(BoxEdges { ..staggered, c: at(0, 0, edge) })
  z = edge * 999_999.0 + 5.0
  expect box.bring_near(at(1, 2, z)) == at(1, 2, z % edge)
}
