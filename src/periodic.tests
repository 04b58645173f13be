import random
import ./samples { other_edges, whole_box, whole_point }

test "a skewed box tells an atom's images from places just beside them" (seed: u32) {
  var rng = random.new(seed)
  given = other_edges(edit rng, whole_box(edit rng))
  box = PeriodicBox.skewed(SkewedBox.new(given))

  // These fractions add exactly. Without them the point is often on a face.
  fractions = Point { x: 12_345.0, y: 54_321.0, z: 31_415.0 } / 65_536.0
  point = whole_point(edit rng, 30) + fractions * each(0.0, 1.0)
  kept = SkewedBox.new(given).turn_into_brick(point)
  Point { x: u, y: v, z: w } = whole_point(edit rng, 1000)
  image = point + given.a * u + given.b * v + given.c * w
  expect box.is_same_place(kept, point, image)
  expect not box.is_same_place(kept, point, point + Point { x: 0.0, y: 1e-9, z: 0.0 })
  expect not box.is_same_place(kept, point, image + given.c / 2.0)
}
