// Boxes and points for the tests of several modules.

import random
import ./edges { BoxEdges }
import ./space { BoxSize, Point }

pub fn at(x: F64, y: F64, z: F64) -> Point { Point { x, y, z } }

pub type Direction = x | y | z

// Returns points on one axis.
pub fn along(direction: Direction, places: [F64]) -> List<Point> {
  places.map(place => match direction {
    :x => at(place, 0, 0)
    :y => at(0, place, 0)
    :z => at(0, 0, place)
  })
}

pub fn cube(side: F64) -> BoxSize { BoxSize { x: side, y: side, z: side } }

// A box whose rows are offset by half its width.
pub const staggered = BoxEdges { a: at(20, 0, 0), b: at(10, 20, 0), c: at(0, 0, 20) }

// Its coordinates are whole numbers, so that sums and squares of them are exact.
pub fn whole_point(edit rng: random.Rng, limit: Int) -> Point {
  drawn = List.filled_by(3, _ => F64(rng.below(2 * limit + 1) - limit))
  at(drawn[0], drawn[1], drawn[2])
}

// Draws a box that isn't nearly flat. It may point any way, and is often thin or steeply tilted.
pub fn whole_box(edit rng: random.Rng) -> BoxEdges {
  loop {
    drawn = List.filled_by(3, _ => {
      limit = [2, 8, 30][rng.below(3)]
      whole_point(edit rng, limit)
    })

    box = BoxEdges { a: drawn[0], b: drawn[1], c: drawn[2] }
    if box.lengths().are_in_range() and not box.are_nearly_flat() { return box }
  }
}

// Returns other edges with the same images, which are often about as flat as is allowed.
pub fn other_edges(edit rng: random.Rng, given: BoxEdges) -> BoxEdges {
  var box = given
  for _ in 0..rng.below(30) {
    next = BoxEdges { ..box, b: box.b + box.a * F64(rng.below(9) - 4) }
    if not next.are_nearly_flat() { box = next }
    box = BoxEdges { a: box.b, b: box.c, c: -box.a }
  }

  box
}

// Returns the least squared length of any image of the offset, if that's within the cutoff, and
// otherwise something greater. It tries every image that could be so near, by the edges as given.
pub fn nearest_by_search(box: BoxEdges, offset: Point, cutoff: F64) -> F64 {
  BoxEdges { a, b, c } = box
  volume = a.dot(b.cross(c))
  ranges = [b.cross(c), c.cross(a), a.cross(b)].map(face => {
    middle = -offset.dot(face) / volume
    reach = cutoff * face.length() / volume.abs() + 1.0
    ((middle - reach).to_int_clamped(), (middle + reach).to_int_clamped())
  })

  var least = F64.infinity()
  for i in ranges[0].0..=ranges[0].1 {
    for j in ranges[1].0..=ranges[1].1 {
      for k in ranges[2].0..=ranges[2].1 {
        image = offset + a * F64(i) + b * F64(j) + c * F64(k)
        least = min(least, image.dot(image))
      }
    }
  }

  least
}
