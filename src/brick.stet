// Distances in a skewed box.
//
// Seen from the right direction, any box has the same images as a rectangular brick that's stacked
// as in a wall, with each row and each layer shifted along. Atoms are turned to that direction and
// moved into the brick once, so that a pair only has to try the bricks nearby.

import ./edges { BoxEdges }
import ./space { Point }

// The brick is centered on the origin, and its sides are `edges.a.x`, `edges.b.y` and `edges.c.z`.
pub type Brick {
  axes: Axes,
  // Short edges for the box, in those axes: a is along x, and b is in the xy plane.
  edges: BoxEdges,
}

// Three perpendicular unit vectors.
type Axes { x: Point, y: Point, z: Point }

// Each side of a brick is at least this much of the one before. Under 0.86, `shortened` has to end.
const min_side_ratio = 0.8

// How many bricks away the nearest image can be, along each edge. Take a brick of A by B by C,
// whose rows and layers are shifted by at most half a side. Every row has an image within A / 2
// along x. So by `min_side_ratio`, every layer has one within 0.81 B across it, and the nearest of
// all is within 1.13 C. From anywhere in the brick, that's at most 2 layers, 2 rows and 3 bricks
// away.
pub const steps = [0.0, 1.0, -1.0, 2.0, -2.0, 3.0, -3.0]

// The edges' lengths have to be in range, and they mustn't be nearly flat.
pub fn Brick.new(given: BoxEdges) -> Brick {
  short = shortened(given)
  axes = Axes.along(short)
  a = Point { x: short.a.length(), y: 0.0, z: 0.0 }
  b = wrap(Point { ..axes.measure(short.b), z: 0.0 }, a, it => it.x)
  c = wrap(wrap(axes.measure(short.c), b, it => it.y), a, it => it.x)
  Brick { axes, edges: BoxEdges { a, b, c } }
}

// Returns edges with the same images that are roughly perpendicular, and roughly in order of
// length. This is the LLL lattice reduction.
fn shortened(given: BoxEdges) -> BoxEdges {
  var a = given.a, b = given.b, c = given.c
  loop {
    axes = Axes.along(BoxEdges { a, b, c })
    b = straightened(b, a, axes.x)
    if b.dot(axes.y) < min_side_ratio * a.dot(axes.x) {
      swap(edit a, edit b)
      continue
    }

    c = straightened(straightened(c, b, axes.y), a, axes.x)
    if not c.dot(axes.z) < min_side_ratio * b.dot(axes.y) { return BoxEdges { a, b, c } }
    swap(edit b, edit c)
  }
}

// Adds the multiple of `other` that leaves the edge leaning least in this direction.
fn straightened(edge: Point, other: Point, direction: Point) -> Point {
  count = -(edge.dot(direction) / other.dot(direction)).round_half_even()
  Point {
    x: count.mul_add(other.x, edge.x),
    y: count.mul_add(other.y, edge.y),
    z: count.mul_add(other.z, edge.z),
  }
}

fn Axes.along(box: BoxEdges) -> Axes {
  x = box.a / box.a.length()
  across = box.b - x * box.b.dot(x)
  y = across / across.length()
  z = x.cross(y)
  Axes { x, y, z: if box.c.dot(z) < 0.0 { -z } else { z } }
}

fn Axes.measure(self, point: Point) -> Point {
  Point { x: point.dot(@x), y: point.dot(@y), z: point.dot(@z) }
}

// Returns the point's image in the brick, in the brick's own axes.
pub fn Brick.place(self, point: Point) -> Point {
  in_layer = wrap(@axes.measure(point), @edges.c, it => it.z)
  in_row = wrap(in_layer, @edges.b, it => it.y)
  wrap(in_row, @edges.a, it => it.x)
}

// Moves a point by whole edges, until one coordinate is within half an edge of 0. That takes one
// pass, unless it's so many edges away that their count rounds.
fn wrap(point: Point, edge: Point, coordinate: pure fn(Point) -> F64) -> Point {
  var image = point

  // The limit is just over a half, so that rounding can't bounce a point between two faces.
  while coordinate(image).abs() > 0.501 * coordinate(edge) {
    image -= edge * (coordinate(image) / coordinate(edge)).round_half_even()
  }

  image
}

// Returns the image that's `i` bricks, `j` rows and `k` layers away.
pub fn Brick.image(self, point: Point, i: F64, j: F64, k: F64) -> Point {
  BoxEdges { a, b, c } = @edges
  Point {
    x: point.x + k * c.x + j * b.x + i * a.x,
    y: point.y + k * c.y + j * b.y,
    z: point.z + k * c.z,
  }
}

pub spec fn Brick.is_image_within(
  self,
  a: Point,
  i: F64,
  j: F64,
  k: F64,
  b: Point,
  cutoff: F64,
) -> Bool {
  offset = @image(a, i, j, k) - b
  offset.dot(offset) <= cutoff * cutoff
}

// The direct distance check, between `b` and the nearest image of `a`. Place both first.
pub fn Brick.is_within(self, a: Point, b: Point, cutoff: F64) -> Bool {
  // Skipping the layers and rows that are out of reach loses nothing.
  claim result == any k in steps {
    any j in steps {
      any i in steps { @is_image_within(a, i, j, k, b, cutoff) }
    }
  }

  limit = cutoff * cutoff
  steps.any(k => {
    z = @image(a, 0.0, 0.0, k).z - b.z
    z * z <= limit and steps.any(j => {
      y = @image(a, 0.0, j, k).y - b.y
      y * y <= limit and steps.any(i => {
        x = @image(a, i, j, k).x - b.x
        x * x + y * y + z * z <= limit
      })
    })
  })
}

// Whether two placed points are no distance apart. Equal bits are the usual case, and the quick
// one. But images of a point that's on a face may be placed on opposite faces, which only the
// distance check sees through.
pub fn Brick.is_same_place(self, a: Point, b: Point) -> Bool {
  a.has_same_bits(b) or @is_within(a, b, 0.0)
}
