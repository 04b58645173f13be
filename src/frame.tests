import random
import ./samples { along, at, cube, other_edges, whole_box, whole_point }
import ./skewed { SkewedBox }

const box = PeriodicBox.rectangular(cube(5))

fn Frame.push(edit self, first_atom: Int, slice: [Point]) {
  @add(List.filled(@measured.size, false), first_atom, slice)
}

test "slices fill a frame in any order, and again once it's begun again" {
  var frame = Frame.new(4)
  frame.begin(box)
  for x in [1.0, -0.5] {
    frame.push(3, along(:x, [4.0]))
    frame.push(0, along(:x, [x]))
    frame.push(4, [])
    expect frame.missing == 2
    frame.push(1, along(:x, [2.0, 3.0]))
    expect frame.missing == 0 and frame.measured == along(:x, [x, 2.0, -2.0, -1.0])
    frame.begin(box)
  }
}

test "a repeated atom may be at another image, and only its image in the box is kept" {
  var frame = Frame.new(4)
  frame.begin(box)
  frame.push(1, along(:x, [2.0, 3.0]))
  frame.push(0, along(:x, [1.0, 7.0, -2.0, 4.0]))
  expect frame.missing == 0 and frame.measured == along(:x, [1.0, 2.0, -2.0, -1.0])
}

test "a bad slice is refused whole" {
  var frame = Frame.new(4)
  frame.begin(box)
  frame.push(3, along(:x, [4.0]))
  before = copy frame

  outside = each(-1, 3, Int.min_value(), Int.max_value())
  expect frame.push(outside, along(:x, [1.0, 2.0])) fails :slice_out_of_range
  expect frame.push(2, along(:x, [1.0, 2.0])) fails :repeated_atom(3)
  expect frame.push(1, along(:x, [1.0, F64.nan()])) fails :not_finite(2)
  expect frame.push(0, [at(0, F64.infinity(), 0)]) fails :not_finite(0)
  expect frame.push(0, [at(0, 0, F64.nan())]) fails :not_finite(0)
  expect frame == before
}

test "a skewed box tells an atom's images from places just beside them" (seed: u32) {
  var rng = random.new(seed)
  given = other_edges(edit rng, whole_box(edit rng))
  var frame = Frame.new(1)
  skewed = PeriodicBox.skewed(SkewedBox.new(given))
  frame.make_room_for(skewed)
  frame.begin(skewed)

  // These fractions add exactly. Without them the point is often on a face.
  fractions = Point { x: 12_345.0, y: 54_321.0, z: 31_415.0 } / 65_536.0
  point = whole_point(edit rng, 30) + fractions * each(0.0, 1.0)
  frame.push(0, [point])
  Point { x: u, y: v, z: w } = whole_point(edit rng, 1000)
  image = point + given.a * u + given.b * v + given.c * w
  expect frame.is_same_place(0, image)
  expect not frame.is_same_place(0, point + Point { x: 0.0, y: 1e-9, z: 0.0 })
  expect not frame.is_same_place(0, image + given.c / 2.0)
}
