import ./samples { at }

const box = BoxSize { x: 10.0, y: 20.0, z: 30.0 }

test "atoms exactly a cutoff apart are within it" {
  expect box.is_within(at(1.0, 1.0, 1.0), at(2.0, 3.0, 3.0), 3.0)
  expect not box.is_within(at(1.0, 1.0, 1.0), at(2.0, 3.0, 3.0), 2.999)
}

test "distance is measured across a corner, by each side's own length" {
  expect box.is_within(at(0.5, 1.0, 1.0), at(9.5, 19.0, 29.0), 3.0)
  expect not box.is_within(at(0.5, 1.0, 1.0), at(9.5, 19.0, 29.0), 2.999)
}

test "an atom may have drifted many boxes away" {
  expect box.is_within(at(1.0, 1.0, 1.0), at(-98.0, 203.0, 3003.0), 3.0)
  expect not box.is_within(at(1.0, 1.0, 1.0), at(-98.0, 203.0, 3003.0), 2.999)
}

type Coordinate = Int where -40 <= it <= 40
type Side = Int where 1 <= it <= 12
type Span { from: Coordinate, to: Coordinate, side: Side }

// Tries the images one by one, in whole numbers, so it shares no formula with the library.
fn Span.shortest(self) -> Int {
  var shortest = Int.max_value()
  for boxes in -80..=80 {
    shortest = min(shortest, (@to + boxes * @side - @from).abs())
  }

  shortest
}

test "the distance is the shortest to any image" (x: Span, y: Span, z: Span) {
  sides = BoxSize { x: F64(x.side), y: F64(y.side), z: F64(z.side) }
  a = at(F64(x.from), F64(y.from), F64(z.from))
  b = at(F64(x.to), F64(y.to), F64(z.to))
  squared = [x, y, z].sum(span => span.shortest().pow(2))

  for eighths in 1..=88 {
    expect sides.is_within(a, b, F64(eighths) / 8.0) == (64 * squared <= eighths * eighths)
  }
}

test is_length {
  4.5            => true
  4.5e-10        => true
  1.5e-154       => true
  1.3e154        => true
  1.4e-154       => false
  1.4e154        => false
  0.0            => false
  -1.0           => false
  1.0e-200       => false
  1.0e200        => false
  F64.infinity() => false
  F64.nan()      => false
}

fn BoxSize.are_images(self, a: Point, b: Point) -> Bool {
  @centered_image(a).has_same_bits(@centered_image(b))
}

test "points are images just when they're whole sides apart" (a: Coordinate, b: Coordinate) {
  (from, to) = (at(F64(a), F64(a), F64(a)), F64(b))
  expect box.are_images(from, Point { ..from, x: to }) == ((a - b) % 10 == 0)
  expect box.are_images(from, Point { ..from, y: to }) == ((a - b) % 20 == 0)
  expect box.are_images(from, Point { ..from, z: to }) == ((a - b) % 30 == 0)
}

test "a point that was rounded on its way to another box isn't an image" {
  (x, side) = (each(0.1, -0.1, 1e-300), each(10.0, -10.0))
  expect not box.are_images(at(x, 0.0, 0.0), at(x + side, 0.0, 0.0))
  expect box.are_images(at(x + side - side, 0.0, 0.0), at(x + side, 0.0, 0.0))
}

test "any finite point is brought into the box, and its slow way gives the same bits" (
  size: BoxSize,
  point: Point,
) {
  sides = BoxSize { x: size.x.abs(), y: size.y.abs(), z: size.z.abs() }
  if not sides.is_valid() or not point.is_finite() { return }

  image = sides.centered_image(point)
  expect image.has_same_bits(sides.centered_image_slowly(point))
  for (coordinate, side) in [(image.x, sides.x), (image.y, sides.y), (image.z, sides.z)] {
    expect -side / 2.0 <= coordinate < side / 2.0
  }
}

test "both faces are one place, and so are both zeros" {
  expect box.centered_image(at(each(5.0, -5.0, 15.0), each(0.0, -0.0, -20.0), 0.0))
    .has_same_bits(at(-5.0, 0.0, 0.0))
  expect box.centered_image(at(each(0.0, -0.0, -10.0), 0.0, 0.0)).has_same_bits(at(0.0, 0.0, 0.0))
}
