import random
import ./direct_check { around_borders, check_any_box }
import ./edges { BoxEdges }
import ./samples { Direction, along, at, staggered, whole_box }
import ./skewed { SkewedBox }

test "random atoms in a skewed box match a direct check, in any unit" (seed: u32) {
  var rng = random.new(seed)
  unit = each(1.0e-15, 1.0, 1.0e13)
  BoxEdges { a, b, c } = whole_box(edit rng)
  box = SkewedBox.new(BoxEdges { a: a * unit, b: b * unit, c: c * unit })
  positions = List.filled_by(40, _ => {
    box.turn_into_brick(at(rng.normal(), rng.normal(), rng.normal()) * 50.0 * unit)
  })

  check_any_box(:skewed(box), positions, 10, unit * (0.1 + 5.0 * rng.float()))
}

test "in a skewed box, a tiny cutoff only joins atoms that coincide, and a vast one joins all" {
  (cutoff, pairs) = each((1.5e-154, 1), (1.0e-15, 1), (1.0e15, 3), (1.3e154, 3))
  box = SkewedBox.new(staggered)
  expect check_any_box(:skewed(box), along(:y, [3.0, 3.0, 3.001, -7.0]), 1, cutoff) == pairs
}

test "rounding loses no pair that's a cutoff apart in a skewed box" {
  cutoff = each(0.35, 1.0, 2.5)
  box = SkewedBox.new(staggered)
  start = each(-10.0, -4.0 * cutoff, -4.0 * OpenAxis.new(cutoff, 10.0).reach, 10.0 - 4.0 * cutoff)
  points = along(each(Direction.all), around_borders(start, cutoff, 8))
  positions = points.map(point => box.turn_into_brick(point))
  expect check_any_box(:skewed(box), positions + positions, points.size, cutoff) > 0
}

test "a cell is listed once, even where many images of an atom are near it" {
  grid = BrickGrid.new(Brick.new(staggered), 9.0, at(10, 10, 10))
  cells = grid.cells_around(at(4, 4, 4))
  expect cells.size == 4 * 4 * 4 and Set.of(cells).size == cells.size
}
