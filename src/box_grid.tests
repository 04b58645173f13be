// Many of these points are far outside the box, where a frame's never are. That's on purpose, since
// the grid is meant to match the direct check for any points. See `Axis.new`.

import random
import ./direct_check { around_borders, check_pairs }
import ./samples { Direction, along, at, cube }

test "random atoms match a direct check, in boxes from thinner than a cutoff up" (seed: u32) {
  var rng = random.new(seed)
  sides = List.filled_by(3, _ => 0.5 + 7.0 * rng.float())
  positions = List.filled_by(80, _ => {
    Point { x: 9.0 * rng.normal(), y: 9.0 * rng.normal(), z: 9.0 * rng.normal() }
  })

  check_pairs(BoxSize { x: sides[0], y: sides[1], z: sides[2] }, positions, 20, 1.0)
}

test "any finite numbers match a direct check" (box: BoxSize, points: List<Point>, cutoff: F64) {
  sides = BoxSize { x: box.x.abs(), y: box.y.abs(), z: box.z.abs() }
  positions = points.filter(point => point.is_finite())
  if sides.is_valid() and space.is_length(cutoff.abs()) {
    check_pairs(sides, positions, positions.size / 2, cutoff.abs())
  }
}

test "neighbors are found across every face, edge and corner" {
  ends = [(0.25, 9.75), (5.0, 5.0), (9.75, 0.25)]
  (x, y, z) = (ends[each(0..3)], ends[each(0..3)], ends[each(0..3)])
  positions = [Point { x: x.0, y: y.0, z: z.0 }, Point { x: x.1, y: y.1, z: z.1 }]
  expect check_pairs(cube(10.0), positions, 1, 1.0) == 1
}

test "rounding loses no pair that's a cutoff apart, on the borders of cells" {
  cutoff = each(0.1, 0.35, 1.0)
  layers = each(1..12)
  side = cutoff * F64(layers)
  places = around_borders(side * each(0.0, -1.0, 1.0e9), cutoff, layers)
  check_pairs(cube(side), along(each(Direction.all), places + places), places.size, cutoff)
}

test "the margin allows for whichever atoms have drifted, in any direction" {
  direction = each(Direction.all)
  (few_boxes, many_boxes) = each((1.0e9, 0.0), (-1.0e9, 0.0), (0.0, 1.0e9), (0.0, -1.0e9))
  cutoff = 0.35
  for layers in 4..12 {
    // The spare length covers rounding near the origin, but not far from it. With none to spare,
    // even the smallest margin would cost a layer, and the thicker ones would hide a mistake.
    side = cutoff * F64(layers) * (1.0 + 1.0e-10)
    few = around_borders(side * few_boxes, cutoff, layers)
    many = around_borders(side * many_boxes, cutoff, layers)
    expect check_pairs(cube(side), along(direction, few + many), few.size, cutoff) > 0
  }
}

test "any unit gives the same pairs, and a real one gets thin layers" {
  (unit, layers) = each((1.0e-100, 1), (1.0e-10, 10), (1.0, 10), (1.0e5, 10), (1.0e100, 1))
  positions = along(:x, [0.25, 1.0, 1.5, 10.0].map(x => x * unit))
  expect check_pairs(cube(10.5 * unit), positions, 1, unit) == 2
  expect Axis.new(10.5 * unit, unit, 1000.0 * unit).layers == layers
}

test "a cell is listed once, even where a box is too thin for three layers" {
  grid = BoxGrid.new(BoxSize { x: 1.5, y: 2.5, z: 9.5 }, 1.0, at(0, 0, 0))
  cells = grid.cells_around(Point { x: 0.0, y: 0.0, z: 0.0 })
  expect cells.size == 6 and Set.of(cells).size == 6
}

test "a vast box needs no vast grid" {
  expect check_pairs(cube(1.0e12), along(:x, [0.25, 1.0e12 - 0.25, 2.0]), 1, 1.0) == 1
}

test "atoms that have flown off hide nobody else's neighbors" {
  far = F64.max_value()
  expect check_pairs(cube(0.5), along(:x, [0.01, far, 0.49, -far, far]), 2, 0.1) >= 2
}
