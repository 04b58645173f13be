import random
import ./edges { BoxEdges }
import ./samples { Direction, along, at, cube, other_edges, staggered, whole_box }
import ./skewed { SkewedBox }

// Compares the grid with a direct check of every pair, with the first `few_count` atoms as the few.
// Returns how many pairs are close.
fn check_any_box(
  box: PeriodicBox,
  positions: [Point],
  few_count: Size,
  cutoff: F64,
) -> ignorable Int {
  few = List.filled_by(few_count, atom => Size(atom))
  many = List.filled_by(positions.size - few_count, atom => Size(few_count + atom))

  // Each atom is a group of its own, so that no pair can hide behind another.
  group_of = List.filled_by(positions.size, atom => atom)
  found = close_groups(box, positions, group_of, few, many, cutoff)
  var expected = Set<(Int, Int)>()
  for a in few {
    for b in many {
      if box.is_within(positions[a], positions[b], cutoff) { expected.add((a, b)) }
    }
  }

  expect found == expected
  found.size
}

fn check_pairs(box: BoxSize, positions: [Point], few_count: Size, cutoff: F64) -> ignorable Int {
  check_any_box(:rectangular(box), positions, few_count, cutoff)
}

test "random atoms match a direct check, in boxes from thinner than a cutoff up" (seed: u32) {
  var rng = random.new(seed)
  sides = List.filled_by(3, _ => 0.5 + 7.0 * rng.float())
  positions = List.filled_by(80, _ => {
    Point { x: 9.0 * rng.normal(), y: 9.0 * rng.normal(), z: 9.0 * rng.normal() }
  })

  check_pairs(BoxSize { x: sides[0], y: sides[1], z: sides[2] }, positions, 20, 1.0)
}

test "any finite numbers match a direct check" (box: BoxSize, points: List<Point>, cutoff: F64) {
  sides = BoxSize { x: box.x.abs(), y: box.y.abs(), z: box.z.abs() }
  positions = points.filter(point => point.is_finite())
  if sides.is_valid() and space.is_length(cutoff.abs()) {
    check_pairs(sides, positions, positions.size / 2, cutoff.abs())
  }
}

test "neighbors are found across every face, edge and corner" {
  ends = [(0.25, 9.75), (5.0, 5.0), (9.75, 0.25)]
  (x, y, z) = (ends[each(0..3)], ends[each(0..3)], ends[each(0..3)])
  positions = [Point { x: x.0, y: y.0, z: z.0 }, Point { x: x.1, y: y.1, z: z.1 }]
  expect check_pairs(cube(10.0), positions, 1, 1.0) == 1
}

// Returns places that are a cutoff apart, and the floats on either side of each.
fn around_borders(start: F64, cutoff: F64, layers: Int) -> List<F64> {
  borders = List.filled_by(layers + 1, layer => start + cutoff * F64(layer))
  borders + borders.map(x => x.nextafter(-1.0e99)) + borders.map(x => x.nextafter(1.0e99))
}

test "rounding loses no pair that's a cutoff apart, on the borders of cells" {
  cutoff = each(0.1, 0.35, 1.0)
  layers = each(1..12)
  side = cutoff * F64(layers)
  places = around_borders(side * each(0.0, -1.0, 1.0e9), cutoff, layers)
  check_pairs(cube(side), along(each(Direction.all), places + places), places.size, cutoff)
}

test "the margin allows for whichever atoms have drifted, in any direction" {
  direction = each(Direction.all)
  (few_boxes, many_boxes) = each((1.0e9, 0.0), (-1.0e9, 0.0), (0.0, 1.0e9), (0.0, -1.0e9))
  cutoff = 0.35
  for layers in 4..12 {
    // The spare length covers rounding near the origin, but not far from it. With none to spare,
    // even the smallest margin would cost a layer, and the thicker ones would hide a mistake.
    side = cutoff * F64(layers) * (1.0 + 1.0e-10)
    few = around_borders(side * few_boxes, cutoff, layers)
    many = around_borders(side * many_boxes, cutoff, layers)
    expect check_pairs(cube(side), along(direction, few + many), few.size, cutoff) > 0
  }
}

test "any unit gives the same pairs, and a real one gets thin layers" {
  (unit, layers) = each((1.0e-100, 1), (1.0e-10, 10), (1.0, 10), (1.0e5, 10), (1.0e100, 1))
  positions = along(:x, [0.25, 1.0, 1.5, 10.0].map(x => x * unit))
  expect check_pairs(cube(10.5 * unit), positions, 1, unit) == 2
  expect Axis.new(10.5 * unit, unit, 1000.0 * unit).layers == layers
}

test "a cell is listed once, even where a box is too thin for three layers" {
  grid = BoxGrid.new(BoxSize { x: 1.5, y: 2.5, z: 9.5 }, 1.0, at(0, 0, 0))
  cells = grid.cells_around(Point { x: 0.0, y: 0.0, z: 0.0 })
  expect cells.size == 6 and Set.of(cells).size == 6
}

test "a vast box needs no vast grid" {
  expect check_pairs(cube(1.0e12), along(:x, [0.25, 1.0e12 - 0.25, 2.0]), 1, 1.0) == 1
}

test "atoms that have flown off hide nobody else's neighbors" {
  far = F64.max_value()
  expect check_pairs(cube(0.5), along(:x, [0.01, far, 0.49, -far, far]), 2, 0.1) >= 2
}

test "there are no pairs if either side is empty" {
  expect check_pairs(cube(9.0), along(:x, [1.0, 1.0]), each(0, 2), 1.0) == 0
}

// Says whether the grid would measure a pair, which is what takes the time.
fn is_measured(box: PeriodicBox, a: Point, b: Point, cutoff: F64) -> Bool {
  grid = Grid.new(box, cutoff, extent([a, b], [0, 1]))
  grid.atoms_around_cells([a], [0]).has(grid.cell_of(b))
}

test "a molecule alone in a vast box doesn't have every pair measured" {
  positions = along(:x, [1.0, 51.0])
  expect not is_measured(:rectangular(cube(1.0e9)), positions[0], positions[1], 4.0)
}

test "atoms five cutoffs apart are never measured, in a box of up to 1e12 cutoffs" (seed: u32) {
  var rng = random.new(seed)
  cutoff = each(4.0e-10, 0.4, 4.0)
  sides = List.filled_by(3, _ => cutoff * F64(10).pow(1.0 + 11.0 * rng.float()))
  axis = each(0..3)

  a = sides.map(side => side * (2.0 * rng.float() - 1.0))
  var b = copy a
  b[axis] += max(5.0 * cutoff, sides[axis] / 2.0 * rng.float().powi(20))
  expect not is_measured(
    :rectangular(BoxSize { x: sides[0], y: sides[1], z: sides[2] }),
    Point { x: a[0], y: a[1], z: a[2] },
    Point { x: b[0], y: b[1], z: b[2] },
    cutoff,
  )
}

test "random atoms in a skewed box match a direct check, in any unit" (seed: u32) {
  var rng = random.new(seed)
  unit = each(1.0e-15, 1.0, 1.0e13)
  BoxEdges { a, b, c } = whole_box(edit rng)
  box = SkewedBox.new(BoxEdges { a: a * unit, b: b * unit, c: c * unit })
  positions = List.filled_by(40, _ => {
    box.bring_near(at(rng.normal(), rng.normal(), rng.normal()) * 50.0 * unit)
  })

  check_any_box(:skewed(box), positions, 10, unit * (0.1 + 5.0 * rng.float()))
}

test "in a skewed box, a tiny cutoff only joins atoms that coincide, and a vast one joins all" {
  (cutoff, pairs) = each((1.5e-154, 1), (1.0e-15, 1), (1.0e15, 3), (1.3e154, 3))
  box = SkewedBox.new(staggered)
  expect check_any_box(:skewed(box), along(:y, [3.0, 3.0, 3.001, -7.0]), 1, cutoff) == pairs
}

test "rounding loses no pair that's a cutoff apart in a skewed box" {
  cutoff = each(0.35, 1.0, 2.5)
  box = SkewedBox.new(staggered)
  start = each(-10.0, -4.0 * cutoff, -4.0 * OpenAxis.new(cutoff, 10.0).reach, 10.0 - 4.0 * cutoff)
  points = along(each(Direction.all), around_borders(start, cutoff, 8))
  positions = points.map(point => box.bring_near(point))
  expect check_any_box(:skewed(box), positions + positions, points.size, cutoff) > 0
}

test "a cell is listed once, even where many images of an atom are near it" {
  grid = BrickGrid.new(Brick.new(staggered), 9.0, at(10, 10, 10))
  cells = grid.cells_around(at(4, 4, 4))
  expect cells.size == 4 * 4 * 4 and Set.of(cells).size == cells.size
}

test "distant atoms in a skewed box aren't measured, whatever its edges, even vast ones" (
  seed: u32,
) {
  var rng = random.new(seed)
  upward = at(0, 0.6, 0.8)
  height = each(100.0, 1.0e9, 9.0e14)
  given = BoxEdges { a: at(100, 0, 0), b: at(50, 80, -60), c: upward * height }
  box = SkewedBox.new(other_edges(edit rng, given))

  a = given.a * rng.float() + given.b * rng.float() + given.c * rng.float().powi(20)
  direction = at(rng.normal(), rng.normal(), rng.normal())
  b = a + direction * (30.0 / direction.length())
  expect not is_measured(:skewed(box), box.bring_near(a), box.bring_near(b), 4.0)
}

test "a stray atom never gets atoms five cutoffs apart measured, wherever it is" (seed: u32) {
  var rng = random.new(seed)
  cutoff = each(4.0e-10, 4.0)
  for _ in 0..20 {
    // The pair is apart along x. The other sides may be too vast to have thin layers of their own.
    sides = [11.0, 14.0, 100.0].map(digits => cutoff * F64(10).pow(1.0 + digits * rng.float()))
    size = BoxSize { x: sides[0], y: sides[1], z: sides[2] }
    out = sides.map(side => side * rng.normal() * F64(10).pow(190.0 * rng.float().powi(8)))
    a = at(size.x * rng.float(), 0, 0)
    points = [a, a + at(5.0 * cutoff, 0, 0), at(out[0], out[1], out[2])]

    positions = points.map(point => size.bring_near(point))
    grid = Grid.new(:rectangular(size), cutoff, extent(positions, [0, 1, 2]))
    expect not grid.atoms_around_cells(positions, [0]).has(grid.cell_of(positions[1]))
  }
}
