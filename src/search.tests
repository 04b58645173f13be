import random
import ./direct_check { check_pairs }
import ./edges { BoxEdges }
import ./samples { along, at, cube, other_edges }
import ./skewed { SkewedBox }
import ./space { BoxSize }

test "there are no pairs if either side is empty" {
  expect check_pairs(cube(9.0), along(:x, [1.0, 1.0]), each(0, 2), 1.0) == 0
}

// Says whether the grid would measure a pair, which is what takes the time.
fn is_measured(box: PeriodicBox, a: Point, b: Point, cutoff: F64) -> Bool {
  grid = Grid.new(box, cutoff, extent([a, b], [0, 1]))
  atoms_around_cells(grid, [a], [0]).has(grid.cell_of(b))
}

test "a molecule alone in a vast box doesn't have every pair measured" {
  positions = along(:x, [1.0, 51.0])
  expect not is_measured(:rectangular(cube(1.0e9)), positions[0], positions[1], 4.0)
}

test "atoms five cutoffs apart are never measured, in a box of up to 1e12 cutoffs" (seed: u32) {
  var rng = random.new(seed)
  cutoff = each(4.0e-10, 0.4, 4.0)
  sides = List.filled_by(3, _ => cutoff * F64(10).pow(1.0 + 11.0 * rng.float()))
  axis = each(0..3)

  a = sides.map(side => side * (2.0 * rng.float() - 1.0))
  var b = copy a
  b[axis] += max(5.0 * cutoff, sides[axis] / 2.0 * rng.float().powi(20))
  expect not is_measured(
    :rectangular(BoxSize { x: sides[0], y: sides[1], z: sides[2] }),
    Point { x: a[0], y: a[1], z: a[2] },
    Point { x: b[0], y: b[1], z: b[2] },
    cutoff,
  )
}

test "distant atoms in a skewed box aren't measured, whatever its edges, even vast ones" (
  seed: u32,
) {
  var rng = random.new(seed)
  upward = at(0, 0.6, 0.8)
  height = each(100.0, 1.0e9, 9.0e14)
  given = BoxEdges { a: at(100, 0, 0), b: at(50, 80, -60), c: upward * height }
  box = SkewedBox.new(other_edges(edit rng, given))

  a = given.a * rng.float() + given.b * rng.float() + given.c * rng.float().powi(20)
  direction = at(rng.normal(), rng.normal(), rng.normal())
  b = a + direction * (30.0 / direction.length())
  expect not is_measured(:skewed(box), box.turn_into_brick(a), box.turn_into_brick(b), 4.0)
}

test "a stray atom never gets atoms five cutoffs apart measured, wherever it is" (seed: u32) {
  var rng = random.new(seed)
  cutoff = each(4.0e-10, 4.0)
  for _ in 0..20 {
    // The pair is apart along x. The other sides may be too vast to have thin layers of their own.
    sides = [11.0, 14.0, 100.0].map(digits => cutoff * F64(10).pow(1.0 + digits * rng.float()))
    size = BoxSize { x: sides[0], y: sides[1], z: sides[2] }
    out = sides.map(side => side * rng.normal() * F64(10).pow(190.0 * rng.float().powi(8)))
    a = at(size.x * rng.float(), 0, 0)
    points = [a, a + at(5.0 * cutoff, 0, 0), at(out[0], out[1], out[2])]

    positions = points.map(point => size.centered_image(point))
    grid = Grid.new(:rectangular(size), cutoff, extent(positions, [0, 1, 2]))
    expect not atoms_around_cells(grid, positions, [0]).has(grid.cell_of(positions[1]))
  }
}
