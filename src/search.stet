// Finds the pairs of atoms that are close together, without measuring every pair.

import ./cells { Cell }
import ./grid { Grid, close_points_are_around }
import ./periodic { PeriodicBox }
import ./space { Point }

// The direct distance check of two atoms, which are indexes into `positions`.
pub spec fn are_close(box: PeriodicBox, positions: [Point], a: Int, b: Int, cutoff: F64) -> Bool {
  opaque
  0 <= a < positions.size
    and 0 <= b < positions.size
    and box.is_within(positions[a], positions[b], cutoff)
}

// Returns the groups of each pair of an atom in `few` and one in `many` that are within `cutoff`.
//
// A ligand is tiny beside the protein and the water. So each of the few is listed in its own cell
// and in all those around it, and each of the many then costs one lookup, which mostly finds
// nothing. Empty cells aren't stored, so a box of up to 1e12 cutoffs costs nothing extra.
pub fn close_groups(
  box: PeriodicBox,
  positions: [Point],
  group_of: [Int],
  few: [Size],
  many: [Size],
  cutoff: F64,
) -> Set<(Int, Int)> {
  require box.is_valid(), space.is_length(cutoff), group_of.size == positions.size
  proved require every atom in few { atom < positions.size }
  proved require every atom in many { atom < positions.size }

  // The grid finds just what a direct check of every pair would.
  claim every pair: (Int, Int) {
    result.has(pair) == any b in many {
      any a in few { is_link(box, positions, group_of, cutoff, a, b, pair) }
    }
  }

  if few.is_empty() { return Set() }
  largest = larger(extent(positions, few), extent(positions, many))
  grid = Grid.new(box, cutoff, largest)
  candidates = atoms_around_cells(grid, positions, few)

  var pairs = Set<(Int, Int)>()
  for done, other in many {
    invariant every pair: (Int, Int) {
      pairs.has(pair) == any b in many[..done] {
        any a in few { is_link(box, positions, group_of, cutoff, a, b, pair) }
      }
    }

    position = positions[other]
    cell = grid.cell_of(position)

    // No close atom is missed by looking in this cell alone.
    prove every atom in few {
      if are_close(box, positions, atom, other, cutoff) { is_listed(candidates, cell, atom) }
    } by {
      close_points_are_around(box, cutoff, largest, positions[atom], position)
    }

    nearby = candidates.get(cell) else continue
    spec before = pairs
    for tried, atom in nearby {
      invariant every pair: (Int, Int) {
        pairs.has(pair)
          == (before.has(pair) or any a in nearby[..tried] {
            is_link(box, positions, group_of, cutoff, a, other, pair)
          })
      }

      if box.is_within(positions[atom], position, cutoff) {
        pairs.add((group_of[atom], group_of[other]))
      }
    }
  }

  pairs
}

// Atoms `a` and `b` are close, and are in this pair of groups.
pub spec fn is_link(
  box: PeriodicBox,
  positions: [Point],
  group_of: [Int],
  cutoff: F64,
  a: Size,
  b: Size,
  pair: (Int, Int),
) -> Bool {
  group_of.get(a) == pair.0
    and group_of.get(b) == pair.1
    and are_close(box, positions, a, b, cutoff)
}

// The largest magnitude of these atoms' coordinates, along each axis.
fn extent(positions: [Point], atoms: [Size]) -> Point {
  proved require every atom in atoms { atom < positions.size }
  claim every atom in atoms { positions[atom].is_bounded(result) }
  claim result.x >= 0.0 and result.y >= 0.0 and result.z >= 0.0

  var largest = Point { x: 0.0, y: 0.0, z: 0.0 }
  for atom in atoms { largest = larger(largest, positions[atom].abs()) }

  largest
}

// This runs for every atom, and `max` takes several times as long, since it looks out for NaN.
fn larger(a: Point, b: Point) -> Point {
  Point {
    x: if b.x > a.x { b.x } else { a.x },
    y: if b.y > a.y { b.y } else { a.y },
    z: if b.z > a.z { b.z } else { a.z },
  }
}

spec fn is_listed(cells: Map<Cell, List<Size>>, cell: Cell, atom: Size) -> Bool {
  cells.get(cell) is some(atoms) and atoms.has(atom)
}

// Lists each atom in its own cell and in those that touch it.
fn atoms_around_cells(grid: Grid, positions: [Point], atoms: [Size]) -> Map<Cell, List<Size>> {
  proved require every atom in atoms { atom < positions.size }
  claim every cell: Cell {
    every atom: Size {
      is_listed(result, cell, atom) == (atoms.has(atom) and grid.is_around(positions[atom], cell))
    }
  }

  var cells = Map<Cell, List<Size>>()
  for atom in atoms {
    list_in_cells(edit cells, atom, grid.cells_around(positions[atom]))
  }

  cells
}

fn list_in_cells(edit cells: Map<Cell, List<Size>>, atom: Size, chosen: [Cell]) {
  claim every cell: Cell {
    every other: Size {
      is_listed(cells, cell, other)
        == (is_listed(old cells, cell, other) or (other == atom and chosen.has(cell)))
    }
  }

  for cell in chosen { cells.get_or_insert(cell, []).push(atom) }
}
