// Finds the pairs of atoms that are close together, without measuring every pair.

part rounding

import ./space { BoxSize, Point }

// Visits each pair of an atom in `few` and one in `many` that are within `cutoff`, once. Atoms are
// indexes into `positions`.
//
// A ligand is tiny beside the protein and the water. So each of the few is listed in its own cell
// and in all those around it, and each of the many then costs one lookup, which mostly finds
// nothing. Empty cells aren't stored, so the size of the box costs nothing.
pub fn each_close_pair(
  box: BoxSize,
  positions: [Point],
  few: [Size],
  many: [Size],
  cutoff: F64,
  visit: fn(Size, Size),
) {
  require box.is_valid(), space.is_length(cutoff)

  if few.is_empty() { return }
  grid = Grid.new(box, cutoff, max(extent(positions, few), extent(positions, many)))

  var candidates = Map<Int, List<Size>>()
  for atom in few {
    grid.each_cell_around(positions[atom], cell => candidates.get_or_insert(cell, []).push(atom))
  }

  for other in many {
    position = positions[other]
    nearby = candidates.get(grid.cell_of(position)) else continue
    for atom in nearby {
      if box.is_within(positions[atom], position, cutoff) { visit(atom, other) }
    }
  }
}

// The largest magnitude of any coordinate of these atoms.
fn extent(positions: [Point], atoms: [Size]) -> F64 {
  var largest = 0.0
  for atom in atoms {
    point = positions[atom]
    largest = max(largest, max(point.x.abs(), max(point.y.abs(), point.z.abs())))
  }

  largest
}

type Grid { x: Axis, y: Axis, z: Axis }

fn Grid.new(box: BoxSize, cutoff: F64, extent: F64) -> Grid {
  Grid {
    x: Axis.new(box.x, cutoff, extent),
    y: Axis.new(box.y, cutoff, extent),
    z: Axis.new(box.z, cutoff, extent),
  }
}

fn Grid.cell_of(self, point: Point) -> Int {
  cell_at(@x.layer_of(point.x), @y.layer_of(point.y), @z.layer_of(point.z))
}

// Visits the point's cell and those that touch it, once each.
fn Grid.each_cell_around(self, point: Point, visit: fn(Int)) {
  ys = @y.layers_around(point.y)
  zs = @z.layers_around(point.z)
  for x in @x.layers_around(point.x) {
    for y in ys {
      for z in zs { visit(cell_at(x, y, z)) }
    }
  }
}

// This lets a cell's three layers share an Int. A longer side just gets thicker layers.
const max_layers = 1 << 20

type Layer = Int where 0 <= it < max_layers
type LayerCount = Int where 1 <= it <= max_layers

fn cell_at(x: Layer, y: Layer, z: Layer) -> Int { (x * max_layers + y) * max_layers + z }

// One side of the box, cut into equal layers of cells.
type Axis { inverse_side: F64, layers: LayerCount }

fn Axis.new(side: F64, cutoff: F64, extent: F64) -> Axis {
  // One layer is slow, but can't lose a pair.
  if not is_in_range(side, cutoff, extent) { return Axis { inverse_side: 1.0 / side, layers: 1 } }

  // Layers are thicker than the cutoff by more than all the rounding in `layer_of` and in the
  // distance check. Otherwise two atoms that pass the check could land two layers apart.
  margin = 1e-13 * (extent + side)
  Axis {
    inverse_side: 1.0 / side,
    layers: (side / (cutoff + margin)).to_int_clamped(1, max_layers),
  }
}

// The proof about rounding covers these sizes, which allow any unit from meters to femtometers.
fn is_in_range(side: F64, cutoff: F64, extent: F64) -> Bool {
  1e-15 <= cutoff <= side <= 1e15 and extent <= 1e15
}

fn Axis.layer_of(self, coordinate: F64) -> Layer { layer_at(coordinate * @inverse_side, @layers) }

fn layer_at(turns: F64, layers: LayerCount) -> Layer {
  // Just below a face the fraction can round up to 1, which still belongs to the last layer.
  ((turns - turns.floor()) * F64(layers)).to_int_clamped(0, layers - 1)
}

// With fewer than three layers, the one before is also the one after, and is only listed once.
fn Axis.layers_around(self, coordinate: F64) -> List<Layer> {
  before = @layer_of(coordinate) - 1
  List.filled_by(min(3, @layers), step => Layer((before + step).floor_mod(@layers)))
}
