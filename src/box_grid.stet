// The grid for a rectangular box. Its cells wrap around, as the box does.

part box_grid_proof

import ./cells { Cell, Layer, block, is_in_block }
import ./space { BoxSize, Point }
import ./square_lemmas { each_square_is_bounded, root_is_bounded }

pub type BoxGrid { x: Axis, y: Axis, z: Axis }

// Each axis goes by its own extent, so that an atom far along a vast side thickens no other's
// layers.
pub fn BoxGrid.new(box: BoxSize, cutoff: F64, extent: Point) -> BoxGrid {
  BoxGrid {
    x: Axis.new(box.x, cutoff, extent.x),
    y: Axis.new(box.y, cutoff, extent.y),
    z: Axis.new(box.z, cutoff, extent.z),
  }
}

pub fn BoxGrid.cell_of(self, point: Point) -> Cell {
  (@x.layer_of(point.x), @y.layer_of(point.y), @z.layer_of(point.z))
}

// The cell is the point's own, or touches it.
pub spec fn BoxGrid.is_around(self, point: Point, cell: Cell) -> Bool {
  opaque
  is_in_block(cell, @x.layers_around(point.x), @y.layers_around(point.y), @z.layers_around(point.z))
}

// Returns the point's cell and those that touch it, once each.
pub fn BoxGrid.cells_around(self, point: Point) -> List<Cell> {
  claim every cell: Cell { result.has(cell) == @is_around(point, cell) }

  block(@x.layers_around(point.x), @y.layers_around(point.y), @z.layers_around(point.z))
}

// The margin in `Axis.new` keeps a side to fewer layers than this, so this never thickens them.
const max_layers = 1 << 44

type LayerCount = Int where 1 <= it <= max_layers

// One side of the box, cut into equal layers of cells.
type Axis { inverse_side: F64, layers: LayerCount }

// A frame keeps its atoms within half a side of 0, so in a real run `extent` is never more than
// that. But this is only tested, and the proof that the grid loses no pair mustn't rest on it. So
// the allowance for a larger extent is needed: it's what lets that proof cover any points at all.
fn Axis.new(side: F64, cutoff: F64, extent: F64) -> Axis {
  // One layer is slow, but can't lose a pair.
  if not is_in_range(side, cutoff, extent) { return Axis { inverse_side: 1.0 / side, layers: 1 } }

  // Layers are thicker than the cutoff by more than all the rounding in `layer_of` and in the
  // distance check. Otherwise two atoms that pass the check could land two layers apart.
  margin = 1e-13 * (extent + side)
  Axis {
    inverse_side: 1.0 / side,
    layers: (side / (cutoff + margin)).to_int_clamped(1, max_layers),
  }
}

// The proof about rounding covers these sizes, which allow any unit from meters to femtometers.
fn is_in_range(side: F64, cutoff: F64, extent: F64) -> Bool {
  1e-15 <= cutoff <= side <= 1e15 and extent <= 1e15
}

fn Axis.layer_of(self, coordinate: F64) -> Layer { layer_at(coordinate * @inverse_side, @layers) }

fn layer_at(turns: F64, layers: LayerCount) -> Layer {
  // Just below a face the fraction can round up to 1, which still belongs to the last layer.
  ((turns - turns.floor()) * F64(layers)).to_int_clamped(0, layers - 1)
}

// With fewer than three layers, the one before is also the one after, and is only listed once.
fn Axis.layers_around(self, coordinate: F64) -> List<Layer> {
  claim every layer: Layer {
    result.has(layer)
      == (0 <= layer < @layers and layers_touch(@layer_of(coordinate), layer, @layers))
  }

  before = @layer_of(coordinate) - 1
  List.filled_by(min(3, @layers), step => Layer((before + step).floor_mod(@layers)))
}

// The layers are the same, are next to each other, or meet at the box's faces.
spec fn layers_touch(a: Int, b: Int, layers: Int) -> Bool {
  -1 <= a - b <= 1 or a - b == layers - 1 or b - a == layers - 1
}
