// The grid for a skewed box. A brick's faces join with a shift, so its cells don't wrap around.
// Instead, an atom is listed around each of its images that comes near the other atoms.

part of grid

// Nothing here depends on the brick's size, so a vast edge costs nothing.
type BrickGrid {
  brick: Brick,
  // No atom is further from the origin than this, along each axis.
  extent: Point,
  // The cutoff, with room for the rounding in the distance check. A layer is this thick.
  reach: F64,
  inverse_reach: F64,
}

fn BrickGrid.new(brick: Brick, cutoff: F64, extent: Point) -> BrickGrid {
  reach = reach_of(cutoff)
  BrickGrid { brick, extent, reach, inverse_reach: 1.0 / reach }
}

// The proof about rounding needs a cutoff of at least 1e-15. Thicker layers can't lose a pair.
fn reach_of(cutoff: F64) -> F64 { max(cutoff, 1e-15) * 1.001 }

fn BrickGrid.cell_of(self, point: Point) -> Cell {
  (@layer_of(point.x), @layer_of(point.y), @layer_of(point.z))
}

fn BrickGrid.layer_of(self, coordinate: F64) -> Layer {
  (coordinate * @inverse_reach).floor().to_int_clamped(-last_layer, last_layer)
}

// Returns the cells in which an atom could be close to an image of the point, once each.
fn BrickGrid.cells_around(self, point: Point) -> List<Cell> {
  var cells = List<Cell>()
  for k in steps {
    zs = @layers_around(@brick.image(point, 0.0, 0.0, k).z, @extent.z)
    if zs.is_empty() { continue }
    for j in steps {
      ys = @layers_around(@brick.image(point, 0.0, j, k).y, @extent.y)
      if ys.is_empty() { continue }
      for i in steps {
        xs = @layers_around(@brick.image(point, i, j, k).x, @extent.x)
        if xs.is_empty() { continue }
        cells.append(block(xs, ys, zs).filter(cell => not cells.has(cell)))
      }
    }
  }

  cells
}

// Returns the layers that are within reach of the coordinate, and within `extent` of the origin.
fn BrickGrid.layers_around(self, coordinate: F64, extent: F64) -> List<Layer> {
  (low, high) = (max(coordinate - @reach, -extent), min(coordinate + @reach, extent))
  var layers = List<Layer>()
  if low <= high {
    for layer in @layer_of(low)..=@layer_of(high) { layers.push(layer) }
  }

  layers
}
