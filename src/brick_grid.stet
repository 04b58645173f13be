// The grid for a skewed box. A brick's faces join with a shift, so its cells don't wrap around.
// Instead, an atom is listed around each of its images that comes near the other atoms.

import ./brick { Brick, steps }
import ./cells { Cell, Layer, block, last_layer }
import ./space { Point }
import ./square_lemmas { each_square_is_bounded, root_is_bounded }

// Nothing here depends on the brick's size, so a vast edge costs nothing.
pub type BrickGrid { brick: Brick, x: OpenAxis, y: OpenAxis, z: OpenAxis }

pub fn BrickGrid.new(brick: Brick, cutoff: F64, extent: Point) -> BrickGrid {
  BrickGrid {
    brick,
    x: OpenAxis.new(cutoff, extent.x),
    y: OpenAxis.new(cutoff, extent.y),
    z: OpenAxis.new(cutoff, extent.z),
  }
}

pub fn BrickGrid.cell_of(self, point: Point) -> Cell {
  (@x.layer_of(point.x), @y.layer_of(point.y), @z.layer_of(point.z))
}

// The cell is within reach of one of the point's images.
pub spec fn BrickGrid.is_around(self, point: Point, cell: Cell) -> Bool {
  any k in steps { @is_around_layer(point, k, cell) }
}

spec fn BrickGrid.is_around_layer(self, point: Point, k: F64, cell: Cell) -> Bool {
  @z.reaches(@brick.image(point, 0.0, 0.0, k).z, cell.2)
    and any j in steps { @is_around_row(point, j, k, cell) }
}

spec fn BrickGrid.is_around_row(self, point: Point, j: F64, k: F64, cell: Cell) -> Bool {
  @y.reaches(@brick.image(point, 0.0, j, k).y, cell.1)
    and any i in steps { @x.reaches(@brick.image(point, i, j, k).x, cell.0) }
}

// Returns the cells in which an atom could be close to an image of the point, once each.
pub fn BrickGrid.cells_around(self, point: Point) -> List<Cell> {
  claim every cell: Cell { result.has(cell) == @is_around(point, cell) }

  var cells = List<Cell>()
  for layers_done, k in steps {
    invariant every cell: Cell {
      cells.has(cell) == any layer in steps[..layers_done] { @is_around_layer(point, layer, cell) }
    }

    zs = @z.layers_around(@brick.image(point, 0.0, 0.0, k).z)
    if zs.is_empty() { continue }

    spec before = cells
    for rows_done, j in steps {
      invariant every cell: Cell {
        cells.has(cell)
          == (before.has(cell)
            or (zs.has(cell.2)
              and any row in steps[..rows_done] { @is_around_row(point, row, k, cell) }))
      }

      ys = @y.layers_around(@brick.image(point, 0.0, j, k).y)
      if ys.is_empty() { continue }
      add_new(edit cells, block(@layers_along_row(point, j, k), ys, zs))
    }
  }

  cells
}

// Returns the layers along x that are within reach of a row of the point's images, once each.
fn BrickGrid.layers_along_row(self, point: Point, j: F64, k: F64) -> List<Layer> {
  claim every layer: Layer {
    result.has(layer) == any i in steps { @x.reaches(@brick.image(point, i, j, k).x, layer) }
  }

  var layers = List<Layer>()
  for done, i in steps {
    invariant every layer: Layer {
      layers.has(layer)
        == any step in steps[..done] { @x.reaches(@brick.image(point, step, j, k).x, layer) }
    }

    add_new(edit layers, @x.layers_around(@brick.image(point, i, j, k).x))
  }

  layers
}

fn add_new<T: Plain + Equal>(edit items: List<T>, more: [T]) {
  from more

  claim every item: T { items.has(item) == ((old items).has(item) or more.has(item)) }

  items.append(more.filter(item => not items.has(item)))
}

// One side of a brick, cut into layers that are numbered both ways from its middle.
type OpenAxis {
  // No atom is further from the middle than this.
  extent: F64,
  // The cutoff, with room for the rounding in the distance check. A layer is this thick.
  reach: F64,
  inverse_reach: F64,
  last: Layer,
} where last >= 0

fn OpenAxis.new(cutoff: F64, extent: F64) -> OpenAxis {
  reach = cutoff * 1.001

  // The proof about rounding covers these sizes. One layer is slow, but can't lose a pair.
  last = if 1e-15 <= cutoff <= 1e15 and extent <= 1e20 { last_layer } else { 0 }
  OpenAxis { extent, reach, inverse_reach: 1.0 / reach, last }
}

// However this rounds, it keeps coordinates in order, which is all that `layers_around` needs.
fn OpenAxis.layer_of(self, coordinate: F64) -> Layer {
  (coordinate * @inverse_reach).floor().to_int_clamped(-@last, @last)
}

// Returns the ends of the stretch in which an atom could be within reach. It may be empty.
fn OpenAxis.span_around(self, coordinate: F64) -> (F64, F64) {
  if @last == 0 { return (0.0, 0.0) }
  (max(coordinate - @reach, -@extent), min(coordinate + @reach, @extent))
}

spec fn OpenAxis.reaches(self, coordinate: F64, layer: Layer) -> Bool {
  opaque
  (low, high) = @span_around(coordinate)
  low <= high and @layer_of(low) <= layer <= @layer_of(high)
}

fn OpenAxis.layers_around(self, coordinate: F64) -> List<Layer> {
  claim every layer: Layer { result.has(layer) == @reaches(coordinate, layer) }

  (low, high) = @span_around(coordinate)
  if not low <= high { return [] }

  first = @layer_of(low)
  var layers = List<Layer>()
  for next in first..@layer_of(high) + 1 { layers.push(next) }

  layers
}

// Rounding never hides an atom that passes the distance check.
pub proof fn close_images_reach(brick: Brick, cutoff: F64, extent: Point, a: Point, b: Point) {
  require b.is_bounded(extent), brick.is_within(a, b, cutoff)

  spec grid = BrickGrid.new(brick, cutoff, extent)
  claim grid.is_around(a, grid.cell_of(b))

  prove every k in steps {
    every j in steps {
      every i in steps {
        if brick.is_image_within(a, i, j, k, b, cutoff) {
          grid.x.reaches(brick.image(a, i, j, k).x, grid.x.layer_of(b.x))
            and grid.y.reaches(brick.image(a, 0.0, j, k).y, grid.y.layer_of(b.y))
            and grid.z.reaches(brick.image(a, 0.0, 0.0, k).z, grid.z.layer_of(b.z))
        }
      }
    }
  } by {
    close_points_reach(cutoff, extent, brick.image(a, i, j, k), b)
  }
}

proof fn close_points_reach(cutoff: F64, extent: Point, a: Point, b: Point) {
  require b.is_bounded(extent), (a - b).dot(a - b) <= cutoff * cutoff
  claim is_reached(cutoff, extent.x, a.x, b.x)
    and is_reached(cutoff, extent.y, a.y, b.y)
    and is_reached(cutoff, extent.z, a.z, b.z)

  // Points that are close are close along each axis, and the argument is the same for all three.
  each_square_is_bounded(a.x - b.x, a.y - b.y, a.z - b.z, cutoff * cutoff)
  close_layers_reach(cutoff, extent.x, a.x, b.x)
  close_layers_reach(cutoff, extent.y, a.y, b.y)
  close_layers_reach(cutoff, extent.z, a.z, b.z)
}

spec fn is_reached(cutoff: F64, extent: F64, a: F64, b: F64) -> Bool {
  axis = OpenAxis.new(cutoff, extent)
  axis.reaches(a, axis.layer_of(b))
}

proof fn close_layers_reach(cutoff: F64, extent: F64, a: F64, b: F64) {
  require not b.abs() > extent, (a - b) * (a - b) <= cutoff * cutoff
  claim is_reached(cutoff, extent, a, b)

  axis = OpenAxis.new(cutoff, extent)
  if axis.last > 0 {
    root_is_bounded(a - b, cutoff)
    prove b.abs() <= 1e20
    reach_covers(cutoff, a, b)
    (low, high) = axis.span_around(a)
    prove low <= b <= high
    prove 1e-16 <= axis.inverse_reach <= 1e16
    layers_keep_order(axis, low, b)
    layers_keep_order(axis, b, high)
  }
}

proof fn reach_covers(cutoff: F64, a: F64, b: F64) {
  require 1e-15 <= cutoff <= 1e15, b.abs() <= 1e20, (a - b).abs() <= cutoff * 1.000000000000001
  claim a - cutoff * 1.001 <= b <= a + cutoff * 1.001
}

proof fn layers_keep_order(axis: OpenAxis, a: F64, b: F64) {
  require a <= b, 1e-16 <= axis.inverse_reach <= 1e16
  claim axis.layer_of(a) <= axis.layer_of(b)

  prove a * axis.inverse_reach <= b * axis.inverse_reach
  prove (a * axis.inverse_reach).floor() <= (b * axis.inverse_reach).floor()
}
