// Chooses the grid that suits a frame's box.

import ./box_grid { BoxGrid, close_cells_touch }
import ./brick_grid { BrickGrid, close_images_reach }
import ./cells { Cell }
import ./periodic { PeriodicBox }
import ./space { Point }

pub type Grid = rectangular(BoxGrid) | skewed(BrickGrid)

// `extent` is the largest magnitude of the points' coordinates, along each axis.
pub fn Grid.new(box: PeriodicBox, cutoff: F64, extent: Point) -> Grid {
  match box {
    :rectangular(size) => :rectangular(BoxGrid.new(size, cutoff, extent))
    :skewed(skewed) => :skewed(BrickGrid.new(skewed.brick, cutoff, extent))
  }
}

pub fn Grid.cell_of(self, point: Point) -> Cell {
  match self {
    :rectangular(grid) => grid.cell_of(point)
    :skewed(grid) => grid.cell_of(point)
  }
}

// A point that's close to this one could be in the cell.
pub spec fn Grid.is_around(self, point: Point, cell: Cell) -> Bool {
  opaque
  match self {
    :rectangular(grid) => grid.is_around(point, cell)
    :skewed(grid) => grid.is_around(point, cell)
  }
}

pub fn Grid.cells_around(self, point: Point) -> List<Cell> {
  claim every cell: Cell { result.has(cell) == @is_around(point, cell) }

  match self {
    :rectangular(grid) => grid.cells_around(point)
    :skewed(grid) => grid.cells_around(point)
  }
}

pub proof fn close_points_are_around(
  box: PeriodicBox,
  cutoff: F64,
  extent: Point,
  a: Point,
  b: Point,
) {
  require a.is_bounded(extent), b.is_bounded(extent), box.is_within(a, b, cutoff)

  spec grid = Grid.new(box, cutoff, extent)
  claim grid.is_around(a, grid.cell_of(b))

  match box {
    :rectangular(size) => close_cells_touch(size, cutoff, extent, a, b)
    :skewed(skewed) => close_images_reach(skewed.brick, cutoff, extent, a, b)
  }
}
