// The cells that both kinds of grid are made of. A cell is a layer along each axis.

// A brick's layers are numbered both ways from its middle.
pub const last_layer = 1 << 60

pub type Layer = Int where -last_layer <= it <= last_layer
pub type Cell = (Layer, Layer, Layer)

// Returns the cell for each choice of one layer from each list.
pub fn block(xs: [Layer], ys: [Layer], zs: [Layer]) -> List<Cell> {
  claim every cell: Cell { result.has(cell) == is_in_block(cell, xs, ys, zs) }

  var cells = List<Cell>()
  cells.reserve(3 * 3 * 3)
  for xs_done, x in xs {
    // The block is filled a slab at a time, and each slab a row at a time.
    invariant every cell: Cell { cells.has(cell) == is_in_block(cell, xs[..xs_done], ys, zs) }

    spec before = cells
    for ys_done, y in ys {
      invariant every cell: Cell {
        cells.has(cell) == (before.has(cell) or is_in_block(cell, [x], ys[..ys_done], zs))
      }

      spec before_row = cells
      for zs_done, z in zs {
        invariant every cell: Cell {
          cells.has(cell) == (before_row.has(cell) or is_in_block(cell, [x], [y], zs[..zs_done]))
        }

        cells.push((x, y, z))
      }
    }
  }

  cells
}

pub spec fn is_in_block(cell: Cell, xs: [Layer], ys: [Layer], zs: [Layer]) -> Bool {
  any x in xs {
    any y in ys {
      any z in zs { cell == (x, y, z) }
    }
  }
}
