// Boxes and points for the tests of several modules.

import ./edges { BoxEdges }
import ./space { Point }

pub fn at(x: F64, y: F64, z: F64) -> Point { Point { x, y, z } }

// A box whose rows are offset by half its width.
pub const staggered = BoxEdges { a: at(20, 0, 0), b: at(10, 20, 0), c: at(0, 0, 20) }
