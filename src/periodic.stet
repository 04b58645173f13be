// A frame's box, of either kind.

import ./skewed { SkewedBox }
import ./space { BoxSize, Point }

pub type PeriodicBox = rectangular(BoxSize) | skewed(SkewedBox)

pub fn PeriodicBox.is_valid(self) -> Bool {
  match self {
    :rectangular(size) => size.is_valid()
    :skewed(_) => true
  }
}

// Returns the image of the point that's measured. A skewed box also turns it to the brick's axes.
pub fn PeriodicBox.bring_near(self, point: Point) -> Point {
  match self {
    :rectangular(size) => size.bring_near(point)
    :skewed(box) => box.bring_near(point)
  }
}

// The direct distance check, between the nearest images of two points. Bring both near first.
pub fn PeriodicBox.is_within(self, a: Point, b: Point, cutoff: F64) -> Bool {
  match self {
    :rectangular(size) => size.is_within(a, b, cutoff)
    :skewed(box) => box.brick.is_within(a, b, cutoff)
  }
}
