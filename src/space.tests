const box = BoxSize { x: 10.0, y: 20.0, z: 30.0 }

fn at(x: F64, y: F64, z: F64) -> Point { Point { x, y, z } }

test "atoms exactly a cutoff apart are within it" {
  expect box.is_within(at(1.0, 1.0, 1.0), at(2.0, 3.0, 3.0), 3.0)
  expect not box.is_within(at(1.0, 1.0, 1.0), at(2.0, 3.0, 3.0), 2.999)
}

test "distance is measured across a corner, by each side's own length" {
  expect box.is_within(at(0.5, 1.0, 1.0), at(9.5, 19.0, 29.0), 3.0)
  expect not box.is_within(at(0.5, 1.0, 1.0), at(9.5, 19.0, 29.0), 2.999)
}

test "an atom may have drifted many boxes away" {
  expect box.is_within(at(1.0, 1.0, 1.0), at(-98.0, 203.0, 3003.0), 3.0)
  expect not box.is_within(at(1.0, 1.0, 1.0), at(-98.0, 203.0, 3003.0), 2.999)
}

test is_length {
  4.5            => true
  4.5e-10        => true
  0.0            => false
  -1.0           => false
  1.0e-200       => false
  1.0e200        => false
  F64.infinity() => false
  F64.nan()      => false
}
