// What both grids' proofs need to know about comparing squares of floats.

pub proof fn each_square_is_bounded(x: F64, y: F64, z: F64, limit: F64) {
  require x * x + y * y + z * z <= limit
  claim x * x <= limit and y * y <= limit and z * z <= limit
}

pub proof fn root_is_bounded(x: F64, cutoff: F64) {
  require 1e-15 <= cutoff <= 1e15, x * x <= cutoff * cutoff

  spec more = cutoff * 1.000000000000001
  claim x.abs() <= more

  prove more * more > cutoff * cutoff
}
