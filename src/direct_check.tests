// Compares the search with a direct check of every pair, for the tests of each kind of grid.

import ./periodic { PeriodicBox }
import ./search { close_groups }
import ./space { BoxSize, Point }

// Compares the grid with a direct check of every pair, with the first `few_count` atoms as the few.
// Returns how many pairs are close.
pub fn check_any_box(
  box: PeriodicBox,
  positions: [Point],
  few_count: Size,
  cutoff: F64,
) -> ignorable Int {
  few = List.filled_by(few_count, atom => Size(atom))
  many = List.filled_by(positions.size - few_count, atom => Size(few_count + atom))

  // Each atom is a group of its own, so that no pair can hide behind another.
  group_of = List.filled_by(positions.size, atom => atom)
  found = close_groups(box, positions, group_of, few, many, cutoff)
  var expected = Set<(Int, Int)>()
  for a in few {
    for b in many {
      if box.is_within(positions[a], positions[b], cutoff) { expected.add((a, b)) }
    }
  }

  expect found == expected
  found.size
}

pub fn check_pairs(
  box: BoxSize,
  positions: [Point],
  few_count: Size,
  cutoff: F64,
) -> ignorable Int {
  check_any_box(:rectangular(box), positions, few_count, cutoff)
}

// Returns places that are a cutoff apart, and the floats on either side of each.
pub fn around_borders(start: F64, cutoff: F64, layers: Int) -> List<F64> {
  borders = List.filled_by(layers + 1, layer => start + cutoff * F64(layer))
  borders + borders.map(x => x.nextafter(-1.0e99)) + borders.map(x => x.nextafter(1.0e99))
}
