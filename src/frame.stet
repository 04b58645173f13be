// Puts one frame together from slices, which may come in any order.

import ./periodic { PeriodicBox }
import ./problem { Problem }
import ./space { Point }

pub type Frame {
  // These are the images that the box keeps. An atom that hasn't arrived has a stale position.
  pub readonly positions: List<Point>,
  pub readonly has_arrived: List<Bool>,
  pub readonly missing: Int,
}
  claim @has_arrived.size == @positions.size
  claim @missing == @has_arrived.count(arrived => not arrived)

pub fn Frame.new(atom_count: Size) -> Frame {
  Frame {
    positions: List.filled(atom_count, Point { x: 0.0, y: 0.0, z: 0.0 }),
    has_arrived: List.filled(atom_count, false),
    missing: atom_count,
  }
}

// Forgets every atom, and keeps the memory for the next frame.
pub fn Frame.clear(edit self) {
  claim @missing == @positions.size

  @has_arrived.fill(false)
  @missing = @has_arrived.size
}

pub fn Frame.add(edit self, box: PeriodicBox, is_ignored: [Bool], first_atom: Int, slice: [Point])
    fails Problem {
  proved require is_ignored.size == @positions.size

  spec stop = first_atom + slice.size

  claim succeeds
    == (0 <= first_atom
      and stop <= @positions.size
      and not (old @has_arrived)[first_atom..stop].has(true)
      and slice.all(point => point.is_finite() and not box.is_too_far(point)))
  claim if fails { identical(self, old self) }
  claim if succeeds {
    @positions.size == old @positions.size and every atom, position in @positions {
      identical(
        position,
        if first_atom <= atom < stop {
          box.kept_image(slice[atom - first_atom], is_ignored[atom])
        } else {
          (old @positions)[atom]
        },
      )
    }
  }

  claim if succeeds {
    every atom, arrived in @has_arrived {
      arrived == ((old @has_arrived)[atom] or first_atom <= atom < stop)
    }
  }

  if not 0 <= first_atom <= @positions.size - slice.size { fail :slice_out_of_range }
  end = first_atom + slice.size
  if @has_arrived[first_atom..end].find(true) is some(at) { fail :repeated_atom(first_atom + at) }
  if slice.find_where(point => not point.is_finite()) is some(at) {
    fail :not_finite(first_atom + at)
  }

  match box {
    :rectangular(size) => {
      for at, point in slice { @positions[first_atom + at] = size.bring_near(point) }
    }
    :skewed(skewed) => {
      if slice.find_where(point => skewed.is_too_far(point)) is some(at) {
        fail :too_far(first_atom + at)
      }

      for at, point in slice {
        atom = first_atom + at
        @positions[atom] = if is_ignored[atom] { point } else { skewed.bring_near(point) }
      }
    }
  }

  @has_arrived[first_atom..end].fill(true)
  @missing -= slice.size
}
