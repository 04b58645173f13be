// Proves that in a rectangular box's grid, rounding never puts two atoms that pass the distance
// check two layers apart.
//
// Most steps measure in turns, which are lengths times `inverse_side`. `scale` is the extent plus
// the side, in turns, and every rounding error is a small multiple of it.

part of box_grid

pub proof fn close_cells_touch(box: BoxSize, cutoff: F64, extent: Point, a: Point, b: Point) {
  require a.is_bounded(extent), b.is_bounded(extent), box.is_within(a, b, cutoff)

  spec grid = BoxGrid.new(box, cutoff, extent)
  claim grid.is_around(a, grid.cell_of(b))

  each_square_is_bounded(
    space.nearest_offset(a.x, b.x, box.x),
    space.nearest_offset(a.y, b.y, box.y),
    space.nearest_offset(a.z, b.z, box.z),
    cutoff * cutoff,
  )
  close_layers_touch(box.x, cutoff, extent.x, a.x, b.x)
  close_layers_touch(box.y, cutoff, extent.y, a.y, b.y)
  close_layers_touch(box.z, cutoff, extent.z, a.z, b.z)
}

proof fn close_layers_touch(side: F64, cutoff: F64, extent: F64, a: F64, b: F64) {
  spec image = space.nearest_offset(a, b, side)
  spec axis = Axis.new(side, cutoff, extent)

  require not a.abs() > extent, not b.abs() > extent, image * image <= cutoff * cutoff

  claim layers_touch(axis.layer_of(a), axis.layer_of(b), axis.layers)

  // With three layers or fewer, each touches all the others.
  if axis.layers > 3 {
    inverse = 1.0 / side
    scale = extent * inverse + 1.0
    boxes = ((a - b) / side).round()
    margin_in_turns(side, cutoff, extent, F64(axis.layers))
    root_is_bounded(image, cutoff)
    distance_in_turns(side, cutoff, extent, a, b)
    round_is_whole((a - b) / side)
    turns_to_layers(a * inverse, b * inverse, boxes, cutoff * inverse, scale, axis.layers)
  }
}

// A layer is thicker than the cutoff, by at least half the margin.
proof fn margin_in_turns(side: F64, cutoff: F64, extent: F64, layers: F64) {
  require is_in_range(side, cutoff, extent), extent >= 0.0
  require 4.0 <= layers <= F64(max_layers), layers <= side / (cutoff + 1e-13 * (extent + side))

  spec inverse = 1.0 / side
  spec scale = extent * inverse + 1.0
  claim (cutoff * inverse + 5e-14 * scale) * layers < 1.0
  claim 1.0 <= scale <= 1e14 and 0.0 <= cutoff * inverse <= 0.3
}

proof fn product_is_bounded(x: F64, limit: F64, factor: F64) {
  require x.abs() <= limit <= 1e30, 1e-16 <= factor <= 1e16
  claim (x * factor).abs() <= limit * factor * 1.000000000000001 + 1e-30
}

proof fn product_distributes(a: F64, b: F64, factor: F64, scale: F64) {
  require a.abs() <= 1e25, b.abs() <= 1e25, 1e-16 <= factor <= 1e16, 1.0 <= scale <= 1e25
  require (a * factor).abs() <= scale, (b * factor).abs() <= scale
  claim ((a - b) * factor - (a * factor - b * factor)).abs() <= 1e-15 * scale by {
    cases a >= 0.0
    cases b >= 0.0
  }
}

// Taking half of a shift off each point is the same as taking all of it off their difference.
proof fn halves_distribute(a: F64, b: F64, shift: F64, factor: F64, scale: F64) {
  require a.abs() <= 1e25, b.abs() <= 1e25, shift.abs() <= 1e25
  require 1e-16 <= factor <= 1e16, 1.0 <= scale <= 1e25
  require (a * factor).abs() <= scale,
    (b * factor).abs() <= scale,
    (shift * factor).abs() <= 4.0 * scale

  spec image = (a - shift * 0.5) - (b + shift * 0.5)
  claim (image * factor - ((a - b) * factor - shift * factor)).abs() <= 1e-14 * scale by {
    cases a >= 0.0
    cases b >= 0.0
    cases shift >= 0.0
  }
}

proof fn inverse_undoes(boxes: F64, side: F64, scale: F64) {
  require boxes.abs() <= scale, 1.0 <= scale <= 1e25, 1e-15 <= side <= 1e15
  claim (side * boxes * (1.0 / side) - boxes).abs() <= 5e-16 * scale
}

proof fn boxes_are_bounded(offset: F64, side: F64) {
  require offset.abs() <= 1e16, 1e-15 <= side <= 1e15

  spec boxes = (offset / side).round()
  claim boxes.abs() <= 1.01 * (offset * (1.0 / side)).abs() + 0.6
  claim (side * boxes).abs() <= 1e25
}

// Atoms that pass the distance check are still close once each is converted to turns.
proof fn distance_in_turns(side: F64, cutoff: F64, extent: F64, a: F64, b: F64) {
  spec inverse = 1.0 / side
  spec scale = extent * inverse + 1.0
  spec boxes = ((a - b) / side).round()
  spec image = space.nearest_offset(a, b, side)

  require is_in_range(side, cutoff, extent), a.abs() <= extent, b.abs() <= extent
  require 1.0 <= scale <= 1e14,
    0.0 <= cutoff * inverse <= 0.3,
    image.abs() <= cutoff * 1.000000000000001

  claim (a * inverse).abs() <= scale and (b * inverse).abs() <= scale and boxes.abs() <= 3.0 * scale
  claim (a * inverse - b * inverse - boxes).abs() <= cutoff * inverse + 2e-14 * scale

  product_is_bounded(a, extent, inverse)
  product_is_bounded(b, extent, inverse)
  product_distributes(a, b, inverse, scale)
  boxes_are_bounded(a - b, side)
  inverse_undoes(boxes, side, 3.0 * scale)
  halves_distribute(a, b, side * boxes, inverse, scale)
  prove (image * inverse).abs() <= cutoff * inverse + 2e-15 by {
    product_is_bounded(image, cutoff * 1.000000000000001, inverse)
  }

  errors_add_up(
    a * inverse,
    b * inverse,
    boxes,
    (a - b) * inverse,
    side * boxes * inverse,
    image * inverse,
    cutoff * inverse,
    scale,
  )
}

proof fn errors_add_up(
  a: F64,
  b: F64,
  boxes: F64,
  offset: F64,
  shift: F64,
  image: F64,
  cutoff: F64,
  scale: F64,
) {
  require 1.0 <= scale <= 1e14, 0.0 <= cutoff <= 0.3, a.abs() <= scale, b.abs() <= scale
  require boxes.abs() <= 3.0 * scale, offset.abs() <= 4.0 * scale, shift.abs() <= 4.0 * scale
  require (offset - (a - b)).abs() <= 1e-15 * scale, (shift - boxes).abs() <= 5e-16 * (3.0 * scale)
  require (image - (offset - shift)).abs() <= 1e-14 * scale, image.abs() <= cutoff + 2e-15
  claim (a - b - boxes).abs() <= cutoff + 2e-14 * scale
}

proof fn turns_to_layers(a: F64, b: F64, boxes: F64, cutoff: F64, scale: F64, layers: LayerCount) {
  require 1.0 <= scale <= 1e14, a.abs() <= scale, b.abs() <= scale, boxes.abs() <= 3.0 * scale
  require layers > 3, 0.0 <= cutoff <= 0.3, (cutoff + 5e-14 * scale) * F64(layers) < 1.0
  require F64(whole(boxes)) == boxes, (a - b - boxes).abs() <= cutoff + 2e-14 * scale
  claim layers_touch(layer_at(a, layers), layer_at(b, layers), layers)

  prove cutoff + 5e-14 * scale <= 0.3

  floor_is_whole(a)
  floor_is_whole(b)
  (a_box, b_box) = (whole(a.floor()), whole(b.floor()))
  faces = whole(boxes) - a_box + b_box
  at_most_one_face(a, b, a_box, b_box, whole(boxes))
  turns_to_fractions(a, b, a_box, b_box, whole(boxes), faces, cutoff + 2e-14 * scale, scale)
  fractions_to_layers(a - a.floor(), b - b.floor(), faces, cutoff + 3e-14 * scale, layers)
}

// A float holds any of these exactly, and any sum of three.
type Whole = Int where -(1 << 50) <= it <= 1 << 50

spec fn whole(x: F64) -> Whole { x.to_int_clamped(-(1 << 50), 1 << 50) }

proof fn round_is_whole(x: F64) {
  require x.round().abs() <= 4e14
  claim F64(whole(x.round())) == x.round()

  prove F64(x.round().to_int_clamped()) == x.round()
  prove whole(x.round()) == x.round().to_int_clamped()
}

proof fn floor_is_whole(x: F64) {
  require x.abs() <= 1e14
  claim F64(whole(x.floor())) == x.floor() and 0.0 <= x - x.floor() <= 1.0

  prove F64(x.floor().to_int_clamped()) == x.floor()
}

proof fn at_most_one_face(a: F64, b: F64, a_box: Whole, b_box: Whole, boxes: Whole) {
  require a.abs() <= 1e14, b.abs() <= 1e14, F64(a_box) == a.floor(), F64(b_box) == b.floor()
  require (a - b - F64(boxes)).abs() <= 0.4
  claim -1 <= boxes - a_box + b_box <= 1
}

// Once both atoms are moved into the box, they're as close as before, perhaps across a face.
proof fn turns_to_fractions(
  a: F64,
  b: F64,
  a_box: Whole,
  b_box: Whole,
  boxes: Whole,
  faces: Whole,
  distance: F64,
  scale: F64,
) {
  require 1.0 <= scale <= 1e14, a.abs() <= scale, b.abs() <= scale
  require F64(a_box) == a.floor(), F64(b_box) == b.floor()
  require (a - b - F64(boxes)).abs() <= distance <= 0.4
  require faces == boxes - a_box + b_box, -1 <= faces <= 1
  require 0.0 <= a - a.floor() <= 1.0, 0.0 <= b - b.floor() <= 1.0
  claim ((a - a.floor()) - (b - b.floor()) - F64(faces)).abs() <= distance + 3e-15 * scale by {
    cases a - b >= 0.0
  }
}

proof fn fractions_to_layers(a: F64, b: F64, faces: Int, distance: F64, layers: LayerCount) {
  require 0.0 <= a <= 1.0, 0.0 <= b <= 1.0, -1 <= faces <= 1, layers > 3
  require (a - b - F64(faces)).abs() <= distance <= 1.0, (distance + 1e-14) * F64(layers) < 1.0

  spec count = F64(layers)
  claim -1
      <= (a * count).to_int_clamped(0, layers - 1)
        - (b * count).to_int_clamped(0, layers - 1)
        - faces * layers
      <= 1 by {
    cases faces
  }

  prove (a * count - b * count - F64(faces * layers)).abs() + 1e-15 * count < 1.0 by { cases faces }
}
