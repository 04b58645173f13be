import ./samples { along, at, cube }

const box = PeriodicBox.rectangular(cube(5))

fn Frame.push(edit self, first_atom: Int, slice: [Point]) {
  @add(box, List.filled(@measured.size, false), first_atom, slice)
}

test "slices fill a frame in any order, and again once it's cleared" {
  var frame = Frame.new(4)
  for x in [1.0, -0.5] {
    frame.push(3, along(:x, [4.0]))
    frame.push(0, along(:x, [x]))
    frame.push(4, [])
    expect frame.missing == 2
    frame.push(1, along(:x, [2.0, 3.0]))
    expect frame.missing == 0 and frame.measured == along(:x, [x, 2.0, -2.0, -1.0])
    frame.clear()
  }
}

test "a repeated atom may be at another image, and only its image in the box is kept" {
  var frame = Frame.new(4)
  frame.push(1, along(:x, [2.0, 3.0]))
  frame.push(0, along(:x, [1.0, 7.0, -2.0, 4.0]))
  expect frame.missing == 0 and frame.measured == along(:x, [1.0, 2.0, -2.0, -1.0])
}

test "a bad slice is refused whole" {
  var frame = Frame.new(4)
  frame.push(3, along(:x, [4.0]))
  before = copy frame

  outside = each(-1, 3, Int.min_value(), Int.max_value())
  expect frame.push(outside, along(:x, [1.0, 2.0])) fails :slice_out_of_range
  expect frame.push(2, along(:x, [1.0, 2.0])) fails :repeated_atom(3)
  expect frame.push(1, along(:x, [1.0, F64.nan()])) fails :not_finite(2)
  expect frame.push(0, [at(0, F64.infinity(), 0)]) fails :not_finite(0)
  expect frame.push(0, [at(0, 0, F64.nan())]) fails :not_finite(0)
  expect frame == before
}
