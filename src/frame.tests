import ./space { BoxSize }

const box = PeriodicBox.rectangular(BoxSize { x: 5.0, y: 5.0, z: 5.0 })

fn along_x(xs: [F64]) -> List<Point> { xs.map(x => Point { x, y: 0.0, z: 0.0 }) }

test "slices fill a frame in any order, and again once it's cleared" {
  var frame = Frame.new(4)
  for x in [1.0, 9.0] {
    frame.add(box, 3, along_x([4.0]))
    frame.add(box, 0, along_x([x]))
    frame.add(box, 4, [])
    expect frame.missing == 2
    frame.add(box, 1, along_x([2.0, 3.0]))
    expect frame.missing == 0 and frame.positions == along_x([x, 2.0, 3.0, 4.0])
    frame.clear()
  }
}

test "a bad slice is refused whole" {
  var frame = Frame.new(4)
  frame.add(box, 3, along_x([4.0]))
  before = copy frame

  outside = each(-1, 3, Int.min_value(), Int.max_value())
  expect frame.add(box, outside, along_x([1.0, 2.0])) fails :slice_out_of_range
  expect frame.add(box, 2, along_x([1.0, 2.0])) fails :repeated_atom(3)
  expect frame.add(box, 1, along_x([1.0, F64.nan()])) fails :not_finite(2)
  expect frame.add(box, 0, [Point { x: 0.0, y: F64.infinity(), z: 0.0 }]) fails :not_finite(0)
  expect frame.add(box, 0, [Point { x: 0.0, y: 0.0, z: F64.nan() }]) fails :not_finite(0)
  expect frame == before
}
