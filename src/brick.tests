import random
import ./samples { at, nearest_by_search, other_edges, whole_box, whole_point }

test "the distance is the shortest to any image, whichever edges are given" (seed: u32) {
  var rng = random.new(seed)
  box = whole_box(edit rng)
  brick = Brick.new(other_edges(edit rng, box))
  for _ in 0..10 {
    (a, b) = (whole_point(edit rng, 100), whole_point(edit rng, 100))
    squared = nearest_by_search(box, a - b, 10.0)
    (first, second) = (brick.place(a), brick.place(b))

    // A squared distance is a whole number, so none of these cutoffs is a tie.
    for whole in 0..100 {
      expect brick.is_within(first, second, (F64(whole) + 0.5).sqrt()) == (squared <= F64(whole))
    }
  }
}

fn any_size(edit rng: random.Rng) -> Point {
  at(rng.normal(), rng.normal(), rng.normal()) * F64(10).pow(30.0 * rng.float() - 15.0)
}

test "edges of any lengths make a brick of the shape that `steps` relies on" (seed: u32) {
  var rng = random.new(seed)
  for _ in 0..100 {
    box = BoxEdges { a: any_size(edit rng), b: any_size(edit rng), c: any_size(edit rng) }
    if not box.lengths().are_in_range() or box.are_nearly_flat() { continue }

    brick = Brick.new(other_edges(edit rng, box))
    BoxEdges { a, b, c } = brick.edges
    expect (a.x * b.y * c.z / box.signed_volume().abs()).is_near(1.0, 1e-9)
    expect b.y >= 0.799 * a.x and c.z >= 0.799 * b.y
    expect b.x.abs() <= 0.501 * a.x and c.x.abs() <= 0.501 * a.x and c.y.abs() <= 0.501 * b.y

    Point { x, y, z } = brick.place(any_size(edit rng))
    expect x.abs() <= 0.501 * a.x and y.abs() <= 0.501 * b.y and z.abs() <= 0.501 * c.z
  }
}
