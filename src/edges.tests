import random
import ./samples { at, staggered }

fn degrees_between(p: Point, q: Point) -> F64 {
  (p.dot(q) / (p.length() * q.length())).acos().to_degrees()
}

fn BoxEdges.angles(self) -> BoxAngles {
  BoxAngles {
    alpha: degrees_between(@b, @c),
    beta: degrees_between(@a, @c),
    gamma: degrees_between(@a, @b),
  }
}

test "any box's lengths and angles give the same box, turned to lie on the axes" (seed: u32) {
  var rng = random.new(seed)
  drawn = List.filled_by(3, _ => at(rng.normal(), rng.normal(), rng.normal()))
  box = BoxEdges { a: drawn[0], b: drawn[1], c: drawn[2] }
  expect box.angles().make_a_box()

  BoxEdges { a, b, c } = BoxEdges.from_angles(box.lengths(), box.angles())
  expect a.x > 0.0 and a.y == 0.0 and a.z == 0.0 and b.y > 0.0 and b.z == 0.0 and c.z > 0.0
  for i, first in [a, b, c] {
    for j, second in [a, b, c] {
      expect first.dot(second).is_near(drawn[i].dot(drawn[j]), 1e-9)
    }
  }
}

test "a vast edge at right angles doesn't lean at all" {
  lengths = BoxLengths { a: 20, b: 20, c: 1e15 }
  c = BoxEdges.from_angles(lengths, BoxAngles { alpha: 90, beta: 90, gamma: 60 }).c
  expect c.x == 0.0 and c.y == 0.0
}

fn make_a_box(alpha: F64, beta: F64, gamma: F64) -> Bool {
  BoxAngles { alpha, beta, gamma }.make_a_box()
}

test "angles make a box if each is less than the other two, and all are less than a full turn" {
  for (x, y, z) in [(60.0, 60.0, 90.0), (30.0, 30.0, 59.9), (120.0, 120.0, 119.9)] {
    expect make_a_box(x, y, z) and make_a_box(y, z, x) and make_a_box(z, x, y)
  }

  odd = each(0.0, -90.0, 180.0, 270.0, 450.0, F64.nan(), F64.infinity(), -F64.infinity())
  for (x, y, z) in [(90.0, 90.0, odd), (30.0, 30.0, 60.0), (120.0, 120.0, 120.0)] {
    expect not (make_a_box(x, y, z) or make_a_box(y, z, x) or make_a_box(z, x, y))
  }
}

test "the volume is exact, and its sign gives the handedness" {
  expect staggered.signed_volume() == 8000.0
  expect BoxEdges { ..staggered, c: -staggered.c }.signed_volume() == -8000.0

  // The two terms are both near 1e24, where doubles are over 1e8 apart.
  box = BoxEdges { a: at(3, 0, 0), b: at(0, 1e12, 1e12 + 1.0), c: at(0, 1e12 - 1.0, 1e12) }
  expect box.signed_volume() == 3.0
}

test "a box of either handedness is nearly flat at under a thousandth of its upright volume" {
  sign = each(1.0, -1.0)
  expect BoxEdges { a: at(20, 0, 0), b: at(0, 7, 0), c: at(20, 0, sign * 0.0199) }.are_nearly_flat()
  expect not BoxEdges {
    a: at(20, 0, 0),
    b: at(0, 7, 0),
    c: at(20, 0, sign * 0.0201),
  }.are_nearly_flat()
}
