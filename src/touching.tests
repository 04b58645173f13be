import random
import ./samples { along, cube }
import ./space { BoxSize }

const cutoffs = Cutoffs { direct: 1.5, bridge: 1.0 }

// Puts atoms on a line in a box 20 long, each as its group and place. Group 0 is the ligand, 1 is
// the protein, 2 and 3 are waters and 4 is ignored.
fn kinds_on_line(atoms: [(Int, F64)]) -> List<Kind> {
  layout = Topology.new([:ligand, :protein, :water, :water, :ignored], atoms.map(atom => atom.0))
  positions = along(:x, atoms.map(atom => atom.1))
  found = find_contacts(layout, cutoffs, :rectangular(cube(20)), positions)
  expect found.all(contact => contact.ligand == 0 and contact.protein == 1)
  Kind.all.filter(kind => found.has(Contact { ligand: 0, protein: 1, kind }))
}

test "groups touch if any of their atoms do" {
  expect kinds_on_line([(0, 9.0), (0, 5.0), (1, 3.5), (1, 15.0)]) == [:direct, :either]
  expect kinds_on_line([(0, 9.0), (0, 5.0), (1, 3.4), (1, 15.0)]) == []
}

test "a water bridges across a face, and by different atoms" {
  expect kinds_on_line([(0, 19.0), (2, 0.0), (1, 1.0)]) == [:bridged, :either]
  expect kinds_on_line([(0, 18.5), (2, 19.5), (2, 0.5), (1, 1.5)]) == [:bridged, :either]
}

test "both ends of a bridge go by the bridge cutoff" {
  expect kinds_on_line([(0, 1.0), (2, each(2.0, 2.25)), (1, 3.25)]) == []
}

test "a chain of two waters isn't a bridge, and nor is an ignored atom" {
  expect kinds_on_line([(0, 1.0), (2, 2.0), (3, 3.0), (1, 4.0)]) == []
  expect kinds_on_line([(0, 1.0), (4, 2.0), (1, 3.0)]) == []
}

test "a contact can be direct and bridged at once" {
  expect kinds_on_line([(0, 1.0), (2, 1.5), (1, 2.0)]) == [:direct, :bridged, :either]
}

type Scene { box: BoxSize, group_of: List<Int>, positions: List<Point> }

// Moves both coordinates into the box, and goes the shorter way round. The library rounds a
// quotient instead, so the two wouldn't share a mistake.
fn shorter_way(a: F64, b: F64, side: F64) -> F64 {
  inside = (a.floor_mod(side) - b.floor_mod(side)).abs()
  min(inside, side - inside)
}

fn Scene.distance(self, first_atom: Int, second_atom: Int) -> F64 {
  (a, b) = (@positions[first_atom], @positions[second_atom])
  x = shorter_way(a.x, b.x, @box.x)
  y = shorter_way(a.y, b.y, @box.y)
  z = shorter_way(a.z, b.z, @box.z)
  x.hypot(y).hypot(z)
}

fn Scene.touch(self, first: Int, second: Int, cutoff: F64) -> Bool {
  for a, group in @group_of {
    if group != first { continue }
    for b, other in @group_of {
      if other == second and @distance(a, b) <= cutoff { return true }
    }
  }

  false
}

test "random scenes match a check of every pair of groups" (seed: u32) {
  var rng = random.new(seed)
  roles = List.filled_by(16, group => Role.all[group % 4])
  scene = Scene {
    box: BoxSize { x: 4.0, y: 7.0, z: 2.5 },
    group_of: List.filled_by(40, _ => rng.below(16)),
    positions: List.filled_by(40, _ => {
      Point { x: 9.0 * rng.normal(), y: 9.0 * rng.normal(), z: 9.0 * rng.normal() }
    }),
  }

  var expected = Set<Contact>()
  for ligand in [0, 4, 8, 12] {
    for protein in [1, 5, 9, 13] {
      is_direct = scene.touch(ligand, protein, 1.5)
      is_bridged = [2, 6, 10, 14].any(water => {
        scene.touch(ligand, water, 1.0) and scene.touch(water, protein, 1.0)
      })

      if is_direct { expected.add(Contact { ligand, protein, kind: :direct }) }
      if is_bridged { expected.add(Contact { ligand, protein, kind: :bridged }) }
      if is_direct or is_bridged { expected.add(Contact { ligand, protein, kind: :either }) }
    }
  }

  layout = Topology.new(roles, scene.group_of)
  expect find_contacts(layout, cutoffs, :rectangular(scene.box), scene.positions) == expected
}
