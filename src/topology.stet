// Says which atoms make up each group, and what the groups are.

import ./problem { Problem }

// What a group of atoms is.
pub type Role =
  // The candidate medicine, or a part of it.
  | ligand
  // A part of the protein, such as a residue.
  | protein
  // One water molecule.
  | water
  // Atoms that never make a contact, such as ions or hydrogens.
  | ignored

pub type Topology {
  pub readonly group_of: List<Int>,
  pub readonly ligand_atoms: List<Size>,
  pub readonly protein_atoms: List<Size>,
  // These are sorted by group, so that a molecule's atoms can be found by bisection.
  pub readonly water_atoms: List<Size>,
}

pub fn Topology.new(roles: [Role], group_of: [Int]) -> Topology fails Problem {
  claim fails == group_of.any(group => not 0 <= group < roles.size)

  if group_of.find_where(group => not 0 <= group < roles.size) is some(atom) {
    fail :unknown_group(atom)
  }

  var ligand_atoms = List<Size>(), protein_atoms = List<Size>(), water_atoms = List<Size>()
  for atom, group in group_of {
    match roles[group] {
      :ligand => ligand_atoms.push(atom)
      :protein => protein_atoms.push(atom)
      :water => water_atoms.push(atom)
      :ignored => {}
    }
  }

  water_atoms.sort_by_int(atom => group_of[atom])
  Topology { group_of, ligand_atoms, protein_atoms, water_atoms }
}

pub fn Topology.atoms_of_water(self, group: Int) -> [Size] {
  start = @water_atoms.partition_point(atom => @group_of[atom] < group)
  rest = @water_atoms[start..]
  rest[..rest.partition_point(atom => @group_of[atom] == group)]
}
