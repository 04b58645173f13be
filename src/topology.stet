// Says which atoms make up each group, and what the groups are.

import ./problem { Problem }

// What a group of atoms is.
pub type Role =
  // The candidate medicine, or a part of it.
  | ligand
  // A part of the protein, such as a residue.
  | protein
  // One water molecule.
  | water
  // Atoms that never make a contact, such as ions or hydrogens.
  | ignored

pub type Topology {
  pub readonly group_of: List<Int>,
  pub readonly ligand_atoms: List<Size>,
  pub readonly protein_atoms: List<Size>,
  // These are sorted by group, so that a molecule's atoms can be found by bisection.
  pub readonly water_atoms: List<Size>,
  pub readonly is_ignored: List<Bool>,
  // Each group's role. Only the claims see this.
  pub readonly roles: ProofOnly<List<Role>>,
}
  claim lists_role(@ligand_atoms, @roles, @group_of, :ligand)
  claim lists_role(@protein_atoms, @roles, @group_of, :protein)
  claim lists_role(@water_atoms, @roles, @group_of, :water)
  claim @is_ignored.size == @group_of.size
  claim every atom, group in @group_of { @is_ignored[atom] == (@roles.get(group) == Role.ignored) }
  claim every j in 0..@water_atoms.size {
    every i in 0..j { @group_of[@water_atoms[i]] <= @group_of[@water_atoms[j]] }
  }

// The list has every atom whose group has this role, and no other.
pub spec fn lists_role(atoms: [Size], roles: [Role], group_of: [Int], role: Role) -> Bool {
  every atom: Size {
    atoms.has(atom) == (atom < group_of.size and roles.get(group_of[atom]) == role)
  }
}

pub fn Topology.new(roles: [Role], group_of: [Int]) -> Topology fails Problem {
  claim fails == group_of.any(group => not 0 <= group < roles.size)
  claim if succeeds { result.roles == roles and result.group_of == group_of }

  if group_of.find_where(group => not 0 <= group < roles.size) is some(atom) {
    fail :unknown_group(atom)
  }

  var ligand_atoms = List<Size>(), protein_atoms = List<Size>(), water_atoms = List<Size>()
  for atom, group in group_of {
    // Each list is right for the atoms so far.
    invariant lists_role(ligand_atoms, roles, group_of[..atom], :ligand)
      and lists_role(protein_atoms, roles, group_of[..atom], :protein)
      and lists_role(water_atoms, roles, group_of[..atom], :water)

    match roles[group] {
      :ligand => ligand_atoms.push(atom)
      :protein => protein_atoms.push(atom)
      :water => water_atoms.push(atom)
      :ignored => {}
    }
  }

  water_atoms.sort_by_int(atom => group_of[atom])
  is_ignored = group_of.map(group => roles[group] is :ignored)
  Topology {
    group_of,
    ligand_atoms,
    protein_atoms,
    water_atoms,
    is_ignored,
    roles: proof_only(roles),
  }
}

pub fn Topology.atoms_of_water(self, group: Int) -> [Size] {
  claim every atom: Size {
    result.has(atom) == (@group_of.get(atom) == group and @roles.get(group) == Role.water)
  }

  start = @water_atoms.partition_point(atom => @group_of[atom] < group)
  rest = @water_atoms[start..]
  rest[..rest.partition_point(atom => @group_of[atom] == group)]
}
