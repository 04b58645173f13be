// Works out which groups are in contact in one frame.

import ./periodic { PeriodicBox }
import ./search
import ./space { Point }
import ./topology { Role, Topology }

// How two groups touch. Each kind has its own episodes and totals, and they can hold at once.
pub type Kind =
  // An atom of one is within the direct cutoff of an atom of the other.
  | direct
  // One water molecule is within the bridge cutoff of both. Another may take over from it.
  | bridged
  // The contact is direct, bridged or both.
  | either

// A ligand group and a protein group that touch in one way.
pub data Contact { ligand: Int, protein: Int, kind: Kind }

// The greatest distances at which atoms touch, in the same unit as their positions.
pub data Cutoffs { direct: F64, bridge: F64 }

pub fn Cutoffs.are_valid(self) -> Bool { space.is_length(@direct) and space.is_length(@bridge) }

// All that the caller has said about one frame. The claims use it to say what a contact is.
pub spec data Snapshot {
  roles: List<Role>,
  group_of: List<Int>,
  cutoffs: Cutoffs,
  box: PeriodicBox,
  positions: List<Point>,
}

pub spec fn Snapshot.has(self, contact: Contact) -> Bool {
  Contact { ligand, protein, kind } = contact
  is_direct = @touch(ligand, protein, @cutoffs.direct)
  is_bridged = any water: Int {
    @roles.get(water) == Role.water
      and @touch(ligand, water, @cutoffs.bridge)
      and @touch(water, protein, @cutoffs.bridge)
  }

  holds = match kind {
    :direct => is_direct
    :bridged => is_bridged
    :either => is_direct or is_bridged
  }

  @roles.get(ligand) == Role.ligand and @roles.get(protein) == Role.protein and holds
}

// An atom of one group is within the cutoff of an atom of the other.
pub spec fn Snapshot.touch(self, first: Int, second: Int, cutoff: F64) -> Bool {
  opaque
  any a: Size {
    any b: Size {
      @group_of.get(a) == first
        and @group_of.get(b) == second
        and search.are_close(@box, @positions, a, b, cutoff)
    }
  }
}

pub spec fn snapshot(
  topology: Topology,
  cutoffs: Cutoffs,
  box: PeriodicBox,
  positions: [Point],
) -> Snapshot {
  Snapshot { roles: topology.roles, group_of: topology.group_of, cutoffs, box, positions }
}

pub fn find_contacts(
  topology: Topology,
  cutoffs: Cutoffs,
  box: PeriodicBox,
  positions: [Point],
) -> Set<Contact> {
  proved require cutoffs.are_valid(), box.is_valid(), positions.size == topology.group_of.size

  spec frame = snapshot(topology, cutoffs, box, positions)
  claim every contact: Contact { result.has(contact) == frame.has(contact) }

  Topology { group_of, ligand_atoms, protein_atoms, water_atoms, is_ignored: _, roles: _ } =
    topology
  direct =
    search.close_groups(box, positions, group_of, ligand_atoms, protein_atoms, cutoffs.direct)
  prove frame.has_pairs(direct, :ligand, :protein, cutoffs.direct)

  inner = search.close_groups(box, positions, group_of, ligand_atoms, water_atoms, cutoffs.bridge)
  prove frame.has_pairs(inner, :ligand, :water, cutoffs.bridge)

  // Only the few waters that touch a ligand can be bridges, so only they're tried on the protein.
  ligands_by_water = by_water(inner)
  shell_atoms = atoms_of_waters(topology, ligands_by_water)
  outer = search.close_groups(box, positions, group_of, shell_atoms, protein_atoms, cutoffs.bridge)
  prove every water: Int {
    every protein: Int {
      outer.has((water, protein))
        == (ligands_by_water.has(water)
          and frame.roles.get(water) == Role.water
          and frame.roles.get(protein) == Role.protein
          and frame.touch(water, protein, cutoffs.bridge))
    }
  }

  var contacts = Set<Contact>()
  add_contacts(edit contacts, direct, :direct)
  add_contacts(edit contacts, bridges(ligands_by_water, outer), :bridged)
  contacts
}

// These are all the touching pairs of groups that have these roles.
spec fn Snapshot.has_pairs(
  self,
  pairs: Set<(Int, Int)>,
  first_role: Role,
  second_role: Role,
  cutoff: F64,
) -> Bool {
  every first: Int {
    every second: Int {
      pairs.has((first, second))
        == (@roles.get(first) == first_role
          and @roles.get(second) == second_role
          and @touch(first, second, cutoff))
    }
  }
}

type LigandsByWater = Map<Int, Set<Int>>

spec fn has_ligand(ligands_by_water: LigandsByWater, water: Int, ligand: Int) -> Bool {
  ligands_by_water.get(water) is some(ligands) and ligands.has(ligand)
}

fn by_water(pairs: Set<(Int, Int)>) -> LigandsByWater {
  claim every water: Int {
    every ligand: Int {
      has_ligand(result, water, ligand) == pairs.has((ligand, water))
    }
  }

  var ligands_by_water: LigandsByWater = Map()
  for (ligand, water) in pairs {
    invariant every pair: (Int, Int) {
      has_ligand(ligands_by_water, pair.1, pair.0) == (pairs.has(pair) and not _rest.has(pair))
    }

    ligands_by_water.get_or_insert(water, Set()).add(ligand)
  }

  ligands_by_water
}

fn atoms_of_waters(topology: Topology, waters: LigandsByWater) -> List<Size> {
  claim every atom: Size {
    result.has(atom) == (topology.water_atoms.has(atom) and waters.has(topology.group_of[atom]))
  }

  var atoms = List<Size>()
  for water, _ in waters {
    invariant every atom: Size {
      atoms.has(atom)
        == (topology.water_atoms.has(atom)
          and waters.has(topology.group_of[atom])
          and not _rest.has(topology.group_of[atom]))
    }

    atoms.extend(topology.atoms_of_water(water))
  }

  atoms
}

// Pairs each protein group with the ligands of the waters that it touches.
fn bridges(ligands_by_water: LigandsByWater, outer: Set<(Int, Int)>) -> Set<(Int, Int)> {
  proved require every pair in outer { ligands_by_water.has(pair.0) }
  claim every ligand: Int {
    every protein: Int {
      result.has((ligand, protein)) == any water: Int {
        has_ligand(ligands_by_water, water, ligand) and outer.has((water, protein))
      }
    }
  }

  var pairs = Set<(Int, Int)>()
  for (water, protein) in outer {
    invariant every pair: (Int, Int) {
      pairs.has(pair) == any via: Int {
        has_ligand(ligands_by_water, via, pair.0)
          and outer.has((via, pair.1))
          and not _rest.has((via, pair.1))
      }
    }

    spec before = pairs
    ligands = ligands_by_water[water]
    for ligand in ligands {
      invariant every pair: (Int, Int) {
        pairs.has(pair)
          == (before.has(pair)
            or (pair.1 == protein and ligands.has(pair.0) and not _rest.has(pair.0)))
      }

      pairs.add((ligand, protein))
    }
  }

  pairs
}

fn add_contacts(edit contacts: Set<Contact>, pairs: Set<(Int, Int)>, kind: Kind) {
  claim every contact: Contact {
    contacts.has(contact)
      == ((old contacts).has(contact)
        or ((contact.kind == kind or contact.kind is :either)
          and pairs.has((contact.ligand, contact.protein))))
  }

  for (ligand, protein) in pairs {
    invariant every contact: Contact {
      contacts.has(contact)
        == ((old contacts).has(contact)
          or ((contact.kind == kind or contact.kind is :either)
            and pairs.has((contact.ligand, contact.protein))
            and not _rest.has((contact.ligand, contact.protein))))
    }

    contacts.add(Contact { ligand, protein, kind })
    contacts.add(Contact { ligand, protein, kind: :either })
  }
}
