// Works out which groups are in contact in one frame.

import ./grid
import ./space { BoxSize, Point }
import ./topology { Topology }

// How two groups touch. Each kind has its own episodes and totals, and they can hold at once.
pub type Kind =
  // An atom of one is within the direct cutoff of an atom of the other.
  | direct
  // One water molecule is within the bridge cutoff of both. Another may take over from it.
  | bridged
  // The contact is direct, bridged or both.
  | either

// A ligand group and a protein group that touch in one way.
pub data Contact { ligand: Int, protein: Int, kind: Kind }

// The greatest distances at which atoms touch, in the same unit as their positions.
pub data Cutoffs { direct: F64, bridge: F64 }

pub fn find_contacts(
  topology: Topology,
  cutoffs: Cutoffs,
  box: BoxSize,
  positions: [Point],
) -> Set<Contact> {
  Topology { group_of, ligand_atoms, protein_atoms, water_atoms, roles: _ } = topology
  var contacts = Set<Contact>()
  direct = grid.close_groups(box, positions, group_of, ligand_atoms, protein_atoms, cutoffs.direct)
  for (ligand, protein) in direct {
    add_contact(edit contacts, Contact { ligand, protein, kind: :direct })
  }

  // Only the few waters that touch a ligand can be bridges, so only they're tried on the protein.
  inner = grid.close_groups(box, positions, group_of, ligand_atoms, water_atoms, cutoffs.bridge)
  var ligands_by_water = Map<Int, Set<Int>>()
  for (ligand, water) in inner { ligands_by_water.get_or_insert(water, Set()).add(ligand) }

  var shell_atoms = List<Size>()
  for water, _ in ligands_by_water { shell_atoms.extend(topology.atoms_of_water(water)) }
  outer = grid.close_groups(box, positions, group_of, shell_atoms, protein_atoms, cutoffs.bridge)
  for (water, protein) in outer {
    for ligand in ligands_by_water[water] {
      add_contact(edit contacts, Contact { ligand, protein, kind: :bridged })
    }
  }

  contacts
}

fn add_contact(edit contacts: Set<Contact>, contact: Contact) {
  if contacts.add(contact) { contacts.add(Contact { ..contact, kind: :either }) }
}
