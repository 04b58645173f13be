test "a group's atoms needn't be next to each other" {
  topology = Topology.new([:water, :ligand, :water, :protein, :ignored], [2, 0, 1, 2, 3, 4, 0, 1])
  expect topology.ligand_atoms == [2, 7] and topology.protein_atoms == [4]
  expect topology.atoms_of_water(0) == [1, 6] and topology.atoms_of_water(2) == [0, 3]
}

test "an atom has to be in a known group" {
  expect Topology.new([:ligand, :protein], [0, each(-1, 2), 1]) fails :unknown_group(1)
}
