// Reports how long a ligand stays in contact with each part of a protein, as frames go by.
