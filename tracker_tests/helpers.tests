// The systems that this folder's tests share, and how they start a run, begin a frame and read
// the answers.

import /contacts { Progress, Settings, Tracker }
import /src/edges { BoxAngles, BoxEdges, BoxLengths }
import /src/episodes { Episode }
import /src/samples { along, at, cube, staggered }
import /src/space { BoxSize, Point }
import /src/topology { Role }
import /src/touching { Cutoffs, Kind }

// Each group has the same number of atoms, and the atoms are in the order of their groups.
pub data System {
  roles: List<Role>,
  atoms_per_group: Int = 1,
  cutoffs: Cutoffs = Cutoffs { direct: 4.0, bridge: 3.5 },
  grace_frames: Int = 1,
}

pub fn start(system: System) -> Tracker {
  System { roles, atoms_per_group, cutoffs, grace_frames } = system
  group_of_atom = List.filled_by(roles.size * atoms_per_group, atom => atom / atoms_per_group)
  Tracker.new(roles, group_of_atom, Settings { cutoffs, grace_frames })
}

// The first two residues of a system are these groups.
pub const p = 1
pub const q = 2

// In a cube of 20, the ligand touches the residue if it's `beside`, and not if it's `apart`.
pub const pair = System { roles: [:ligand, :protein] }
pub const residue = at(2, 19, 5)
pub const beside = at(2, 1, 5)
pub const apart = at(2, 10, 15)

// At `atoms`, the ligand touches Q in every way in a cube of 20, and P in a staggered box.
pub const five_atoms = System { roles: [:ligand, :protein, :protein, :water, :ignored] }
pub const atoms: List<Point> = [beside, at(12, 19, 5), residue, at(2, 0, 7), at(10, 10, 10)]

// Returns `atoms`, with one of them moved.
pub fn with_atom(atom: Int, position: Point) -> List<Point> {
  var positions = atoms
  positions[atom] = position
  positions
}

// This has the first three of `atoms`.
pub const two_residues = System { roles: [:ligand, :protein, :protein], grace_frames: 3 }

// The three frames below are named for the contact that this system has in `trio_box`.
pub const trio = System {
  roles: [:ligand, :protein, :water],
  cutoffs: Cutoffs { direct: 1.5, bridge: 1.0 },
  grace_frames: 2,
}

pub const trio_box = GivenBox.sides(cube(10))
pub const no_contact = along(:x, [5.0, 0.5, 7.0])
pub const direct = along(:x, [9.5, 0.5, 7.0])
pub const bridged = along(:x, [8.5, 0.5, 9.5])

// A box in any of the forms that a caller may give it in.
pub type GivenBox = sides(BoxSize) | edges(BoxEdges) | angles(BoxLengths, BoxAngles)

pub const rectangular = GivenBox.sides(cube(20))
pub const skewed = GivenBox.edges(staggered)

pub fn begin(edit tracker: Tracker, box: GivenBox) -> ignorable Int {
  match box {
    :sides(size) => tracker.begin_frame(size)
    :edges(given) => tracker.begin_frame_with_edges(given)
    :angles(lengths, angles) => tracker.begin_frame_with_angles(lengths, angles)
  }
}

// Pushes atoms `first` to `last` of frame 0, and returns how many are then missing.
pub fn push(edit tracker: Tracker, first: Int, last: Int, positions: [Point] = atoms) -> Int {
  tracker.push_slice(0, first, positions[first..last + 1]).missing_atoms
}

// Begins and completes each frame, and returns the episodes that ended.
pub fn play(
  edit tracker: Tracker,
  box: GivenBox,
  frames: [List<Point>],
) -> ignorable List<Episode> {
  var ended = List<Episode>()
  for positions in frames {
    progress = tracker.push_slice(begin(edit tracker, box), 0, positions)
    expect progress.missing_atoms == 0
    ended.append(progress.episodes)
  }

  ended
}

pub const nothing_new = Progress { missing_atoms: 0, episodes: [] }

// Returns each episode's kind, first frame and last frame.
pub fn spans(found: [Episode]) -> List<(Kind, Int, Int)> {
  found.map(episode => (episode.contact.kind, episode.first_frame, episode.last_frame))
}

// Returns each total's residue, kind and number of frames.
pub fn totals(tracker: Tracker) -> List<(Int, Kind, Int)> {
  tracker.totals().map(total => (total.contact.protein, total.contact.kind, total.frames))
}

// These are the totals after one frame in which the ligand touched just this residue.
pub fn once_directly(group: Int) -> List<(Int, Kind, Int)> {
  [(group, :direct, 1), (group, :either, 1)]
}

pub fn once_in_each_way(group: Int) -> List<(Int, Kind, Int)> {
  Kind.all.map(kind => (group, kind, 1))
}
