// Checks that memory doesn't grow with the length of a run, and times systems of realistic sizes
// and shapes.
#include <sys/resource.h>

#include <algorithm>
#include <chrono>
#include <cmath>
#include <optional>
#include <random>
#include <tuple>

#include "check.hpp"
#include "contacts.hpp"

using namespace contacts;
using std::int64_t;

namespace {

Point operator+(Point p, Point q) { return {p.x + q.x, p.y + q.y, p.z + q.z}; }
Point operator*(double factor, Point p) { return {factor * p.x, factor * p.y, factor * p.z}; }

BoxEdges with_unit_volume(Point a, Point b, Point c) {
  double scale = 1 / std::cbrt(a.x * (b.y * c.z - b.z * c.y) + a.y * (b.z * c.x - b.x * c.z) +
                               a.z * (b.x * c.y - b.y * c.x));
  return {scale * a, scale * b, scale * c};
}

const BoxEdges octahedron = with_unit_volume({-1, 1, 1}, {1, -1, 1}, {1, 1, -1});
const BoxEdges dodecahedron = with_unit_volume({0, 1, 1}, {1, 0, 1}, {1, 1, 0});
const BoxEdges hexagonal_prism = with_unit_volume({1, -1, 0}, {1, 0, -1}, {1, 1, 1});

// Molecules that are scattered at the density of water, 0.1 atoms to the cubic angstrom.
struct System {
  double side;
  std::vector<Role> roles;
  std::vector<int64_t> group_of_atom;
  std::vector<Point> positions;
  int ligand_atoms;
  std::optional<BoxEdges> edges;

  // The box is a cube, or else has this shape and the cube's volume.
  System(int atoms, int ligands, std::optional<BoxEdges> shape = {})
      : side(std::cbrt(atoms / 0.1)), ligand_atoms(50 * ligands) {
    if (shape) edges = {side * shape->a, side * shape->b, side * shape->c};
    std::mt19937 random(1);
    auto up_to = [&](double limit) { return limit * random() / random.max(); };
    auto add_group = [&](Role role, int size, double width) {
      Point at{up_to(side), up_to(side), up_to(side)};
      if (shape) at = at.x * shape->a + at.y * shape->b + at.z * shape->c;
      for (int atom = 0; atom < size; ++atom) {
        group_of_atom.push_back(roles.size());
        positions.push_back({at.x + up_to(width), at.y + up_to(width), at.z + up_to(width)});
      }
      roles.push_back(role);
    };

    for (int ligand = 0; ligand < ligands; ++ligand) add_group(contacts_Role_ligand, 50, 8);
    for (int residue = 0; residue < atoms / 160; ++residue) add_group(contacts_Role_protein, 16, 5);
    while (int(positions.size()) < atoms) add_group(contacts_Role_water, 3, 1);
  }
};

// Moves the ligands through the rest, and returns the milliseconds that a frame takes. Each slice
// runs on into the next by `overlap` atoms.
double run(System system, int frames, std::size_t overlap = 0) {
  Tracker tracker(system.roles, system.group_of_atom, {{4.0, 3.5}, 5});
  int64_t in_episodes = 0, in_totals = 0;
  auto count = [&](const std::vector<Episode>& episodes) {
    for (const Episode& episode : episodes) in_episodes += episode.contact_frames;
  };

  auto start = std::chrono::steady_clock::now();
  for (int step = 0; step < frames; ++step) {
    for (int atom = 0; atom < system.ligand_atoms; ++atom) system.positions[atom].x += 0.5;
    int64_t frame = system.edges ? tracker.begin_frame_with_edges(*system.edges)
                                 : tracker.begin_frame({system.side, system.side, system.side});
    for (std::size_t atom = 0; atom < system.positions.size(); atom += 4096) {
      std::size_t size = std::min(4096 + overlap, system.positions.size() - atom);
      count(tracker.push_slice(frame, atom, &system.positions[atom], size).episodes);
    }
  }
  std::chrono::duration<double, std::milli> elapsed = std::chrono::steady_clock::now() - start;

  count(tracker.finish());
  std::vector<Total> totals = tracker.totals();
  for (const Total& total : totals) in_totals += total.frames;
  CHECK(in_totals > 0 && in_episodes == in_totals);
  return elapsed.count() / frames;
}

long peak_kilobytes() {
  rusage usage;
  CHECK(getrusage(RUSAGE_SELF, &usage) == 0);
  return usage.ru_maxrss;
}

void time_system(int atoms, int ligands, int frames) {
  double milliseconds = run(System(atoms, ligands), frames);
  std::printf("%8d atoms, %3d ligands: %7.2f ms a frame, peak %ld MB\n", atoms, ligands,
              milliseconds, peak_kilobytes() / 1024);
}

void time_overlaps(const char* name, const System& system, int frames) {
  std::printf("%8zu atoms in %s: %.2f ms a frame, or %.2f if each comes twice\n",
              system.positions.size(), name, run(system, frames), run(system, frames, 4096));
}

// The two take turns until the limit is met, so that a busy moment on the machine can't fail this.
void compare_with_cube(const char* name, const System& skewed, const System& cube, int frames) {
  double ratio = INFINITY;
  for (int turn = 0; turn < 5 && ratio > 3; ++turn) ratio = run(skewed, frames) / run(cube, frames);
  std::printf("  %-40s %4.1f times a cube's\n", name, ratio);
  CHECK(ratio <= 3);
}

void time_skewed_boxes(int atoms, int ligands, int frames) {
  std::printf("%8d atoms, %3d ligands:\n", atoms, ligands);
  System cube(atoms, ligands);
  for (auto [name, shape] : {std::pair{"octahedron", octahedron}, {"dodecahedron", dodecahedron}}) {
    System system(atoms, ligands, shape);
    compare_with_cube(name, system, cube, frames);

    auto [a, b, c] = *system.edges;
    system.edges = {c + 20 * b + -7 * a, b + 25 * a, a};
    for (Point& position : system.positions) position = position + 900'000 * system.edges->a;
    compare_with_cube("  with steep edges and distant atoms", system, cube, frames);
  }

  System slab(atoms, ligands, hexagonal_prism);
  slab.edges->c = {5e14, 5e14, 5e14};
  compare_with_cube("a vast edge", slab, cube, frames);

  for (auto* roles : {&slab.roles, &cube.roles}) {
    std::replace(roles->begin(), roles->end(), contacts_Role_water, contacts_Role_ignored);
  }
  compare_with_cube("  with the water ignored", slab, cube, frames);
}

// Returns the milliseconds that the system's first frame takes, and the contacts in it.
std::pair<double, std::vector<std::tuple<int64_t, int64_t, Kind>>> one_frame(const System& system) {
  Tracker tracker(system.roles, system.group_of_atom, {{4.0, 3.5}, 5});
  auto start = std::chrono::steady_clock::now();
  int64_t frame = tracker.begin_frame_with_edges(*system.edges);
  (void)tracker.push_slice(frame, 0, system.positions.data(), system.positions.size());
  std::chrono::duration<double, std::milli> elapsed = std::chrono::steady_clock::now() - start;

  std::vector<std::tuple<int64_t, int64_t, Kind>> found;
  for (auto [contact, frames] : tracker.totals()) {
    found.emplace_back(contact.ligand, contact.protein, contact.kind);
  }
  return {elapsed.count(), found};
}

// One water atom flies off along a vast edge. The box is rectangular if it has no tilt.
void time_stray_atom(const char* name, double tilt) {
  System system(1'000'000, 100);
  system.edges = {{215, 0, 0}, {tilt, 215, 0}, {0, 0, 1e12}};

  // No ligand is near this atom along x and y, so it's in no bridge at any height.
  auto is_clear = [&](Point atom) {
    auto ligands = system.positions.begin();
    return std::all_of(ligands, ligands + system.ligand_atoms, [&](Point ligand) {
      return std::hypot(atom.x - ligand.x, atom.y - ligand.y) > 8;
    }) && std::hypot(atom.x - 107, atom.y - 107) < 80;
  };
  std::size_t stray = system.positions.size() - 1;
  while (!is_clear(system.positions[stray])) --stray;
  CHECK(system.roles[system.group_of_atom[stray]] == contacts_Role_water);

  System moved = system;
  for (double z : {4e11, 9e14, tilt == 0 ? 1e300 : 9e17}) {
    moved.positions[stray].z = z;
    double ratio = INFINITY;
    for (int turn = 0; turn < 5 && ratio > 2; ++turn) {
      auto before = one_frame(system), after = one_frame(moved);
      CHECK(!before.second.empty() && after.second == before.second);
      ratio = after.first / before.first;
    }
    std::printf("a stray atom at z = %5.0e in %s: %.1f times as long\n", z, name, ratio);
    CHECK(ratio <= 2);
  }
}

}  // namespace

int main() {
  // This comes first, since a large system's peak would hide any growth.
  run(System(2'000, 1), 500);
  long after_short_run = peak_kilobytes();
  run(System(2'000, 1), 10'000);
  CHECK(peak_kilobytes() - after_short_run < 256);

  time_system(100'000, 1, 200);
  time_system(100'000, 100, 10);
  time_system(1'000'000, 1, 20);

  time_overlaps("a cube", System(1'000'000, 1), 4);
  time_overlaps("an octahedron", System(1'000'000, 1, octahedron), 4);

  time_stray_atom("a rectangular box", 0);
  time_stray_atom("a skewed box", 50);

  time_skewed_boxes(100'000, 1, 40);
  time_skewed_boxes(100'000, 100, 4);
  time_skewed_boxes(1'000'000, 1, 4);
  time_skewed_boxes(1'000'000, 100, 2);
}
