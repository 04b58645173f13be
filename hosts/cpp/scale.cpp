// Checks that memory doesn't grow with the length of a run, and times systems of realistic sizes
// and shapes.
#include <sys/resource.h>

#include <algorithm>
#include <chrono>
#include <cmath>
#include <random>
#include <tuple>

#include "check.hpp"
#include "contacts.hpp"

using namespace contacts;
using std::int64_t;

namespace {

Point operator+(Point p, Point q) { return {p.x + q.x, p.y + q.y, p.z + q.z}; }
Point operator*(double factor, Point p) { return {factor * p.x, factor * p.y, factor * p.z}; }

BoxEdges with_unit_volume(Point a, Point b, Point c) {
  double scale = 1 / std::cbrt(a.x * (b.y * c.z - b.z * c.y) + a.y * (b.z * c.x - b.x * c.z) +
                               a.z * (b.x * c.y - b.y * c.x));
  return {scale * a, scale * b, scale * c};
}

const BoxEdges unit_cube = {{1, 0, 0}, {0, 1, 0}, {0, 0, 1}};
const BoxEdges octahedron = with_unit_volume({-1, 1, 1}, {1, -1, 1}, {1, 1, -1});
const BoxEdges dodecahedron = with_unit_volume({0, 1, 1}, {1, 0, 1}, {1, 1, 0});
const BoxEdges hexagonal_prism = with_unit_volume({1, -1, 0}, {1, 0, -1}, {1, 1, 1});

// Molecules that are scattered at the density of water, 0.1 atoms to the cubic angstrom.
struct System {
  BoxEdges edges;
  std::vector<Role> roles;
  std::vector<int64_t> group_of_atom;
  std::vector<Point> positions;
  int ligand_atoms;

  // The shape has a volume of 1, and is scaled to hold the atoms.
  System(int atoms, int ligands, BoxEdges shape = unit_cube) : ligand_atoms(50 * ligands) {
    double scale = std::cbrt(atoms / 0.1);
    edges = {scale * shape.a, scale * shape.b, scale * shape.c};
    std::mt19937 random(1);
    auto up_to = [&](double limit) { return limit * random() / random.max(); };
    auto add_group = [&](Role role, int size, double width) {
      double u = up_to(scale), v = up_to(scale), w = up_to(scale);
      Point at = u * shape.a + v * shape.b + w * shape.c;
      for (int atom = 0; atom < size; ++atom) {
        group_of_atom.push_back(roles.size());
        positions.push_back({at.x + up_to(width), at.y + up_to(width), at.z + up_to(width)});
      }
      roles.push_back(role);
    };

    for (int ligand = 0; ligand < ligands; ++ligand) add_group(contacts_Role_ligand, 50, 8);
    for (int residue = 0; residue < atoms / 160; ++residue) add_group(contacts_Role_protein, 16, 5);
    while (int(positions.size()) < atoms) add_group(contacts_Role_water, 3, 1);
  }
};

// A slice starts every `step` atoms, and runs on into the next by `overlap` atoms.
struct Slicing {
  std::size_t step = 4096;
  std::size_t overlap = 0;
};

struct Outcome {
  double ms_per_frame;
  std::vector<std::tuple<int64_t, int64_t, Kind>> contacts;  // These held in at least one frame.
};

// Moves the ligands through the rest, for this many frames.
Outcome run(System system, int frames, Slicing slicing = {}) {
  Tracker tracker(system.roles, system.group_of_atom, {{4.0, 3.5}, 5});
  int64_t in_episodes = 0, in_totals = 0;
  auto count = [&](const std::vector<Episode>& episodes) {
    for (const Episode& episode : episodes) in_episodes += episode.contact_frames;
  };

  auto start = std::chrono::steady_clock::now();
  for (int done = 0; done < frames; ++done) {
    for (int atom = 0; atom < system.ligand_atoms; ++atom) system.positions[atom].x += 0.5;
    int64_t frame = tracker.begin_frame_with_edges(system.edges);
    for (std::size_t atom = 0; atom < system.positions.size(); atom += slicing.step) {
      std::size_t size = std::min(slicing.step + slicing.overlap, system.positions.size() - atom);
      count(tracker.push_slice(frame, atom, &system.positions[atom], size).episodes);
    }
  }
  std::chrono::duration<double, std::milli> elapsed = std::chrono::steady_clock::now() - start;

  count(tracker.finish());
  Outcome outcome{elapsed.count() / frames, {}};
  std::vector<Total> totals = tracker.totals();
  for (auto [contact, frames_held] : totals) {
    in_totals += frames_held;
    outcome.contacts.emplace_back(contact.ligand, contact.protein, contact.kind);
  }
  CHECK(in_totals > 0 && in_episodes == in_totals);
  return outcome;
}

// Checks a ratio of two times against its limit, and prints it. One that's over is measured again,
// so that a busy moment on the machine can't fail this.
template <class Measure>
void check_ratio(const char* name, double limit, Measure measure) {
  double ratio = INFINITY;
  for (int turn = 0; turn < 5 && ratio > limit; ++turn) ratio = measure();
  std::printf("  %-40s %4.1f times as long\n", name, ratio);
  CHECK(ratio <= limit);
}

long peak_kilobytes() {
  rusage usage;
  CHECK(getrusage(RUSAGE_SELF, &usage) == 0);
  return usage.ru_maxrss;
}

// Memory mustn't grow with the length of a run. This goes by the process's peak, so it has to come
// before any larger system, whose peak would hide the growth.
template <class Play>
void check_memory_stays_level(int few_frames, int many_frames, Play play) {
  play(few_frames);
  long after_few = peak_kilobytes();
  play(many_frames);
  CHECK(peak_kilobytes() - after_few < 256);
}

void check_discards_take_no_memory() {
  Tracker tracker({contacts_Role_ligand, contacts_Role_protein}, {0, 1}, {{4.0, 3.5}, 1});
  const Point atoms[] = {{2, 1, 5}, {2, 19, 5}};
  check_memory_stays_level(1'000, 999'000, [&](int frames) {
    for (int done = 0; done < frames; ++done) {
      CHECK(tracker.push_slice(tracker.begin_frame({20, 20, 20}), 0, atoms, 1).missing_atoms == 1);
      tracker.discard_frame();
    }
  });

  const int64_t last = 1'000'000;
  CHECK(tracker.begin_frame({20, 20, 20}) == last);
  CHECK(tracker.push_slice(last, 0, atoms, 2).missing_atoms == 0);
  CHECK(tracker.frames_completed() == 1);
  std::vector<Episode> episodes = tracker.finish();
  CHECK(episodes.size() == 2 && episodes[0].contact.kind == contacts_Kind_direct &&
        episodes[1].contact.kind == contacts_Kind_either);
  for (const Episode& episode : episodes) {
    CHECK(episode.first_frame == last && episode.last_frame == last && episode.contact_frames == 1);
    CHECK(episode.cut_by_start && episode.cut_by_end);
  }
}

void check_completed_frames_take_no_memory() {
  check_memory_stays_level(500, 10'000, [](int frames) { run(System(2'000, 1), frames); });
}

void time_system(int atoms, int ligands, int frames) {
  double milliseconds = run(System(atoms, ligands), frames).ms_per_frame;
  std::printf("%8d atoms, %3d ligands: %7.2f ms a frame, peak %ld MB\n", atoms, ligands,
              milliseconds, peak_kilobytes() / 1024);
}

void time_overlaps(const char* name, const System& system, int frames) {
  Slicing twice;
  twice.overlap = twice.step;
  std::printf("%8zu atoms in %s: %.2f ms a frame, or %.2f if each comes twice\n",
              system.positions.size(), name, run(system, frames).ms_per_frame,
              run(system, frames, twice).ms_per_frame);
}

void compare_with_cube(const char* name, const System& skewed, const System& cube, int frames) {
  check_ratio(name, 3, [&] {
    return run(skewed, frames).ms_per_frame / run(cube, frames).ms_per_frame;
  });
}

void time_skewed_boxes(int atoms, int ligands, int frames) {
  std::printf("%8d atoms, %3d ligands, compared with a cube:\n", atoms, ligands);
  System cube(atoms, ligands);
  for (auto [name, shape] : {std::pair{"octahedron", octahedron}, {"dodecahedron", dodecahedron}}) {
    System system(atoms, ligands, shape);
    compare_with_cube(name, system, cube, frames);

    auto [a, b, c] = system.edges;
    system.edges = {c + 20 * b + -7 * a, b + 25 * a, a};
    for (Point& position : system.positions) position = position + 900'000 * system.edges.a;
    compare_with_cube("  with steep edges and distant atoms", system, cube, frames);
  }

  System slab(atoms, ligands, hexagonal_prism);
  slab.edges.c = {5e14, 5e14, 5e14};
  compare_with_cube("a vast edge", slab, cube, frames);

  for (auto* roles : {&slab.roles, &cube.roles}) {
    std::replace(roles->begin(), roles->end(), contacts_Role_water, contacts_Role_ignored);
  }
  compare_with_cube("  with the water ignored", slab, cube, frames);
}

// One water atom flies off along a vast edge. The box is rectangular if it has no tilt.
void time_stray_atom(const char* name, double tilt) {
  System system(1'000'000, 100);
  system.edges = {{215, 0, 0}, {tilt, 215, 0}, {0, 0, 1e12}};

  // No ligand is near this atom along x and y, so it's in no bridge at any height.
  auto is_clear = [&](Point atom) {
    auto ligands = system.positions.begin();
    return std::all_of(ligands, ligands + system.ligand_atoms, [&](Point ligand) {
      return std::hypot(atom.x - ligand.x, atom.y - ligand.y) > 8;
    }) && std::hypot(atom.x - 107, atom.y - 107) < 80;
  };
  std::size_t stray = system.positions.size() - 1;
  while (!is_clear(system.positions[stray])) --stray;
  CHECK(system.roles[system.group_of_atom[stray]] == contacts_Role_water);

  std::printf("a stray atom in %s, compared with none:\n", name);
  Slicing whole{system.positions.size()};
  System moved = system;
  for (double z : {4e11, 9e14, tilt == 0 ? 1e300 : 9e17}) {
    moved.positions[stray].z = z;
    char place[32];
    std::snprintf(place, sizeof place, "at z = %.0e", z);
    check_ratio(place, 2, [&] {
      Outcome before = run(system, 1, whole), after = run(moved, 1, whole);
      CHECK(after.contacts == before.contacts);
      return after.ms_per_frame / before.ms_per_frame;
    });
  }
}

}  // namespace

int main() {
  check_discards_take_no_memory();
  check_completed_frames_take_no_memory();

  time_system(100'000, 1, 200);
  time_system(100'000, 100, 10);
  time_system(1'000'000, 1, 20);

  time_overlaps("a cube", System(1'000'000, 1), 4);
  time_overlaps("an octahedron", System(1'000'000, 1, octahedron), 4);

  time_stray_atom("a rectangular box", 0);
  time_stray_atom("a skewed box", 50);

  time_skewed_boxes(100'000, 1, 40);
  time_skewed_boxes(100'000, 100, 4);
  time_skewed_boxes(1'000'000, 1, 4);
  time_skewed_boxes(1'000'000, 100, 2);
}
