// Checks that memory doesn't grow with the length of a run, and times systems of realistic sizes.
#include <sys/resource.h>

#include <algorithm>
#include <chrono>
#include <cmath>
#include <random>

#include "check.hpp"
#include "contacts.hpp"

using namespace contacts;
using std::int64_t;

namespace {

// Molecules that are scattered at the density of water, 0.1 atoms to the cubic angstrom.
struct System {
  double side;
  std::vector<Role> roles;
  std::vector<int64_t> group_of_atom;
  std::vector<Point> positions;
  int ligand_atoms;

  System(int atoms, int ligands) : side(std::cbrt(atoms / 0.1)), ligand_atoms(50 * ligands) {
    std::mt19937 random(1);
    auto up_to = [&](double limit) { return limit * random() / random.max(); };
    auto add_group = [&](Role role, int size, double width) {
      Point at{up_to(side), up_to(side), up_to(side)};
      for (int atom = 0; atom < size; ++atom) {
        group_of_atom.push_back(roles.size());
        positions.push_back({at.x + up_to(width), at.y + up_to(width), at.z + up_to(width)});
      }
      roles.push_back(role);
    };

    for (int ligand = 0; ligand < ligands; ++ligand) add_group(contacts_Role_ligand, 50, 8);
    for (int residue = 0; residue < atoms / 160; ++residue) add_group(contacts_Role_protein, 16, 5);
    while (int(positions.size()) < atoms) add_group(contacts_Role_water, 3, 1);
  }
};

// Moves the ligands through the rest, and returns the milliseconds that a frame takes.
double run(System system, int frames) {
  Tracker tracker(system.roles, system.group_of_atom, {{4.0, 3.5}, 5});
  int64_t in_episodes = 0, in_totals = 0;
  auto count = [&](const std::vector<Episode>& episodes) {
    for (const Episode& episode : episodes) in_episodes += episode.contact_frames;
  };

  auto start = std::chrono::steady_clock::now();
  for (int step = 0; step < frames; ++step) {
    for (int atom = 0; atom < system.ligand_atoms; ++atom) system.positions[atom].x += 0.5;
    int64_t frame = tracker.begin_frame({system.side, system.side, system.side});
    for (std::size_t atom = 0; atom < system.positions.size(); atom += 4096) {
      std::size_t size = std::min<std::size_t>(4096, system.positions.size() - atom);
      count(tracker.push_slice(frame, atom, &system.positions[atom], size).episodes);
    }
  }
  std::chrono::duration<double, std::milli> elapsed = std::chrono::steady_clock::now() - start;

  count(tracker.finish());
  for (const Total& total : tracker.totals()) in_totals += total.frames;
  CHECK(in_totals > 0 && in_episodes == in_totals);
  return elapsed.count() / frames;
}

long peak_kilobytes() {
  rusage usage;
  CHECK(getrusage(RUSAGE_SELF, &usage) == 0);
  return usage.ru_maxrss;
}

void time_system(int atoms, int ligands, int frames) {
  double milliseconds = run(System(atoms, ligands), frames);
  std::printf("%8d atoms, %3d ligands: %7.2f ms a frame, peak %ld MB\n", atoms, ligands,
              milliseconds, peak_kilobytes() / 1024);
}

}  // namespace

int main() {
  // This comes first, since a large system's peak would hide any growth.
  run(System(2'000, 1), 500);
  long after_short_run = peak_kilobytes();
  run(System(2'000, 1), 10'000);
  CHECK(peak_kilobytes() - after_short_run < 256);

  time_system(100'000, 1, 200);
  time_system(100'000, 100, 10);
  time_system(1'000'000, 1, 20);
}
