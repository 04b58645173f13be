// A stand-in for the simulator. A ligand drifts past three residues, and leaves through one face of
// the box to come back through the other. Lengths are in angstroms.
#include <cmath>
#include <iomanip>
#include <iostream>

#include "contacts.hpp"

namespace {

const char* const group_names[] = {"ASP25", "ILE50", "VAL82", "water", "ligand"};
const char* const kind_names[] = {"direct", "bridged", "either"};

// ILE50 is too far from the ligand's path to touch it, but the water sits between the two.
const contacts::Point protein[] = {{20, 3, 0}, {21, 4, 0}, {29, 5, 0}, {30, 6, 0}, {9, 3, 0}};
const contacts::Point water[] = {{29.5, 2.4, 0}};

void print_contact(const contacts::Contact& contact) {
  std::cout << "  " << group_names[contact.protein] << ' ' << std::left << std::setw(8)
            << kind_names[contact.kind];
}

void print_episodes(const std::vector<contacts::Episode>& episodes) {
  for (const contacts::Episode& episode : episodes) {
    print_contact(episode.contact);
    std::cout << "frames " << episode.first_frame << " to " << episode.last_frame
              << ", touching in " << episode.contact_frames
              << (episode.cut_by_start ? ", cut off by the start" : "")
              << (episode.cut_by_end ? ", cut off by the end" : "") << '\n';
  }
}

}  // namespace

int main() {
  std::vector<contacts::Role> roles = {contacts_Role_protein, contacts_Role_protein,
                                       contacts_Role_protein, contacts_Role_water,
                                       contacts_Role_ligand};
  std::vector<std::int64_t> group_of_atom = {0, 0, 1, 1, 2, 3, 4, 4};

  contacts::Settings settings{};
  settings.cutoffs.direct = 4.0;
  settings.cutoffs.bridge = 3.5;
  settings.grace_frames = 5;
  contacts::Tracker tracker(roles, group_of_atom, settings);

  std::cout << "Episodes\n";
  for (int step = 0; step < 200; ++step) {
    // The wobble makes the brief separations that the grace period forgives.
    double x = std::fmod(20 + 0.1 * step, 30), y = 0.6 * std::sin(1.3 * step);
    contacts::Point ligand[] = {{x, y, 0}, {x, y, 1.5}};

    std::int64_t frame = tracker.begin_frame({30, 30, 30});
    print_episodes(tracker.push_slice(frame, 6, ligand, 2).episodes);
    print_episodes(tracker.push_slice(frame, 0, protein, 5).episodes);
    print_episodes(tracker.push_slice(frame, 5, water, 1).episodes);
  }
  print_episodes(tracker.finish());

  std::cout << "Totals\n";
  for (const contacts::Total& total : tracker.totals()) {
    print_contact(total.contact);
    std::cout << total.frames << " of " << tracker.frames_completed() << " frames\n";
  }
}
