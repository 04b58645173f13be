// Tests the built library from C++, against a reference that stores the whole trajectory and
// measures every pair of atoms.
#include <algorithm>
#include <cmath>
#include <map>
#include <mutex>
#include <optional>
#include <random>
#include <thread>
#include <tuple>

#include "check.hpp"
#include "contacts.hpp"

using namespace contacts;
using std::int64_t;

namespace {

using Key = std::tuple<int64_t, int64_t, Kind>;

struct Frame {
  BoxSize box;
  std::vector<Point> positions;
  std::optional<BoxEdges> edges{};  // If there are any, they replace `box`.
};

struct Run {
  std::vector<Role> roles;
  std::vector<int64_t> group_of_atom;
  Settings settings;
  std::vector<Frame> frames;
};

struct Report {
  std::vector<std::tuple<Key, int64_t, int64_t, int64_t, bool, bool>> episodes;
  std::map<Key, int64_t> totals;
};

// Atoms wander through a box that changes size. Every length is a multiple of 1 / `divisions`, so
// that many pairs are a cutoff apart, either exactly or but for rounding.
Run random_run(std::mt19937& random, double divisions) {
  double step = 1 / divisions;
  auto steps = [&](int low, int high) { return step * (low + int(random() % (high - low + 1))); };
  Run run{{}, {}, {{7 / divisions, 5 / divisions}, int64_t(random() % 5)}, {}};
  for (int group = 0; group < 24; ++group) run.roles.push_back(Role(group % 4));

  std::vector<Point> positions;
  for (int atom = 0; atom < 72; ++atom) {
    run.group_of_atom.push_back(random() % run.roles.size());
    positions.push_back({steps(-90, 90), steps(-90, 90), steps(-90, 90)});
  }

  BoxSize box{steps(6, 60), steps(6, 60), steps(6, 60)};
  for (int frame = 0; frame < 40; ++frame) {
    for (Point& p : positions) p = {p.x + steps(-2, 2), p.y + steps(-2, 2), p.z + steps(-2, 2)};
    if (frame % 10 == 9) box.y += step;
    run.frames.push_back({box, positions});
  }
  return run;
}

// Tilts the box of most frames, each in its own way, by up to three times its width.
void skew(Run& run, std::mt19937& random) {
  auto tilt = [&](double side) { return side * (6.0 * random() / random.max() - 3); };
  for (Frame& frame : run.frames) {
    auto [x, y, z] = frame.box;
    if (random() % 4 > 0) frame.edges = {{x, 0, 0}, {tilt(x), y, 0}, {tilt(x), tilt(y), z}};
  }

  // Rounding may decide a tie in a skewed box, so the cutoffs are moved off the atoms' spacing.
  run.settings.cutoffs.direct += 1e-6;
  run.settings.cutoffs.bridge -= 1e-6;
}

// Takes two coordinates along one side of the box, and returns the offset of their nearest images.
using NearestImage = double (*)(double a, double b, double side);

// This is the library's formula, so the two agree on a pair that only rounding decides.
double nearest_by_formula(double a, double b, double side) {
  auto centered = [&](double coordinate) {
    double rest = std::remainder(coordinate, side);
    return rest == side / 2 ? -rest : rest;
  };

  double shift = side * std::round((centered(a) - centered(b)) / side) / 2;
  return (centered(a) - shift) - (centered(b) + shift);
}

// This walks from image to image, so it wouldn't share a mistake in that formula.
double nearest_by_search(double a, double b, double side) {
  double offset = a - b;
  while (std::abs(offset - side) < std::abs(offset)) offset -= side;
  while (std::abs(offset + side) < std::abs(offset)) offset += side;
  return offset;
}

double distance_squared(const BoxSize& box, const Point& a, const Point& b, NearestImage nearest) {
  double x = nearest(a.x, b.x, box.x), y = nearest(a.y, b.y, box.y), z = nearest(a.z, b.z, box.z);
  return x * x + y * y + z * z;
}

// Tries every row of images that comes within 1, which is more than either cutoff.
double distance_squared(const BoxEdges& box, const Point& a, const Point& b, NearestImage nearest) {
  double least = INFINITY, z = a.z - b.z;
  for (double k = std::ceil((-1 - z) / box.c.z); z + k * box.c.z <= 1; ++k) {
    double y = a.y - b.y + k * box.c.y;
    for (double j = std::ceil((-1 - y) / box.b.y); y + j * box.b.y <= 1; ++j) {
      Point image{nearest(a.x + k * box.c.x + j * box.b.x, b.x, box.a.x), y + j * box.b.y,
                  z + k * box.c.z};
      least = std::min(least, image.x * image.x + image.y * image.y + image.z * image.z);
    }
  }
  return least;
}

std::vector<Key> reference_contacts(const Run& run, const Frame& frame, NearestImage nearest) {
  std::size_t groups = run.roles.size();
  std::vector<std::vector<double>> closest(groups, std::vector<double>(groups, INFINITY));
  for (std::size_t a = 0; a < frame.positions.size(); ++a) {
    for (std::size_t b = 0; b < frame.positions.size(); ++b) {
      double& best = closest[run.group_of_atom[a]][run.group_of_atom[b]];
      const Point &from = frame.positions[a], &to = frame.positions[b];
      best = std::min(best, frame.edges ? distance_squared(*frame.edges, from, to, nearest)
                                        : distance_squared(frame.box, from, to, nearest));
    }
  }

  auto [direct, bridge] = run.settings.cutoffs;
  std::vector<Key> found;
  for (std::size_t ligand = 0; ligand < groups; ++ligand) {
    if (run.roles[ligand] != contacts_Role_ligand) continue;
    for (std::size_t protein = 0; protein < groups; ++protein) {
      if (run.roles[protein] != contacts_Role_protein) continue;
      bool is_direct = closest[ligand][protein] <= direct * direct, is_bridged = false;
      for (std::size_t water = 0; water < groups; ++water) {
        is_bridged |= run.roles[water] == contacts_Role_water &&
                      std::max(closest[water][ligand], closest[water][protein]) <= bridge * bridge;
      }
      if (is_direct) found.emplace_back(ligand, protein, contacts_Kind_direct);
      if (is_bridged) found.emplace_back(ligand, protein, contacts_Kind_bridged);
      if (is_direct || is_bridged) found.emplace_back(ligand, protein, contacts_Kind_either);
    }
  }
  return found;
}

Report reference_report(const Run& run, NearestImage nearest) {
  int64_t frames = run.frames.size();
  std::map<Key, std::vector<int64_t>> history;
  for (int64_t frame = 0; frame < frames; ++frame) {
    for (const Key& key : reference_contacts(run, run.frames[frame], nearest)) {
      history[key].push_back(frame);
    }
  }

  auto joins = [&](int64_t earlier, int64_t later) {
    int64_t separation = later - earlier - 1;
    return separation == 0 || separation < run.settings.grace_frames;
  };

  Report report;
  for (const auto& [key, held] : history) {
    report.totals[key] = held.size();
    for (std::size_t first = 0, last = 0; last < held.size(); ++last) {
      if (last + 1 < held.size() && joins(held[last], held[last + 1])) continue;
      report.episodes.emplace_back(key, held[first], held[last], last - first + 1,
                                   joins(-1, held[first]), joins(held[last], frames));
      first = last + 1;
    }
  }
  return report;
}

Key key_of(const Contact& contact) { return {contact.ligand, contact.protein, contact.kind}; }

// The episodes or totals are sorted by ligand, protein and kind, with no contact listed twice.
template <class Item>
void check_order(const std::vector<Item>& items) {
  for (std::size_t i = 1; i < items.size(); ++i) {
    CHECK(key_of(items[i - 1].contact) < key_of(items[i].contact));
  }
}

// Each frame's slices are pushed by several threads at once, which share a lock. If they overlap,
// each runs on into the next by that many atoms, and is sent twice.
Report tracked_report(const Run& run, std::size_t slice_size, std::size_t thread_count,
                      std::size_t overlap) {
  Report report;
  auto keep = [&](const std::vector<Episode>& episodes) {
    check_order(episodes);
    for (const Episode& e : episodes) {
      report.episodes.emplace_back(key_of(e.contact), e.first_frame, e.last_frame, e.contact_frames,
                                   e.cut_by_start, e.cut_by_end);
    }
  };

  Tracker tracker(run.roles, run.group_of_atom, run.settings);
  std::mutex mutex;
  for (const Frame& frame : run.frames) {
    int64_t number =
        frame.edges ? tracker.begin_frame_with_edges(*frame.edges) : tracker.begin_frame(frame.box);
    std::vector<bool> is_pushed(frame.positions.size());
    auto push_from = [&](std::size_t atom) {
      for (; atom < frame.positions.size(); atom += thread_count * slice_size) {
        std::size_t count = std::min(slice_size + overlap, frame.positions.size() - atom);
        for (int sends = overlap > 0 ? 2 : 1; sends > 0; --sends) {
          std::lock_guard lock(mutex);
          Progress progress = tracker.push_slice(number, atom, &frame.positions[atom], count);
          std::fill_n(is_pushed.begin() + atom, count, true);
          CHECK(progress.missing_atoms == std::count(is_pushed.begin(), is_pushed.end(), false));
          keep(progress.episodes);
        }
      }
    };

    std::vector<std::thread> threads;
    for (std::size_t i = 1; i < thread_count; ++i) threads.emplace_back(push_from, i * slice_size);
    push_from(0);
    for (std::thread& thread : threads) thread.join();
  }

  keep(tracker.finish());
  std::sort(report.episodes.begin(), report.episodes.end());
  check_order(tracker.totals());
  for (const Total& total : tracker.totals()) report.totals[key_of(total.contact)] += total.frames;
  return report;
}

void test_random_runs_match_the_reference(double divisions, NearestImage nearest,
                                          bool is_skewed = false) {
  std::map<Kind, int> episodes_by_kind;
  for (unsigned seed = 0; seed < 300; ++seed) {
    std::mt19937 random(seed);
    Run run = random_run(random, divisions);
    if (is_skewed) skew(run, random);
    Report expected = reference_report(run, nearest);
    std::size_t slice_size = 1 + random() % 80;
    for (std::size_t overlap : {0u, 1 + seed % 20}) {
      Report found = tracked_report(run, slice_size, 1 + seed % 3, overlap);
      CHECK(found.episodes == expected.episodes);
      CHECK(found.totals == expected.totals);
    }
    for (const auto& e : expected.episodes) ++episodes_by_kind[std::get<2>(std::get<0>(e))];
  }

  CHECK(episodes_by_kind[contacts_Kind_direct] > 1000);
  CHECK(episodes_by_kind[contacts_Kind_bridged] > 1000);
}

template <class Exception = Error, class Call>
std::string refusal(Call call) {
  try {
    call();
  } catch (const Exception& error) {
    return error.what();
  }
  return "accepted";
}

const std::string out_of_range = "the slice has atoms that the system doesn't";

void test_bad_groups_are_refused() {
  Settings settings{{1, 1}, 2};
  CHECK(refusal([&] { Tracker({contacts_Role_ligand}, {0, 1}, settings); }) ==
        "atom 1 is in a group that has no role");
  CHECK(refusal<std::invalid_argument>([&] { Tracker({Role(4)}, {0}, settings); }) ==
        "a group's role is unknown");
}

void test_a_tracker_survives_refusals_and_a_move() {
  Tracker tracker({contacts_Role_ligand, contacts_Role_protein}, {0, 1}, {{1, 1}, 2});
  const Point good[] = {{0.25, 0, 0}, {9.75, 0, 0}}, bad{NAN, 0, 0};
  auto push = [&](int64_t frame, int64_t atom, const Point* position) {
    return refusal([&] { return tracker.push_slice(frame, atom, position, 1); });
  };

  CHECK(tracker.begin_frame({10, 10, 10}) == 0);
  CHECK(tracker.push_slice(0, 0, nullptr, 0).missing_atoms == 2);
  CHECK(push(0, 0, good) == "accepted");
  CHECK(push(0, 0, good) == "accepted");
  CHECK(push(0, 0, good + 1) == "atom 0 has already been pushed in this frame, in another place");
  CHECK(push(1, 1, good) == "frame 1 isn't open");
  CHECK(push(0, INT64_MAX, good) == out_of_range);
  CHECK(push(0, 1, &bad) == "atom 1 has a coordinate that isn't finite");
  CHECK(refusal([&] { return tracker.finish(); }) == "the open frame still lacks 1 atom");

  Tracker moved = std::move(tracker);
  moved.discard_frame();
  CHECK(moved.push_slice(moved.begin_frame({10, 10, 10}), 0, good, 2).missing_atoms == 0);
  std::vector<Episode> episodes = moved.finish();
  CHECK(episodes.size() == 2 && episodes[0].cut_by_start && episodes[0].cut_by_end);
  CHECK(moved.frames_completed() == 1);
}

Tracker five_atoms() {
  return Tracker({contacts_Role_ligand, contacts_Role_protein}, {0, 1, 1, 1, 1}, {{4, 3.5}, 1});
}

void test_bad_counts_are_refused() {
  std::vector<Point> buffer(8);
  Tracker tracker = five_atoms();
  auto push = [&](int64_t frame, int64_t atom, int64_t count) {
    return refusal([&] { return tracker.push_slice(frame, atom, &buffer[atom], count); });
  };

  CHECK(tracker.begin_frame({20, 20, 20}) == 0);
  CHECK(push(0, 0, -1) == out_of_range);
  CHECK(push(0, 6, -1) == out_of_range);
  CHECK(push(0, 0, 1000) == out_of_range);
  CHECK(push(0, 0, int64_t(1) << 59) == out_of_range);
  CHECK(push(0, 2, 4) == out_of_range);
  CHECK(push(9, 0, -1) == "frame 9 isn't open");
  CHECK(push(0, 0, 5) == "accepted" && tracker.frames_completed() == 1);
  CHECK(tracker.finish().size() == 2);
  CHECK(push(0, 0, -1) == "the run has finished");
}

void test_an_assigned_tracker_goes_by_its_new_atoms() {
  Tracker tracker({contacts_Role_ligand, contacts_Role_protein}, {0, 1}, {{4, 3.5}, 1});
  tracker = five_atoms();
  const Point atoms[6] = {};
  CHECK(tracker.begin_frame({20, 20, 20}) == 0);
  CHECK(refusal([&] { return tracker.push_slice(0, 0, atoms, 6); }) == out_of_range);
  CHECK(tracker.push_slice(0, 0, atoms, 5).missing_atoms == 0 && tracker.frames_completed() == 1);
}

// Tries each slice of the frame that reaches beyond the five atoms, wherever its buffer lies.
void check_slices_beyond_the_atoms(Tracker& tracker, int64_t frame, const std::string& reason,
                                   const std::string& reason_if_empty) {
  std::vector<int64_t> numbers = {1000, INT64_MIN, INT64_MAX};
  for (int64_t small = -7; small <= 7; ++small) numbers.push_back(small);
  for (int bit : {31, 32, 47, 48, 59, 61}) numbers.push_back(int64_t(1) << bit);

  // A large count reaches the tracker from a buffer that lies before it. The last buffer is null.
  const std::vector<Point> on_heap(8);
  const Point on_stack[8] = {};
  static const Point in_program[8] = {};
  for (const Point* buffer : std::vector<const Point*>{on_heap.data(), on_stack, in_program, {}}) {
    for (int64_t atom : numbers) {
      for (int64_t count : numbers) {
        if (0 <= atom && 0 <= count && count <= 5 - atom) continue;
        CHECK(refusal([&] { return tracker.push_slice(frame, atom, buffer, count); }) ==
              (count == 0 ? reason_if_empty : reason));
      }
    }
  }
}

void test_no_slice_beyond_the_atoms_is_accepted_or_aborts() {
  Tracker tracker = five_atoms();
  auto check = [&](int64_t frame, const std::string& reason) {
    check_slices_beyond_the_atoms(tracker, frame, reason, reason);
  };

  check(0, "frame 0 isn't open");
  tracker.begin_frame({20, 20, 20});
  check(0, out_of_range);
  check(1, "frame 1 isn't open");

  const Point atoms[5] = {};
  CHECK(tracker.push_slice(0, 0, atoms, 4).missing_atoms == 1);
  CHECK(tracker.push_slice(0, 4, atoms, 1).missing_atoms == 0);
  check(0, out_of_range);

  // After a discard, the frame before is only open to an empty slice.
  tracker.begin_frame({20, 20, 20});
  tracker.discard_frame();
  check_slices_beyond_the_atoms(tracker, 0, "frame 0 isn't open", out_of_range);
  check(1, "frame 1 isn't open");

  CHECK(tracker.finish().size() == 2);
  check(0, "the run has finished");
}

void test_skewed_refusals_say_why() {
  Tracker tracker({contacts_Role_ligand, contacts_Role_protein}, {0, 1}, {{4, 3.5}, 3});
  auto with_edge = [&](Point c) {
    return refusal([&] { tracker.begin_frame_with_edges({{20, 0, 0}, {10, 20, 0}, c}); });
  };

  CHECK(with_edge({0, 0, 1e16}) ==
        "a skewed box's edges have to be finite, with lengths from 1e-15 to 1e15");
  CHECK(with_edge({20, 0, 0.01}) ==
        "the box is nearly flat: its volume is under a thousandth of the product of its lengths");
  CHECK(refusal([&] { tracker.begin_frame_with_angles({20, 20, 20}, {30, 30, 90}); }) ==
        "each angle has to be between 0 and 180 degrees and less than the sum of the others, "
        "and the three have to total less than 360");

  const Point good[] = {{0, 0, 1}, {20, 0, 33}}, distant[] = {{0, 0, 1}, {0, 0, 1e9}};
  CHECK(tracker.begin_frame_with_angles({20, 30, 40}, {90, 60, 90}) == 0);
  CHECK(refusal([&] { return tracker.push_slice(0, 0, distant, 2); }) ==
        "atom 1 is more than a million boxes away");
  CHECK(tracker.push_slice(0, 0, good, 2).missing_atoms == 0 && tracker.totals().size() == 2);
}

// Callers may have stored these numbers, so new reasons go at the end.
static_assert(contacts_Problem_run_finished == 9);

// contacts.h only defines this for as long as `begin_frame` can't use the heap, panic or hang.
static_assert(contacts_stet_finishes_Tracker_begin_frame > 0);

}  // namespace

int main() {
  test_random_runs_match_the_reference(8, nearest_by_search);  // Eighths never round.
  test_random_runs_match_the_reference(10, nearest_by_formula);
  test_random_runs_match_the_reference(8, nearest_by_formula, /*is_skewed=*/true);
  test_skewed_refusals_say_why();
  test_bad_groups_are_refused();
  test_no_slice_beyond_the_atoms_is_accepted_or_aborts();
  test_bad_counts_are_refused();
  test_a_tracker_survives_refusals_and_a_move();
  test_an_assigned_tracker_goes_by_its_new_atoms();
}
