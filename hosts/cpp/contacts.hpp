// The C++17 interface of the contact tracker. It frees what the library returns, and turns refusals
// into exceptions. The generated contacts.h describes each call and field.
#pragma once

#include <cstddef>
#include <cstdint>
#include <memory>
#include <stdexcept>
#include <string>
#include <vector>

// Otherwise the C types have hidden visibility, and GCC warns about every class that holds one.
#ifndef STET_HIDES_NOTHING
#define STET_HIDES_NOTHING
#endif
#include "contacts.h"

namespace contacts {

using BoxAngles = contacts_BoxAngles;
using BoxEdges = contacts_BoxEdges;
using BoxLengths = contacts_BoxLengths;
using BoxSize = contacts_BoxSize;
using Contact = contacts_Contact;
using Episode = contacts_Episode;
using Kind = contacts_Kind;
using Point = contacts_Point;
using Problem = contacts_Problem;
using Role = contacts_Role;
using Settings = contacts_Settings;
using Total = contacts_Total;

struct Progress {
  std::int64_t missing_atoms;
  std::vector<Episode> episodes;
};

namespace detail {

// Frees what a value owns at the end of the scope, even if copying it throws.
template <class T>
using Dropper = std::unique_ptr<T, void (*)(T*)>;

// With no memory for the copy this aborts, as the library would. An exception would lose episodes
// that the tracker has already forgotten.
template <class List>
auto to_vector(List list, void (*drop)(List*)) noexcept {
  Dropper<List> dropper(&list, drop);
  return std::vector(list.data, list.data + list.size);
}

inline std::string describe(const Problem& problem) {
  contacts_Text text = contacts_describe(&problem);
  Dropper<contacts_Text> dropper(&text, contacts_drop_Text);
  return {text.data, text.size};
}

}  // namespace detail

// A call was refused. The tracker is as it was before, and can still be used.
struct Error : std::runtime_error {
  explicit Error(const Problem& cause) : runtime_error(detail::describe(cause)), problem(cause) {}
  Problem problem;
};

// Follows one run. It can be moved but not copied, and threads that share one need a lock. One that
// has been moved from can only be assigned to or destroyed.
class Tracker {
 public:
  Tracker(const std::vector<Role>& roles, const std::vector<std::int64_t>& group_of_atom,
          const Settings& settings)
      : atom_count_(group_of_atom.size()) {
    // A Role is only a byte in C, and the library would abort on one that names no case.
    for (Role role : roles) {
      if (role > contacts_Role_ignored) throw std::invalid_argument("a group's role is unknown");
    }

    auto storage = std::make_unique<contacts_Tracker>();
    auto result = contacts_Tracker_new({roles.data(), roles.size()},
                                       {group_of_atom.data(), group_of_atom.size()}, &settings);
    if (result.kind == contacts_TrackerOrProblem_failed) throw Error(result.failed);
    *storage = result.ok;
    handle_.reset(storage.release());
  }

  std::int64_t begin_frame(const BoxSize& box) {
    return frame_number(contacts_Tracker_begin_frame(handle_.get(), &box));
  }

  // These aren't overloads, which would make `begin_frame({30, 30, 30})` ambiguous.
  std::int64_t begin_frame_with_edges(const BoxEdges& box) {
    return frame_number(contacts_Tracker_begin_frame_with_edges(handle_.get(), &box));
  }

  std::int64_t begin_frame_with_angles(const BoxLengths& lengths, const BoxAngles& angles) {
    return frame_number(contacts_Tracker_begin_frame_with_angles(handle_.get(), &lengths, &angles));
  }

  [[nodiscard]] Progress push_slice(std::int64_t frame, std::int64_t first_atom,
                                    const Point* positions, std::size_t count) {
    // The library aborts on a size that can't be true. So a slice that reaches beyond the atoms is
    // swapped for a real one that's just as out of range, and the library chooses the reason.
    if (count > atom_count_ || std::uint64_t(first_atom) > atom_count_ - count) {
      static constexpr Point stand_in{};
      first_atom = -1;
      positions = &stand_in;
      count = count == 0 ? 0 : 1;
    }

    auto result = contacts_Tracker_push_slice(handle_.get(), frame, first_atom, {positions, count});
    if (result.kind == contacts_ProgressOrProblem_failed) throw Error(result.failed);
    return {result.ok.missing_atoms,
            detail::to_vector(result.ok.episodes, contacts_drop_EpisodeList)};
  }

  void discard_frame() { contacts_Tracker_discard_frame(handle_.get()); }

  [[nodiscard]] std::vector<Episode> finish() {
    auto result = contacts_Tracker_finish(handle_.get());
    if (result.kind == contacts_EpisodeListOrProblem_failed) throw Error(result.failed);
    return detail::to_vector(result.ok, contacts_drop_EpisodeList);
  }

  std::vector<Total> totals() const {
    return detail::to_vector(contacts_Tracker_totals(handle_.get()), contacts_drop_TotalList);
  }

  std::int64_t frames_completed() const { return contacts_Tracker_frames_completed(handle_.get()); }

 private:
  static std::int64_t frame_number(const contacts_IntOrProblem& result) {
    if (result.kind == contacts_IntOrProblem_failed) throw Error(result.failed);
    return result.ok;
  }

  struct Deleter {
    void operator()(contacts_Tracker* tracker) const {
      contacts_drop_Tracker(tracker);
      delete tracker;
    }
  };

  std::size_t atom_count_;
  std::unique_ptr<contacts_Tracker, Deleter> handle_;
};

}  // namespace contacts
