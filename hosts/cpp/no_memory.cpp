// Checks what happens when the C++ side runs out of memory.
#include <sys/wait.h>
#include <unistd.h>

#include <exception>
#include <new>

#include "check.hpp"
#include "contacts.hpp"

using namespace contacts;

namespace {

// How many allocations succeed before one fails. None does while this is negative.
int allocations_left = -1;

// Runs `body` in a process of its own, where it has to pass its checks or be aborted.
template <class Body>
void check_passes_or_aborts(Body body) {
  pid_t child = fork();
  CHECK(child >= 0);
  if (child == 0) {
    std::set_terminate([] { std::_Exit(0); });
    try {
      body();
    } catch (const std::exception& error) {
      std::fprintf(stderr, "threw: %s\n", error.what());
      std::_Exit(1);
    }
    std::_Exit(0);
  }

  int status;
  CHECK(waitpid(child, &status, 0) == child && status == 0);
}

// Makes the call again if it throws for lack of memory, as a simulator that recovers would.
template <class Call>
auto retry(Call call) {
  try {
    return call();
  } catch (const std::bad_alloc&) {
    return call();
  }
}

Tracker two_atoms() {
  return Tracker({contacts_Role_ligand, contacts_Role_protein}, {0, 1}, {{1, 1}, 1});
}

const Point touching[] = {{0, 0, 0}, {0.5, 0, 0}};

void test_finish_loses_no_episode() {
  check_passes_or_aborts([] {
    Tracker tracker = two_atoms();
    CHECK(tracker.push_slice(tracker.begin_frame({9, 9, 9}), 0, touching, 2).episodes.empty());
    allocations_left = 0;
    CHECK(retry([&] { return tracker.finish(); }).size() == 2);
  });
}

// Makes every kind of call, each of which is retried, and checks that the whole answer arrives.
void check_whole_run() {
  const Point apart[] = {{0, 0, 0}, {4, 0, 0}};
  Tracker tracker = retry(two_atoms);
  std::size_t episodes = 0;
  for (const Point* positions : {touching, apart, touching}) {
    retry([&] { return tracker.begin_frame({9, 9, 9}); });
    retry([&] { tracker.discard_frame(); });
    auto frame = retry([&] { return tracker.begin_frame({9, 9, 9}); });
    episodes += retry([&] { return tracker.push_slice(frame, 0, positions, 2); }).episodes.size();
  }

  episodes += retry([&] { return tracker.finish(); }).size();
  CHECK(episodes == 4 && tracker.frames_completed() == 3);
  CHECK(retry([&] { return tracker.totals(); }).at(0).frames == 2);
}

void test_no_failed_allocation_loses_anything() {
  const int plenty = 1'000'000;
  allocations_left = plenty;
  check_whole_run();
  int allocations = plenty - allocations_left;
  allocations_left = -1;
  CHECK(allocations > 0);

  for (int failing = 0; failing < allocations; ++failing) {
    check_passes_or_aborts([&] {
      allocations_left = failing;
      check_whole_run();
    });
  }
}

}  // namespace

// If these were inlined, GCC would take them for a mismatched `new` and `free`.
[[gnu::noinline]] void* operator new(std::size_t size) {
  if (allocations_left >= 0 && allocations_left-- == 0) throw std::bad_alloc();
  void* block = std::malloc(size);
  CHECK(block != nullptr);
  return block;
}

[[gnu::noinline]] void operator delete(void* block) noexcept { std::free(block); }
[[gnu::noinline]] void operator delete(void* block, std::size_t) noexcept { std::free(block); }

int main() {
  test_no_failed_allocation_loses_anything();
  test_finish_loses_no_episode();
}
