// Tests the constructor, with bad setups and with too little memory.
#include <malloc.h>
#include <sys/resource.h>
#include <unistd.h>

#include <algorithm>
#include <fstream>
#include <string>
#include <thread>
#include <vector>

#include "expect.hpp"
#include "new_process.hpp"
#include "stand_in_heap.hpp"
#include "vwap_engine.hpp"

namespace {

constexpr int64_t page = 4'096;

// Returns an empty text if the setup is good.
std::string complaint_about(const vwap::Setup &setup) {
  try {
    vwap::Engine engine(setup);
  } catch (const std::invalid_argument &error) {
    return error.what();
  }
  return "";
}

void a_bad_setup_is_explained() {
  for (int64_t scale : {2, 19}) {
    EXPECT(complaint_about({.capacity = 0, .price_scale = scale}) ==
           "the capacity has to be at least 1");
  }
  for (int64_t capacity : {int64_t{1}, INT64_MAX}) {
    EXPECT(complaint_about({.capacity = capacity, .price_scale = 19}) ==
           "the price scale has to be from 0 to 18");
  }
  for (int64_t scale : {0, 18}) {
    EXPECT(complaint_about({.capacity = 1, .price_scale = scale}).empty());
  }
}

int64_t bytes_in_malloc() {
  struct mallinfo2 info = mallinfo2();
  return info.uordblks + info.hblkhd;
}

// Makes an engine and destroys it, unless memory runs out. Either way, nothing may be kept.
bool is_made(int64_t capacity) {
  size_t held_before = heap::bytes_held;
  int64_t in_malloc_before = bytes_in_malloc();
  bool was_made = true;
  try {
    vwap::Engine engine({.capacity = capacity, .price_scale = 2});
  } catch (const std::bad_alloc &) {
    was_made = false;
  }

  EXPECT(heap::bytes_held == held_before);

  // malloc counts the small blocks in its cache as held, and the exception's is one of them.
  EXPECT(bytes_in_malloc() - in_malloc_before < page);
  return was_made;
}

void a_ring_that_no_machine_could_hold_is_refused() {
  EXPECT(!is_made(int64_t{1} << 47));
  EXPECT(!is_made(INT64_MAX));
}

// In the next three tests it's the stand-in heap that refuses, so they can choose exactly where.

// A million slots take 21.5 MB.
void a_smaller_ring_fits_after_a_larger_one_did_not() {
  heap::limit = heap::bytes_held + 25'000'000;
  EXPECT(!is_made(2'000'000));
  EXPECT(is_made(1'000'000));
  heap::limit = SIZE_MAX;
}

// The limit rises in steps that are small enough for each allocation to be the one that fails.
void an_engine_gives_back_its_memory_wherever_that_runs_out(int64_t capacity) {
  size_t before = heap::bytes_held, enough = 22 * capacity + 20'000;
  for (size_t room = 0; room < 2 * enough; room += 1 + capacity / 4) {
    heap::limit = before + room;
    bool is_short = !is_made(capacity);
    EXPECT(is_short ? room < enough : room >= size_t(21 * capacity));
  }
  heap::limit = SIZE_MAX;
}

// malloc may refuse what it granted a moment ago, so any one of start-up's calls can fail.
void an_engine_gives_back_its_memory_whichever_call_fails(int64_t capacity) {
  for (long call = 1; heap::refused_call <= heap::calls; call++) {
    heap::refused_call = heap::calls + call;
    bool is_short = !is_made(capacity);
    EXPECT(is_short ? heap::refused_call <= heap::calls : call > 1);
  }
  heap::refused_call = 0;
}

// The rest have a real limit on the address space. That also counts what malloc pads and rounds,
// which depends on what it has been asked before.

// Each limit needs a malloc that no earlier one has touched.
template <class Test>
void with_a_new_malloc(Test test) {
  EXPECT(in_a_new_process(test) == 0);
}

// The limit is measured from what the process has, so it doesn't depend on the machine.
void leave_room_for(int64_t bytes) {
  rlim_t pages = 0;
  std::ifstream("/proc/self/statm") >> pages;
  rlimit limit = {};
  EXPECT(pages > 0 && getrlimit(RLIMIT_AS, &limit) == 0);
  limit.rlim_cur = pages * sysconf(_SC_PAGESIZE) + bytes;
  EXPECT(setrlimit(RLIMIT_AS, &limit) == 0);
}

void a_handler_can_fall_back_to_a_smaller_ring() {
  constexpr int64_t about_enough = 21'540'000, plenty = about_enough + 2'000'000;
  for (int64_t room = about_enough - 400'000; room <= plenty; room += page) {
    with_a_new_malloc([&] {
      leave_room_for(room);
      EXPECT(is_made(1'000'000) || room + page <= plenty);
      EXPECT(is_made(500'000) && is_made(100'000));
    });
  }
}

// The second try finds malloc as the first one left it.
void an_engine_is_made_or_keeps_nothing_at_each_limit(int64_t capacity) {
  int64_t slots = capacity * 43 / 2, plenty = slots + 1'000'000;
  for (int64_t room = std::max<int64_t>(slots - 200'000, 0); room <= plenty; room += page) {
    with_a_new_malloc([&] {
      leave_room_for(room);
      for (int tries = 0; tries < 2; tries++) EXPECT(is_made(capacity) || room + page <= plenty);
    });
  }
}

// On any thread but the first, glibc takes address space 64 MB at a time once its heap is full. So
// there, two engines of the same capacity can need very different amounts.
void an_engine_is_made_or_keeps_nothing_on_a_second_thread() {
  constexpr int64_t plenty = 160'000'000;
  for (int64_t room = 0; room <= plenty; room += 10'000'000) {
    with_a_new_malloc([&] {
      std::thread([&] {
        std::vector<std::vector<char>> handlers_data(1'200);
        for (std::vector<char> &block : handlers_data) block.reserve(100'000);
        leave_room_for(room);
        EXPECT(is_made(4'000'000) || room < plenty);
      }).join();
    });
  }
}

}  // namespace

void run_tests() {
  // These come first, since each new process starts with a copy of this one's malloc.
  a_handler_can_fall_back_to_a_smaller_ring();
  for (int64_t capacity : {1, 10'000, 100'000, 333'333}) {
    an_engine_is_made_or_keeps_nothing_at_each_limit(capacity);
  }
  an_engine_is_made_or_keeps_nothing_on_a_second_thread();

  a_bad_setup_is_explained();
  a_ring_that_no_machine_could_hold_is_refused();
  for (int64_t capacity : {1, 100, 5'000, 200'000}) {
    an_engine_gives_back_its_memory_wherever_that_runs_out(capacity);
    an_engine_gives_back_its_memory_whichever_call_fails(capacity);
  }
  a_smaller_ring_fits_after_a_larger_one_did_not();
}
