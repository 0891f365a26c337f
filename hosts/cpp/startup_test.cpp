// Starts engines under a real limit on the address space. Unlike engine_test.cpp's limit, that
// counts what malloc pads and rounds, which depends on what it has been asked before.
#include <malloc.h>
#include <sys/resource.h>
#include <sys/wait.h>
#include <unistd.h>

#include <algorithm>
#include <cstdio>
#include <fstream>
#include <thread>
#include <vector>

#include "expect.hpp"
#include "vwap_engine.hpp"

namespace {

constexpr int64_t page = 4'096;

// Each limit needs a malloc that no earlier one has touched.
template <class Test>
void in_a_new_process(Test test) {
  pid_t child = fork();
  if (child == 0) {
    test();
    _exit(0);
  }

  int status = 0;
  EXPECT(waitpid(child, &status, 0) == child && status == 0);
}

// The limit is measured from what the process has, so it doesn't depend on the machine.
void leave_room_for(int64_t bytes) {
  rlim_t pages = 0;
  std::ifstream("/proc/self/statm") >> pages;
  rlimit limit = {};
  EXPECT(pages > 0 && getrlimit(RLIMIT_AS, &limit) == 0);
  limit.rlim_cur = pages * sysconf(_SC_PAGESIZE) + bytes;
  EXPECT(setrlimit(RLIMIT_AS, &limit) == 0);
}

int64_t bytes_held() {
  struct mallinfo2 info = mallinfo2();
  return info.uordblks + info.hblkhd;
}

bool is_made(int64_t capacity) {
  int64_t before = bytes_held();
  bool was_made = true;
  try {
    vwap::Engine engine({.capacity = capacity, .price_scale = 2});
  } catch (const std::bad_alloc &) {
    was_made = false;
  }

  // malloc counts the small blocks in its cache as held, and the exception's is one of them.
  EXPECT(bytes_held() - before < page);
  return was_made;
}

void a_handler_can_fall_back_to_a_smaller_ring() {
  constexpr int64_t about_enough = 21'540'000, plenty = about_enough + 2'000'000;
  for (int64_t room = about_enough - 400'000; room <= plenty; room += page) {
    in_a_new_process([&] {
      leave_room_for(room);
      EXPECT(is_made(1'000'000) || room + page <= plenty);
      EXPECT(is_made(500'000) && is_made(100'000));
    });
  }
}

// The second try finds malloc as the first one left it.
void an_engine_is_made_or_keeps_nothing_at_each_limit(int64_t capacity) {
  int64_t slots = capacity * 43 / 2, plenty = slots + 1'000'000;
  for (int64_t room = std::max<int64_t>(slots - 200'000, 0); room <= plenty; room += page) {
    in_a_new_process([&] {
      leave_room_for(room);
      for (int tries = 0; tries < 2; tries++) EXPECT(is_made(capacity) || room + page <= plenty);
    });
  }
}

// On any thread but the first, glibc takes address space 64 MB at a time once its heap is full. So
// there, two engines of the same capacity can need very different amounts.
void an_engine_is_made_or_keeps_nothing_on_a_second_thread() {
  constexpr int64_t plenty = 160'000'000;
  for (int64_t room = 0; room <= plenty; room += 10'000'000) {
    in_a_new_process([&] {
      std::thread([&] {
        std::vector<std::vector<char>> handlers_data(1'200);
        for (std::vector<char> &block : handlers_data) block.reserve(100'000);
        leave_room_for(room);
        EXPECT(is_made(4'000'000) || room < plenty);
      }).join();
    });
  }
}

}  // namespace

int main() {
  a_handler_can_fall_back_to_a_smaller_ring();
  for (int64_t capacity : {1, 10'000, 100'000, 333'333}) {
    an_engine_is_made_or_keeps_nothing_at_each_limit(capacity);
  }
  an_engine_is_made_or_keeps_nothing_on_a_second_thread();
  std::puts("startup_test passed");
}
