// Tests that the calls on a million trades make no heap call, and almost no page fault.
#include <sys/resource.h>

#include "expect.hpp"
#include "rounding.hpp"
#include "stand_in_heap.hpp"
#include "vwap_engine.hpp"

using vwap::Average;
using vwap::Engine;
using vwap::Refusal;
using vwap::Trade;
using vwap::Window;

namespace {

constexpr int64_t second = 1'000'000'000;

long page_faults() {
  rusage usage;
  getrusage(RUSAGE_SELF, &usage);
  return usage.ru_minflt;
}

// A large size goes in a part of the slot that a small one leaves alone.
void a_burst_touches_no_new_memory(int64_t size) {
  constexpr int64_t capacity = 1'000'000;
  long calls_before_setup = heap::calls;
  Engine engine({.capacity = capacity, .price_scale = 2});
  EXPECT(heap::calls > calls_before_setup);  // This shows that the calls are being counted.

  long calls = heap::calls, faults = page_faults();
  for (int64_t time = 0; time < capacity; time++) {
    EXPECT(!engine.add({.time = time, .price = time, .size = size}));
    EXPECT(is_rounded(engine.vwap(Window::one_minute, 0), time, 200));
    EXPECT(std::holds_alternative<int64_t>(engine.twap(Window::five_minutes, 4)));
    EXPECT(engine.vwap_on_tick(Window::one_minute, 25) == nearest_tick(time, 2, 25, {0, time}));
    EXPECT(std::holds_alternative<int64_t>(engine.twap_on_tick(Window::five_minutes, 25)));
  }
  EXPECT(engine.add({.time = capacity, .price = 1, .size = 1}) == Refusal::ring_full);
  EXPECT(!engine.add({.time = 600 * second, .price = 1, .size = 1}));
  EXPECT(engine.sums(Window::five_minutes).count == 1);
  engine.reset();
  EXPECT(engine.sums(Window::five_minutes).count == 0);
  EXPECT(heap::calls == calls);

  // Slots that start-up had only reserved would fault thousands of times here.
  EXPECT(page_faults() - faults < 100);
}

void one_bad_print_in_a_million_is_taken_back(bool is_corrected_first) {
  constexpr int64_t capacity = 1'000'000, price = 100'00;
  Engine engine({.capacity = capacity, .price_scale = 2});
  Trade bad = {.time = 50 * second, .price = INT64_MIN, .size = 1};
  for (int64_t count = 0; count < capacity; count++) {
    int64_t time = count * 100'000;
    EXPECT(!engine.add(time == bad.time ? bad : Trade{.time = time, .price = price, .size = 1}));
  }

  long calls = heap::calls, faults = page_faults();
  if (is_corrected_first) {
    EXPECT(!engine.correct(bad, INT64_MAX, INT64_MAX - (capacity - 1)));
    bad = {.time = bad.time, .price = INT64_MAX, .size = INT64_MAX - (capacity - 1)};
    EXPECT(engine.sums(Window::five_minutes).volume == INT64_MAX);
  }
  EXPECT(!engine.cancel(bad));
  EXPECT(heap::calls == calls);
  EXPECT(page_faults() - faults < 100);

  EXPECT(engine.sums(Window::five_minutes).count == capacity - 1);
  std::optional<vwap::PriceRange> range = engine.price_range(Window::five_minutes);
  EXPECT(range && range->lowest == price && range->highest == price);
  for (Window window : {Window::one_minute, Window::five_minutes}) {
    EXPECT(engine.vwap(window, 2) == Average{price} && engine.twap(window, 2) == Average{price});
  }

  Trade next = {.time = 100 * second, .price = price, .size = 1};
  EXPECT(!engine.add(next));
  engine.reset();
  EXPECT(engine.cancel(next) == Refusal::not_found);
}

}  // namespace

void run_tests() {
  // This comes first, since memory that another engine has touched would hide its faults.
  for (int64_t size : {1'000'000, 1}) a_burst_touches_no_new_memory(size);
  for (bool is_corrected : {false, true}) one_bad_print_in_a_million_is_taken_back(is_corrected);
}
