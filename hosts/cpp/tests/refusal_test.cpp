// Tests that each refusal, and each reason for having no average, reaches C++ as itself.
#include <sys/resource.h>

#include <csignal>

#include "expect.hpp"
#include "new_process.hpp"
#include "vwap_engine.hpp"

using vwap::Average;
using vwap::Engine;
using vwap::NoAverage;
using vwap::Refusal;
using vwap::Trade;
using vwap::Window;

namespace {

constexpr int64_t second = 1'000'000'000;

void each_refusal_is_reported() {
  Engine engine({.capacity = 2, .price_scale = 2});
  EXPECT(!engine.add({.time = 5, .price = INT64_MIN, .size = INT64_MAX - 1}));
  EXPECT(engine.add({.time = 5, .price = 1, .size = 0}) == Refusal::bad_size);
  EXPECT(engine.add({.time = 4, .price = 1, .size = 1}) == Refusal::out_of_order);
  EXPECT(engine.add({.time = 5, .price = 1, .size = 2}) == Refusal::volume_overflow);
  EXPECT(!engine.add({.time = 5, .price = INT64_MIN, .size = 1}));
  EXPECT(engine.add({.time = 5, .price = 1, .size = 1}) == Refusal::ring_full);
  EXPECT(engine.sums(Window::one_minute).notional == __int128{INT64_MIN} * INT64_MAX);
  engine.advance(5 + 300 * second);
  EXPECT(engine.add({.time = 5, .price = 1, .size = 1}) == Refusal::too_late);
}

void each_refusal_of_a_cancel_or_a_correction_is_reported() {
  Engine engine({.capacity = 2, .price_scale = 2});
  Trade trade = {.time = 5, .price = 7, .size = 1}, unknown = {.time = 5, .price = 1, .size = 7};
  EXPECT(!engine.add(trade) && !engine.add(trade));
  EXPECT(engine.cancel(unknown) == Refusal::not_found);
  EXPECT(engine.correct(unknown, 1, 1) == Refusal::not_found);
  EXPECT(engine.correct(trade, 1, 0) == Refusal::bad_size);
  EXPECT(engine.correct(trade, 1, INT64_MAX) == Refusal::volume_overflow);
  engine.advance(5 + 300 * second);
  EXPECT(engine.cancel(trade) == Refusal::too_late);
  EXPECT(engine.correct(trade, 1, 1) == Refusal::too_late);
}

void each_missing_average_is_explained() {
  Engine engine({.capacity = 1, .price_scale = 2});
  EXPECT(engine.vwap(Window::one_minute, 2) == Average{NoAverage::empty_window});
  EXPECT(!engine.add({.time = 0, .price = -37'63, .size = 1}));
  EXPECT(engine.vwap(Window::one_minute, 3) == Average{-37'630});
  EXPECT(engine.vwap(Window::one_minute, 19) == Average{NoAverage::bad_scale});
  EXPECT(engine.vwap(Window::one_minute, 18) == Average{NoAverage::too_large});
  EXPECT(engine.vwap(Window::one_minute, 1) == Average{NoAverage::outside_prices});
  EXPECT(engine.add({.time = 0, .price = 1, .size = 1}) == Refusal::ring_full);
  EXPECT(engine.vwap(Window::one_minute, 3) == Average{NoAverage::incomplete});
}

void each_missing_average_on_a_tick_is_explained() {
  Engine engine({.capacity = 1, .price_scale = 2});
  auto both_are = [&](int64_t tick, Average expected) {
    return engine.vwap_on_tick(Window::one_minute, tick) == expected &&
           engine.twap_on_tick(Window::one_minute, tick) == expected;
  };
  EXPECT(both_are(0, NoAverage::bad_tick));
  EXPECT(both_are(5, NoAverage::empty_window));
  EXPECT(!engine.add({.time = 0, .price = INT64_MAX, .size = INT64_MAX}));
  EXPECT(both_are(INT64_MAX, INT64_MAX));
  EXPECT(both_are(2, NoAverage::too_large));
  EXPECT(both_are(5, NoAverage::outside_prices));
  EXPECT(engine.add({.time = 0, .price = 1, .size = 1}) == Refusal::ring_full);
  EXPECT(both_are(5, NoAverage::incomplete));
  EXPECT(both_are(INT64_MIN, NoAverage::bad_tick));
}

template <class Call>
bool aborts(Call call) {
  int status = in_a_new_process([&] {
    rlimit no_core_file = {};
    setrlimit(RLIMIT_CORE, &no_core_file);
    close(STDERR_FILENO);
    call();
  });
  return WIFSIGNALED(status) && WTERMSIG(status) == SIGABRT;
}

// The proofs only cover the two windows, so no other number may get in.
void a_bad_window_aborts(int64_t number) {
  Engine engine({.capacity = 1, .price_scale = 2});
  Window window = static_cast<Window>(number);
  EXPECT(aborts([&] { engine.vwap(window, 2); }));
  EXPECT(aborts([&] { engine.twap(window, 2); }));
  EXPECT(aborts([&] { engine.vwap_on_tick(window, 5); }));
  EXPECT(aborts([&] { engine.twap_on_tick(window, 5); }));
  EXPECT(aborts([&] { engine.sums(window); }));
  EXPECT(aborts([&] { engine.price_range(window); }));
}

}  // namespace

void run_tests() {
  each_refusal_is_reported();
  each_refusal_of_a_cancel_or_a_correction_is_reported();
  each_missing_average_is_explained();
  each_missing_average_on_a_tick_is_explained();
  for (int64_t number : {int64_t{2}, 300 * second}) a_bad_window_aborts(number);
  for (int bit = 1; bit < 64; bit++) {
    for (int64_t window : {0, 1}) a_bad_window_aborts(window | int64_t{1} << bit);
  }
}
