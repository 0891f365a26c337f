// Times the engine on a day of 86 million trades, and on its slowest single calls.
#include <algorithm>
#include <chrono>
#include <cstdio>
#include <cstdlib>
#include <vector>

#include "vwap_engine.hpp"

using vwap::Engine;
using vwap::Trade;
using vwap::Window;

namespace {

constexpr int64_t second = 1'000'000'000;
constexpr vwap::Setup setup = {.capacity = 1'000'000, .price_scale = 8};

template <class Work>
double nanoseconds_for(Work work) {
  auto start = std::chrono::steady_clock::now();
  work();
  return std::chrono::duration<double, std::nano>(std::chrono::steady_clock::now() - start).count();
}

// Trades come a millisecond apart on average. The price moves by up to two cents, at random.
template <class Query>
void time_a_day(const char *name, Query query) {
  Engine engine(setup);
  Trade trade = {.time = 0, .price = 65'000'00000000, .size = 0};
  uint64_t random = 1, checksum = 0;
  long count = 0;
  double elapsed = nanoseconds_for([&] {
    for (; trade.time < 86'400 * second; count++) {
      random = random * 6364136223846793005 + 1442695040888963407;
      trade.time += (random >> 40) % 2'000'000;
      trade.price += (int64_t((random >> 24) % 5) - 2) * 1'000'000;
      trade.size = 1 + (random >> 34);
      if (engine.add(trade)) std::abort();
      checksum += query(engine);
    }
  });
  std::printf("%-48s %6.1f ns a trade (checksum %lx)\n", name, elapsed / count, checksum);
}

uint64_t all_averages(const Engine &engine, int64_t scale) {
  uint64_t checksum = 0;
  for (Window window : {Window::one_minute, Window::five_minutes}) {
    checksum += std::get<int64_t>(engine.vwap(window, scale));
    checksum += std::get<int64_t>(engine.twap(window, scale));
  }
  return checksum;
}

uint64_t all_averages_on_tick(const Engine &engine, int64_t tick) {
  uint64_t checksum = 0;
  for (Window window : {Window::one_minute, Window::five_minutes}) {
    checksum += std::get<int64_t>(engine.vwap_on_tick(window, tick));
    checksum += std::get<int64_t>(engine.twap_on_tick(window, tick));
  }
  return checksum;
}

// Large trades are the slowest to evict. One trade stays, since emptying a window is quicker.
void time_a_full_eviction() {
  Engine engine(setup);
  for (int64_t time = 0; time < setup.capacity; time++) {
    if (engine.add({.time = time, .price = time << 30, .size = 1})) std::abort();
  }
  double elapsed = nanoseconds_for([&] { engine.advance(300 * second + setup.capacity - 2); });
  std::printf("%-48s %6.1f ms\n", "evicting a million trades in one call", elapsed / 1e6);
}

// The window is full, and the trade that's named is one of its newest, which take longest to find.
// A size of a million makes every trade large.
void time_cancels_and_corrections(int64_t count, int64_t size) {
  Engine engine({.capacity = count, .price_scale = 2});
  Trade trade = {.time = 0, .price = 100'00, .size = size};
  std::vector<Trade> trades;
  for (int64_t n = 0; n < count; n++) {
    trade.time += 300 * second / count;
    trade.price += n % 3 - 1;
    if (engine.add(trade)) std::abort();
    trades.push_back(trade);
  }

  constexpr int rounds = 21;
  std::vector<double> corrections, cancels;
  for (int round = 0; round < rounds; round++) {
    Trade named = trades[count - 2 - round];
    corrections.push_back(nanoseconds_for([&] {
      if (engine.correct(named, named.price + 1, size)) std::abort();
    }));
    named.price++;
    cancels.push_back(nanoseconds_for([&] {
      if (engine.cancel(named)) std::abort();
    }));
  }
  std::ranges::sort(corrections);
  std::ranges::sort(cancels);
  std::printf("%7ld trades of size %-7ld  cancel %6.3f ms, correct %6.3f ms (medians)\n", count,
              size, cancels[rounds / 2] / 1e6, corrections[rounds / 2] / 1e6);
}

}  // namespace

int main() {
  time_a_day("add", [](const Engine &) { return 0; });
  time_a_day("add, and four averages at the prices' scale",
             [](const Engine &engine) { return all_averages(engine, 8); });
  time_a_day("add, and four averages at a coarser scale",
             [](const Engine &engine) { return all_averages(engine, 2); });
  time_a_day("add, and four averages on a tick of a cent",
             [](const Engine &engine) { return all_averages_on_tick(engine, 1'000'000); });
  time_a_full_eviction();
  for (int64_t count : {10'000, 1'000'000}) {
    for (int64_t size : {100, 1'000'000}) time_cancels_and_corrections(count, size);
  }
}
