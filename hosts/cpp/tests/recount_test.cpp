// Compares the engine's answers with a recount, at the sizes that a desk would use.
#include <algorithm>
#include <deque>
#include <random>
#include <ranges>

#include "expect.hpp"
#include "rounding.hpp"
#include "vwap_engine.hpp"

using vwap::Average;
using vwap::Engine;
using vwap::NoAverage;
using vwap::Refusal;
using vwap::Trade;
using vwap::Window;

namespace {

constexpr int64_t second = 1'000'000'000;

// What a window holds. `elapsed` runs from its oldest trade to the clock.
struct Recount {
  vwap::Sums sums = {};
  vwap::PriceRange range = {.lowest = INT64_MAX, .highest = INT64_MIN};
  __int128 price_time = 0;
  int64_t elapsed = 0;
};

int64_t span_of(Window window) { return (window == Window::one_minute ? 60 : 300) * second; }

Recount recount_of(const std::deque<Trade> &recent, Window window, int64_t now) {
  Recount recount;
  for (const Trade &trade : recent | std::views::reverse) {
    int64_t age = now - trade.time;
    if (age >= span_of(window)) continue;
    recount.price_time += __int128{trade.price} * (age - recount.elapsed);
    recount.elapsed = age;
    recount.sums.count++;
    recount.sums.volume += trade.size;
    recount.sums.notional += __int128{trade.price} * trade.size;
    recount.range.lowest = std::min(recount.range.lowest, trade.price);
    recount.range.highest = std::max(recount.range.highest, trade.price);
  }
  return recount;
}

void expect_sums(const Engine &engine, Window window, const Recount &recount) {
  vwap::Sums sums = engine.sums(window);
  EXPECT(sums.count == recount.sums.count);
  EXPECT(sums.volume == recount.sums.volume);
  EXPECT(sums.notional == recount.sums.notional);
}

void expect_range(const Engine &engine, Window window, const Recount &recount) {
  std::optional<vwap::PriceRange> range = engine.price_range(window);
  EXPECT(range.has_value() == (recount.sums.count > 0));
  if (!range) return;
  EXPECT(range->lowest == recount.range.lowest && range->highest == recount.range.highest);
}

// The checks of averages are for an engine whose prices have this many places.
constexpr int64_t price_scale = 8;

void expect_incomplete_just_if(const Engine &engine, Window window, bool is_incomplete) {
  EXPECT((engine.vwap(window, price_scale) == Average{NoAverage::incomplete}) == is_incomplete);
  EXPECT((engine.twap(window, price_scale) == Average{NoAverage::incomplete}) == is_incomplete);
}

void expect_a_tick_of_one_to_change_nothing(const Engine &engine, Window window) {
  EXPECT(engine.vwap_on_tick(window, 1) == engine.vwap(window, price_scale));
  EXPECT(engine.twap_on_tick(window, 1) == engine.twap(window, price_scale));
}

void expect_averages_at_the_prices_scale(const Engine &engine, Window window,
                                         const Recount &recount) {
  EXPECT(is_rounded(engine.vwap(window, price_scale), recount.sums.notional, recount.sums.volume));
  if (recount.elapsed == 0) return;
  EXPECT(is_rounded(engine.twap(window, price_scale), recount.price_time, recount.elapsed));
}

void expect_vwap_at_a_finer_scale(const Engine &engine, Window window, const Recount &recount) {
  Average average = engine.vwap(window, price_scale + 4);
  EXPECT(is_rounded(average, recount.sums.notional * 10'000, recount.sums.volume));
}

// The rounded average is given just if it's among the window's prices.
void expect_vwap_at_a_coarser_scale(const Engine &engine, Window window, const Recount &recount) {
  Average average = engine.vwap(window, price_scale - 3);
  int64_t below = recount.sums.notional / recount.sums.volume / 1'000 - 1;
  for (int64_t units = below; units <= below + 2; units++) {
    if (!is_rounded(units, recount.sums.notional, __int128{recount.sums.volume} * 1'000)) continue;
    bool is_among = recount.range.lowest <= units * 1'000 && units * 1'000 <= recount.range.highest;
    EXPECT(average == (is_among ? Average{units} : NoAverage::outside_prices));
  }
}

void expect_averages_on_a_tick(const Engine &engine, Window window, const Recount &recount) {
  constexpr int64_t tick = 250;
  EXPECT(engine.vwap_on_tick(window, tick) ==
         nearest_tick(recount.sums.notional, recount.sums.volume, tick, recount.range));
  if (recount.elapsed == 0) return;
  EXPECT(engine.twap_on_tick(window, tick) ==
         nearest_tick(recount.price_time, recount.elapsed, tick, recount.range));
}

void expect_recount(const Engine &engine, Window window, const std::deque<Trade> &recent,
                    int64_t now, std::optional<int64_t> latest_drop = std::nullopt) {
  Recount recount = recount_of(recent, window, now);
  bool is_incomplete = latest_drop && now - *latest_drop < span_of(window);
  expect_sums(engine, window, recount);
  expect_range(engine, window, recount);
  expect_incomplete_just_if(engine, window, is_incomplete);
  expect_a_tick_of_one_to_change_nothing(engine, window);
  if (recount.sums.count == 0 || is_incomplete) return;

  expect_averages_at_the_prices_scale(engine, window, recount);
  expect_vwap_at_a_finer_scale(engine, window, recount);
  expect_vwap_at_a_coarser_scale(engine, window, recount);
  expect_averages_on_a_tick(engine, window, recount);
}

// About 17 million trades, whose products each need more than 64 bits.
void a_full_day_leaves_the_sums_exact() {
  constexpr int64_t midnight = 1'799'280'000 * second;
  Engine engine({.capacity = 100'000, .price_scale = price_scale});
  std::deque<Trade> recent;
  std::mt19937_64 random(1);
  Trade trade = {.time = midnight, .price = 65'000'00000000, .size = 0};
  for (long count = 1; trade.time < midnight + 86'400 * second; count++) {
    bool is_after_a_halt = count % 2'000'000 == 0;
    trade.time += is_after_a_halt ? random() % (400 * second) : random() % 10'000'000;
    trade.price += int64_t(random() % 2'000'001) - 1'000'000;
    trade.size = 1 + random() % 1'000'00000000;
    EXPECT(!engine.add(trade));

    recent.push_back(trade);
    if (recent.size() > 100'000) recent.pop_front();
    if (count % 20'000 > 1) continue;
    expect_recount(engine, Window::one_minute, recent, trade.time);
    expect_recount(engine, Window::five_minutes, recent, trade.time);
  }

  engine.advance(trade.time + 300 * second);
  expect_recount(engine, Window::five_minutes, {}, trade.time);
}

// Small prices and sizes, as in a stock, with bursts, lulls and a few outsized trades. Every call
// is checked against a recount, in a ring that's often full. `spared` isn't offered the trades that
// are dropped, so that its averages can always be checked.
void a_stock_agrees_with_a_recount(int64_t capacity, int64_t price, int64_t now) {
  Engine engine({.capacity = capacity, .price_scale = price_scale});
  Engine spared({.capacity = capacity, .price_scale = price_scale});
  std::deque<Trade> recent;
  std::optional<int64_t> latest_drop;
  std::mt19937_64 random(capacity);
  int64_t longest_gap = 0;
  for (long count = 0; count < 60'000; count++) {
    if (count % (2 * capacity) == 0) longest_gap = (50 * second << random() % 7) / capacity;
    bool is_outsized = random() % 200 == 0;
    price += (int64_t(random() % 3) - 1) * (is_outsized ? random() % 10'000 : 100);
    int64_t size = 1 + random() % (is_outsized ? 200'000 : 5'000);
    Trade trade = {.time = now + int64_t(random() % longest_gap), .price = price, .size = size};

    auto is_staying = [&](const Trade &old) { return trade.time - old.time < 300 * second; };
    bool is_full = std::ranges::count_if(recent, is_staying) == capacity;
    if (random() % 10 == 0) {
      engine.advance(trade.time);
      spared.advance(trade.time);
    } else if (is_full) {
      EXPECT(engine.add(trade) == Refusal::ring_full);
      latest_drop = std::max(latest_drop.value_or(INT64_MIN), trade.time);
      trade.time = now;
    } else {
      EXPECT(!engine.add(trade) && !spared.add(trade));
      recent.push_back(trade);
    }

    now = trade.time;
    while (!recent.empty() && !is_staying(recent.front())) recent.pop_front();
    for (Window window : {Window::one_minute, Window::five_minutes}) {
      expect_recount(engine, window, recent, now, latest_drop);
      expect_recount(spared, window, recent, now);
    }
  }
}

// The trades come so often that the ring is often full, and one is then cancelled to make room.
// Corrections turn small trades into large ones and back. Every call is checked against a recount.
void cancels_and_corrections_agree_with_a_recount(int64_t capacity, int64_t now) {
  Engine engine({.capacity = capacity, .price_scale = price_scale});
  std::deque<Trade> recent;
  std::mt19937_64 random(capacity);
  auto any_trade_at = [&](int64_t time) {
    bool is_outsized = random() % 30 == 0;
    int64_t price = is_outsized ? int64_t(random()) >> 24 : 250'0000 + random() % 3 * 100;
    return Trade{time, price, int64_t(1 + random() % (is_outsized ? 200'000 : 2))};
  };

  for (long count = 0; count < 20'000; count++) {
    bool is_full = std::ssize(recent) == capacity;
    if (!recent.empty() && (is_full || random() % 20 == 0)) {
      Trade named = recent[random() % recent.size()];
      auto found = std::find_if(recent.rbegin(), recent.rend(), [&](const Trade &trade) {
        return trade.time == named.time && trade.price == named.price && trade.size == named.size;
      });
      if (random() % 2 == 0) {
        EXPECT(!engine.cancel(named));
        recent.erase(std::next(found).base());
      } else {
        *found = any_trade_at(named.time);
        EXPECT(!engine.correct(named, found->price, found->size));
      }
    } else {
      if (random() % 2 == 0) now += random() % (1'200 * second / capacity);
      recent.push_back(any_trade_at(now));
      EXPECT(!engine.add(recent.back()));
      while (now - recent.front().time >= 300 * second) recent.pop_front();
    }
    expect_recount(engine, Window::one_minute, recent, now);
    expect_recount(engine, Window::five_minutes, recent, now);
  }
}

// This recovers as README.md says, by replaying the recent trades. The wild time comes at a
// different place in the ring each round.
void a_reset_recovers_from_a_wild_time(bool is_in_a_trade) {
  Engine engine({.capacity = 500, .price_scale = price_scale});
  std::deque<Trade> recent;
  std::mt19937_64 random(1);
  Trade trade = {.time = 0, .price = 250'0000, .size = 0};
  for (long count = 1; count <= 20'000; count++) {
    trade.time += second + random() % second;
    trade.price += int64_t(random() % 201) - 100;
    trade.size = 1 + random() % 5'000;
    recent.push_back(trade);
    while (trade.time - recent.front().time >= 300 * second) recent.pop_front();

    if (count % 101 > 0) {
      EXPECT(!engine.add(trade));
    } else {
      int64_t wild = trade.time + 86'400 * second;
      if (is_in_a_trade) {
        EXPECT(!engine.add({.time = wild, .price = 1, .size = 1}));
      } else {
        engine.advance(wild);
      }
      EXPECT(engine.add(trade) == (is_in_a_trade ? Refusal::out_of_order : Refusal::too_late));
      engine.reset();
      for (const Trade &again : recent) EXPECT(!engine.add(again));
    }
    expect_recount(engine, Window::one_minute, recent, trade.time);
    expect_recount(engine, Window::five_minutes, recent, trade.time);
  }
}

// The engine sums small trades in 64 bits. These are the largest that could pass for small, in a
// ring that holds enough of them to overflow that.
void a_huge_ring_of_small_trades_is_summed_exactly(int64_t size) {
  constexpr int64_t capacity = 5'000'000, price = 59'999'999;
  Engine engine({.capacity = capacity, .price_scale = 4});
  for (int64_t count = 0; count < capacity; count++) {
    EXPECT(!engine.add({.time = count * 60'000, .price = price, .size = size}));
  }
  EXPECT(engine.sums(Window::five_minutes).notional == __int128{price} * size * capacity);
  EXPECT(engine.vwap(Window::five_minutes, 4) == Average{price});
  engine.advance(300 * second - 1);
  EXPECT(engine.twap(Window::five_minutes, 4) == Average{price});
}

// The volume times the tick needs 125 bits.
void a_huge_tick_works_with_a_huge_volume() {
  constexpr int64_t tick = 4'500'000'000'000'000'000;
  Engine engine({.capacity = 3, .price_scale = 0});
  EXPECT(!engine.add({.time = 0, .price = 0, .size = int64_t{1} << 61}));
  EXPECT(!engine.add({.time = 0, .price = 2 * tick, .size = int64_t{1} << 62}));
  for (Window window : {Window::one_minute, Window::five_minutes}) {
    EXPECT(engine.vwap_on_tick(window, tick) == Average{tick});
    EXPECT(engine.twap_on_tick(window, tick) == Average{2 * tick});
  }
}

}  // namespace

void run_tests() {
  a_full_day_leaves_the_sums_exact();
  for (int64_t capacity : {7, 56, 100, 1'016, 2'500}) {
    for (int64_t price : {0, 250'0000, 1 << 25, 60'000'000}) {
      a_stock_agrees_with_a_recount(capacity, price, 1'799'332'200 * second);
    }
  }

  // Each processor compares times by other instructions, so these try both signs and both ends.
  for (int64_t start : {INT64_MIN, -1'000 * second, INT64_MAX - 1'000'000 * second}) {
    a_stock_agrees_with_a_recount(500, 250'0000, start);
  }
  for (int64_t capacity : {1, 7, 64, 100, 1'016}) {
    for (int64_t start : {INT64_MIN, 1'799'332'200 * second}) {
      cancels_and_corrections_agree_with_a_recount(capacity, start);
    }
  }
  for (bool is_in_a_trade : {false, true}) a_reset_recovers_from_a_wild_time(is_in_a_trade);
  for (int64_t size : {60'000, 65'535}) a_huge_ring_of_small_trades_is_summed_exactly(size);
  a_huge_tick_works_with_a_huge_volume();
}
