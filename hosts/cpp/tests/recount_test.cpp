// Compares the engine's answers with a recount, at the sizes that a desk would use.
#include <algorithm>
#include <deque>
#include <random>
#include <ranges>

#include "expect.hpp"
#include "rounding.hpp"
#include "vwap_engine.hpp"

using vwap::Average;
using vwap::Engine;
using vwap::NoAverage;
using vwap::Refusal;
using vwap::Trade;
using vwap::Window;

namespace {

constexpr int64_t second = 1'000'000'000;

void expect_recount(const Engine &engine, Window window, const std::deque<Trade> &recent,
                    int64_t now, std::optional<int64_t> latest_drop = std::nullopt) {
  int64_t span = (window == Window::one_minute ? 60 : 300) * second;
  vwap::Sums recount = {};
  int64_t lowest = INT64_MAX, highest = INT64_MIN;
  __int128 price_time = 0;
  int64_t since = now;
  for (const Trade &trade : recent | std::views::reverse) {
    if (now - trade.time >= span) continue;
    price_time += __int128{trade.price} * (since - trade.time);
    since = trade.time;
    recount.count++;
    recount.volume += trade.size;
    recount.notional += __int128{trade.price} * trade.size;
    lowest = std::min(lowest, trade.price);
    highest = std::max(highest, trade.price);
  }

  vwap::Sums sums = engine.sums(window);
  EXPECT(sums.count == recount.count);
  EXPECT(sums.volume == recount.volume);
  EXPECT(sums.notional == recount.notional);

  std::optional<vwap::PriceRange> range = engine.price_range(window);
  EXPECT(range.has_value() == (recount.count > 0));
  if (range) EXPECT(range->lowest == lowest && range->highest == highest);

  bool is_incomplete = latest_drop && now - *latest_drop < span;
  EXPECT((engine.vwap(window, 8) == Average{NoAverage::incomplete}) == is_incomplete);
  EXPECT((engine.twap(window, 8) == Average{NoAverage::incomplete}) == is_incomplete);
  EXPECT(engine.vwap_on_tick(window, 1) == engine.vwap(window, 8));
  EXPECT(engine.twap_on_tick(window, 1) == engine.twap(window, 8));
  if (!range || is_incomplete) return;
  EXPECT(is_rounded(engine.vwap(window, 8), recount.notional, recount.volume));
  EXPECT(is_rounded(engine.vwap(window, 12), recount.notional * 10'000, recount.volume));
  if (since < now) EXPECT(is_rounded(engine.twap(window, 8), price_time, now - since));

  constexpr int64_t tick = 250;
  EXPECT(engine.vwap_on_tick(window, tick) ==
         nearest_tick(recount.notional, recount.volume, tick, *range));
  if (since < now) {
    EXPECT(engine.twap_on_tick(window, tick) ==
           nearest_tick(price_time, now - since, tick, *range));
  }

  // At a coarser scale, the rounded average is given just if it's among the window's prices.
  int64_t below = recount.notional / recount.volume / 1'000 - 1;
  for (int64_t units = below; units <= below + 2; units++) {
    if (!is_rounded(units, recount.notional, __int128{recount.volume} * 1'000)) continue;
    bool is_among = lowest <= units * 1'000 && units * 1'000 <= highest;
    EXPECT(engine.vwap(window, 5) == (is_among ? Average{units} : NoAverage::outside_prices));
  }
}

// About 17 million trades, whose products each need more than 64 bits.
void a_full_day_leaves_the_sums_exact() {
  constexpr int64_t midnight = 1'799'280'000 * second;
  Engine engine({.capacity = 100'000, .price_scale = 8});
  std::deque<Trade> recent;
  std::mt19937_64 random(1);
  Trade trade = {.time = midnight, .price = 65'000'00000000, .size = 0};
  for (long count = 1; trade.time < midnight + 86'400 * second; count++) {
    bool is_after_a_halt = count % 2'000'000 == 0;
    trade.time += is_after_a_halt ? random() % (400 * second) : random() % 10'000'000;
    trade.price += int64_t(random() % 2'000'001) - 1'000'000;
    trade.size = 1 + random() % 1'000'00000000;
    EXPECT(!engine.add(trade));

    recent.push_back(trade);
    if (recent.size() > 100'000) recent.pop_front();
    if (count % 20'000 > 1) continue;
    expect_recount(engine, Window::one_minute, recent, trade.time);
    expect_recount(engine, Window::five_minutes, recent, trade.time);
  }

  engine.advance(trade.time + 300 * second);
  expect_recount(engine, Window::five_minutes, {}, trade.time);
}

// Small prices and sizes, as in a stock, with bursts, lulls and a few outsized trades. Every call is
// checked against a recount, in a ring that's often full. `spared` isn't offered the trades that
// are dropped, so that its averages can always be checked.
void a_stock_agrees_with_a_recount(int64_t capacity, int64_t price, int64_t now) {
  Engine engine({.capacity = capacity, .price_scale = 8});
  Engine spared({.capacity = capacity, .price_scale = 8});
  std::deque<Trade> recent;
  std::optional<int64_t> latest_drop;
  std::mt19937_64 random(capacity);
  int64_t longest_gap = 0;
  for (long count = 0; count < 60'000; count++) {
    if (count % (2 * capacity) == 0) longest_gap = (50 * second << random() % 7) / capacity;
    bool is_outsized = random() % 200 == 0;
    price += (int64_t(random() % 3) - 1) * (is_outsized ? random() % 10'000 : 100);
    int64_t size = 1 + random() % (is_outsized ? 200'000 : 5'000);
    Trade trade = {.time = now + int64_t(random() % longest_gap), .price = price, .size = size};

    auto is_staying = [&](const Trade &old) { return trade.time - old.time < 300 * second; };
    bool is_full = std::ranges::count_if(recent, is_staying) == capacity;
    if (random() % 10 == 0) {
      engine.advance(trade.time);
      spared.advance(trade.time);
    } else if (is_full) {
      EXPECT(engine.add(trade) == Refusal::ring_full);
      latest_drop = std::max(latest_drop.value_or(INT64_MIN), trade.time);
      trade.time = now;
    } else {
      EXPECT(!engine.add(trade) && !spared.add(trade));
      recent.push_back(trade);
    }

    now = trade.time;
    while (!recent.empty() && !is_staying(recent.front())) recent.pop_front();
    for (Window window : {Window::one_minute, Window::five_minutes}) {
      expect_recount(engine, window, recent, now, latest_drop);
      expect_recount(spared, window, recent, now);
    }
  }
}

// The trades come so often that the ring is often full, and one is then cancelled to make room.
// Corrections turn small trades into large ones and back. Every call is checked against a recount.
void cancels_and_corrections_agree_with_a_recount(int64_t capacity, int64_t now) {
  Engine engine({.capacity = capacity, .price_scale = 8});
  std::deque<Trade> recent;
  std::mt19937_64 random(capacity);
  auto any_trade_at = [&](int64_t time) {
    bool is_outsized = random() % 30 == 0;
    int64_t price = is_outsized ? int64_t(random()) >> 24 : 250'0000 + random() % 3 * 100;
    return Trade{time, price, int64_t(1 + random() % (is_outsized ? 200'000 : 2))};
  };

  for (long count = 0; count < 20'000; count++) {
    bool is_full = std::ssize(recent) == capacity;
    if (!recent.empty() && (is_full || random() % 20 == 0)) {
      Trade named = recent[random() % recent.size()];
      auto found = std::find_if(recent.rbegin(), recent.rend(), [&](const Trade &trade) {
        return trade.time == named.time && trade.price == named.price && trade.size == named.size;
      });
      if (random() % 2 == 0) {
        EXPECT(!engine.cancel(named));
        recent.erase(std::next(found).base());
      } else {
        *found = any_trade_at(named.time);
        EXPECT(!engine.correct(named, found->price, found->size));
      }
    } else {
      if (random() % 2 == 0) now += random() % (1'200 * second / capacity);
      recent.push_back(any_trade_at(now));
      EXPECT(!engine.add(recent.back()));
      while (now - recent.front().time >= 300 * second) recent.pop_front();
    }
    expect_recount(engine, Window::one_minute, recent, now);
    expect_recount(engine, Window::five_minutes, recent, now);
  }
}

// This recovers as README.md says, by replaying the recent trades. The wild time comes at a
// different place in the ring each round.
void a_reset_recovers_from_a_wild_time(bool is_in_a_trade) {
  Engine engine({.capacity = 500, .price_scale = 8});
  std::deque<Trade> recent;
  std::mt19937_64 random(1);
  Trade trade = {.time = 0, .price = 250'0000, .size = 0};
  for (long count = 1; count <= 20'000; count++) {
    trade.time += second + random() % second;
    trade.price += int64_t(random() % 201) - 100;
    trade.size = 1 + random() % 5'000;
    recent.push_back(trade);
    while (trade.time - recent.front().time >= 300 * second) recent.pop_front();

    if (count % 101 > 0) {
      EXPECT(!engine.add(trade));
    } else {
      int64_t wild = trade.time + 86'400 * second;
      if (is_in_a_trade) {
        EXPECT(!engine.add({.time = wild, .price = 1, .size = 1}));
      } else {
        engine.advance(wild);
      }
      EXPECT(engine.add(trade) == (is_in_a_trade ? Refusal::out_of_order : Refusal::too_late));
      engine.reset();
      for (const Trade &again : recent) EXPECT(!engine.add(again));
    }
    expect_recount(engine, Window::one_minute, recent, trade.time);
    expect_recount(engine, Window::five_minutes, recent, trade.time);
  }
}

// The engine sums small trades in 64 bits. These are the largest that could pass for small, in a
// ring that holds enough of them to overflow that.
void a_huge_ring_of_small_trades_is_summed_exactly(int64_t size) {
  constexpr int64_t capacity = 5'000'000, price = 59'999'999;
  Engine engine({.capacity = capacity, .price_scale = 4});
  for (int64_t count = 0; count < capacity; count++) {
    EXPECT(!engine.add({.time = count * 60'000, .price = price, .size = size}));
  }
  EXPECT(engine.sums(Window::five_minutes).notional == __int128{price} * size * capacity);
  EXPECT(engine.vwap(Window::five_minutes, 4) == Average{price});
  engine.advance(300 * second - 1);
  EXPECT(engine.twap(Window::five_minutes, 4) == Average{price});
}

// The volume times the tick needs 125 bits.
void a_huge_tick_works_with_a_huge_volume() {
  constexpr int64_t tick = 4'500'000'000'000'000'000;
  Engine engine({.capacity = 3, .price_scale = 0});
  EXPECT(!engine.add({.time = 0, .price = 0, .size = int64_t{1} << 61}));
  EXPECT(!engine.add({.time = 0, .price = 2 * tick, .size = int64_t{1} << 62}));
  for (Window window : {Window::one_minute, Window::five_minutes}) {
    EXPECT(engine.vwap_on_tick(window, tick) == Average{tick});
    EXPECT(engine.twap_on_tick(window, tick) == Average{2 * tick});
  }
}

}  // namespace

void run_tests() {
  a_full_day_leaves_the_sums_exact();
  for (int64_t capacity : {7, 56, 100, 1'016, 2'500}) {
    for (int64_t price : {0, 250'0000, 1 << 25, 60'000'000}) {
      a_stock_agrees_with_a_recount(capacity, price, 1'799'332'200 * second);
    }
  }

  // Each processor compares times by other instructions, so these try both signs and both ends.
  for (int64_t start : {INT64_MIN, -1'000 * second, INT64_MAX - 1'000'000 * second}) {
    a_stock_agrees_with_a_recount(500, 250'0000, start);
  }
  for (int64_t capacity : {1, 7, 64, 100, 1'016}) {
    for (int64_t start : {INT64_MIN, 1'799'332'200 * second}) {
      cancels_and_corrections_agree_with_a_recount(capacity, start);
    }
  }
  for (bool is_in_a_trade : {false, true}) a_reset_recovers_from_a_wild_time(is_in_a_trade);
  for (int64_t size : {60'000, 65'535}) a_huge_ring_of_small_trades_is_summed_exactly(size);
  a_huge_tick_works_with_a_huge_volume();
}
