// Times a trading session of 30 million trades over 500 instruments, with all four averages after
// each trade. The trades are made a second at a time, and only the calls of the engines are timed.
#include <unistd.h>

#include <algorithm>
#include <chrono>
#include <cmath>
#include <cstdio>
#include <cstdlib>
#include <fstream>
#include <memory>
#include <utility>
#include <vector>

#include "vwap_engine.hpp"

using vwap::Engine;
using vwap::Trade;
using vwap::Window;

namespace {

constexpr int64_t second = 1'000'000'000;
constexpr int64_t opening = 1'799'332'200 * second;
constexpr int session_seconds = 23'400;
constexpr int instruments = 500;
constexpr double usual_rate = 1'058.6;  // With the bursts, this comes to 30 million.
constexpr int64_t cent = 100, lowest_price = 10'0000, highest_price = 500'0000;

struct Event {
  Trade trade;
  int instrument;
};

// Every feed gives the same session.
class Feed {
 public:
  Feed() {
    // The nth busiest instrument has 1/n as many tickets as the busiest.
    for (int n = 1; n <= instruments; n++) {
      tickets_.insert(tickets_.end(), std::lround(10'000.0 / n), n - 1);
      prices_.push_back(lowest_price + below((highest_price - lowest_price) / cent + 1) * cent);
    }
  }

  // The trades of the session's next second.
  const std::vector<Event> &next_second() {
    bool is_burst = seconds_ % 1'800 >= 900 && seconds_ % 1'800 < 920;
    double mean_gap = second / (is_burst ? 20 * usual_rate : usual_rate);
    int64_t time = opening + seconds_ * second, end = time + second;
    seconds_++;

    events_.clear();
    while ((time += -mean_gap * std::log((below(1 << 24) + 1) / float(1 << 24))) < end) {
      int instrument = tickets_[below(tickets_.size())];
      int64_t &price = prices_[instrument];
      price = std::clamp(price + (below(3) - 1) * cent, lowest_price, highest_price);
      events_.push_back({{.time = time, .price = price, .size = 1 + below(5'000)}, instrument});
    }
    return events_;
  }

 private:
  int64_t below(uint64_t limit) {
    random_ = random_ * 6364136223846793005 + 1442695040888963407;
    return (random_ >> 32) * limit >> 32;
  }

  uint64_t random_ = 1;
  int seconds_ = 0;
  std::vector<uint16_t> tickets_;
  std::vector<int64_t> prices_;
  std::vector<Event> events_;
};

// Each instrument's most trades in any 300 whole seconds.
std::vector<int64_t> busiest_five_minutes() {
  Feed feed;
  std::vector<int64_t> recent(instruments), busiest(instruments);
  std::vector<std::vector<int>> by_second(300, std::vector<int>(instruments));
  for (int at = 0; at < session_seconds; at++) {
    std::vector<int> &counts = by_second[at % 300];
    for (int i = 0; i < instruments; i++) recent[i] -= std::exchange(counts[i], 0);
    for (const Event &event : feed.next_second()) counts[event.instrument]++;
    for (int i = 0; i < instruments; i++) busiest[i] = std::max(busiest[i], recent[i] += counts[i]);
  }
  return busiest;
}

double resident_megabytes() {
  long reserved = 0, resident = 0;
  std::ifstream("/proc/self/statm") >> reserved >> resident;
  return resident * sysconf(_SC_PAGESIZE) / 1e6;
}

uint64_t all_averages(const Engine &engine) {
  return std::get<int64_t>(engine.vwap(Window::one_minute, 6)) +
         std::get<int64_t>(engine.twap(Window::one_minute, 6)) * 3 +
         std::get<int64_t>(engine.vwap(Window::five_minutes, 6)) * 5 +
         std::get<int64_t>(engine.twap(Window::five_minutes, 6)) * 9;
}

}  // namespace

int main() {
  std::vector<int64_t> busiest = busiest_five_minutes();
  double megabytes_before = resident_megabytes();
  std::vector<std::unique_ptr<Engine>> engines;
  for (int64_t most : busiest) {
    engines.push_back(std::make_unique<Engine>(vwap::Setup{.capacity = 2 * most, .price_scale = 4}));
  }

  Feed feed;
  uint64_t checksum = 0;
  long count = 0;
  std::chrono::duration<double> elapsed{};
  for (int at = 1; at <= session_seconds; at++) {
    const std::vector<Event> &events = feed.next_second();
    auto start = std::chrono::steady_clock::now();
    for (const Event &event : events) {
      Engine &engine = *engines[event.instrument];
      if (engine.add(event.trade)) std::abort();
      checksum += all_averages(engine);
    }
    for (auto &engine : engines) engine->advance(opening + at * second);
    elapsed += std::chrono::steady_clock::now() - start;
    count += events.size();
  }

  std::printf("%ld trades in %.3f s, %.1f ns a trade, %.1f MB (checksum %lx)\n", count,
              elapsed.count(), elapsed.count() * 1e9 / count,
              resident_megabytes() - megabytes_before, checksum);
}
