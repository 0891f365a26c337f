// Draws a feed for the demo, and works out by a recount what the demo should print for ACME and
// OIL. It doesn't use the engine. The feed goes to standard output, and the answers to a file.
#include <algorithm>
#include <cstdint>
#include <cstdio>
#include <cstdlib>
#include <fstream>
#include <iostream>
#include <optional>
#include <random>
#include <string>
#include <vector>

namespace {

constexpr int64_t second = 1'000'000'000;

// Times are in seconds here, and prices are positive.
struct Trade {
  int64_t time, price, size;
  bool operator==(const Trade &) const = default;
};

// Rounds an average in cents to four places, half to even.
std::string shown(int64_t total, int64_t weight) {
  if (weight == 0) return "none";
  int64_t units = total * 100 / weight, twice_the_rest = 2 * (total * 100 % weight);
  if (twice_the_rest > weight || (twice_the_rest == weight && units % 2 == 1)) units++;
  return std::to_string(units / 10'000) + "." + std::to_string(10'000 + units % 10'000).substr(1);
}

struct Instrument {
  std::string symbol;
  std::vector<Trade> standing = {};
  int64_t clock = INT32_MIN, last_accepted = INT32_MIN;

  std::string add(Trade trade) {
    if (trade.size <= 0) return "  refused: its size isn't positive";
    if (trade.time < last_accepted) return "  refused: it's earlier than the last trade";
    if (clock - trade.time >= 300) return "  refused: it's too late for both windows";
    standing.push_back(trade);
    last_accepted = trade.time;
    clock = std::max(clock, trade.time);
    return averages(1) + averages(5);
  }

  // With no replacement, this is a cancel.
  std::string revise(Trade named, std::optional<Trade> replacement, int64_t now) {
    clock = now;
    if (replacement && replacement->size <= 0) return "  refused: its size isn't positive";
    if (clock - named.time >= 300) return "  refused: it's too late for both windows";
    auto found = std::find(standing.rbegin(), standing.rend(), named);
    if (found == standing.rend()) return "  refused: no trade matches it";
    if (replacement) {
      *found = *replacement;
    } else {
      standing.erase(std::next(found).base());
    }
    return averages(1) + averages(5);
  }

  std::string averages(int minutes) const {
    int64_t notional = 0, volume = 0, price_time = 0, since = clock;
    for (auto trade = standing.rbegin(); trade != standing.rend(); trade++) {
      if (clock - trade->time >= 60 * minutes) break;
      notional += trade->price * trade->size;
      volume += trade->size;
      price_time += trade->price * (since - trade->time);
      since = trade->time;
    }
    bool is_instant = volume > 0 && since == clock;
    std::string label = std::to_string(minutes) + "m ";
    return "  vwap" + label + shown(notional, volume) + "  twap" + label +
           (is_instant ? shown(standing.back().price, 1) : shown(price_time, clock - since));
  }
};

}  // namespace

int main(int argc, char **argv) {
  if (argc != 3) {
    std::fputs("usage: random_feed SEED ANSWERS > feed\n", stderr);
    return 2;
  }

  std::mt19937_64 random(std::atoi(argv[1]));
  std::ofstream answers(argv[2]);
  auto below = [&](int64_t limit) { return int64_t(random() % limit); };
  auto trade_at = [&](int64_t time) { return Trade{time, 100'00 + below(500), below(10)}; };

  // The feed starts before time 0. Its trades are often behind it, and now and then far ahead.
  Instrument instruments[] = {{"ACME"}, {"OIL"}, {"OTHER"}};
  int64_t now = -3'000, latest_trade = INT32_MIN;
  for (int count = 0; count < 2'000; count++) {
    now += below(20);
    Instrument &instrument = instruments[below(3)];
    Trade trade = trade_at(below(30) == 0 ? now + below(800) - 400 : now - below(30));
    std::string verb, ending, answer;
    if (below(3) > 0) {
      latest_trade = std::max(latest_trade, trade.time);
      answer = instrument.add(trade);
    } else {
      int64_t back = std::ssize(instrument.standing) - 1 - below(6);
      if (back >= 0 && below(5) > 0) trade = instrument.standing[back];
      std::optional<Trade> replacement;
      if (below(2) == 0) {
        replacement = trade_at(trade.time);
        ending = " " + std::to_string(replacement->price) + " " + std::to_string(replacement->size);
      }
      verb = replacement ? "correct " : "cancel ";
      answer = instrument.revise(trade, replacement, latest_trade);
    }

    std::cout << verb << trade.time * second << " " << instrument.symbol << " " << trade.price
              << " " << trade.size << ending << "\n";
    if (instrument.symbol != "OTHER") answers << instrument.symbol << answer << "\n";
  }
}
