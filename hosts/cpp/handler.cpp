// A small market-data handler. It reads trades in the instruments that its arguments name, and
// prints the averages after each one. A line is `NANOSECONDS SYMBOL PRICE_IN_CENTS SIZE`.
#include <cctype>
#include <cstdio>
#include <cstdlib>
#include <iostream>
#include <map>
#include <sstream>
#include <string>

#include "vwap_engine.hpp"

namespace {

constexpr vwap::Setup setup = {.capacity = 100'000, .price_scale = 2};
constexpr int shown_scale = 4;
constexpr int64_t shown_unit = 10'000;

const char *describe(vwap::Refusal refusal) {
  switch (refusal) {
    case vwap::Refusal::bad_size: return "its size isn't positive";
    case vwap::Refusal::out_of_order: return "it's earlier than the last trade";
    case vwap::Refusal::ring_full: return "the ring is full";
    case vwap::Refusal::volume_overflow: return "the volume is too large";
    case vwap::Refusal::too_late: return "it's too late for both windows";
    case vwap::Refusal::not_found: return "no trade matches it";
  }
  __builtin_unreachable();
}

// The number has to be the whole of the next field.
bool read_number(std::istream &fields, int64_t &number) {
  return fields >> number && (fields.eof() || std::isspace(fields.peek()));
}

void print_average(const char *label, vwap::Average average) {
  const int64_t *units = std::get_if<int64_t>(&average);
  if (!units) {
    std::printf("  %s none", label);
    return;
  }
  std::printf("  %s %s%lld.%0*lld", label, *units < 0 ? "-" : "", std::llabs(*units / shown_unit),
              shown_scale, std::llabs(*units % shown_unit));
}

void on_trade(const std::string &symbol, vwap::Engine &engine, const vwap::Trade &trade) {
  std::printf("%s", symbol.c_str());
  if (std::optional<vwap::Refusal> refusal = engine.add(trade)) {
    std::printf("  refused: %s\n", describe(*refusal));
    return;
  }
  print_average("vwap1m", engine.vwap(vwap::Window::one_minute, shown_scale));
  print_average("twap1m", engine.twap(vwap::Window::one_minute, shown_scale));
  print_average("vwap5m", engine.vwap(vwap::Window::five_minutes, shown_scale));
  print_average("twap5m", engine.twap(vwap::Window::five_minutes, shown_scale));
  std::printf("\n");
}

}  // namespace

int main(int argc, char **argv) {
  if (argc < 2) {
    std::fputs("usage: handler SYMBOL... < trades\n", stderr);
    return 2;
  }

  // Every engine is made before the first trade, since that's when it allocates.
  std::map<std::string, vwap::Engine> engines;
  for (int i = 1; i < argc; i++) engines.try_emplace(argv[i], setup);

  std::string line, symbol, extra;
  for (long number = 1; std::getline(std::cin, line) && !std::ferror(stdin); number++) {
    std::istringstream fields(line);
    vwap::Trade trade;
    bool has_fields = read_number(fields, trade.time) && fields >> symbol &&
                      read_number(fields, trade.price) && read_number(fields, trade.size);
    if (!has_fields || fields >> extra) {
      std::fprintf(stderr, "line %ld isn't a trade\n", number);
      return 1;
    }
    auto found = engines.find(symbol);
    if (found != engines.end()) on_trade(symbol, found->second, trade);
    if (std::fflush(stdout) != 0 || std::ferror(stdout)) {
      std::fputs("can't write the averages\n", stderr);
      return 1;
    }
  }

  if (std::ferror(stdin)) {
    std::fputs("can't read the trades\n", stderr);
    return 1;
  }
}
