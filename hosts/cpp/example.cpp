#include <cinttypes>
#include <cstdio>

#include "vwap_engine.hpp"

void show(const char *name, vwap::Average average) {
  if (auto *units = std::get_if<int64_t>(&average)) {
    std::printf("%s %" PRId64 "\n", name, *units);
  } else {
    std::printf("%s none\n", name);  // It holds a vwap::NoAverage, which says why.
  }
}

int main() {
  constexpr int64_t second = 1'000'000'000;
  vwap::Engine engine({.capacity = 100'000, .price_scale = 2});  // Prices are in cents.

  for (vwap::Trade trade : {vwap::Trade{.time = 0, .price = 100'00, .size = 100},
                            vwap::Trade{.time = 30 * second, .price = 101'00, .size = 200}}) {
    if (engine.add(trade)) std::puts("refused");  // The result says why.
  }

  engine.advance(40 * second);  // Between trades, tell the engine the time before you ask.
  show("VWAP", engine.vwap(vwap::Window::one_minute, 4));
  show("TWAP", engine.twap(vwap::Window::one_minute, 4));
}
