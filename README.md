# vwap
Exact volume- and time-weighted average prices over the last minute and the last five minutes, as a
library for a C++ market-data handler. An engine serves one instrument, from a ring of slots that's
sized at start-up. It uses only integers.

## Build it, and run the demo
```sh
stet release vwap.stet --lib c -o dist/c
cc -O2 -c dist/c/vwap_rt.c -o dist/c/vwap_rt.o
c++ -std=c++20 -O2 -iquote dist/c hosts/cpp/handler.cpp dist/c/vwap_rt.o dist/c/libvwap.a -pthread -o dist/handler
dist/handler ACME OIL < hosts/cpp/trades.txt
```
The demo prints four averages after each trade, such as:
```text
ACME  vwap1m 101.5000  twap1m 101.0000  vwap5m 101.1250  twap5m 100.6000
```

## Use it
Include [hosts/cpp/vwap_engine.hpp](hosts/cpp/vwap_engine.hpp), and link as above.
```cpp
#include <cinttypes>
#include <cstdio>

#include "vwap_engine.hpp"

int main() {
  constexpr int64_t second = 1'000'000'000;
  vwap::Engine engine({.capacity = 100'000, .price_scale = 2});  // Prices are in cents.

  for (vwap::Trade trade : {vwap::Trade{.time = 0, .price = 100'00, .size = 100},
                            vwap::Trade{.time = 30 * second, .price = 101'00, .size = 200}}) {
    if (engine.add(trade)) std::puts("refused");  // The result says why.
  }

  engine.advance(40 * second);  // Between trades, tell the engine the time before you ask.
  for (vwap::Average average : {engine.vwap(vwap::Window::one_minute, 4),
                                engine.twap(vwap::Window::one_minute, 4)}) {
    if (auto *units = std::get_if<int64_t>(&average)) std::printf("%" PRId64 "\n", *units);
  }
}
```
That prints 1006667 and 1002500, which are 100.6667 and 100.2500.

| Call | What it does |
|-|-|
| `add(trade)` | Moves the engine's clock up to the trade, evicts, and adds it. Or it refuses, with `bad_size`, `out_of_order`, `ring_full` or `volume_overflow`. |
| `advance(now)` | Moves the clock up, and evicts. Every answer is as of this clock. |
| `vwap(window, scale)` | Weights each price by its size. |
| `twap(window, scale)` | Weights each price by the time until the next trade, and the newest by the time until the clock. |
| `sums(window)` | Gives the count, the volume and the 128-bit sum of price times size. |
| `price_range(window)` | Gives the lowest and the highest price. |

- Times are in nanoseconds. Prices and sizes are 64-bit counts of their last decimal place. A price
  may be zero or negative. A size has to be positive, and five minutes' sizes have to add up to less
  than 2^63. A scale is from 0 to 18.
- In place of an average you may get `empty_window`, `bad_scale`, `too_large` or `outside_prices`.
  The last means that rounding to fewer places than the prices have would leave the window's range,
  as 100.2 would if every trade were at 100.25.
- `capacity` is the most trades that any five minutes may have. A slot takes 56 bytes.
- An engine has no lock, so give each to one thread.

## Speed
hosts/cpp/bench.cpp, which builds as the demo does, times a day of 86 million trades. On a shared
Xeon server, `add` took about 95 ns and an average 15 to 30 ns. An average takes constant time.
`add` and `advance` do so only on the whole, since each pays for the trades that it evicts, and `add`
for a run of rising or falling prices that it ends. Evicting a million at once took about 20 ms.

## What's proved
These hold after any sequence of calls, for all prices, sizes and times:
- Each window's count, volume, sum of price times size, and lowest and highest price are those of
  exactly the accepted trades that are still inside it.
- An average is the exact weighted average of those trades, rounded once, half to even, at the scale
  that was asked for, and it lies between their lowest and highest price. At a scale coarser than the
  prices', that range is checked on every call.
- At a valid scale, a window that has trades gives its average whenever the rounded number fits in
  64 bits and is in that range. At the prices' own scale, it always does.
- A trade that's stamped earlier than the last accepted one is refused, and so is one with a bad
  size or no room in the ring or the volume. No other is, and a refusal changes nothing.
- After start-up, no call allocates, frees, overflows, panics or loops forever.

## What's only tested, or checked at run time
- The choice between `too_large` and `outside_prices` at a coarser scale is tested, against a model
  that recounts every answer in big integers.
- The C++ wrapper and the demo are tested. The C++ tests run a day of 17 million trades against a
  recount, and check that a burst of a million causes no heap call and almost no page faults.
- A `Window` that's cast from a number which isn't one of its two values aborts the process.
- If the slots can't be allocated, the constructor throws `std::bad_alloc`.
