# vwap
This library keeps exact running average prices for a C++ market-data handler. You give it each of
an instrument's trades, and it gives you two averages, over the last minute and over the last five
minutes:
- The **volume-weighted average price (VWAP)** weights each trade's price by its size.
- The **time-weighted average price (TWAP)** weights each price by how long it stood.

Each of those two periods is a *window*, and an *engine* keeps both windows for one instrument. The
engine uses only integers, so its sums never drift, and each average is rounded just once. It holds
the trades in a ring of slots that's sized at start-up, and never allocates after that, so it suits
a latency-critical thread. The library is written in Stet, whose compiler
[proves its main rules](#whats-proved). The C++ around it is [only tested](#whats-only-tested).

## Get your first averages
This program is [hosts/cpp/example.cpp](hosts/cpp/example.cpp). It adds two trades, and asks for the
minute's averages at four decimal places.
```cpp
#include <cinttypes>
#include <cstdio>

#include "vwap_engine.hpp"

void show(const char *name, vwap::Average average) {
  if (auto *units = std::get_if<int64_t>(&average)) {
    std::printf("%s %" PRId64 "\n", name, *units);
  } else {
    std::printf("%s none\n", name);  // It holds a vwap::NoAverage, which says why.
  }
}

int main() {
  constexpr int64_t second = 1'000'000'000;
  vwap::Engine engine({.capacity = 100'000, .price_scale = 2});  // Prices are in cents.

  for (vwap::Trade trade : {vwap::Trade{.time = 0, .price = 100'00, .size = 100},
                            vwap::Trade{.time = 30 * second, .price = 101'00, .size = 200}}) {
    if (engine.add(trade)) std::puts("refused");  // The result says why.
  }

  engine.advance(40 * second);  // Between trades, tell the engine the time before you ask.
  show("VWAP", engine.vwap(vwap::Window::one_minute, 4));
  show("TWAP", engine.twap(vwap::Window::one_minute, 4));
}
```
To build the library and run the program, you need `stet`, a C compiler and a C++20 compiler. Run
these commands in this folder:
```sh
stet release vwap.stet --lib c -o dist/c
cc -O2 -c dist/c/vwap_rt.c -o dist/c/vwap_rt.o
c++ -std=c++20 -O2 -iquote dist/c -iquote hosts/cpp hosts/cpp/example.cpp \
  dist/c/vwap_rt.o dist/c/libvwap.a -pthread -o dist/example
dist/example
```
The program prints the averages as counts of their last decimal place, so these are 100.6667 and
100.2500:
```text
VWAP 1006667
TWAP 1002500
```
Build your own program in the same way. It includes the wrapper,
[hosts/cpp/vwap_engine.hpp](hosts/cpp/vwap_engine.hpp). **The wrapper needs C++ exceptions,** so it
doesn't compile with `-fno-exceptions`. A C program can use the generated dist/c/vwap.h by itself.

## The calls
| Call | What it does |
|-|-|
| `Engine(setup)` | It allocates the ring. It throws `std::invalid_argument` if the capacity is below 1 or the price scale is bad, and `std::bad_alloc` if the slots don't fit in memory. |
| `add(trade)` | It moves the engine's clock up to the trade, evicts the trades that have aged out, and adds the new one. Or it refuses, with `bad_size`, `out_of_order`, `too_late`, `ring_full` or `volume_overflow`. |
| `cancel(trade)` | It takes the trade out of each window that holds it. Or it refuses, with `too_late` or `not_found`. |
| `correct(trade, new_price, new_size)` | It gives the trade a new price and size. Or it refuses, with `bad_size`, `too_late`, `not_found` or `volume_overflow`. |
| `advance(now)` | It moves the clock up, and evicts. Every answer is as of this clock. |
| `reset()` | It forgets the trades, the drops and the clock, so that the engine answers as a new one would. It can't fail, and takes the same short time at any capacity. |
| `vwap(window, scale)` | It weights each price by its size, and rounds to `scale` decimal places. |
| `twap(window, scale)` | It weights each price by the time until the next trade, and the newest by the time until the clock. |
| `vwap_on_tick(window, tick)`, `twap_on_tick(window, tick)` | They give the same averages, rounded to a whole number of ticks. |
| `sums(window)` | It gives the count, the volume and the 128-bit sum of price times size. |
| `price_range(window)` | It gives the lowest and the highest price. |

- Times are in nanoseconds. Prices and sizes are 64-bit counts of their last decimal place. A price
  may be zero or negative. A size has to be positive, and five minutes' sizes have to add up to less
  than 2^63. A scale is from 0 to 18.
- A call that's given a floating-point price, size, time, scale or tick doesn't compile, even if
  the number is whole. **That check doesn't reach the fields of a `Trade` or a `Setup`,** which are
  plain integers, so `trade.price = 102.75` stores 102. Nor does it reach the C functions in vwap.h.
  gcc's `-Wfloat-conversion` warns of those.
- In place of an average you may get `bad_scale`, `incomplete`, `empty_window`, `too_large` or
  `outside_prices`. The last means that rounding to fewer places than the prices have would leave
  the window's range, as 100.2 would if every trade were at 100.25.
- A trade that's refused with `ring_full` or `volume_overflow` is *dropped*. A window's averages are
  then `incomplete` until the clock is the window's whole length past that trade's time, even if you
  offer it again and it's accepted. `sums` and `price_range` still describe the trades that stand.
- A refused trade doesn't move the clock, so keep calling `advance` while the ring is full.
- `capacity` is the most trades that any five minutes may have. A slot takes 21.5 bytes, and the
  engine itself 960.
- An engine has no lock, so give each to one thread.

## An average on a tick
A *tick* is the step between the prices at which an instrument trades. To price an order, ask for
the average on that tick, since rounding the answer of `vwap` or `twap` again can land on the wrong
one. These lines carry on from the first example:
```cpp
// Prices are in cents, so a tick of 25 is 0.25, and 10075 is 100.75.
vwap::Average by_volume = engine.vwap_on_tick(vwap::Window::one_minute, 25);  // 10075
vwap::Average by_time = engine.twap_on_tick(vwap::Window::one_minute, 25);    // 10025
```
- The answer is the multiple of the tick that's nearest to the exact average. Halfway between two,
  it's the even number of ticks, for negative prices too.
- The tick and the answer are in the prices' own units. Any positive 64-bit tick is allowed, and it
  may differ from call to call.
- A tick that isn't positive gets `bad_tick`, before any other reason. Otherwise you may get
  `incomplete`, `empty_window`, `too_large` or `outside_prices`.
- The last two can only happen if the window has a price that's off the tick. If every trade were at
  100.03, a tick of 0.05 would give `outside_prices`, since 100.05 is above them all.

## Cancel or correct a trade
Both calls name a trade in the five minutes by its time, price and size. If several match, they act
on the one that was accepted last. These lines carry on from the first example:
```cpp
vwap::Trade trade = {.time = 30 * second, .price = 101'00, .size = 200};
if (engine.correct(trade, 102'00, 300)) std::puts("refused");  // The VWAPs are now 101.5000.

// A corrected trade is known by its new price and size only.
trade = {.time = 30 * second, .price = 102'00, .size = 300};
if (engine.cancel(trade)) std::puts("refused");  // All four averages are now 100.0000.
```
- Sums, ranges and averages are then those of the trades that stand, as corrected. A cancelled
  trade's slot and volume are free at once. A corrected one keeps its time and its place, and needs
  no free slot.
- A correction that's refused with `volume_overflow` leaves a trade that's known to be wrong. So it
  counts as a dropped trade with that trade's time. Any other refusal changes nothing.
- Neither call moves the clock or ends an `incomplete` spell, and a dropped trade can't be matched.
- `add` still refuses anything that's stamped earlier than a cancelled trade. So cancelling a trade
  with a wild timestamp doesn't recover from it.

**If your feed busts a trade by correcting it to size 0, call `cancel` instead.** `correct` refuses
that size with `bad_size`, so the trade stays in the averages, and they aren't marked `incomplete`.

**A cancel that arrives before its trade leaves no mark.** It's refused with `not_found`, and the
trade counts in full when it comes. If your feed can do that, keep the cancel, and pass it on again
after the trade.

**Filter out repeated trades, cancels and corrections before you pass them on.** Trades have no id,
so the engine can't tell a repeat from a new message, and gives no warning. If two trades are
identical and the cancel of one arrives twice, both go. A repeated correction can change both in the
same way, and a repeated trade can count twice.

## A wild timestamp
The engine can't tell a wild time from a long quiet spell, so there's no limit on how far its clock
may jump. One far in the future evicts every trade, and the call that brings it gives no warning.

**To notice one,** compare each time with your own clock before you pass it on. If one gets through,
the good trades after it show that in one of these ways:
- If it came in a trade, they're refused as `out_of_order`, and the averages are that trade's price.
- If it came from `advance`, they're refused as `too_late`, and the windows are empty.
- If `advance` was only one to five minutes ahead, they're accepted, but the minute stays empty. A
  smaller slip gives no sign, though the windows lose their trades early.

A stale trade gets those refusals too. So if a refused trade's time agrees with your own clock, it's
the engine's clock that's wrong.

**To recover,** call `reset()`, which is safe on the hot thread. Then add the last five minutes'
good trades again, in order, if you've kept them. If you haven't, the averages cover only the trades
since the reset, and aren't marked `incomplete`, so wait a window's length before you rely on them.

## The demo
[hosts/cpp/handler.cpp](hosts/cpp/handler.cpp) is a small handler that reads trades as text. Once
you've built the library as above, this runs it for two instruments:
```sh
c++ -std=c++20 -O2 -iquote dist/c hosts/cpp/handler.cpp \
  dist/c/vwap_rt.o dist/c/libvwap.a -pthread -o dist/handler
dist/handler ACME OIL < hosts/cpp/trades.txt
```
It prints four averages after each trade in those instruments, or says why the trade was refused.
One of its lines is:
```text
ACME  vwap1m 101.5000  twap1m 101.0000  vwap5m 101.1250  twap5m 100.6000
```
A line of its input adds a trade, cancels one or corrects one:
```text
NANOSECONDS SYMBOL PRICE_IN_CENTS SIZE
cancel NANOSECONDS SYMBOL PRICE_IN_CENTS SIZE
correct NANOSECONDS SYMBOL PRICE_IN_CENTS SIZE NEW_PRICE_IN_CENTS NEW_SIZE
```
- Each instrument has room for 100,000 trades in five minutes. An average that's withheld is printed
  as `none`.
- With no symbol, the demo writes its usage and exits with 2. At a line that it can't read, it
  writes `line N isn't a trade` on standard error, and exits with 1.
- Every line needs its newline. A last line without one isn't carried out: the demo answers the
  earlier lines, writes `line N is cut short` on standard error, and exits with 1.
- Before a cancel or a correction, the demo brings that instrument's clock up to the latest time on
  any line so far that adds a trade. That line counts whatever its instrument, named or not, and
  even if it was refused. The time on a cancel or a correction only names a trade, and moves no
  clock. A line that adds a trade is answered as of its own instrument's clock.
- So the input is taken as one feed, and **a wild time in one instrument can reach another.** After
  a trade that's stamped far ahead, a cancel or a correction in any instrument empties that one's
  windows, and its good trades are then refused as too late. The demo never resets an engine.

## Speed
These times come from two benchmarks, which build as the demo does. They were taken on a shared Xeon
server, and were often twice as long when it was busy.

hosts/cpp/session_bench.cpp feeds 30 million trades to 500 engines, and asks for all four averages
after each. That takes about 1.1 s, or 37 ns a trade, in 34 MB.

- **Small trades are the quickest.** Those have a price from 0 to 59,999,999 units ($5,999.9999 at
  four places) and a size of at most 65,535, or less in a ring of over 4.5 million slots. They come
  within 17 seconds and about 4,095 units of the trade before. Other trades get the same exact
  answers, and a session of them takes about twice as long.
- **An average is quickest just after an `add`,** at the prices' scale or a finer one. Any average
  at those scales takes constant time.
- **`price_range` searches,** through about 70 slots at most and a tree over the rest, and so may an
  average at a coarser scale or on a tick. A session takes two to three times as long with any of
  those after each trade.
- **`add` and `advance` pay for the trades that they evict.** A million at once took about 5 ms.
  An `add` that needs their room reads them once more, first. If it's then refused with
  `volume_overflow`, they stay, and each such refusal pays again until `advance` or a good trade
  evicts them.
- **`cancel` and `correct` rewrite all of the five minutes' trades,** whichever one they change, and
  both take the time below. They leave nothing behind that slows later calls.

| Trades in the five minutes | If they're small | If they aren't |
|-|-|-|
| 10,000 | 0.16 ms | 0.2 ms |
| 1,000,000 | 18 ms | 31 ms |

hosts/cpp/bench.cpp times those two calls, that eviction, and a day of 86 million trades that aren't
small.

## What's proved
The compiler proves these rules for any sequence of calls, and for all prices, sizes, times and
capacities. A window's *trades* are those that `add` accepted and that are still inside it, as
corrected, and without any that were cancelled.
- **Sums never drift.** A window's count, volume and sum of price times size always equal a recount
  of its trades.
- **The range is exact.** `price_range` gives the lowest and the highest price of the window's
  trades, and gives nothing only if there are none.
- **Averages are rounded once.** `vwap` and `twap` give the exact average of the window's trades,
  rounded half to even at the scale that was asked for. Time weighting runs from the window's oldest
  trade to the clock, so a price from before the window doesn't count. If no time has passed since
  that trade, `twap` gives the newest price.
- **Averages on a tick are rounded once too.** `vwap_on_tick` and `twap_on_tick` give the multiple
  of the tick that's nearest to the same exact average, or the even number of ticks in a tie. On a
  tick of 1, they answer just as `vwap` and `twap` do at the prices' own scale.
- **An average is never outside the window's range.** At the prices' scale or a finer one, that
  follows from the arithmetic. At a coarser one, or on a tick, it's checked on every call.
- **An average is only withheld for a true reason.** Either the scale or the tick is bad, the window
  is incomplete or empty, or the rounded average is too large for 64 bits or outside the range. You
  get the first of those that applies. The last two never happen at the prices' own scale.
- **A window that lacks a dropped trade gives no average.** A window is incomplete from the moment
  that a trade or a correction is dropped until the clock is the window's whole length past that
  trade's time, and at no other time. A drop changes nothing else, and any other refusal changes
  nothing at all.
- **A call is only refused for a true reason.** `add`, `cancel` and `correct` each refuse for the
  first reason that applies, in the order of the table of calls, and for no other. So a trade that's
  stamped earlier than the last accepted one is refused, even if that one was cancelled. A full ring
  never overwrites or grows.
- **A good trade that's in time and has room is accepted,** and joins at least the five-minute
  window.
- **A cancel or a correction changes just one trade,** the last in the five minutes that matches.
  The others stay as they were, in their order. Neither call moves the clock or ends an `incomplete`
  spell.
- **The clock** is the latest time that `add` has accepted or `advance` has been given.
- **After `reset`, nothing from before affects any answer.** The engine keeps its capacity and its
  scale, and these rules start afresh.
- **Asking for an average can't change the engine,** since the compiler only lets those calls read
  it.
- **Once an engine is made, no call panics, allocates, frees or loops forever.** Its memory is freed
  when it's destroyed.

An average that's given may still lack some of the market's trades. Only a drop makes a window
incomplete, so a trade that was refused as `out_of_order` or `too_late`, or forgotten by `reset`,
leaves no mark on the averages. Check what `add` returns, and see "A wild timestamp" above.

The claims are in vwap.stet, engine/startup.stet and engine/laws.stet. Their words are defined in
engine/terms.stet, in engine/recount.stet and by `is_half_even` and `is_nearest_tick` in
engine/decimal.stet. Those definitions share no code with the engine. The other claims in engine/
are steps toward them, and engine/history.stet is the place to start reading.

## What's only tested
The proofs are about the Stet source, so they don't cover these:
- **Only tests show that the claims mean what the spec does.** model.tests compares every answer
  with a separate model, which recounts in big integers.
- **The machine code is only tested.** On x86-64 the library has versions for AVX-512, for AVX2 and
  for older processors. test/hosts.sh and test/processors.sh run the same C++ tests on all three,
  and the second reports a skip if the machine can't run one. Those tests compare the engine with a
  recount, over a day of 17 million trades and at both ends of the clock. They also check that
  there's no heap call, and almost no page fault, in a burst of a million trades, or in a reset, a
  cancel or a correction that follows one.
- **The C and C++ interfaces are only tested.** Each number that a call of the wrapper takes is
  tried with integer and floating-point types of every width. A C program checks the number of each
  refusal and each reason.
- **The demo is only tested.** test/demo.sh compares its answers with a recount on random feeds, and
  cuts its input at every byte.

These are checked at run time, and tested:
- A `Window` that's cast from a number which isn't one of its two values aborts the process.
- If the slots can't be allocated, the constructor throws `std::bad_alloc` and keeps no memory, so a
  handler can fall back to a smaller ring. It only throws that if `malloc` refuses, but `malloc`
  pads what it takes, so it may fail with less than a megabyte to spare. Off the main thread, glibc
  can reserve address space 64 MB at a time, and so may refuse sooner. A system that overcommits
  memory may kill the process instead of refusing. The tests refuse each allocation in turn, and
  also use real limits on the address space.

The times under Speed were measured by hand, and nothing checks them.

## Where things are
- vwap.stet has the engine's calls and their claims, and engine/startup.stet has those that make an
  engine. engine/steps/ has the calls' inner steps.
- The rest of engine/ has the ring (tape.stet), the windows (slider.stet), their arithmetic and
  their proofs.
- The .tests files have the tests in Stet. hosts/cpp/tests/ and hosts/c/ have those in C++ and C,
  which the scripts in test/ build and run.
- NOTES.md has the rules that a change has to keep.

To check a change, run `stet prove --thorough`, and then `stet test --thorough --scripts`.
