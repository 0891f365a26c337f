# Reviews

## 2027-01-07, of commit 3e25548
**No bug found.**

### What I tried
- **A separate model,** in Python with exact fractions, against the release through the C++ wrapper.
  It made 2.8 million adds, cancels, corrections, advances and resets, and compared the sums, ranges
  and averages after most of them. It had capacities from 1 to 1,100, windows' exact edges, both
  ends of 64 bits for times, prices, sizes, scales and ticks, and 174,000 rounding ties. Every
  refusal and every reason came up, and every answer agreed, on the code for AVX-512, AVX2 and older
  processors. The address and undefined-behavior sanitizers on the caller, and valgrind on a part,
  found nothing.
- **The wrapper:** README.md's examples, an engine that's used before `main`, capacities from 2^40
  to 2^62, and four threads that made their own engines while they all read a shared one.
  engine_test.cpp also passes on the release, as it does on the build that the gate uses.
- **The demo:** CR LF, tabs, blank lines, a byte-order mark, a zero byte, numbers that are too large
  or oddly written, symbols such as `5` and `cancel`, repeated lines, a full ring and its recovery,
  closed input, and its own output as input.
- **Speed:** five million trades in the window, with flat, rising, falling and alternating prices.
  An add, an average on a tick, a coarser average and a range took under 0.5 µs together.

### For the owner to decide
I saw each of these. All but the last are as README.md or NOTES.md says, but they could hurt a user.
1. **One trade that's stamped too far ahead shuts out the good ones, and the averages don't show
   it.** Add 100.00 at 0 s and at 30 s, with size 1, where the second should have been at 0 s too.
   Then 29 trades of 100 at 110.00, from 1 s to 29 s, are all `out_of_order`, and the VWAP is
   100.00, not `incomplete`. A trade that's a day ahead also evicts everything, and cancelling it
   doesn't help. After `reset`, one trade gives a five-minute average with no warning. Should there
   be a limit on the clock's jump, or should these windows be `incomplete`?
2. **The time-weighted average ignores the price that stood when the window began.** Add 100.00 at
   0 s and 200.00 at 60 s, and advance to 61 s. The minute's TWAP is 200.00, though the price was
   100.00 for 59 of its 60 seconds, which would give 101.67. It matters most for a quiet instrument.
   NOTES.md chose this, and SPEC.md doesn't say.
3. **A trade that's off the tick can leave an order with no price.** Add 100 at 100.01 and 1 at
   100.05. On a tick of 0.05, the VWAP is `outside_prices`, since 100.00 is below both. That keeps
   SPEC.md's range, but the ticket asks for the nearest tick, and midpoint trades are often off it.
4. **A mass bust holds up the hot thread.** A thousand cancels took 0.17 s with 10,000 trades in the
   window, 1.5 s with 100,000, and 19 s with a million. Their ticket allows that, since it calls
   them rare. With a million, one that's `not_found` took 3.5 ms, as did each add that was refused
   with `volume_overflow` when it would have evicted them.
5. **Sizes with many decimal places can reach the volume limit.** At eight places it's 92 billion
   whole units in five minutes, so a second trade of 50 billion tokens is dropped, and the averages
   are `incomplete`. At 18 places it would be 9.2 units.
6. **Offering a dropped trade again doesn't bring the averages back.** With capacity 1, add a trade
   at 0 s. One at 299 s is `ring_full`, and is accepted after an advance to 300 s. The five minutes
   then lack nothing, but stay `incomplete` until 599 s.
7. **The demo takes a last line that has no newline as whole.** So if its input is cut short in a
   size, `1 ACME 20000 100` can count as `1 ACME 20000 1`, with no warning.

## 2027-01-07, second review, of commit 3936350
**One minor bug, in the C++ constructor.** I found no wrong sum, range, average or refusal.

### Bug
**A constructor that runs out of memory can keep nearly all of it, with no other thread running.**

Input: build this as the demo is built, on Linux with glibc (I had 2.36). It limits the process's
address space, as `ulimit -v` would, to about what a million slots need.
```cpp
#include <malloc.h>
#include <sys/resource.h>

#include <cstdio>
#include <fstream>

#include "vwap_engine.hpp"

long held() { return mallinfo2().uordblks + mallinfo2().hblkhd; }

int main() {
  rlim_t pages;
  std::ifstream("/proc/self/statm") >> pages;
  rlimit limit = {pages * 4096 + 21'540'000, RLIM_INFINITY};
  setrlimit(RLIMIT_AS, &limit);
  for (long capacity : {1'000'000, 500'000, 100'000}) {
    long before = held();
    try {
      vwap::Engine engine({.capacity = capacity, .price_scale = 2});
      std::printf("%ld: made\n", capacity);
    } catch (const std::bad_alloc &) {
      std::printf("%ld: bad_alloc, kept %.1f MB\n", capacity, (held() - before) / 1e6);
    }
  }
}
```
- **The right answer:** the first engine is made, or it throws and keeps nothing. Either way, the two
  smaller ones are made. README.md says that the constructor "throws `std::bad_alloc` and keeps no
  memory", unless another thread takes the memory.
- **What it did,** on every run: the first threw and kept 21.0 MB, and then both smaller ones threw.
  So a handler that falls back to a smaller ring gets no engine. With 2,000,000 in place of the first
  capacity, nothing is kept and both smaller ones are made.
- **How likely it is:** not very. The memory that's left has to be within a band of about 64 KB, near
  what the engine needs. A capacity of 100,000 has such a band too, where it kept 0.8 MB, and 10,000
  had none. I found the bands by raising the limit a page at a time, and 900 start-ups under random
  limits never hit one.

### What I tried
All of this was on the release, through the C++ wrapper.
- **Large rings,** against a separate model: 294 million adds at capacities from 1,100 to 6 million,
  split over the code for AVX-512, AVX2 and older processors. They had 62,000 cancels and corrections
  and 328,000 full recounts, with prices, sizes, gaps and moves on both sides of each limit for a
  small trade.
- **Every sequence of six calls,** from 14 that sit on the rules' edges, at capacities 1, 2, 3, 9 and
  10. That's 37 million sequences.
- **Other ways to host it:** `-O0`, `-O3 -march=native -ffast-math`, link-time optimization, static
  linking, hardening flags, the thread sanitizer, C++17 and C++23, and two plugins that were loaded
  and unloaded 2,000 times.
- **The hot thread:** an engine that was made, used and destroyed on three different threads. Using
  it made no system call, and at most one page fault. A storm of signals, and trapping on floating
  point, changed no answer.
- **README.md's figures:** memory, eviction and cancels are as it says. The session took 2.0 to 2.4 s
  here, about twice its 1.1 s. With 10 million slots, an add and two averages that search took under
  0.4 µs, on prices that were chosen to make the search long.

### For the owner to decide
I saw each of these, and none breaks a stated rule.
1. **A cancel that arrives twice can take out a good trade.** Add (0 s, 100.00, 100) twice, and then
   100 at 110.00. Cancel one of the pair, and the VWAP is 105.00. If the feed repeats that cancel, it
   succeeds again, and the VWAP is 110.00. Trades have no id, so the handler has to filter repeats,
   and README.md doesn't say so.
2. **A correction to size 0 leaves the bad print in, unmarked.** Add 100 at 100.00 and 1,000 at
   10.00, and correct the second to size 0. That's `bad_size`, and after another 100 at 100.00 the
   VWAP is 25.00, not `incomplete`. So a handler whose feed sends a bust that way has to call
   `cancel`. A cancel that arrives before its trade is `not_found`, and leaves no mark either.
3. **The wrapper takes a `double` for a new price or a tick, and cuts off its fraction.** With prices
   in cents, `correct(trade, 102.75, 2)` succeeds and sets the price to 1.02, and a tick of `2.5`
   is taken as 2. `-Wall -Wextra` gives no warning. Should those calls fail to compile?
4. **After a cancel, the demo can print old averages as current.** It never calls `advance`. Give it
   ACME at 0 s and 10 s and OIL at 900 s, and cancel ACME's second trade. It prints a one-minute
   average from the trade at 0 s, which by then is 15 minutes old.
5. **The wrapper doesn't compile with `-fno-exceptions`,** which some handlers are built with.
