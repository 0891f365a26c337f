# Reviews

## 2027-01-07, of commit 3e25548
**No bug found.**

### What I tried
- **A separate model,** in Python with exact fractions, against the release through the C++ wrapper.
  It made 2.8 million adds, cancels, corrections, advances and resets, and compared the sums, ranges
  and averages after most of them. It had capacities from 1 to 1,100, windows' exact edges, both
  ends of 64 bits for times, prices, sizes, scales and ticks, and 174,000 rounding ties. Every
  refusal and every reason came up, and every answer agreed, on the code for AVX-512, AVX2 and older
  processors. The address and undefined-behavior sanitizers on the caller, and valgrind on a part,
  found nothing.
- **The wrapper:** README.md's examples, an engine that's used before `main`, capacities from 2^40
  to 2^62, and four threads that made their own engines while they all read a shared one.
  engine_test.cpp also passes on the release, as it does on the build that the gate uses.
- **The demo:** CR LF, tabs, blank lines, a byte-order mark, a zero byte, numbers that are too large
  or oddly written, symbols such as `5` and `cancel`, repeated lines, a full ring and its recovery,
  closed input, and its own output as input.
- **Speed:** five million trades in the window, with flat, rising, falling and alternating prices.
  An add, an average on a tick, a coarser average and a range took under 0.5 µs together.

### For the owner to decide
I saw each of these. All but the last are as README.md or NOTES.md says, but they could hurt a user.
1. **One trade that's stamped too far ahead shuts out the good ones, and the averages don't show
   it.** Add 100.00 at 0 s and at 30 s, with size 1, where the second should have been at 0 s too.
   Then 29 trades of 100 at 110.00, from 1 s to 29 s, are all `out_of_order`, and the VWAP is
   100.00, not `incomplete`. A trade that's a day ahead also evicts everything, and cancelling it
   doesn't help. After `reset`, one trade gives a five-minute average with no warning. Should there
   be a limit on the clock's jump, or should these windows be `incomplete`?
2. **The time-weighted average ignores the price that stood when the window began.** Add 100.00 at
   0 s and 200.00 at 60 s, and advance to 61 s. The minute's TWAP is 200.00, though the price was
   100.00 for 59 of its 60 seconds, which would give 101.67. It matters most for a quiet instrument.
   NOTES.md chose this, and SPEC.md doesn't say.
3. **A trade that's off the tick can leave an order with no price.** Add 100 at 100.01 and 1 at
   100.05. On a tick of 0.05, the VWAP is `outside_prices`, since 100.00 is below both. That keeps
   SPEC.md's range, but the ticket asks for the nearest tick, and midpoint trades are often off it.
4. **A mass bust holds up the hot thread.** A thousand cancels took 0.17 s with 10,000 trades in the
   window, 1.5 s with 100,000, and 19 s with a million. Their ticket allows that, since it calls
   them rare. With a million, one that's `not_found` took 3.5 ms, as did each add that was refused
   with `volume_overflow` when it would have evicted them.
5. **Sizes with many decimal places can reach the volume limit.** At eight places it's 92 billion
   whole units in five minutes, so a second trade of 50 billion tokens is dropped, and the averages
   are `incomplete`. At 18 places it would be 9.2 units.
6. **Offering a dropped trade again doesn't bring the averages back.** With capacity 1, add a trade
   at 0 s. One at 299 s is `ring_full`, and is accepted after an advance to 300 s. The five minutes
   then lack nothing, but stay `incomplete` until 599 s.
7. **The demo takes a last line that has no newline as whole.** So if its input is cut short in a
   size, `1 ACME 20000 100` can count as `1 ACME 20000 1`, with no warning.
