# Notes

## Open questions about the spec
There are none.

## Rules that must always hold
1. **The sums never drift.** After any adds, cancels, corrections and evictions, each window's sums,
   range and averages equal a fresh recount of exactly the trades that still stand in it, as
   corrected.
2. **An average is rounded once, half to even,** from the exact quotient to the scale that was asked
   for, or to a whole number of ticks. So a tick of 1 gets the same answer as the prices' own scale,
   or the same reason for having none.
3. **An average is never below the window's lowest price, or above its highest.** One that would
   round to outside them is `outside_prices`, even if a tick that's further away is inside them.
4. **A trade stamped earlier than the last accepted one is refused,** even if that one has been
   cancelled. A refused trade doesn't count as the last.
5. **No trade is lost silently.** A good trade that's in time and has room is accepted, and joins at
   least the five minutes. One that's five minutes or more behind the clock is `too_late`. One that
   would overflow the ring, or take the five minutes' volume past 2^63 - 1, is refused and
   *dropped*, and so is a correction that would overflow the volume. A window's averages are then
   `incomplete` until the clock is its whole length past that trade's time, whatever is added,
   cancelled or corrected meanwhile. They're never `incomplete` otherwise.
6. **A call changes only what it says.** A cancel or a correction changes exactly one trade, and
   doesn't move the clock. It works on every trade in the five minutes, any number of times. A drop
   only makes averages `incomplete`. Any other refusal changes nothing, and nor does asking for an
   average.
7. **After `reset`, nothing from before affects any answer.** It can't fail.
8. **Once an engine is made, no call allocates or frees,** so the ring never grows.
9. **A C++ constructor that fails keeps no memory,** at any limit and capacity.
10. **No call of `vwap::Engine` silently cuts the fraction off a number that it's passed.** A
    floating-point one doesn't compile, and any integer does.
11. **The demo answers a cancel or a correction as of the feed's latest trade,** which is the latest
    time on any line so far that adds one, in any instrument, accepted or not.
12. **The demo answers only whole lines.** A last line with no newline is reported, and never
    carried out.

## Other rules
- A trade leaves a window at the moment that it's exactly one minute, or five minutes, old.
- Trades may share a timestamp. Of those, only the last has any weight by time.
- The trades that a new one ages out make room for it, so they never cause `ring_full`.
- Only a correction's new size can be `bad_size`. Naming a trade by a size that isn't positive is
  `not_found`.
- If a setup's capacity and scale are both bad, it's the capacity that's reported.
