# Notes

## Open questions about the spec
There are none.

## Rules that must always hold
1. **The sums never drift.** After any adds, cancels, corrections and evictions, each window's sums,
   range and averages equal a fresh recount of exactly the trades that still stand in it, as
   corrected.
2. **An average is never rounded wrongly.** It's the exact quotient, rounded once, half to even, at
   the scale that was asked for. One on a tick is a whole number of ticks, rounded once in the same
   way, so a tie goes to an even number of ticks.
3. **An average is never below the window's lowest price, or above its highest.** One that would
   round to outside them is `outside_prices`. That holds on a tick too, even if a multiple that's
   further from the exact average is inside them.
4. **A trade stamped earlier than the last accepted one is refused,** even if that one has been
   cancelled.
5. **No trade is lost silently.** A full ring is reported, and never grows or overwrites. So is a
   five minutes' volume that would pass 2^63 - 1 units. A trade that's refused for either is
   *dropped*, which changes nothing but what rule 6 says. A correction that's refused for its volume
   counts as a dropped trade, at the time of the trade that it named. Any other refusal changes
   nothing at all, and a good trade that's in time and has room is never refused.
6. **No average is given for a window that lacks a dropped trade, and none is withheld as
   `incomplete` otherwise.** A window lacks one until the clock is the window's whole length past
   its time, even if it's stamped later than the clock, or is offered again and accepted. No cancel
   or correction ends that sooner.
7. **Every accepted trade joins at least the five-minute window.** One that's five minutes or more
   behind the clock is `too_late`.
8. **After `reset`, nothing from before affects any answer.** It can't fail.
9. **Adding, cancelling or correcting a trade, asking for an average or resetting never allocates or
   frees.**
10. **A cancel or a correction that succeeds changes exactly one trade, and one that's refused
    changes none.** Neither moves the clock. Both work on every trade in the five minutes, whatever
    its price and size, any number of times.
11. **On a tick of 1, an average is the same as at the prices' own scale,** and so is the reason for
    having none.
12. **Asking for an average never changes the engine.**
13. **No call silently cuts the fraction off an argument.** Passing a floating-point number to a
    call of `vwap::Engine` doesn't compile, and passing any integer does. A trade's and a setup's
    fields are plain integers, which that doesn't cover.
14. **The demo answers a cancel or a correction as of the feed's latest trade,** which is the latest
    time on any line so far that adds one, in any instrument, accepted or not.
15. **The demo answers only whole lines.** A last line with no newline is reported, and never
    carried out.
16. **A start-up that fails keeps no memory,** at any limit and capacity. So each call that the
    constructor makes to the library allocates at most once.

## Other rules
- A trade leaves a window at the moment that it's exactly one minute, or five minutes, old.
- Time weighting starts at the oldest trade inside the window, and not at the window's edge. A price
  from before the window doesn't count.
- Trades may share a timestamp. Of those, only the last has any weight by time.
- If every trade in a window is stamped at the engine's clock, the time-weighted average is the
  newest price.
- Only `reset` takes the clock back, so `advance` ignores an earlier time. A refused trade doesn't
  move it, and there's no limit on how far it may jump.
- Order is judged by the last accepted trade, and not by a dropped one.
- A trade that's in order, and late only for the minute, is accepted and joins just the five
  minutes.
- The trades that a new one ages out make room for it, so they never cause `ring_full`.
- If several refusals apply, the first of `bad_size`, `out_of_order`, `too_late`, `ring_full` and
  `volume_overflow` is given.
- A cancel or a correction is refused for the first of `bad_size`, `too_late`, `not_found` and
  `volume_overflow` that applies. Only a new size can be `bad_size`, so naming a trade by a size
  that isn't positive is `not_found`.
- A corrected trade keeps its place among the trades of the same time. So of several that match, the
  one that was accepted last is chosen, and not the one that was corrected last.
- Once a trade is cancelled, the price before it stands until the next remaining trade, or the
  clock.
- `bad_scale` or `bad_tick` comes before `incomplete`, which comes before every other reason for
  having no average.
- A rounded average that doesn't fit in 64 bits is `too_large`, and not `outside_prices`, at a scale
  or on a tick.
