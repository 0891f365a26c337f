# Notes

## Open questions about the spec
- **Two of its rules can disagree.** An average is rounded at the requested scale, and it lies
  between the window's lowest and highest price. If every trade is at 100.25, then at one decimal
  place no number does both. The engine keeps both rules, and answers `outside_prices` in place of
  100.2. That can only happen at a scale coarser than the prices' own. Would the desk rather have
  100.2?
- **Does a price from before the window count in the time-weighted average?** Here it doesn't,
  since it could pull the average outside the window's prices. So the weighting starts at the
  oldest trade that's still inside, and not at the window's edge. That makes a quiet instrument's
  average jump. With 100.00 at 0 s and 200.00 at 59 s, the minute's is 101.67 just before 60 s, and
  200.00 at 60 s. Carrying the old price in would leave it at 101.67.
- **Should one wild timestamp be able to stop an engine?** The engine believes any time that it's
  given. One far in the future evicts everything, and only a new engine recovers. If it came in a
  trade, later trades are refused as out of order. If it came from `advance`, they're accepted and
  join no window, so `add` gives no warning. The alternatives are a limit on how far the clock may
  jump, and a refusal for a trade that's too old for both windows.
- **Should a trade that's refused for lack of room move the clock?** Here it doesn't. So while the
  ring is full, a handler that doesn't call `advance` keeps getting the averages from before, and
  the minute's can be of trades that are nearly five minutes old. Moving the clock would also spare
  a run of `volume_overflow` refusals from each reading the same aged trades. But a refusal would
  then change the answers.
- **Should an average be withheld while a refused trade belongs in its window?** Here it isn't.
  `add` reports `ring_full` or `volume_overflow` once, and the averages go on without that trade.
  The alternative is to give none until it would have aged out.
- **Is 2^63 - 1 units enough for five minutes' volume?** That's 92 billion at 8 decimal places, but
  only 9.2 at 18, as some crypto feeds have. The alternative is a 128-bit volume, and a wider sum of
  price times size.

## Rules that must always hold
1. **The sums never drift.** After any adds and evictions, each window's sums equal a fresh recount
   of exactly the trades that are still inside it.
2. **An average is never rounded wrongly.** It's the exact quotient, rounded once, half to even, at
   the scale that was asked for.
3. **An average is never below the window's lowest price, or above its highest.**
4. **A trade stamped earlier than the last accepted one is refused.**
5. **No trade is lost silently.** A full ring is reported, and never grows or overwrites. A refused
   trade changes nothing, and a good trade that has room is never refused.
6. **Adding a trade or asking for an average never allocates or frees.**

## Other rules
- A trade leaves a window at the moment that it's exactly one minute, or five minutes, old.
- Trades may share a timestamp. Of those, only the last has any weight by time.
- If every trade in a window is stamped at the engine's clock, the time-weighted average is the
  newest price.
- The clock never goes back, so `advance` ignores an earlier time. A refused trade doesn't move it.
- A trade that's in order but behind the clock is accepted, and joins only the windows that it's
  still inside, which may be neither.
- The trades that a new one ages out make room for it, so they never cause `ring_full`.
- If several refusals apply, the first of `bad_size`, `out_of_order`, `ring_full` and
  `volume_overflow` is given.
