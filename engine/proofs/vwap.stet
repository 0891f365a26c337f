// How the tape and the sliders, together, keep the engine's claims.

part of vwap

// The latest time that has left the window at `now`, as the code works it out.
spec fn edge(window: Window, now: Int) -> Int { sliders.edge_of(window.cutoff(now)) }

// A slider's trades are exactly the ones that a recount finds inside its window.
proof fn windows_are_the_ends(tape: Tape, now: Int) {
  spec all = tape.history.trades
  claim every window: Window {
    sliders.after(tape, edge(window, now)) == inside(all, window, now)
  } by {
    recount.inside_starts_at(all, passed(all, edge(window, now)), window, now)
  }
}

// A trade that the tape took without a check is one that had room.
proof fn quick_trade_is_good(before: Engine, tape: Tape) {
  spec trade = tape.newest
  spec seen = before.standing.size

  require tape.extends(before.tape, trade, true), trade.time >= before.now
  require tape.small.has(trade.price, trade.size), is_small_step(tape.history, seen - 1)

  claim before.refusal_of(trade) is none
  claim before.short.follows(tape, edge(:one_minute, trade.time), seen + 1)
    and not before.short.is_empty
  claim before.long.follows(tape, edge(:five_minutes, trade.time), seen + 1)
    and not before.long.is_empty

  was = edge(:five_minutes, before.now)
  sliders.follows_quick_push(
    before.short,
    before.tape,
    tape,
    edge(:one_minute, before.now),
    edge(:one_minute, trade.time),
  )
  sliders.follows_quick_push(before.long, before.tape, tape, was, edge(:five_minutes, trade.time))

  past = before.tape.history
  windows_are_the_ends(before.tape, before.now)
  history.since_is_a_recount(past, passed(past.trades, was))
  history.since_is_bounded(past, passed(past.trades, was))
  history.trade_is_added(past, trade, true)
  recount.windows_only_shrink(before.standing, :five_minutes, before.now, trade.time)
}

// The long window's oldest trade, or else the newest, which the tape always holds.
spec fn Engine.oldest_needed(self) -> Position {
  Position { index: min(passed(@standing, edge(:five_minutes, @now)), max(@standing.size - 1, 0)) }
}

proof fn long_window_is_held(engine: Engine) {
  spec first = engine.oldest_needed().index
  spec past = engine.tape.history
  spec recent = engine.trades_in(:five_minutes)
  claim first >= past.first and volume_of(recent) >= 0
  claim first == 0 or past.trades[first - 1].time <= edge(:five_minutes, engine.now)
  claim engine.short.is_empty or not engine.long.is_empty
  claim if not engine.long.is_empty {
    0 < recent.size == past.trades.size - first and volume_of(recent) == past.since(first).volume
  }

  // The long slider is empty just when its window is.
  long_edge = edge(:five_minutes, engine.now)
  sliders.is_empty_if_all_passed(engine.long, engine.tape, long_edge)
  windows_are_the_ends(engine.tape, engine.now)
  if not engine.long.is_empty { history.since_is_a_recount(past, first) }
}

proof fn sliders_follow_push(before: Engine, released: Tape, tape: Tape) {
  spec follows = not before.long.is_empty

  require released.continues(before.tape), released.history.first == before.oldest_needed().index
  require tape.extends(released, tape.newest, follows)

  claim before.short.follows(tape, edge(:one_minute, before.now), before.standing.size)
  claim before.long.follows(tape, edge(:five_minutes, before.now), before.standing.size)
  claim tape.history.held_volume()
    == tape.newest.size + if follows { released.history.held_volume() } else { 0 }

  sliders.follows_release(before.short, before.tape, released, edge(:one_minute, before.now))
  sliders.follows_release(before.long, before.tape, released, edge(:five_minutes, before.now))
  sliders.follows_push(before.short, released, tape, follows, edge(:one_minute, before.now))

  // The long window needs the same two steps as the short one.
  sliders.follows_push(before.long, released, tape, follows, edge(:five_minutes, before.now))
}

spec fn Engine.is_oldest(self, cursor: Cursor) -> Bool {
  @tape.has_cursor(cursor)
    and @tape.index_at(cursor.slot) == passed(@standing, edge(:five_minutes, @now))
}

// The range that a slider finds, if nothing stops its search.
spec fn Engine.whole_range(self, window: Window) -> PriceRange {
  history.range_of(@standing, passed(@standing, edge(window, @now)), @standing.size)
}

proof fn range_is_of_window(engine: Engine, window: Window) {
  spec recent = engine.trades_in(window)
  claim engine.slider(window).is_empty == (recent.size == 0)
  claim if recent.size > 0 { history.is_range_of(engine.whole_range(window), recent) }

  windows_are_the_ends(engine.tape, engine.now)
  if recent.size > 0 {
    history.range_is_exact(engine.standing, passed(engine.standing, edge(window, engine.now)))
  }
}

// Both averages lie among the window's prices, and still do once they're rounded at a finer scale.
// The window lacks a trade just if a recount finds a dropped one inside it.
proof fn window_has_averages(engine: Engine, window: Window, scale: Int) {
  spec recent = engine.trades_in(window)
  spec by_volume = recount.volume_weighted(recent)
  spec by_time = recount.time_weighted(recent, engine.now)
  claim engine.ready[Int(window)].is_for(recent, engine.now)
  claim engine.lacks_a_trade(window) == (inside(engine.dropped, window, engine.now) != [])
  claim if recent.size > 0 {
    by_volume.is_average_of(recent) and by_time.is_average_of(recent)
  }

  claim if recent.size > 0 and scale >= engine.price_scale {
    every average: Int {
      if engine.rounds_to(by_volume, average, scale) or engine.rounds_to(by_time, average, scale) {
        engine.is_among_prices(window, average, scale)
      }
    }
  }

  windows_are_the_ends(engine.tape, engine.now)
  if recent.size > 0 { recount.are_averages(recent, engine.now) }
  if recent.size > 0 and scale >= engine.price_scale {
    finer_average_is_among_prices(engine, window, by_volume, scale)
    finer_average_is_among_prices(engine, window, by_time, scale)
  }
}

proof fn finer_average_is_among_prices(
  engine: Engine,
  window: Window,
  exact: Fraction,
  scale: Int,
) {
  spec recent = engine.trades_in(window)

  require recent.size > 0, exact.is_average_of(recent), scale >= engine.price_scale

  claim every average: Int {
    if engine.rounds_to(exact, average, scale) { engine.is_among_prices(window, average, scale) }
  }

  range_is_of_window(engine, window)
  range = engine.whole_range(window)
  decimal.finer_scale_keeps_bounds(
    exact.total, exact.weight, range.lowest, range.highest, engine.price_scale, scale,
  )
}

// At a coarser scale, an average is among the prices just if it's in their range.
proof fn range_decides(engine: Engine, window: Window, average: Int, scale: Int) {
  require engine.trades_in(window).size > 0, 0 <= scale <= engine.price_scale

  spec range = engine.whole_range(window)
  spec price = average * pow10(engine.price_scale - scale)
  claim engine.is_among_prices(window, average, scale) == (range.lowest <= price <= range.highest)

  range_is_of_window(engine, window)
  pow10_of_sum(engine.price_scale - scale, scale)
}
