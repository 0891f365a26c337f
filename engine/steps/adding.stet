// The steps of `add`.

part of vwap

// The general path of `add`, which is right for any trade. It gets those that the quick path
// leaves.
fn Engine.general_add(edit self, trade: Trade) fails Refusal {
  claim @has_answered(trade, if fails reason { some(reason) } else { none }, old self)

  if trade.size <= 0 { fail :bad_size }
  if trade.time < max(@tape.newest.time, @latest_cancel) { fail :out_of_order }
  if not Window.five_minutes.covers(trade.time, @now) { fail :too_late }
  now = max(@now, trade.time)
  held = @check_room(trade, now) catch reason {
    @drop(trade)
    fail reason
  }

  @move_clock(now)
  spec before = self
  proof long_window_is_held(self)
  @tape.release(proof_only(@oldest_needed()))
  spec released = @tape
  previous = @tape.newest
  mark = @tape.push(trade, follows: not @long.is_empty)
  proof sliders_follow_push(before, released, @tape)

  // After an `advance`, a trade can be in order and yet arrive too late for the minute.
  @short.take_in(@tape, previous, mark, :one_minute, now)
  @long.take_in(@tape, previous, mark, :five_minutes, now)
  @tape.allow_quick(@capacity - held.count - 1, Int.max_value() - held.volume - trade.size)
  @accepted = proof_only(@accepted + [trade])
  @standing = proof_only(@standing + [trade])
  if trade.time == now {
    slide_and_refill(edit @ready, edit @short, edit @long, @tape, @latest_drop, @now)
    proof windows_are_the_ends(@tape, @now)
  } else {
    @ready = nothing_ready
  }
}

// Returns a count and a volume that leave room for the trade, and that the long window won't exceed
// at `now`.
inline fn Engine.check_room(self, trade: Trade, now: Int) -> Sums fails Refusal {
  proved require now >= @now, trade.size >= 1
  spec recent = inside(@standing, :five_minutes, now)
  claim if recent.size >= @capacity {
    fails :ring_full
  } else if volume_of(recent) + trade.size > Int.max_value() {
    fails :volume_overflow
  } else {
    succeeds
      and recent.size <= result.count < @capacity
      and volume_of(recent) <= result.volume <= Int.max_value() - trade.size
  }

  held = @sums_at(@long, :five_minutes, @now)
  proof recount.windows_only_shrink(@standing, :five_minutes, @now, now)
  if @lack_of_room(trade, held) is none { return held }

  // The trades that this one ages out make room for it. They only leave if it's accepted.
  var long = copy @long
  proof sliders.follows_later(long, @tape, edge(:five_minutes, @now), edge(:five_minutes, now))
  long.slide(@tape, Window.five_minutes.cutoff(now))
  staying = @sums_at(long, :five_minutes, now)
  if @lack_of_room(trade, staying) is some(refusal) { fail refusal }
  staying
}

inline fn Engine.lack_of_room(self, trade: Trade, held: Sums) -> Refusal? {
  if held.count >= @capacity { return :ring_full }
  if trade.size > Int.max_value() - held.volume { return :volume_overflow }
  none
}

// Slides both windows up to the newest trade, which is stamped `now`, and makes their averages
// ready unless they lack a trade. It takes the engine's fields because the engine's claims don't
// hold again until it's done.
inline fn slide_and_refill(
  edit ready: [Ready; 2],
  edit short: Slider,
  edit long: Slider,
  tape: Tape,
  latest_drop: Int?,
  now: Int,
) {
  ready[Int(Window.one_minute)] = short.slide_to_newest(tape, :one_minute)
  ready[Int(Window.five_minutes)] = long.slide_to_newest(tape, :five_minutes)
  if not is_incomplete(:five_minutes, latest_drop, now) { return }
  ready[Int(Window.five_minutes)] = Ready {}
  if is_incomplete(:one_minute, latest_drop, now) { ready[Int(Window.one_minute)] = Ready {} }
}
