// The steps that most calls need: moving and reading the two windows, and marking one that lacks a
// trade.

part of vwap

fn Engine.slider(self, window: Window) -> read Slider {
  match window {
    :one_minute => @short
    :five_minutes => @long
  }
}

inline fn Engine.move_clock(edit self, now: Int) {
  claim @now == max(old @now, now) and @has_trades_of(old self) and @dropped == old @dropped

  if now <= @now { return }

  // Each slider's marks are still right at a later time.
  proof {
    sliders.follows_later(@short, @tape, edge(:one_minute, @now), edge(:one_minute, now))
    sliders.follows_later(@long, @tape, edge(:five_minutes, @now), edge(:five_minutes, now))
  }

  @now = now
  @ready = nothing_ready
  @short.slide(@tape, Window.one_minute.cutoff(now))
  @long.slide(@tape, Window.five_minutes.cutoff(now))
}

inline fn Engine.sums_at(self, slider: Slider, window: Window, now: Int) -> Sums {
  proved require slider.has_slid(@tape, edge(window, now)), now >= @now
  spec recent = inside(@standing, window, now)
  claim result.count == recent.size <= result.volume
  claim result.volume == volume_of(recent) and result.notional == notional_of(recent)

  proof windows_are_the_ends(@tape, now)
  if slider.is_empty { return Sums { count: 0, volume: 0, notional: 0 } }
  start = slider.start(window.cutoff(now))
  proof sliders.sums_are_exact(slider, @tape, edge(window, now), start)
  small = slider.sums(@tape, start)
  Sums {
    count: slider.count(@tape, start),
    volume: Int(small.volume),
    notional: slider.large.notional + small.notional,
  }
}

inline fn Engine.drop(edit self, trade: Trade) {
  @latest_drop = max(@latest_drop else trade.time, trade.time)
  @dropped = proof_only(@dropped + [trade])
  @ready = nothing_ready
}

inline fn is_incomplete(window: Window, latest_drop: Int?, now: Int) -> Bool {
  latest_drop is some(time) and window.covers(time, now)
}
