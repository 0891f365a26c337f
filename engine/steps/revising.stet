// The steps that `cancel` and `correct` share.

part of vwap

// A trade that's `at` after the five minutes' oldest.
data Found { oldest: Cursor, at: Size }

fn Engine.find(self, trade: Trade) -> Found fails Refusal {
  spec recent = @trades_in(:five_minutes)
  claim if not recount.is_inside(trade.time, :five_minutes, @now) {
    fails :too_late
  } else if recent.find_last_where(each => each == trade) is some(at) {
    succeeds and result.at == at and @is_oldest(result.oldest)
  } else {
    fails :not_found
  }

  proof windows_are_the_ends(@tape, @now)
  if not Window.five_minutes.covers(trade.time, @now) { fail :too_late }
  if @long.is_empty { fail :not_found }
  oldest = @long.oldest(@tape, Window.five_minutes.cutoff(@now))
  at = @tape.find_last(oldest, trade) else fail :not_found
  Found { oldest, at }
}

// Puts `replacement` or nothing in a trade's place, and counts both windows afresh.
fn Engine.revise(edit self, found: Found, replacement: Trade?) {
  spec recent = (old self).trades_in(:five_minutes)
  proved require @is_oldest(found.oldest), can_revise(recent, found.at, replacement)
  proved require replacement is not none or recent[found.at].time <= @latest_cancel
  claim @standing == revised(recent, found.at, replacement)
  claim @now == old @now and @accepted == old @accepted and @dropped == old @dropped

  proof windows_are_the_ends(@tape, @now)
  first = @tape.rewrite(found.oldest, found.at, replacement)
  @long = if first is some(cursor) { Slider.over(@tape, cursor) } else { Slider.empty() }
  proof sliders.stays_slid(@long, @tape, sliders.edge_of(none), edge(:five_minutes, @now))
  proof sliders.follows_later(@long, @tape, edge(:five_minutes, @now), edge(:one_minute, @now))
  @short = @long
  @short.slide(@tape, Window.one_minute.cutoff(@now))
  @ready = nothing_ready
  @standing = proof_only(@tape.history.trades)
}
