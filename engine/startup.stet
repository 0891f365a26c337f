// How an engine is made. This is the only code that allocates.

part of vwap

// `capacity` is the most trades that any five minutes may have, from 1 up. `price_scale` is how
// many decimal places a price has, from 0 to 18. The scale of sizes cancels out of an average.
pub data Setup { capacity: Int, price_scale: Int }

pub type BadSetup = bad_capacity | bad_scale

// Says whether the setup is good, without allocating.
export fn Setup.check(self) fails BadSetup {
  claim if @capacity < 1 {
    fails :bad_capacity
  } else if not 0 <= @price_scale <= 18 {
    fails :bad_scale
  } else {
    succeeds
  }

  if @capacity < 1 { fail :bad_capacity }
  if Scale.of(@price_scale) is none { fail :bad_scale }
}

// Makes an engine in one call, for a host that needn't survive running out of memory.
//
// An engine takes three allocations, and a call that runs out of memory leaks what it had got. A
// `vwap_Heap` would free that, but an engine in one would need a slow `vwap_TRY` around each `add`.
// So a host that has to carry on, as vwap_engine.hpp does, takes this function's steps itself:
// 1. It calls `Setup.check`.
// 2. It makes the three *blanks*, by a call that allocates just once for each. If one fails, it
//    frees the earlier ones.
// 3. It calls `Engine.of_blanks`, which doesn't allocate.
export fn Engine.new(setup: Setup) -> Engine fails BadSetup {
  claim if setup.check() fails reason {
    fails reason
  } else {
    succeeds and result.is_new_for(setup)
  }

  setup.check()
  words = BlankWords.new(setup.capacity)
  spills = BlankSpills.new(setup.capacity)
  extremes = BlankExtremes.new(setup.capacity)
  Engine.of_blanks(setup, words, spills, extremes)
}

// A blank is one of the ring's three lists, with no trades in it yet. The fillers aren't zero, so
// that the slots' pages are touched now and not on the hot thread.
pub type BlankWords { words: List<Int> }
pub type BlankSpills { spills: List<Spill> }

pub type BlankExtremes { extremes: Extremes }
  claim @extremes.next == 0 and @extremes.is_ready()

export fn BlankWords.new(slot_count: Int) -> BlankWords {
  require slot_count >= 1
  claim result.words.size == slot_count

  BlankWords { words: List.filled(slot_count, -1) }
}

export fn BlankSpills.new(slot_count: Int) -> BlankSpills {
  require slot_count >= 1
  claim result.spills.size == slot_count

  BlankSpills { spills: List.filled(slot_count, [u8(0xff); 13]) }
}

export fn BlankExtremes.new(slot_count: Size) -> BlankExtremes {
  require slot_count >= 1
  claim result.extremes.slot_count == slot_count

  BlankExtremes { extremes: Extremes.new(slot_count) }
}

// Makes an engine from a good setup, and blanks that have a slot for each trade of its capacity.
export fn Engine.of_blanks(
  setup: Setup,
  take words: BlankWords,
  take spills: BlankSpills,
  take extremes: BlankExtremes,
) -> Engine {
  require setup.is_good()
  require words.words.size == setup.capacity, spills.spills.size == setup.capacity
  require extremes.extremes.slot_count == setup.capacity
  claim result.is_new_for(setup)
  claim never allocates

  Engine {
    price_scale: setup.price_scale,
    capacity: setup.capacity,
    tape: Tape.new(take words.words, take spills.spills, take extremes.extremes),
  }
}

fn Setup.is_good(self) -> Bool {
  @check() catch _ { return false }
  true
}
