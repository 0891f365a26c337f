import sim

fn range_of(prices: [Int]) -> PriceRange {
  PriceRange {
    lowest: prices.min() else Int.max_value(),
    highest: prices.max() else Int.min_value(),
  }
}

test "the range of the newest slots is that of their prices" (step: u8) {
  slot_count = sim.one_of([1, 63, 64, 65, 128, 200, 512, 900])
  var extremes = Extremes.new(slot_count), prices = List<Int>(), price = 0
  for written in 1..=2 * slot_count + 70 {
    price += Sim.below(2 * Int(step) + 1) - step
    extremes.add(prices.size % slot_count, price)
    prices.push(price)

    most = min(written, slot_count - 1)
    recent = prices.last_items(sim.one_of([most, Sim.below(most + 1)]))
    first = (written - recent.size) % slot_count
    end = written % slot_count
    Widened { range, unread } = extremes.widen(no_prices, first, end, _ => false)
    expect range.join(range_of(recent[..unread])) == range_of(recent)
  }
}
