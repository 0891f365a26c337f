// Checks of a rounded average, which share no code with the library.
#pragma once

#include "vwap_engine.hpp"

// This multiplies back, so that it shares no division with the library.
inline bool is_rounded(vwap::Average average, __int128 total, __int128 weight) {
  if (!std::holds_alternative<int64_t>(average)) return false;
  int64_t units = std::get<int64_t>(average);
  __int128 miss = 2 * (units * weight - total);
  return units % 2 == 0 ? -weight <= miss && miss <= weight : -weight < miss && miss < weight;
}

// The nearest multiple of the tick is given just if it's among the window's prices.
inline vwap::Average nearest_tick(__int128 total, __int128 weight, int64_t tick,
                                  vwap::PriceRange range) {
  int64_t ticks = total / weight / tick - 1;
  while (!is_rounded(ticks, total, weight * tick)) ticks++;
  int64_t price = ticks * tick;
  if (price < range.lowest || price > range.highest) return vwap::NoAverage::outside_prices;
  return price;
}
