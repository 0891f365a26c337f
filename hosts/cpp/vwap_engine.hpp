// A C++ owner for the library's engine. The types and the rules of each call are in vwap.h.
#pragma once

#include <cstdint>
#include <cstdlib>
#include <new>
#include <optional>
#include <stdexcept>
#include <type_traits>
#include <utility>
#include <variant>

#include "vwap.h"

namespace vwap {

// This is wider than the library's byte, so that a cast can't cut a bad number down to a good one.
enum class Window : int64_t {
  one_minute = vwap_Window_one_minute,
  five_minutes = vwap_Window_five_minutes,
};

enum class Refusal : vwap_Refusal {
  bad_size = vwap_Refusal_bad_size,
  out_of_order = vwap_Refusal_out_of_order,
  ring_full = vwap_Refusal_ring_full,
  volume_overflow = vwap_Refusal_volume_overflow,
  too_late = vwap_Refusal_too_late,
  not_found = vwap_Refusal_not_found,
};

enum class NoAverage : vwap_NoAverage {
  bad_scale = vwap_NoAverage_bad_scale,
  empty_window = vwap_NoAverage_empty_window,
  too_large = vwap_NoAverage_too_large,
  outside_prices = vwap_NoAverage_outside_prices,
  incomplete = vwap_NoAverage_incomplete,
  bad_tick = vwap_NoAverage_bad_tick,
};

// These aren't aliases, since vwap.h hides its types, and gcc warns of a class that holds one.
struct Setup {
  int64_t capacity;
  int64_t price_scale;
};

struct Trade {
  int64_t time;
  int64_t price;
  int64_t size;
};

struct PriceRange {
  int64_t lowest;
  int64_t highest;
};

// A number that's passed to a call. It takes whatever an int64_t would, except a floating-point
// number, whose fraction C++ would cut off with no warning.
class Integer {
  // Braces only allow a conversion that can't lose anything.
  template <class T, class Wide, class = void>
  struct Fits : std::false_type {};
  template <class T, class Wide>
  struct Fits<T, Wide, decltype(std::declval<void(Wide)>()({std::declval<T>()}))>
      : std::true_type {};

  // No one width takes every integer, and none of them takes a floating-point number.
  // - __int128 takes uint64_t, and every other built-in integer except unsigned __int128.
  // - unsigned __int128 is there for that one.
  // - int64_t is for a class that converts to both it and double. For the wider two, C++ can't
  //   choose between those conversions.
  template <class T>
  static constexpr bool is_integer =
      Fits<T, int64_t>::value || Fits<T, __int128>::value || Fits<T, unsigned __int128>::value;

  template <class T, class Bare = std::remove_reference_t<T>>
  static constexpr bool is_holder = std::is_class_v<Bare> || std::is_union_v<Bare>;

  template <bool condition>
  using If = std::enable_if_t<condition, int>;

 public:
  constexpr Integer(int64_t number = 0) noexcept : value(number) {}

  // This is for a class that converts to an integer, as a std::atomic does.
  template <class T, If<is_holder<T> && is_integer<T>> = 0>
  constexpr Integer(T &&holder) : value(std::forward<T>(holder)) {}

  template <class T, If<std::is_convertible_v<T, int64_t> && !is_integer<T>> = 0>
  Integer(T &&floating_point) = delete;  // Pass a count of the last decimal place, such as cents.

  int64_t value;
};

// A price, or the reason that there's none. It's in units of the scale that was asked for, or in
// the prices' own if it's on a tick.
using Average = std::variant<int64_t, NoAverage>;

struct Sums {
  int64_t count;
  int64_t volume;
  __int128 notional;
};

// Engine has to hold a hidden type, and the warning stops here.
#pragma GCC diagnostic push
#pragma GCC diagnostic ignored "-Wattributes"

// One instrument's engine. It has no lock, so no other thread may use it during a call that isn't
// `const`.
class Engine {
 public:
  // Throws std::invalid_argument for a bad setting, and std::bad_alloc if the slots don't fit.
  explicit Engine(const Setup &setup) {
    vwap_Setup c_setup = {.capacity = setup.capacity, .price_scale = setup.price_scale};
    vwap_NothingOrBadSetup checked = vwap_Setup_check(&c_setup);
    if (checked.kind == vwap_NothingOrBadSetup_failed) {
      throw std::invalid_argument(checked.failed == vwap_BadSetup_bad_capacity
                                      ? "the capacity has to be at least 1"
                                      : "the price scale has to be from 0 to 18");
    }
    if (!try_to_make(c_setup)) throw std::bad_alloc();
  }

  ~Engine() { vwap_drop_Engine(&engine_); }
  Engine(const Engine &) = delete;
  Engine &operator=(const Engine &) = delete;

  // Returns why the trade was refused, or nothing if it was accepted.
  [[nodiscard]] std::optional<Refusal> add(const Trade &trade) noexcept {
    vwap_Trade c_trade = to_c(trade);
    return to_refusal(vwap_Engine_add(&engine_, &c_trade));
  }

  // Returns why the cancel was refused, or nothing if the trade was taken out.
  [[nodiscard]] std::optional<Refusal> cancel(const Trade &trade) noexcept {
    vwap_Trade c_trade = to_c(trade);
    return to_refusal(vwap_Engine_cancel(&engine_, &c_trade));
  }

  // Returns why the correction was refused, or nothing if the trade has its new price and size.
  [[nodiscard]] std::optional<Refusal> correct(const Trade &trade, Integer new_price,
                                               Integer new_size) noexcept {
    vwap_Trade c_trade = to_c(trade);
    return to_refusal(vwap_Engine_correct(&engine_, &c_trade, new_price.value, new_size.value));
  }

  void advance(Integer now) noexcept { vwap_Engine_advance(&engine_, now.value); }

  void reset() noexcept { vwap_Engine_reset(&engine_); }

  Average vwap(Window window, Integer scale) const noexcept {
    return to_average(vwap_Engine_vwap(&engine_, to_byte(window), scale.value));
  }

  Average twap(Window window, Integer scale) const noexcept {
    return to_average(vwap_Engine_twap(&engine_, to_byte(window), scale.value));
  }

  Average vwap_on_tick(Window window, Integer tick) const noexcept {
    return to_average(vwap_Engine_vwap_on_tick(&engine_, to_byte(window), tick.value));
  }

  Average twap_on_tick(Window window, Integer tick) const noexcept {
    return to_average(vwap_Engine_twap_on_tick(&engine_, to_byte(window), tick.value));
  }

  Sums sums(Window window) const noexcept {
    vwap_Sums sums = vwap_Engine_sums(&engine_, to_byte(window));
    return {sums.count, sums.volume, to_int128(sums.notional)};
  }

  std::optional<PriceRange> price_range(Window window) const noexcept {
    vwap_PriceRangeOrNone range = vwap_Engine_price_range(&engine_, to_byte(window));
    if (!range.is_some) return std::nullopt;
    return PriceRange{.lowest = range.value.lowest, .highest = range.value.highest};
  }

 private:
  // This stands in for vwap_Engine_new, whose comment says why.
  bool try_to_make(const vwap_Setup &setup) {
    vwap_BlankWords words;
    vwap_BlankSpills spills;
    vwap_BlankExtremes extremes;
    bool has_words = try_to_make_blank(vwap_BlankWords_new, setup, &words);
    bool has_spills = has_words && try_to_make_blank(vwap_BlankSpills_new, setup, &spills);
    if (has_spills && try_to_make_blank(vwap_BlankExtremes_new, setup, &extremes)) {
      vwap_Engine_of_blanks(&setup, {&words}, {&spills}, {&extremes}, &engine_);
      return true;
    }

    if (has_spills) vwap_drop_BlankSpills(&spills);
    if (has_words) vwap_drop_BlankWords(&words);
    return false;
  }

  template <class Blank>
  static bool try_to_make_blank(void (*make)(int64_t, Blank *), const vwap_Setup &setup,
                                Blank *blank) {
    return vwap_TRY(nullptr, make(setup.capacity, blank)) == vwap_RETURNED;
  }

  static vwap_Trade to_c(const Trade &trade) {
    return {.time = trade.time, .price = trade.price, .size = trade.size};
  }

  static std::optional<Refusal> to_refusal(vwap_NothingOrRefusal answer) {
    if (answer.kind == vwap_NothingOrRefusal_ok) return std::nullopt;
    return Refusal{answer.failed};
  }

  static vwap_Window to_byte(Window window) {
    if (window != Window::one_minute && window != Window::five_minutes) std::abort();
    return vwap_Window(window);
  }

  static Average to_average(vwap_IntOrNoAverage answer) {
    if (answer.kind == vwap_IntOrNoAverage_ok) return answer.ok;
    return NoAverage{answer.failed};
  }

  static __int128 to_int128(vwap_I128 halves) {
    return static_cast<__int128>(static_cast<unsigned __int128>(halves.high) << 64 | halves.low);
  }

  alignas(64) vwap_Engine engine_;  // The fields that are used together share cache lines.
};

#pragma GCC diagnostic pop

}  // namespace vwap
