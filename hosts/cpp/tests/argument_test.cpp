// Tries each number that a call takes with each kind of type that C++ would turn into an int64_t.
// Those that hold an integer have to work, and those that hold a floating-point number mustn't
// compile.
//
// A `requires` can try hundreds of such calls in one compilation, but it's stricter than gcc is
// with real code. So test/fractions.sh also shows that the commonest mistakes really stop a build.
#include <atomic>
#include <cstdio>
#include <functional>
#include <type_traits>

#include "expect.hpp"
#include "vwap_engine.hpp"

using vwap::Average;
using vwap::Engine;
using vwap::Trade;
using vwap::Window;

// A handler's own classes can hold the wrapper's types with no warning. gcc only checks that for a
// class that other files could see.
struct Instrument {
  Engine engine;
};
struct Request {
  vwap::Setup setup;
  Trade trade;
  Window window;
};
struct Reply {
  vwap::Refusal refusal;
  Average average;
  vwap::Sums sums;
  vwap::PriceRange range;
};

namespace {

// A handler's own type, such as a price, that converts to the number that it holds.
template <class Number>
struct Holder {
  Number number;
  operator Number() const { return number; }
};

// Only a cast would make this an integer.
struct Real {
  operator double() const;
  explicit operator int64_t() const;
};

template <class T>
concept is_taken_by_a_call =
    requires(Engine engine, T n) { engine.correct(Trade{}, n, 1); } ||
    requires(Engine engine, T n) { engine.correct(Trade{}, 1, n); } ||
    requires(Engine engine, T n) { engine.advance(n); } ||
    requires(Engine engine, T n) { engine.advance({n}); } ||
    requires(Engine engine, T n) { engine.vwap(Window{}, n); } ||
    requires(Engine engine, T n) { engine.twap(Window{}, n); } ||
    requires(Engine engine, T n) { engine.vwap_on_tick(Window{}, n); } ||
    requires(Engine engine, T n) { engine.twap_on_tick(Window{}, n); } ||
    requires(Engine engine, T n) { std::invoke(&Engine::vwap, engine, Window{}, n); };

template <class Float>
constexpr bool is_refused =
    !is_taken_by_a_call<Float> && !is_taken_by_a_call<const volatile Float &> &&
    !is_taken_by_a_call<Holder<Float>> && !is_taken_by_a_call<std::atomic<Float> &> &&
    !is_taken_by_a_call<std::reference_wrapper<Float>>;

static_assert(is_taken_by_a_call<int>);
static_assert(!is_taken_by_a_call<Real>);
static_assert(is_refused<float>);
static_assert(is_refused<double>);
static_assert(is_refused<long double>);
#ifdef __FLT16_MAX__
static_assert(is_refused<_Float16>);
#endif
#ifdef __SIZEOF_FLOAT128__
static_assert(is_refused<__float128>);
#endif

template <class T>
void each_call_takes() {
  T price{102'75}, size{2}, scale{2}, tick{25}, now{1'000};
  Engine engine({.capacity = 2, .price_scale = 2});
  Trade trade = {.time = 0, .price = 100'00, .size = 2};
  EXPECT(!engine.add(trade) && !engine.correct(trade, price, size));
  for (Window window : {Window::one_minute, Window::five_minutes}) {
    EXPECT(engine.sums(window).volume == 2);
    EXPECT(engine.vwap(window, scale) == Average{102'75});
    EXPECT(engine.vwap_on_tick(window, tick) == Average{102'75});
  }

  // Each price then stands for half of the time.
  EXPECT(!engine.add({.time = 500, .price = 103'15, .size = 1}));
  engine.advance(now);
  EXPECT(engine.twap(Window::one_minute, scale) == Average{102'95});
  EXPECT(engine.twap_on_tick(Window::one_minute, tick) == Average{103'00});
}

template <class... Integer>
void each_call_takes_each_of() {
  (each_call_takes<Integer>(), ...);
  (each_call_takes<const volatile Integer>(), ...);
  (each_call_takes<Holder<Integer>>(), ...);
}

enum Plain : int { two = 2 };

struct [[gnu::packed]] Wire {
  static const int constant = 2;  // This has no address.
  uint8_t bits : 3 = 2;
  uint64_t unaligned = 2;
};

struct Both {
  operator int64_t() const { return 2; }
  operator double() const { return 0.02; }
};

// These can't all be passed on by a template, so each is written out.
void other_ways_to_write_an_integer_work() {
  Engine engine({.capacity = 1, .price_scale = 2});
  EXPECT(!engine.add({.time = 0, .price = 100'00, .size = 1}));
  Window window = Window::one_minute;
  Wire wire;
  int64_t scale = 2;
  for (Average average :
       {engine.vwap(window, two), engine.vwap(window, '\2'), engine.vwap(window, {2}),
        engine.vwap(window, Wire::constant), engine.vwap(window, wire.bits),
        engine.vwap(window, wire.unaligned), engine.vwap(window, std::ref(scale)),
        engine.vwap(window, std::integral_constant<int, 2>{}), engine.vwap(window, Both{}),
        engine.vwap_on_tick(window, true), std::invoke(&Engine::vwap, engine, window, 2)}) {
    EXPECT(average == Average{100'00});
  }
  EXPECT(engine.vwap(window, {}) == Average{100});
}

}  // namespace

int main() {
  each_call_takes_each_of<int16_t, uint16_t, int32_t, uint32_t, int64_t, uint64_t, long long,
                          unsigned long long, __int128, unsigned __int128>();
  each_call_takes<std::atomic<int64_t>>();
  each_call_takes<std::atomic<uint64_t>>();
  other_ways_to_write_an_integer_work();
  std::puts("argument_test passed");
}
