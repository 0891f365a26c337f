// Uses the library as a C program does, through vwap.h alone.
#include <assert.h>
#include <stdio.h>

#include "vwap.h"

// A host may store these numbers or send them on, so they mustn't change.
static_assert(vwap_Refusal_bad_size == 0, "");
static_assert(vwap_Refusal_out_of_order == 1, "");
static_assert(vwap_Refusal_ring_full == 2, "");
static_assert(vwap_Refusal_volume_overflow == 3, "");
static_assert(vwap_Refusal_too_late == 4, "");
static_assert(vwap_Refusal_not_found == 5, "");

static_assert(vwap_NoAverage_bad_scale == 0, "");
static_assert(vwap_NoAverage_empty_window == 1, "");
static_assert(vwap_NoAverage_too_large == 2, "");
static_assert(vwap_NoAverage_outside_prices == 3, "");
static_assert(vwap_NoAverage_incomplete == 4, "");
static_assert(vwap_NoAverage_bad_tick == 5, "");

int main(void) {
  vwap_Setup setup = {.capacity = 2, .price_scale = 2};
  vwap_EngineOrBadSetup made = vwap_Engine_new(&setup);
  assert(made.kind == vwap_EngineOrBadSetup_ok);
  vwap_Engine *engine = &made.ok;

  vwap_Trade first = {.time = 0, .price = 10000, .size = 100};
  vwap_Trade second = {.time = 0, .price = 10100, .size = 200};
  assert(vwap_Engine_add(engine, &first).kind == vwap_NothingOrRefusal_ok);
  assert(vwap_Engine_add(engine, &second).kind == vwap_NothingOrRefusal_ok);
  vwap_IntOrNoAverage average = vwap_Engine_vwap(engine, vwap_Window_one_minute, 2);
  assert(average.kind == vwap_IntOrNoAverage_ok && average.ok == 10067);

  vwap_NothingOrRefusal third = vwap_Engine_add(engine, &second);
  assert(third.kind == vwap_NothingOrRefusal_failed && third.failed == 2);
  average = vwap_Engine_vwap(engine, vwap_Window_one_minute, 2);
  assert(average.kind == vwap_IntOrNoAverage_failed && average.failed == 4);

  vwap_drop_Engine(engine);
  puts("plain_c_test passed");
}
