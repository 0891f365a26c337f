#!/bin/sh
# A program that hands a call a floating-point number mustn't compile.
#
# argument_test.cpp checks this rule for many more types, but only by asking the compiler whether a
# call is valid. gcc calls some code invalid and yet compiles it with a warning, such as a narrowing
# in braces. So this compiles real programs, one for each mistake.
set -eu
. test/common.sh

build_library

# Warnings are off, so that only an error counts.
compiles() {
  compile_cpp -w -fsyntax-only -x c++ - 2> $out/errors.txt <<END
#include "vwap_engine.hpp"
int main() {
  vwap::Engine engine({.capacity = 1, .price_scale = 2});
  vwap::Trade trade = {.time = 0, .price = 10000, .size = 2};
  vwap::Window window = vwap::Window::one_minute;
  $1;
}
END
}

# The call has an N where the number goes.
takes_no_fraction() {
  call=$1 number=$2
  if ! compiles "long N = 2; $call"; then
    cat $out/errors.txt >&2
    exit 1
  fi

  for code in "$(echo "$call" | sed "s/N/$number/")" "float N = $number; $call" \
    "double N = $number; $call" "long double N = $number; $call"; do
    if compiles "$code"; then
      echo "this shouldn't compile: $code" >&2
      exit 1
    fi
  done
}

takes_no_fraction "engine.correct(trade, N, 2)" 102.75
takes_no_fraction "engine.correct(trade, 10275, N)" 2.0
takes_no_fraction "engine.advance(N)" 4e10
for average in vwap twap; do
  takes_no_fraction "engine.$average(window, N)" 0.01
  takes_no_fraction "engine.${average}_on_tick(window, N)" 2.5
done
