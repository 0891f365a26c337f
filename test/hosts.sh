#!/bin/sh
# Builds the library for C++, and runs the C++ tests. It runs in the package's folder.
set -eu

out=dist/test
stet build --lib c vwap.stet -o $out
cc -O2 -c $out/vwap_rt.c -o $out/vwap_rt.o

compile() {
  name=$1
  shift
  c++ -std=c++20 -O2 -Wall -Wextra -Werror -iquote $out "hosts/cpp/$name.cpp" \
    $out/vwap_rt.o $out/libvwap.a -pthread -o "$out/$name" "$@"
}

compile engine_test -Wl,--wrap=malloc,--wrap=calloc,--wrap=realloc,--wrap=free
$out/engine_test

compile bench  # It takes too long to run here, but it has to keep building.
