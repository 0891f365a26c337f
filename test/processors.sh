#!/bin/sh
# On x86-64 the library has code for AVX-512, for AVX2 and for older processors. hosts.sh tests the
# newest that this machine has, and this runs the same C++ tests on the other two.
set -eu

if [ "$(uname -m)" != x86_64 ]; then
  echo "only x86-64 has code for several processors" > "$SKIP_FILE"
  exit 0
fi

out=dist/test-processors
stet build --lib c vwap.stet --no-avx512 -o $out
cc -O2 -c $out/vwap_rt.c -o $out/vwap_rt.o

run_tests() {
  name=$1
  shift
  c++ -std=c++20 -O2 -Wall -Wextra -Werror -iquote $out hosts/cpp/engine_test.cpp \
    $out/vwap_rt.o $out/libvwap.a -pthread -o "$out/$name" "$@" \
    -Wl,--wrap=malloc,--wrap=calloc,--wrap=realloc,--wrap=free
  "$out/$name"
}

run_tests avx2
run_tests oldest -DOLDEST_PROCESSOR

# A pass mustn't hide that this machine couldn't run a version.
for feature in avx2 avx512f; do
  if ! grep -qw $feature /proc/cpuinfo; then
    echo "the rest passed, but this machine can't run the code for $feature" > "$SKIP_FILE"
    break
  fi
done
