#!/bin/sh
# On x86-64 the library has code for AVX-512, for AVX2 and for older processors. hosts.sh tests the
# newest that this machine has, and this runs the same C++ tests on the other two.
set -eu
. test/common.sh

if [ "$(uname -m)" != x86_64 ]; then
  echo "only x86-64 has code for several processors" > "$SKIP_FILE"
  exit 0
fi

build_library --no-avx512
run_engine_tests
run_engine_tests -DOLDEST_PROCESSOR

# A pass mustn't hide that this machine couldn't run a version.
for feature in avx2 avx512f; do
  if ! grep -qw $feature /proc/cpuinfo; then
    echo "the rest passed, but this machine can't run the code for $feature" > "$SKIP_FILE"
    break
  fi
done
