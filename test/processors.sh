#!/bin/sh
# On x86-64 the library has code for AVX-512, for AVX2 and for older processors. hosts.sh tests the
# newest that this machine has, and this runs the same C++ tests on the other two.
set -eu
. test/common.sh

if [ "$(uname -m)" != x86_64 ]; then
  echo "only x86-64 has code for several processors" > "$SKIP_FILE"
  exit 0
fi

build_library --no-avx512
build_engine_tests

# The two run side by side, and each is left to finish.
status=0
run_engine_tests oldest &
run_engine_tests || status=$?
wait $!
[ $status = 0 ]

# A pass mustn't hide that this machine couldn't run a version.
for feature in avx2 avx512f; do
  if ! grep -qw $feature /proc/cpuinfo; then
    echo "the rest passed, but this machine can't run the code for $feature" > "$SKIP_FILE"
    break
  fi
done
