#!/bin/sh
# Runs the C and C++ tests, on the library's code for the newest processor that this machine has.
set -eu
. test/common.sh

build_library
build_engine_tests
run_engine_tests
run_test hosts/cpp/tests/argument_test.cpp
run_test hosts/c/plain_c_test.c

# These take too long to run here, but they have to keep building.
build_caller hosts/cpp/bench.cpp
build_caller hosts/cpp/session_bench.cpp
