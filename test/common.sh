# How the scripts build the library and its callers. Each runs in the package's folder, and reads
# this file with `.`. They run side by side, so each has a folder of its own.

out=dist/test-$(basename "$0" .sh)

# Any arguments are options for `stet build`.
build_library() {
  stet build --lib c vwap.stet "$@" -o "$out"
  cc -O2 -c "$out/vwap_rt.c" -o "$out/vwap_rt.o"
}

compile_cpp() { c++ -std=c++20 -iquote "$out" -iquote hosts/cpp "$@"; }

# Builds a C or a C++ file as a program of the same name in $out. Any other arguments are passed to
# the compiler.
build_caller() {
  program=$out/$(basename "${1%.*}")
  case $1 in
    *.c) set -- cc -std=c11 -iquote "$out" "$@" ;;
    *) set -- compile_cpp "$@" ;;
  esac
  "$@" -O2 -Wall -Wextra -Werror "$out/vwap_rt.o" "$out/libvwap.a" -pthread -o "$program"
}

# The same, and then it runs the program.
run_test() {
  build_caller "$@"
  "$program"
}

# These test the library's machine code, so they're run on each processor's version of it.
engine_tests="startup_test refusal_test recount_test hot_thread_test"

build_engine_tests() {
  for name in $engine_tests; do
    build_caller "hosts/cpp/tests/$name.cpp" hosts/cpp/tests/main.cpp \
      hosts/cpp/tests/stand_in_heap.cpp -Wl,--wrap=malloc,--wrap=calloc,--wrap=realloc,--wrap=free
  done
}

run_engine_tests() {
  for name in $engine_tests; do "$out/$name" "$@" || return; done
}
