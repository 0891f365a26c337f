#!/bin/sh
# Builds the library for C++, and runs the C++ tests. It runs in the package's folder.
set -eu

out=dist/test
stet build --lib c vwap.stet -o $out
cc -O2 -c $out/vwap_rt.c -o $out/vwap_rt.o

compile() {
  name=$1
  shift
  c++ -std=c++20 -O2 -Wall -Wextra -Werror -iquote $out "hosts/cpp/$name.cpp" \
    $out/vwap_rt.o $out/libvwap.a -pthread -o "$out/$name" "$@"
}

compile engine_test -Wl,--wrap=malloc,--wrap=calloc,--wrap=realloc,--wrap=free
$out/engine_test

compile handler
$out/handler ACME OIL < hosts/cpp/trades.txt > $out/averages.txt
diff - $out/averages.txt <<END
ACME  vwap1m 100.0000  twap1m 100.0000  vwap5m 100.0000  twap5m 100.0000
OIL  vwap1m -0.5000  twap1m -0.5000  vwap5m -0.5000  twap5m -0.5000
ACME  vwap1m 100.6667  twap1m 100.0000  vwap5m 100.6667  twap5m 100.0000
ACME  refused: it's earlier than the last trade
OIL  vwap1m -0.1250  twap1m -0.5000  vwap5m -0.1250  twap5m -0.5000
ACME  vwap1m 101.5000  twap1m 101.0000  vwap5m 101.1250  twap5m 100.6000
ACME  vwap1m 102.0000  twap1m 102.0000  vwap5m 101.7857  twap5m 102.2589
END

handler_fails_with() {
  status=0
  $out/handler ACME 2> $out/error.txt || status=$?
  if [ $status != 1 ] || [ "$(cat $out/error.txt)" != "$1" ]; then
    echo "expected status 1 and \"$1\", but got $status and \"$(cat $out/error.txt)\"" >&2
    exit 1
  fi
}

for line in "0 ACME 100.25 7" "0 ACME 100+5" "0.5 10000 7"; do
  echo "$line" | handler_fails_with "line 1 isn't a trade"
done

# Only a space ends a field, so two that are joined by anything else aren't two.
for joint in "" + - . , : x; do
  for line in "0${joint}ACME 100 7" "0 ACME${joint}100 7" "0 ACME 100${joint}7"; do
    echo "$line" | handler_fails_with "line 1 isn't a trade"
  done
done

handler_fails_with "can't write the averages" < hosts/cpp/trades.txt > /dev/full
handler_fails_with "can't read the trades" < hosts

# These take too long to run here, but they have to keep building.
compile bench
compile session_bench
