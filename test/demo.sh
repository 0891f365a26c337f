#!/bin/sh
# Tests the demo, hosts/cpp/handler.cpp, by what it prints and how it exits.
set -eu
. test/common.sh

build_library
build_caller hosts/cpp/handler.cpp

# Each trade in an instrument that was named gets one line.
$out/handler ACME OIL < hosts/cpp/trades.txt > $out/averages.txt
diff - $out/averages.txt <<END
ACME  vwap1m 100.0000  twap1m 100.0000  vwap5m 100.0000  twap5m 100.0000
OIL  vwap1m -0.5000  twap1m -0.5000  vwap5m -0.5000  twap5m -0.5000
ACME  vwap1m 100.6667  twap1m 100.0000  vwap5m 100.6667  twap5m 100.0000
ACME  refused: it's earlier than the last trade
OIL  vwap1m -0.1250  twap1m -0.5000  vwap5m -0.1250  twap5m -0.5000
ACME  vwap1m 101.5000  twap1m 101.0000  vwap5m 101.1250  twap5m 100.6000
ACME  vwap1m 102.0000  twap1m 102.0000  vwap5m 101.7857  twap5m 102.2589
END

# A symbol may be any word, even one that starts a line.
$out/handler ACME cancel > $out/averages.txt <<END
0 ACME 10000 100
10000000000 ACME 1000 1000
20000000000 ACME 10200 100
correct 10000000000 ACME 1000 1000 10100 200
cancel 10000000000 ACME 1000 1000
correct 10000000000 ACME 10100 200 10100 0
cancel 10000000000 OTHER 10100 200
cancel 10000000000 ACME 10100 200
0 cancel 500 1
cancel 0 cancel 500 1
END
diff - $out/averages.txt <<END
ACME  vwap1m 100.0000  twap1m 100.0000  vwap5m 100.0000  twap5m 100.0000
ACME  vwap1m 18.1818  twap1m 100.0000  vwap5m 18.1818  twap5m 100.0000
ACME  vwap1m 25.1667  twap1m 55.0000  vwap5m 25.1667  twap5m 55.0000
ACME  vwap1m 101.0000  twap1m 100.5000  vwap5m 101.0000  twap5m 100.5000
ACME  refused: no trade matches it
ACME  refused: its size isn't positive
ACME  vwap1m 101.0000  twap1m 100.0000  vwap5m 101.0000  twap5m 100.0000
cancel  vwap1m 5.0000  twap1m 5.0000  vwap5m 5.0000  twap5m 5.0000
cancel  vwap1m none  twap1m none  vwap5m none  twap5m none
END

# Gives the handler two trades in ACME, and then the other lines.
ends_with() {
  expected=$1
  shift
  printf '%s\n' "0 ACME 10000 100" "10000000000 ACME 10100 100" "$@" |
    $out/handler ACME OIL > $out/averages.txt
  if [ "$(tail -n 1 $out/averages.txt)" != "$expected" ]; then
    echo "expected \"$expected\", but got \"$(tail -n 1 $out/averages.txt)\"" >&2
    exit 1
  fi
}

# A cancel is answered as of the feed's latest trade, even one that's refused or isn't followed.
for other in "OIL 5000 1" "OTHER 5000 1" "OIL 5000 0"; do
  ends_with "ACME  refused: it's too late for both windows" \
    "900000000000 $other" "cancel 10000000000 ACME 10100 100"
  ends_with "ACME  vwap1m none  twap1m none  vwap5m 100.0000  twap5m 100.0000" \
    "100000000000 $other" "cancel 10000000000 ACME 10100 100"
done

# The latest trade needn't be the last, and a cancel's own time moves no clock.
ends_with "ACME  vwap1m 101.0000  twap1m 101.5000  vwap5m 101.0000  twap5m 101.5000" \
  "40000000000 OIL 5000 1" "20000000000 OIL 5000 1" "cancel 900000000000 OIL 5000 1" \
  "correct 10000000000 ACME 10100 100 10200 100"

# A trade is answered as of its own instrument's clock.
ends_with "ACME  vwap1m 101.2500  twap1m 100.5000  vwap5m 101.2500  twap5m 100.5000" \
  "900000000000 OIL 5000 1" "20000000000 ACME 10200 200"

# A full ring drops a trade, and a cancel doesn't make up for that.
{
  yes "0 ACME 10000 1" | head -n 100001
  printf '%s\n' "cancel 0 ACME 10000 1" "60000000000 ACME 10100 1"
} | $out/handler ACME > $out/all.txt
tail -n 3 $out/all.txt > $out/averages.txt
diff - $out/averages.txt <<END
ACME  refused: the ring is full
ACME  vwap1m none  twap1m none  vwap5m none  twap5m none
ACME  vwap1m 101.0000  twap1m 101.0000  vwap5m none  twap5m none
END

# The largest volume is accepted, and no more.
printf '%s\n' "0 ACME 10000 9223372036854775807" "0 ACME 10000 1" |
  $out/handler ACME > $out/averages.txt
diff - $out/averages.txt <<END
ACME  vwap1m 100.0000  twap1m 100.0000  vwap5m 100.0000  twap5m 100.0000
ACME  refused: the volume is too large
END

# A symbol that's named twice is answered once.
echo "0 ACME 10000 1" | $out/handler ACME ACME > $out/averages.txt
echo "ACME  vwap1m 100.0000  twap1m 100.0000  vwap5m 100.0000  twap5m 100.0000" |
  diff - $out/averages.txt

# Every answer to a random feed agrees with a recount.
build_caller hosts/cpp/tests/random_feed.cpp
for seed in $(seq 20); do
  $out/random_feed $seed $out/expected.txt > $out/feed.txt
  $out/handler ACME OIL < $out/feed.txt > $out/averages.txt
  diff $out/expected.txt $out/averages.txt
done

# The arguments after the status and the message are the handler's.
handler_exits_with() {
  expected=$1 message=$2 status=0
  shift 2
  $out/handler "$@" 2> $out/error.txt || status=$?
  error=$(cat $out/error.txt)
  if [ $status != "$expected" ] || [ "$error" != "$message" ]; then
    echo "expected status $expected and \"$message\", but got $status and \"$error\"" >&2
    exit 1
  fi
}

handler_fails_with() { handler_exits_with 1 "$1" ACME; }

# It needs a symbol.
handler_exits_with 2 "usage: handler SYMBOL... < trades" < hosts/cpp/trades.txt > $out/averages.txt
diff /dev/null $out/averages.txt

# An average that passes 64 bits is withheld. A number that does stops the demo, in any instrument.
printf '%s\n' "0 ACME 92233720368547758 1" "0 OIL 92233720368547759 1" \
  "0 OTHER 9223372036854775808 1" "0 ACME 1 1" |
  handler_exits_with 1 "line 3 isn't a trade" ACME OIL > $out/averages.txt
largest=922337203685477.5800
diff - $out/averages.txt <<END
ACME  vwap1m $largest  twap1m $largest  vwap5m $largest  twap5m $largest
OIL  vwap1m none  twap1m none  vwap5m none  twap5m none
END

# A number has to be a plain integer.
for line in "0 ACME 100.25 7" "0 ACME 100+5" "0.5 10000 7"; do
  echo "$line" | handler_fails_with "line 1 isn't a trade"
done

# Each kind of line has its own number of fields.
for line in "" cancel "0 ACME 100 7 101 8" "cancel 0 ACME 100" "cancel 0 ACME 100 7 101 8" \
  "correct 0 ACME 100 7" "correct 0 ACME 100 7 101" "correct 0 ACME 100 7 101 8 9" \
  "correct 0 ACME 100 7 101-8" "cancel0 ACME 100 7" "bust 0 ACME 100 7"; do
  echo "$line" | handler_fails_with "line 1 isn't a trade"
done

# Only a space ends a field, so two that are joined by anything else aren't two.
for joint in "" + - . , : x; do
  for line in "0${joint}ACME 100 7" "0 ACME${joint}100 7" "0 ACME 100${joint}7"; do
    echo "$line" | handler_fails_with "line 1 isn't a trade"
  done
done

# A last line with no newline isn't carried out, whatever it holds.
for line in "1 ACME 20000 1" "1 ACME 200" "1 OTHER 20000 100" " "; do
  printf '0 ACME 10000 100\n%s' "$line" |
    handler_fails_with "line 2 is cut short" > $out/averages.txt
  echo "ACME  vwap1m 100.0000  twap1m 100.0000  vwap5m 100.0000  twap5m 100.0000" |
    diff - $out/averages.txt
done

# Wherever the input is cut, just its whole lines are answered, and any more is reported.
printf '%b\n' "0 ACME 10000 100" "10 ACME -200 25\r" "correct 10 ACME -200 25 10100 250" \
  "cancel 0 ACME 10000 100 " "20 ACME 10200 75" > $out/feed.txt
$out/handler ACME < $out/feed.txt > $out/expected.txt
for size in $(seq "$(wc -c < $out/feed.txt)"); do
  head -c "$size" $out/feed.txt > $out/cut.txt
  whole=$(wc -l < $out/cut.txt)
  if head -n "$whole" $out/feed.txt | cmp -s - $out/cut.txt; then
    $out/handler ACME
  else
    handler_fails_with "line $((whole + 1)) is cut short"
  fi < $out/cut.txt > $out/averages.txt
  head -n "$whole" $out/expected.txt | diff - $out/averages.txt
done

# Empty input is fine.
$out/handler ACME OIL < /dev/null > $out/averages.txt 2>&1
diff /dev/null $out/averages.txt

# Output that can't be written is reported, and so is input that can't be read.
handler_fails_with "can't write the averages" < hosts/cpp/trades.txt > /dev/full
handler_fails_with "can't read the trades" < hosts
