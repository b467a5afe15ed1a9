#!/bin/sh
# A large file takes a second or so, and would take minutes if its time grew with its size squared.
set -eu

# Fits a scene that has the second argument 400,000 times, between the first and the third.
expect_quick() {
  awk -v first="$1" -v repeated="$2" -v last="$3" 'BEGIN {
    printf "tick 10ms\nlimit 24h\n%s", first
    for (at = 0; at < 400000; at++) printf repeated, at
    print last
  }' > scene
  timeout 60 "$PROGRAM" scene > report || { echo "exit code $? with many of: $2"; exit 1; }
  grep -q '^Fitted' report
}

expect_quick '' 'layer l%d\nlengths 100 ms\nlocked\n' ''
grep -q '^Fitted, it repeats every 100 ms' report
expect_quick 'layer a\nstretch 1%\nlengths' ' 10 20' ' ms'
expect_quick 'layer a\nstretch 1%\nslack 2\nlengths' ' 10 20' ' ms'
expect_quick 'layer' ' word%d' '\nlengths 100 ms\nlocked'
expect_quick '' '# note %d\r\n' 'layer a\nlengths 100 ms\nlocked'
