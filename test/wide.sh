#!/bin/sh
# A large file takes a second or so, and would take minutes if its time grew with its size squared.
set -eu

awk 'BEGIN {
  print "tick 10ms\nlimit 1s"
  for (at = 0; at < 400000; at++) printf "layer l%d\nlengths 100 ms\nlocked\n", at
}' > scene
timeout 60 "$PROGRAM" scene > report
grep -q '^Fitted, it repeats every 100 ms' report
