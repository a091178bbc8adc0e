#!/bin/sh
# Arranges a heap of 300,000 objects, and checks the new files by replaying and arranging them.
set -eu

python3 "$(dirname "$0")/../example/make_sample.py" . 300000
total() { awk -v column="$1" '/^total pages/ { print $(2 + column) }' "$2"; }

"$PROGRAM" arrange heap ./*.trace --out new > first
"$PROGRAM" replay new ./*.trace > replayed
test "$(total 1 replayed)" -eq "$(total 2 first)"
test "$(total 2 first)" -lt "$(($(total 1 first) / 10))"

# The same traces can't improve it again, so it's copied as it is.
"$PROGRAM" arrange new ./*.trace --out newer > second
grep -q '^Kept the original' second
cmp new/image.bin newer/image.bin
cmp new/image.map newer/image.map
