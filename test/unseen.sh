#!/bin/sh
# Arranges a million objects with likely bytes and check traces, and replays the new files.
set -eu

python3 "$(dirname "$0")/../example/make_sample.py" . 1000000 --likely
last_column() { awk "/^($1)/"' { print $NF }' "$2"; }

set --
for trace in unseen/*.trace; do set -- "$@" --check "$trace"; done
"$PROGRAM" arrange heap ./*.trace "$@" --out new > report
grep -q '^On the check traces it saves' report

"$PROGRAM" replay new ./*.trace > sampled
"$PROGRAM" replay new unseen/*.trace > checked
test "$(last_column 'total pages|worst' report)" = \
  "$(last_column 'total pages|worst' sampled; last_column 'total pages' checked)"

# Without the marks, the unseen workers would need several times as much as the samples.
test "$(last_column 'total pages' checked)" -lt "$((2 * $(last_column 'total pages' sampled)))"
