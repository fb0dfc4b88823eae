#!/bin/sh
# Recalls a worksheet from behind a million later entries, and then makes a thousand changes to it.
set -eu
export XDG_STATE_HOME="$PWD/state"

printf '%s\n' 20 38.5 42 0.5 0.75 1.5 18 10 -75 32 1 99.995 | "$PROGRAM" > /dev/null
awk 'BEGIN { for (i = 0; i < 1000000; i++) printf "power %d.00\n", i % 30 }' >> state/hop/history

awk 'BEGIN { print "recall"; for (i = 1; i <= 1000; i++) print "power", i / 50 }' | "$PROGRAM" > out
test "$(grep -c '^Combined outage' out)" = 1001
tail -n 2 out | grep -qxF 'MEETS the 99.995 % target, with 1,138 s a year to spare.'
