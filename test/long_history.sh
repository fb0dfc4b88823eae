#!/bin/sh
# Recalls a worksheet from behind a million later entries, and then makes a thousand changes to it.
set -eu
export XDG_STATE_HOME="$PWD/state"

printf '%s\n' 20 38.5 42 0.5 0.75 1.5 18 10 -75 32 1 99.995 | "$PROGRAM" > /dev/null
awk 'BEGIN { for (i = 0; i < 1000000; i++) printf "power %d.00\n", i % 30 }' >> state/hop/history

awk 'BEGIN { print "recall"; for (i = 1; i <= 1000; i++) print "power", i / 50 }' | "$PROGRAM" > out
test "$(grep -c '^Combined outage' out)" = 1001
tail -n 2 out | grep -qxF 'MEETS the 99.995 % target, with 1,138 s a year to spare.'

# The same again, but every later entry was made with all three diversity entries on.
awk 'BEGIN {
  for (i = 0; i < 1000000; i++)
    printf "[spacing 16.00, div-gain 40.00, separation 30.00] power %d.00\n", 20 - (i + 1) % 2
}' >> state/hop/history

echo recall | "$PROGRAM" > out
grep -qxF 'MEETS the 99.995 % target, with 1,167 s a year to spare.' out

# A million more, each with its whole worksheet, as the program writes them today.
printf '%s\n' recall 'power 21' 'power 20' | "$PROGRAM" > /dev/null
yes "$(tail -n 2 state/hop/history)" | head -n 1000000 > more
cat more >> state/hop/history
rm more

echo recall | "$PROGRAM" > out
grep -qxF 'MEETS the 99.995 % target, with 1,167 s a year to spare.' out
