#!/bin/sh
# Recalls a worksheet as the history grows by a million records in each of its three forms, and
# makes a thousand changes to it along the way.
. "$(dirname "$0")/helpers.sh"

# Adds a million records by repeating those on standard input, and expects recall to give VERDICT.
recall_after_a_million() {
  yes "$(cat)" | head -n 1000000 >> state/hop/history
  echo recall | expect_exit 0
  expect_line out "$1"
}

# The oldest form has only the entry, so the rest of the hop is behind all of these.
usual_hop | expect_exit 0
printf 'power %s.00\n' $(seq -19 20) | recall_after_a_million "$usual_verdict"

awk 'BEGIN { print "recall"; for (i = 1; i <= 1000; i++) print "power", i / 50 }' | expect_exit 0
test "$(grep -c '^Combined outage' out)" = 1001
tail -n 2 out > ending
expect_line ending "$usual_verdict"

# The next form also has the diversity that was on.
diverse_verdict='MEETS the 99.995 % target, with 1,167 s a year to spare.'
printf '[spacing 16.00, div-gain 40.00, separation 30.00] power %s\n' 19.00 20.00 |
  recall_after_a_million "$diverse_verdict"

# Today's form has the whole worksheet.
printf '%s\n' recall 'power 21' 'power 20' | expect_exit 0
tail -n 2 state/hop/history | recall_after_a_million "$diverse_verdict"
