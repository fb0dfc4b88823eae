#!/bin/sh
# Fills in, saves, opens and recalls worksheets through a pipe.
. "$(dirname "$0")/helpers.sh"

usual_hop 'power 23' | expect_exit 0
expect_line out 'Fade margin          34.61  dB'
expect_line out 'Fade margin          37.61  dB'

usual_hop 'save ridge.txt' | expect_exit 0
expect_line ridge.txt "$usual_verdict"

printf '%s\n' 'open ridge.txt' 'target 99.999' 'save ridge.txt' y | expect_exit 0
expect_line ridge.txt 'MISSES the 99.999 % target, by 123 s a year.'

echo recall | expect_exit 0
expect_line out 'MISSES the 99.999 % target, by 123 s a year.'

# A long hop keeps its diversity in its report and in the history.
{ echo 'spacing 12'; long_hop 'save div.txt'; } | expect_exit 0
expect_line div.txt 'MISSES the 99.999 % target, by 1,166 s a year.'

printf '%s\n' 'open div.txt' 'separation 296.5 MHz' | expect_exit 0
echo recall | expect_exit 0
expect_line out 'MISSES the 99.999 % target, by 622 s a year.'

printf '%s\n' 'open div.txt' solve 'target 100' solve | expect_exit 0
expect_line out 'The hop would meet the 99.999 % target at 33.50 dBm.'
expect_line out 'No power up to 200 dBm would meet the 100 % target.'

# A folder can't be read as input.
expect_exit 2 < state
