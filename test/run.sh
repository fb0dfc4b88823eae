#!/bin/sh
# Fills in a worksheet through a pipe to the built program, $PROGRAM. It runs in an empty folder.
set -eu
export XDG_STATE_HOME="$PWD/state"

expect_line() {
  grep -qxF -- "$2" "$1" || { echo "expected '$2' in $1, but got: $(tail -n 40 "$1")"; exit 1; }
}

printf '%s\n' 20 38.5 42 0.5 0.75 1.5 18 10 -75 32 1 99.995 > answers

{ cat answers; echo 'power 23'; } | "$PROGRAM" > out
expect_line out 'Fade margin          34.61  dB'
expect_line out 'Fade margin          37.61  dB'

{ cat answers; echo 'save ridge.txt'; } | "$PROGRAM" > out
expect_line ridge.txt 'MEETS the 99.995 % target, with 1,138 s a year to spare.'

printf '%s\n' 'open ridge.txt' 'target 99.999' 'save ridge.txt' y | "$PROGRAM" > out
expect_line ridge.txt 'MISSES the 99.999 % target, by 123 s a year.'

echo recall | "$PROGRAM" > out
expect_line out 'MISSES the 99.999 % target, by 123 s a year.'

# A long hop keeps its diversity in its report and in the history.
printf '%s\n' 'spacing 12' 30 39 39 2 2 3 6.175 50 -70 42 4 99.999 'save div.txt' | "$PROGRAM" > out
expect_line div.txt 'MISSES the 99.999 % target, by 1,166 s a year.'

printf '%s\n' 'open div.txt' 'separation 296.5 MHz' | "$PROGRAM" > out
echo recall | "$PROGRAM" > out
expect_line out 'MISSES the 99.999 % target, by 622 s a year.'

printf '%s\n' 'open div.txt' solve 'target 100' solve | "$PROGRAM" > out
expect_line out 'The hop would meet the 99.999 % target at 33.50 dBm.'
expect_line out 'No power up to 200 dBm would meet the 100 % target.'

# A folder can't be read as input.
status=0
"$PROGRAM" < state > out 2>&1 || status=$?
test "$status" = 2
