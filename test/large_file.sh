#!/bin/sh
# Opens a very large file by mistake. That is refused at once.
set -eu
export XDG_STATE_HOME="$PWD/state"

# The file is sparse, so it takes no room. The time limit stops a program that reads all of it.
dd if=/dev/null of=survey.mp4 bs=1048576 seek=16384 2> /dev/null
status=0
printf '%s\n' 'power 20' 'open survey.mp4' | timeout 5 "$PROGRAM" > out 2>&1 || status=$?
rm survey.mp4

test "$status" = 1 || { echo "expected exit code 1, but got $status"; exit 1; }
grep -qxF "hop: can't open survey.mp4: it isn't a hop budget report" out
grep -qxF 'Transmit power: 20.00 dBm' out
grep -qxF 'hop: stopped at line 2' out
