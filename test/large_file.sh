#!/bin/sh
# Opens a very large file by mistake. That is refused at once.
. "$(dirname "$0")/helpers.sh"

# The file is sparse, so it takes no room. The time limit stops a program that reads all of it.
trap 'rm -f survey.mp4' EXIT
dd if=/dev/null of=survey.mp4 bs=1048576 seek=16384 2> /dev/null
printf '%s\n' 'power 20' 'open survey.mp4' | expect_exit 1 5

expect_line out 'Transmit power: 20.00 dBm'
expect_errors "hop: can't open survey.mp4: it isn't a hop budget report" 'hop: stopped at line 2'
