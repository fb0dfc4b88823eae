#!/bin/sh
# Closes the program's output after its first line, as `hop | head -n 1` does.
. "$(dirname "$0")/helpers.sh"

# The program writes to out, so this makes its output a pipe.
mkfifo out
head -n 1 out > first &
{ usual_hop; yes show | head -n 100000; } | expect_exit 141
wait

expect_line first 'Hop budget worksheet. Answer each question, or type help.'
test ! -s errors
