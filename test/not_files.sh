#!/bin/sh
# Puts folders, links and named pipes where the program, $PROGRAM, expects a file.
set -eu
export XDG_STATE_HOME="$PWD/state"

printf '%s\n' 20 38.5 42 0.5 0.75 1.5 18 10 -75 32 1 99.995 > answers

# The save is refused for what the name is, with no question.
expect_refusal() {
  status=0
  { cat answers; echo "save $1"; echo y; } | timeout 20 "$PROGRAM" > out 2> errors || status=$?
  printf '%s\n' "hop: can't save $1: it's $2" 'hop: stopped at line 13' | diff - errors
  test "$status" = 1 || { echo "expected exit code 1 for $1, but got $status"; exit 1; }
  if grep -F '[y/N]' out; then exit 1; fi
}

echo precious > file
mkdir folder
ln -s file to-file
ln -s nothing to-nothing
ln -s folder to-folder
ln -s /dev/null to-outside
mkfifo pipe

expect_refusal folder 'a folder'
expect_refusal pipe 'a named pipe'
for link in to-file to-nothing to-folder to-outside; do
  expect_refusal "$link" 'a symbolic link'
  test -L "$link"
done

test -p pipe
test ! -e nothing
test "$(cat file)" = precious
rmdir folder

{ cat answers; echo 'save file'; echo y; } | "$PROGRAM" > out
grep -qxF 'file exists. Overwrite it? [y/N]' out
grep -qxF 'Saved file.' out

# Neither a report nor the history is waited for, if it's a pipe.
status=0
echo 'open pipe' | timeout 20 "$PROGRAM" > out 2>&1 || status=$?
test "$status" = 1 || { echo "expected exit code 1 for open, but got $status"; exit 1; }

rm state/hop/history
mkfifo state/hop/history
timeout 20 "$PROGRAM" < answers > out 2> errors || { echo "exit code $? with a pipe"; exit 1; }
grep -qxF 'MEETS the 99.995 % target, with 1,138 s a year to spare.' out
grep -qF "hop: entries aren't being kept for later sessions: " errors
test "$(grep -c '' errors)" = 1
test -p state/hop/history
