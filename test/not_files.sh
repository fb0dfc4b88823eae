#!/bin/sh
# Puts folders, links and named pipes where the program expects a file.
. "$(dirname "$0")/helpers.sh"

# The save is refused for what the name is, with no question.
expect_refusal() {
  usual_hop "save $1" y | expect_exit 1 20
  expect_errors "hop: can't save $1: it's $2" 'hop: stopped at line 13'
  if grep -qF '[y/N]' out; then fail "save asked about $1"; fi
}

echo precious > file
mkdir folder
ln -s file to-file
ln -s nothing to-nothing
ln -s folder to-folder
ln -s /dev/null to-outside
mkfifo pipe

expect_refusal folder 'a folder'
expect_refusal pipe 'a named pipe'
for link in to-file to-nothing to-folder to-outside; do
  expect_refusal "$link" 'a symbolic link'
  test -L "$link"
done

test -p pipe
test ! -e nothing
test "$(cat file)" = precious
rmdir folder

usual_hop 'save file' y | expect_exit 0
expect_line out 'file exists. Overwrite it? [y/N]'
expect_line out 'Saved file.'

# Neither a report nor the history is waited for, if it's a pipe.
echo 'open pipe' | expect_exit 1 20

rm state/hop/history
mkfifo state/hop/history
usual_hop | expect_exit 0 20
expect_line out "$usual_verdict"
grep -qF "hop: entries aren't being kept for later sessions: " errors
test "$(grep -c '' errors)" = 1
test -p state/hop/history
