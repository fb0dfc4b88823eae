#!/bin/sh
# Opens a report through a symbolic link, which has to stay inside the working folder.
. "$(dirname "$0")/helpers.sh"

mkdir work
cd work
usual_hop 'save a.txt' | expect_exit 0
cp a.txt ../a.txt
ln -s a.txt near
ln -s ../a.txt far

printf '%s\n' 'open near' 'open far' 'power 23' | expect_exit 1
expect_line out "$usual_verdict"
test "$(grep -c '^MEETS' out)" = 1

# Stet's runtime may add a line of its own about the link.
expect_line errors "hop: can't open far: access is denied"
expect_line errors 'hop: stopped at line 2'
