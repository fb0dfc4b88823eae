# What the scripts here share. Each runs in an empty folder, with the built program in $PROGRAM.
set -eu
export XDG_STATE_HOME="$PWD/state"

# Each of these prints a hop's twelve answers and then its arguments, one on a line.
usual_hop() { printf '%s\n' 20 38.5 42 0.5 0.75 1.5 18 10 -75 32 1 99.995 "$@"; }
long_hop() { printf '%s\n' 30 39 39 2 2 3 6.175 50 -70 42 4 99.999 "$@"; }

usual_verdict='MEETS the 99.995 % target, with 1,138 s a year to spare.'

fail() {
  echo "$1" >&2
  exit 1
}

# expect_exit CODE [SECONDS] runs the program on standard input, into the files out and errors.
expect_exit() {
  status=0
  timeout "${2:-120}" "$PROGRAM" > out 2> errors || status=$?
  test "$status" = "$1" || fail "expected exit code $1, but got $status: $(tail -n 40 errors)"
}

# expect_line FILE LINE
expect_line() {
  grep -qxF -- "$2" "$1" || fail "expected '$2' in $1, but got: $(tail -n 40 "$1")"
}

# The last run printed just these lines to standard error.
expect_errors() { printf '%s\n' "$@" | diff - errors; }
