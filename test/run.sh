#!/bin/sh
# Tests the output and exit codes of the built program, $PROGRAM. It runs in an empty folder.
set -eu

# Runs a command, saves what it prints in the files out and err, and checks its exit code.
expect_exit() {
  expected_code=$1
  shift
  code=0
  "$@" > out 2> err || code=$?
  if [ "$code" != "$expected_code" ]; then
    echo "$*: expected exit code $expected_code, but got $code: $(cat err)"
    exit 1
  fi
}

expect_text() {
  grep -qF -- "$2" "$1" || { echo "expected '$2' in $1, but got: $(cat "$1")"; exit 1; }
}

printf 'E4 = 1 + 240*sigma(3)\nE8 = 1 + 480*sigma(7)\n' > in
expect_exit 0 "$PROGRAM" in
expect_text out 'E4^2 = E8  # 1000 terms checked'

expect_exit 1 "$PROGRAM" in --terms 10
expect_text err 'too few coefficients'
test ! -s out

expect_exit 2 "$PROGRAM" missing
expect_text err 'no such file or folder'

expect_exit 0 "$PROGRAM" --help
expect_text out usage
expect_text out '--prime P'

examples=$(dirname "$0")/../examples
expect_exit 0 "$PROGRAM" "$examples/level-one.txt"
expect_text out 'E6^2 = E12 - 762048/691*Delta'
expect_text out '# 4 identities'

expect_exit 0 "$PROGRAM" "$examples/ramanujan.txt"
expect_text out 'P^2 = 12*dP + Q'
expect_text out 'P*Q = 3*dQ + R'
expect_text out 'Q^2 = P*R - 2*dR'

expect_exit 0 "$PROGRAM" "$examples/theta.txt"
expect_text out 'two_squares = 1/4*t3 - 1/4'
expect_text out 't3^2 = 8*four_squares + 1'

expect_exit 0 "$PROGRAM" "$examples/level-eleven.txt"
expect_text out 'eta = curve  # 25 terms checked'

expect_exit 0 "$PROGRAM" "$examples/level-two.txt" --brief
test "$(cat out)" = 't^3 = j*t^2 - 768*t^2 - 196608*t - 16777216  # 1000 terms checked'
