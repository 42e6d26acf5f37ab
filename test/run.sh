#!/bin/sh
# Tests the output and exit codes of the built program, $PROGRAM. It runs in an empty folder.
set -e
set -u

# Runs a command, saves what it prints in the files out and err, and checks its exit code.
expect_exit() {
  expected_code=$1
  shift
  code=0
  "$@" > out 2> err || code=$?
  if [ "$code" != "$expected_code" ]; then
    echo "$*: expected exit code $expected_code, but got $code: $(cat err)"
    exit 1
  fi
}

expect_text() {
  grep -qF -- "$2" "$1" || { echo "expected '$2' in $1, but got: $(cat "$1")"; exit 1; }
}

cat > kite <<'END'
angle 90
line tow
allowance loop 40
knot tow 0 0 400
attach nose 0 300 0
attach tail 0 -300 0
leg tow:loop nose:loop
leg tow:loop tail:loop
END

expect_exit 0 "$PROGRAM" kite
expect_text out 'tow   nose  580.0  500.0'
expect_text out '2 legs, 1160.0 mm of cord in all'

sed 's/angle 90/angle 45/' kite > steep
expect_exit 1 "$PROGRAM" - < steep
expect_text err 'knot tow fails: the pull is 8.1 degrees outside'
expect_text err 'the leg to nose would go slack'
[ ! -s out ]

expect_exit 2 "$PROGRAM" missing
expect_text err 'no such file or folder'

if [ -w /dev/full ]; then
  expect_exit 3 sh -c '"$PROGRAM" kite > /dev/full'
  expect_text err 'the cutting list is incomplete'
fi
