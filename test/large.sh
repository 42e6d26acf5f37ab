#!/bin/sh
# Runs the built program, $PROGRAM, on bridles that are far larger than any real one.
set -e

header() { printf 'angle 90\nline k0\nallowance loop 10\n'; }

# 50,000 knots in a row, each 2 mm from the next.
{
  header
  awk 'BEGIN {
    for (i = 0; i <= 50000; i++) print (i < 50000 ? "knot" : "attach"), "k" i, 0, 0, 100000 - 2 * i
    for (i = 0; i < 50000; i++) print "leg k" i ":loop k" (i + 1) ":loop"
  }'
} > deep
"$PROGRAM" deep > out
grep -qx '50,*000 legs, 1100000.0 mm of cord in all' out
[ "$(grep -c ' 22\.0 .* 100\.0%$' out)" = 50000 ]

# One knot with 289 legs, to a grid of points that reaches the ends of the coordinates' range.
{
  header
  echo 'knot k0 0 0 100000'
  awk 'BEGIN {
    for (x = -8; x <= 8; x++) for (y = -8; y <= 8; y++) {
      print "attach p" x "," y, x * 12500, y * 12500, -100000
      print "leg k0:loop p" x "," y ":loop"
    }
  }'
} > wide
"$PROGRAM" wide > out
grep -q '^289 legs, ' out
[ "$(grep -c ' 244969\.0 ' out)" = 4 ]

sed 's/angle 90/angle 45/' wide > steep
code=0
"$PROGRAM" steep > out 2> err || code=$?
[ "$code" = 1 ]
[ ! -s out ]
grep -q 'knot k0 fails: the pull is 18.4 degrees outside' err

# The row of 50,000 knots again, with each one placed from the one before it.
sed -e 's/^knot k0 .*/place k0 100000/' -e 's/^knot \(k[0-9]*\) .*/place \1 2/' deep > placed
"$PROGRAM" placed > out
grep -qx '50,*000 legs, 1100000.0 mm of cord in all' out
[ "$(grep -c '^knot ' out)" = 50000 ]
[ "$(tail -n 1 out)" = 'knot k49999 0.000 0.000 2.000' ]

# The same at a quarter of the size. The allowances and the knot lines don't change.
echo 'scale 0.25' >> placed
"$PROGRAM" placed > out
grep -qx '50,*000 legs, 1025000.0 mm of cord in all' out
[ "$(tail -n 1 out)" = 'knot k49999 0.000 0.000 2.000' ]
