#!/bin/sh
# Plans nights whose short cycles go through busy records and long jobs, with the built program,
# $PROGRAM.
set -eu

# Each plan takes a second or two. If each cut's search crossed the batch, it would take minutes.
ulimit -t 20

awk -v n=100000 'BEGIN {
  print "batch night"
  for (i = 0; i < n; i++) {
    fees = "fees." int(2 * i / n)
    print "job pay" i "\nset " fees " = " fees " + 1\nset balance." i " = balance." i " - 1"
  }
  print "job letters"
  for (i = 0; i < n; i++) print "set letter." i " = \"You hold {balance." i "}.\""
}' > night

"$PROGRAM" plan night > plan
[ "$(grep -c '^job pay.*: 1 piece' plan)" = 100000 ]
grep -qx 'job letters: 2 pieces' plan
[ "$(grep -c 'conflict on' plan)" = $((3 * 100002)) ]
