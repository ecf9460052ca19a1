#!/bin/sh
# Builds a report of 100,000 lines through the built program, $PROGRAM, a line at a time.
set -eu

lines=100000

# This takes a few seconds. If each step copied the report, it would take a minute or more.
ulimit -t 20

awk -v n=$lines 'BEGIN {
  print "batch night\njob report\nlet text = \"\""
  for (i = 0; i < n; i++) print "let text = \"{text}Account " i " is in good order.\\n\""
  print "set report = text"
}' > night

"$PROGRAM" run db night > out 2> err
"$PROGRAM" show db report > report
awk -v n=$lines 'BEGIN { for (i = 0; i < n; i++) print "Account " i " is in good order."; print "" }' |
  cmp - report
