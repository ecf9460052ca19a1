#!/bin/sh
# Builds a report of 300,000 lines through the built program, $PROGRAM, and watches the store's size.
set -eu

awk 'BEGIN { for (i = 0; i < 300000; i++) print "customer " i " holds 100 pounds" }' > wanted
{
  printf 'batch night\njob report\nset report = ""\n'
  sed 's/.*/set report = "{report}&\\n"/' wanted
} > night

# The report is 10 MB. Neither of the log's two files may get to 150 MB, in blocks of 512 bytes.
(ulimit -f 292968; "$PROGRAM" run db night > out 2> err) || { echo "exit code $?: $(cat err)"; exit 1; }
"$PROGRAM" show db report | sed '$d' | cmp - wanted

# The finished store has the report, and no longer has the batch.
[ "$(cat db/* | wc -c)" -lt 11000000 ]
