#!/bin/sh
# Builds a report of 100,000 lines through the built program, $PROGRAM, in each way that jobs can.
set -eu

lines=100000

# Each run takes a second or two. If its steps copied the report, it would take about a minute.
ulimit -t 20

printf 'batch opening\njob open\nset report = ""\n' > opening
awk -v n=$lines 'BEGIN { for (i = 0; i < n; i++) print "Account " i " is in good order." }' > wanted

# The batch has `first`, then `repeated` for each line, and then `last`. In those, | ends a line, @
# is the number of the report's line, and LINE is its text.
expect_report() {
  name=$1 first=$2 repeated=$3 last=$4
  awk -v n=$lines -v first="$first" -v repeated="$repeated" -v last="$last" 'BEGIN {
    sub(/LINE/, "Account @ is in good order.\\n", repeated)
    count = split(repeated, parts, "@")
    print "batch night|" first
    for (i = 0; i < n; i++) {
      for (part = 1; part < count; part++) printf "%s%d", parts[part], i
      print parts[count]
    }
    print last
  }' | tr '|' '\n' > night

  rm -rf db
  "$PROGRAM" run db opening > out 2> err
  "$PROGRAM" run db night > out 2> err || { echo "$name: exit code $?: $(cat err)"; exit 1; }

  # The jobs may go in any order.
  "$PROGRAM" show db report | sed '$d' | sort -k 2n | cmp - wanted || { echo "in $name"; exit 1; }
}

expect_report 'one job' 'job j|let text = ""' 'let text = "{text}LINE"' 'set report = text'
expect_report 'newest first' 'job j' 'set report = "LINE{report}"' ''
expect_report 'one piece' 'job j' 'set report = "{report}LINE"' 'give up if 1 == 2'
expect_report 'many jobs' '' 'job j@|let old = report|set report = "{old}LINE"' ''
expect_report 'checked' '' 'job j@|give up if report == "closed"|set report = "{report}LINE"' ''

# These would take hundreds of gigabytes if each draft were kept.
ulimit -f 1000000
drafts='let draft.@ = "{report}LINE"|set report = draft.@'
expect_report 'numbered drafts' 'job j' "$drafts" ''
expect_report 'numbered drafts in one piece' 'job j' "$drafts" 'give up if 1 == 2'
