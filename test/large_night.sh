#!/bin/sh
# Runs a night of 100,000 jobs through the built program, $PROGRAM, and kills it again and again.
set -eu
. "$(dirname "$0")/helpers.sh"

accounts=100000

awk -v n=$accounts 'BEGIN {
  print "batch opening\njob open\nset transfers = 0\nset steps = 0"
  for (i = 0; i < n; i++) print "set balance." i " = 1000"
}' > opening

# The report has to see every transfer whole. The counters show a piece that's lost or repeated.
awk -v n=$accounts 'BEGIN {
  print "batch night\njob report\nlet sum = 0"
  for (i = 0; i < n; i++) print "let sum = sum + balance." i
  print "set total = sum\njob count"
  for (i = 0; i < n; i++) print "set steps = steps + 1"
  for (i = 0; i < n; i++) {
    from = "balance." i
    to = "balance." (i * 7 + 1) % n
    print "job transfer-" i "\ngive up if " from " < " (i % 10 == 0 ? 9000 : 600)
    print "set " from " = " from " - 600\nset " to " = " to " + 600"
    print "set transfers = transfers + 1\nset letter." i " = \"Transfer " i " was made.\""
  }
}' > night

"$PROGRAM" plan night > plan
expect_equal "jobs in the plan" "$(grep -c '^job ' plan)" $((accounts + 2))
grep -qx 'job count: 100,000 pieces' plan

"$PROGRAM" run db opening > out 2> err
kill_night 3 100000
"$PROGRAM" resume db > summary 2> err
grep -q '^batch night finished' summary
made=$((accounts - $(grep -c 'gave up at line' summary)))
expect_equal "transfers" $made $((accounts * 9 / 10))

"$PROGRAM" show db > records
expect_equal "the report's total" "$("$PROGRAM" show db total)" $((accounts * 1000))
expect_equal "the balances' sum" "$(awk '/^balance/ { sum += $3 } END { print sum }' records)" \
  $((accounts * 1000))
expect_equal "counted steps" "$(grep '^steps ' records)" "steps = $accounts"
expect_equal "counted transfers" "$(grep '^transfers ' records)" "transfers = $made"
expect_equal "letters" "$(grep -c '^letter' records)" $made
