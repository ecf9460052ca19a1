#!/bin/sh
# Runs 100,000 jobs that contribute to shared records beside as many that read them, and one job of
# 100,000 contributions, through the built program, $PROGRAM.
set -eu
. "$(dirname "$0")/helpers.sh"

n=100000

# Each command takes a second or two. If it compared the jobs in pairs, it would take minutes.
ulimit -t 20

printf 'batch opening\njob open\nset fees = 0\nset count = 0\n' > opening

# Every tenth payment gives up. The readers come after each run of `stretch` payments, and each has
# to see the two totals agree.
for stretch in 1 $n; do
  awk -v n=$n -v stretch=$stretch 'BEGIN {
    print "batch night"
    for (first = 0; first < n; first += stretch) {
      for (i = first; i < first + stretch; i++) {
        print "job pay-" i "\nadd 10 to fees\nadd 1 to count"
        if (i % 10 == 9) print "raise high to " n "\ngive up if 1 == 1"
        else print "raise high to " i "\nlower low to " (-i)
      }
      for (i = first; i < first + stretch; i++) {
        print "job audit-" i "\nlet seen = fees\nset gap." i " = seen - 10 * count"
      }
    }
  }' > night

  "$PROGRAM" plan night > plan
  expect_equal "payments in three pieces" "$(grep -c '^job pay-.*: 3 pieces' plan)" $((n * 9 / 10))

  rm -rf db
  "$PROGRAM" run db opening > out 2> err
  kill_night 2 300000
  "$PROGRAM" resume db > out 2> err
  "$PROGRAM" show db > records
  expect_equal "audits without a gap" "$(grep -c '^gap.* = 0$' records)" $n
  expect_equal "the shared records" "$(grep -v '^gap' records | tr '\n' ' ')" \
    "count = $((n * 9 / 10)) fees = $((n * 9)) high = $((n - 2)) low = $((2 - n)) "
done

# The long job has a piece for each step, and then is one piece.
for last in '' 'give up if 1 == 2'; do
  awk -v n=$n -v last="$last" 'BEGIN {
    print "batch long\njob j"
    for (i = 1; i <= n; i++) print "add " i " to fees"
    print last
  }' > long

  rm -rf db
  "$PROGRAM" run db long > out 2> err
  expect_equal "the long job's sum" "$("$PROGRAM" show db fees)" $((n * (n + 1) / 2))
done
