#!/bin/sh
# Runs 100,000 jobs that divide by records, one job of 100,000 divisions, and a division of very
# long numbers through the built program, $PROGRAM.
set -eu
. "$(dirname "$0")/helpers.sh"

n=100000

# Each command takes a second or two.
ulimit -t 20

# The counts go from -4 to 5, so every tenth job gives up.
awk -v n=$n 'BEGIN {
  print "batch opening\njob open\nset seven = 7"
  for (i = 0; i < n; i++) print "set count." i " = " (i % 10 - 4)
}' > opening

awk -v n=$n 'BEGIN {
  print "batch night"
  for (i = 0; i < n; i++) {
    print "job share-" i "\nadd 1 to done\nlet each = " i " / count." i "\nadd each to sum"
  }
  print "job long"
  for (i = 0; i < n; i++) print "add " i " / seven to sevenths"
}' > night

"$PROGRAM" plan night > plan
expect_equal "jobs in two pieces" "$(grep -c '^job share-.*: 2 pieces' plan)" $n
grep -qx 'job long: 1 piece' plan

"$PROGRAM" run db opening > out 2> err
"$PROGRAM" run db night > summary 2> err
expect_equal "jobs that gave up" "$(grep -c '4 gave up at line' summary)" $((n / 10))
expect_equal "jobs done" "$("$PROGRAM" show db done)" $((n * 9 / 10))
expect_equal "the quotients' sums" "$("$PROGRAM" show db sum) $("$PROGRAM" show db sevenths)" \
  "$(awk -v n=$n 'BEGIN {
    for (i = 0; i < n; i++) {
      if (i % 10 != 4) sum += int(i / (i % 10 - 4))
      sevenths += int(i / 7)
    }
    printf "%d %d", sum, sevenths
  }')"

# The dividend is one short of a multiple, so the quotient is all but rounded the other way.
digits() { awk -v n=$n -v digit="$1" 'BEGIN { for (i = 0; i < n; i++) printf "%d", digit }'; }
cat > huge << END
batch huge
job j
  let divisor = $(digits 7)
  set quotient = (divisor * $(digits 4) - 1) / -divisor
END
"$PROGRAM" run db huge > out 2> err
[ "$("$PROGRAM" show db quotient)" = "-$(digits 4 | sed 's/4$/3/')" ]
