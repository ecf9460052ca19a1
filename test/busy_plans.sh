#!/bin/sh
# Plans nights whose short cycles go through busy records and long jobs, with the built program,
# $PROGRAM.
set -eu

# Each plan takes a second or two. If each cut's search crossed the batch, it would take minutes.
ulimit -t 20

for totals in 2 50000; do
  awk -v n=100000 -v totals=$totals 'BEGIN {
    print "batch night"
    for (i = 0; i < n; i++) {
      fees = "fees." int(totals * i / n)
      print "job pay" i "\nset " fees " = " fees " + 1\nset balance." i " = balance." i " - 1"
    }
    print "job letters"
    for (i = 0; i < n; i++) print "set letter." i " = \"You hold {balance." i "}.\""
  }' > night

  "$PROGRAM" plan night > plan
  [ "$(grep -c '^job pay.*: 1 piece' plan)" = 100000 ]
  [ "$(grep '^job letters' plan | tr -d ,)" = "job letters: $totals pieces" ]
  [ "$(grep -c 'conflict on' plan)" = $((3 * (100000 + totals))) ]
done

# These nights are drawn from ways of hiding a short cycle among many steps that lead elsewhere.
draw_night() {
  awk -v n=40000 -v seed="$1" '
    function draw(count) { seed = (seed * 16807 + 11) % 2147483647; return int(seed / 7) % count }
    function letters(   writer, at, i) {
      for (writer = 0; writer < writers; writer++) {
        print "job letters" writer
        for (at = writer; at < n; at += writers) {
          i = order == 0 ? at : order == 1 ? n - 1 - at : at * 7919 % n
          print "set letter." i " = \"{" (has_statements ? "statement." : "balance.") i "}\""
        }
      }
    }
    function charge(i,   fees) {
      fees = "fees." (is_interleaved ? i % totals : int(totals * i / n))
      print (has_audits ? "add 1 to " fees : "set " fees " = " fees " + 1")
    }
    BEGIN {
      draw(1); draw(1)
      totals = 2 + draw(3) ^ 5; is_interleaved = draw(2); has_audits = draw(3) == 0
      writers = 1 + 2 * draw(2); order = draw(3); are_letters_first = draw(2)
      has_statements = draw(3) == 0; has_idlers = draw(2); has_notes = draw(2)

      print "batch night"
      if (are_letters_first) letters()
      if (has_idlers) for (i = 0; i < n; i++) { print "job idler" i; charge(i) }
      for (i = 0; i < n; i++) {
        if (has_notes) print "job note" i "\nset note." i " = balance." i
        print "job pay" i; charge(i); print "set balance." i " = balance." i " - 1"
        if (has_statements) print "job statement" i "\nset statement." i " = balance." i
      }
      if (has_audits) for (i = 0; i < totals; i++) print "job audit" i "\nlet seen = fees." i
      if (!are_letters_first) letters()
    }'
}

for seed in $(seq 16); do
  draw_night $seed > night
  "$PROGRAM" plan night > plan || { echo "night $seed: exit code $?"; exit 1; }
  [ "$(grep -c '^job pay.*: 1 piece' plan)" = 40000 ] || { echo "night $seed: a wrong cut"; exit 1; }

  # Every night has cycles of at most 6 conflicts.
  longest=$(awk '/no cut/ { n = 0 } /conflict on/ && ++n > most { most = n } END { print most }' plan)
  [ "$longest" -le 12 ] || { echo "night $seed: a cycle of $longest conflicts"; exit 1; }
done
