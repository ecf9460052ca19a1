# What the scripts in this folder share. It has no #! line, so it isn't run as a test.

# expect_equal WHAT FOUND EXPECTED
expect_equal() {
  [ "$2" = "$3" ] || { echo "$1: expected $3, but got $2"; exit 1; }
}

# kill_night TIMES LINES
# Runs the batch in the file `night` on the store db, and kills each run once it has traced that
# many lines. It can't get far beyond them, since it waits for room in the pipe.
kill_night() {
  mkfifo trace
  for _ in $(seq "$1"); do
    "$PROGRAM" run db night --trace > trace 2> err &
    run=$!
    exec 3< trace
    head -n "$2" <&3 > traced
    kill -KILL $run
    wait $run 2> err || true
    exec 3<&-
    "$PROGRAM" status db > status
    grep -q '^batch night is unfinished' status
  done

  rm trace
}
