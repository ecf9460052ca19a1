# chop

A storage engine for overnight batch jobs. It cuts each job into separately committed pieces
wherever the other jobs can't tell, runs the pieces interleaved under locks, and resumes after a
kill. The final records are what some one-at-a-time run of the whole jobs would have left.

## Running it

    stet build                                   # writes tmp/main
    tmp/main plan examples/night.jobs            # the pieces, and why each other cut was rejected
    tmp/main run tmp/db examples/opening.jobs    # creates the store, which is a folder
    tmp/main run tmp/db examples/night.jobs --trace --stop-after 3
    tmp/main status tmp/db                       # where each job has got to
    tmp/main resume tmp/db
    tmp/main show tmp/db                         # every record
    tmp/main show tmp/db letter.ann              # one record's value

After a kill, use `resume` or repeat the same `run`. A store remembers each batch by its name, so
repeating `run` never does anything twice. `--help` after a command lists its options.

A rejected cut is explained like this:

    job transfer: 2 pieces
      piece 1: line 4
      piece 2: lines 5-6
        no cut between lines 5 and 6: it would close this cycle
          conflict on balance.ann: transfer line 5 writes, report line 9 reads
          same job: report lines 9 and 10
          conflict on balance.bob: report line 10 reads, transfer line 6 writes
          same job: transfer lines 6 and 5

The exit code is 0 on success, even if some jobs gave up. It's 1 if the batch or the request is
refused, 2 for a wrong command line or an unreadable batch file, 3 if the store or the output
failed or the store is in use or has lost work, and 4 if `--stop-after` left the batch unfinished. A
closed pipe, as after `--trace | head`, ends the command like a kill, with 141.

## If finished work is missing

A store keeps its log in the files `log.0` and `log.1`, and lists its finished batches in a third,
`receipts`. If the log has lost one of those batches, as through an incomplete copy or a bad sector,
`run`, `resume`, `status` and `show` all exit with 3, run nothing and say what's gone:

    chop: finished work is missing: the store's log has lost monday, tuesday. Restore the whole ...

They refuse a store whose `receipts` are damaged too. There are two ways to go on:
- Restore the whole folder from a good copy. One file may not be enough, since `run` and `resume`
  tidy a damaged log as they open it.
- Accept the earlier state, by removing the file `receipts`. `status` then shows what's left, and
  the lost batches can be run again. That doesn't help a log that's itself refused as damaged.

These losses can't be noticed:
- The whole store was replaced by an older copy, or `receipts` was removed or replaced by an older
  copy along with the log. So copy all of a store's files, while nothing is running.
- The log has only lost work of a batch that hadn't finished. That looks like a power cut, and
  `resume` or the same `run` does the work again.
- The store has no `receipts` yet, because only earlier versions have written to it. Its next `run`
  or `resume` adds them.

## Writing jobs

A file has `batch NAME`, and then jobs. A job has `job NAME`, and then a step on each line. The
records that a step reads and writes are the ones that it names.

    batch tuesday

    job charge-ann
      give up if balance.ann < 10                # ends the job, and undoes all that it did
      let fee = balance.ann * 2 / 100            # sets a variable, which only this job sees
      set balance.ann = balance.ann - fee        # writes a record, and creates it if it's new
      set letter.ann = "Dear {name.ann},\nwe charged you {fee}."

- A name is a variable from its `let` to the end of the job, and otherwise a record. It begins with
  an ASCII letter, and goes on with letters, digits, `_` and `.`. A job's or a batch's name may
  have those and `-` in any order.
- Numbers are whole and of any size, with `+`, `-`, `*`, `/` and parentheses. `*` and `/` bind
  equally and go from left to right. Division rounds toward zero, so `7 / -2` is -3.
- A text may hold `{name}`, and the escapes `\n`, `\"`, `\\` and `\{`.
- Outside a text, `#` begins a comment. Lines end with LF or CRLF. A lone carriage return looks like
  a line's end in some editors, so a file is refused if a comment goes on after one with anything
  but spaces, tabs or more carriage returns.
- `==`, `!=`, `<`, `<=`, `>` and `>=` compare two numbers, or two texts by their bytes.
- A job may only read a record that's in the store already, or that it has changed itself. A
  record stays a number or stays a text. `run` refuses a batch that breaks these rules before any of
  it runs, so a job can only stop at a `give up if` or a zero divisor.

## Shared totals, highs and lows

When many jobs keep up one figure, such as the fees taken or the largest payment, use these steps
in place of `set`:

    add VALUE to RECORD        # adds the value, which may be negative
    raise RECORD to VALUE      # keeps the larger of the two
    lower RECORD to VALUE      # keeps the smaller

Nobody can tell in which order fees were added, so jobs that all add to a record don't conflict on
it, and their pieces don't wait for each other. The same goes for jobs that all raise it, or all
lower it. This is examples/fees.jobs:

    batch fees

    job letters
      set letter.ann = "You hold {balance.ann}."
      set letter.bob = "You hold {balance.bob}."

    job pay-ann
      set balance.ann = balance.ann - 32
      add 2 to fees
      raise largest to 30

    job pay-bob
      set balance.bob = balance.bob - 11
      add 1 to fees
      raise largest to 10

Every step there is a piece of its own. With `set fees = fees + 2` and `set fees = fees + 1`, a
cycle would run through both payments, and the letters would be one piece. A `set` always writes,
whatever its expression.

- VALUE is any expression that gives a number. RECORD can't be a variable, a text in the store, or
  a record that the batch makes a text.
- A record that doesn't exist is created with the value. The job may then read it, and sees its own
  changes. Other jobs can read it from the next batch on.
- A job that gives up contributes nothing, and what the others contributed stays.
- Different uses still conflict, as when one job adds to a record and another reads or raises it.
  So a report that reads `fees` can hold the payments together again. If it needn't run beside
  them, put it in the next batch.
- A step whose VALUE reads its own RECORD, as in `add fees to fees`, writes it. A piece that uses a
  record in two ways, as by adding to it and then checking it in a `give up if`, has it alone.

## Averages and shares

A divisor may be a record, a variable, a negative number or an expression in parentheses. Once an
earlier batch has kept up the totals, as by `add 30 to paid` and `add 1 to payments`, this works out
their averages. It's examples/average.jobs:

    batch average

    job payments
      let each = paid / payments
      set report.paid = "Average payment: {each}"

    job refunds
      set average.refund = refunded / refunds

If a divisor comes to zero, its job gives up at that line and changes nothing. The others go on, so
a night without refunds ends like this:

    batch average finished: 1 job done, 1 gave up, 2 pieces committed
      job refunds gave up at line 8

- Quotients are whole, so multiply first for a share, as in `100 * paid.ann / paid`.
- A step that divides by a record or a variable may give up, so it and all the steps before it are
  in the job's first piece. Put it early in a long job. Dividing by `100` or `-2` holds back no cut.
- A zero in digits straight after the `/` is refused by `plan` and `run`.

## What's proved, and what's tested

Proved of the cuts:
- A job's pieces are its steps, each once and in order. No piece but the first has a step that may
  give up, and a job only ever gives up in its first piece.
- `run` never makes a cut that leaves a cycle with both a conflict and a link between two pieces of
  one job. No step's record, no conflict and no cycle is overlooked.
- So in whatever order whole pieces take effect, their conflicts never put jobs in a ring, such as
  A before B and B before A. That the records then equal a one-at-a-time run is the usual theory,
  and is only tested.
- A job is cut everywhere, except before a step that counts as one that may give up, or within a
  cycle that was found. That those reasons are real, and that `run` makes all of the other cuts,
  are only tested.

Proved of the steps:
- Once `run` has admitted a batch, no step meets a missing name or a value of the wrong kind, in
  any order of the jobs, or after resuming. That good batches are admitted is only tested.
- Dividing two numbers gives the exact quotient, rounded toward zero, unless the divisor is zero.
- `add`, `raise` and `lower` give the exact sum, the larger and the smaller of two numbers, or the
  value itself for a new record. Two of one kind give the same in either order, or if they're
  combined first. That each one reaches its record exactly once is only tested.
- Joining two texts gives the bytes of one and then the other.
- No variable is forgotten while a later step still reads it. That the others are is only tested.

It's only tested that a step does that arithmetic and joining on the right values, and that a job
gives up just when its `give up if` holds or a divisor is zero.

Proved of a run:
- The store accepts a job's next piece and no other, so no piece commits twice or out of order. A
  commit sets just the records that it's handed, and giving up sets none.
- A batch only finishes when each job has given up or committed all of its pieces. None begins
  while another is unfinished, or under the name of one that has finished.
- `run` only treats a file as a batch that the store has already if both the batch's name and the
  file's SHA-256 match.
- A lock only lets two jobs hold it at once if both read, both add, both raise or both lower. Jobs
  get it in the order that they asked and keep it until they release it, and the first in line
  never waits for a lock that it could share. That the engine uses the locks rightly, so that each
  piece takes effect whole and every job gets its turn, is only tested.
- A run takes no further step while `--sync-every` pieces are waiting to be saved, and leaves none
  waiting when it ends normally.
- A state passes the check against the receipts just when it has every batch that they list. That
  the receipts are written in time, and that each command makes that check, are only tested.
- `show` prints no record while a batch is unfinished, unless it's given `--partial`.

All of these proofs are about the store's state in memory. That it's saved whole and reads back as
it was, and that a commit is only printed once it's on disk, are only tested. So "exactly once,
even after a kill" is tested, and not proved. The proofs don't say that the program never panics or
runs out of memory, or that a run ends. They take the claims of Stet's own libraries as given, such
as those for graphs and for large numbers.

Checked at run time: every step's use of a record is under its lock, and each conflict in an
explanation is between two jobs on one record, which one writes or which they use in different ways.

Only tested:
- The final records equal a one-at-a-time run. Generated batches run in random interleavings with
  restarts, and never deadlock. Those of up to 4 jobs are compared with every order of the whole
  jobs. Those of up to 24, which have texts, new records and several variables, are compared with
  a model that runs the whole jobs in the order that their conflicts imply. Both kinds add to, raise
  and lower records, and have divisors that come to zero.
- The cycles and the cuts agree with a plain search of the conflict graph, and each line of a plan
  is true of its batch.
- A batch is refused just when the model finds a step that could get stuck.
- Each piece takes effect once, and what was reported stays, through simulated kills, power cuts,
  disk failures and simultaneous runs, including during a checkpoint of the log, and through real
  kills in a batch of 100,000 jobs.
- Each contribution counts once, through simulated kills, power cuts and disk failures, and through
  real kills in a batch of 200,000 jobs.
- A batch with a zero divisor finishes, through simulated kills, power cuts and disk failures.
- Stores from before `add`, `raise` and `lower`, and from before division by a name, open, and their
  batches resume.
- A store that has a file missing, a byte wrong or the end of its log lost has all of its finished
  batches, or is refused. No kill, power cut, disk failure or busy run is taken for such a loss.
- The store stays in step with the batch and its values, on generated batches that rewrite them.
- Reading a batch's file, the values that steps work out, and the output.

## Size

The records and the running batch are held in memory, and pieces take turns on one core. A batch
of 100,000 jobs and 500,000 steps runs in about 3 s and 500 MB, and one ten times as large in about
30 s and 5 GB. Planning it takes about as long, unless the cycles are long: explaining 100,000
random transfers takes 30 s or more and prints 140 MB, where `plan --job NAME` explains just one.
100,000 payments whose cycles go through shared totals and one long job are planned in a second.
100,000 jobs that add to one total, beside as many that read it, run in about a second.

The disk that a store needs grows in step with the batch, the records and the variables that are
still to be read. It's up to about five times their size, since a checkpoint replaces the log when
that has grown by twice as much. A 10 MB report of 300,000 appends needs 150 MB, or up to 230 MB
just after a kill, and takes about 8 s. One of 100,000 takes about a second: each sync saves the
whole of every value that has changed, so a larger `--sync-every` is quicker.

A variable's value is dropped after the last step that reads it. So a variable for each line of a
report costs about as much as one for all of them.

## The code

`batch_syntax` reads `jobs`, and `admission` checks them. `conflicts`, `cycles` and `chopping` cut
them, and `evidence` and `plan` explain that. `scheduler` runs the pieces under `locks` and commits
them to the `ledger`, which `store` keeps in a write-ahead log, with `receipts` beside it. `runner` ties
those together. `scratch` finds where a variable can be forgotten, and `passages` lets texts share memory.
`contributions` says what `add`, `raise` and `lower` do to a value.

`conflict_graph` and `typing` define the terms that the claims use, and src/proofs has the lemmas.
The tests' generated batches and their models are in `sketches` and `stories`.
