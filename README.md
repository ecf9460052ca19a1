# chop

chop runs overnight jobs, such as transfers, letters and reports, on records that it keeps in files.
A long job would usually block the others until it had ended. chop cuts each job into shorter runs
of steps, called *pieces*, so that the jobs can take turns. Each piece *commits* by itself, which
makes its changes final and lets other jobs see them.

It only cuts a job where the other jobs can't tell. So the final records are what running the whole
jobs one at a time, in some order, would have left. If it's killed, it can resume where it was.

## A first run

A *record* is a named number or text, and a *store* is a folder that holds records. You write jobs
in a file, which is called a *batch*. The batch in examples/opening.jobs has one job, and each line
of that job is a *step*:

    batch opening

    job open-accounts
      set name.ann = "Ann"
      set name.bob = "Bob"
      set balance.ann = 100
      set balance.bob = 20
      set savings.ann = 5000

Run `stet build` in this folder, which writes the program to tmp/main. Then run that batch, which
creates the store tmp/db. The other examples on this page go on with the same store.

    $ tmp/main run tmp/db examples/opening.jobs
    journal: log wasn't in tmp/db, so a new empty one was created there
    batch opening finished: 1 job done, 0 gave up, 5 pieces committed

The batch in examples/night.jobs has four jobs: a transfer, a report, some interest and a reminder.
A job can *give up*, which undoes all that it did. The reminder does, since Bob isn't overdrawn.

    $ tmp/main run tmp/db examples/night.jobs
    batch 2027-01-07 finished: 3 jobs done, 1 gave up, 8 pieces committed
      job reminder gave up at line 21
    $ tmp/main show tmp/db
    balance.ann = 70
    balance.bob = 50
    letter.ann = "Dear Ann,\nyour savings earned 100."
    name.ann = "Ann"
    name.bob = "Bob"
    report = "We hold 5220."
    savings.ann = 5100
    $ tmp/main show tmp/db letter.ann
    Dear Ann,
    your savings earned 100.

The commands are `run`, `show`, `plan`, `status` and `resume`. To list the options of one, put
`--help` after it. For example, `run` takes `--trace`, which prints each step, wait and commit.

## Writing jobs

A file has `batch NAME`, and then jobs. A job has `job NAME`, and then a step on each line. The
records that a step reads and writes are the ones that it names.

    batch tuesday

    job charge-ann
      give up if balance.ann < 10                # ends the job, and undoes all that it did
      let fee = balance.ann * 2 / 100            # sets a variable, which only this job sees
      set balance.ann = balance.ann - fee        # writes a record, and creates it if it's new
      set letter.ann = "Dear {name.ann},\nwe charged you {fee}."

- A name is a variable from its `let` to the end of the job, and otherwise a record. It begins with
  an ASCII letter, and goes on with letters, digits, `_` and `.`. A job's or a batch's name may
  have those and `-` in any order.
- Numbers are whole and of any size, with `+`, `-`, `*`, `/` and parentheses. `*` and `/` bind
  equally and go from left to right. Division rounds toward zero, so `7 / -2` is -3.
- A text may hold `{name}`, and the escapes `\n`, `\"`, `\\` and `\{`.
- Outside a text, `#` begins a comment. Lines end with LF or CRLF. A lone carriage return looks like
  a line's end in some editors, so a file is refused if a comment goes on after one with anything
  but spaces, tabs or more carriage returns.
- `==`, `!=`, `<`, `<=`, `>` and `>=` compare two numbers, or two texts by their bytes.
- A job may only read a record that's in the store already, or that it has changed itself. A
  record stays a number or stays a text.

`run` checks all of those rules before any job starts, and either refuses the whole batch or
*admits* it. A job of an admitted batch can only stop early at a `give up if` or a zero divisor.

## Where a job is cut

A job's steps always run in the order that they're written. chop cuts between every two of them,
unless it finds one of these reasons not to:

- **A later step may give up.** A committed piece can't be undone, so that step and all of those
  before it stay in the job's first piece.
- **Other jobs could tell.** Two steps of different jobs *conflict* if they use the same record and
  their order matters, as when one writes it and the other reads it. If a chain of conflicts leads
  from one step of a job, through other jobs, to another of its steps, that makes a *cycle*. Those
  two steps stay in one piece, with all of the steps between them.

`plan` prints each job's pieces and those reasons, and runs nothing. Here the transfer takes from
Ann in line 5 and pays Bob in line 6. With a cut between them, the report could miss the money.

    $ tmp/main plan examples/night.jobs --job transfer
    job transfer: 2 pieces
      piece 1: line 4
      piece 2: lines 5-6
        no cut between lines 5 and 6: it would close this cycle
          conflict on balance.ann: transfer line 5 writes, report line 9 reads
          same job: report lines 9 and 10
          conflict on balance.bob: report line 10 reads, transfer line 6 writes
          same job: transfer lines 6 and 5

A piece locks the records that it uses until it ends, and any piece that conflicts with it waits.

## Shared totals, highs and lows

When many jobs keep up one figure, such as the fees taken or the largest payment, use these steps
in place of `set`:

    add VALUE to RECORD        # adds the value, which may be negative
    raise RECORD to VALUE      # keeps the larger of the two
    lower RECORD to VALUE      # keeps the smaller

Nobody can tell in which order fees were added, so jobs that all add to a record don't conflict on
it, and their pieces don't wait for each other. The same goes for jobs that all raise it, or all
lower it. This is examples/fees.jobs:

    batch fees

    job letters
      set letter.ann = "You hold {balance.ann}."
      set letter.bob = "You hold {balance.bob}."

    job pay-ann
      set balance.ann = balance.ann - 32
      add 2 to fees
      raise largest to 30

    job pay-bob
      set balance.bob = balance.bob - 11
      add 1 to fees
      raise largest to 10

Every step there is a piece of its own. With `set fees = fees + 2` and `set fees = fees + 1`, a
cycle would run through both payments, and the letters would be one piece. A `set` always writes,
whatever its expression.

- VALUE is any expression that gives a number. RECORD can't be a variable, a text in the store, or
  a record that the batch makes a text.
- A record that doesn't exist is created with the value. The job may then read it, and sees its own
  changes. Other jobs can read it from the next batch on.
- A job that gives up contributes nothing, and what the others contributed stays.
- Different uses still conflict, as when one job adds to a record and another reads or raises it.
  So a report that reads `fees` can hold the payments together again. If it needn't run beside
  them, put it in the next batch.
- A step whose VALUE reads its own RECORD, as in `add fees to fees`, writes it. A piece that uses a
  record in two ways, as by adding to it and then checking it in a `give up if`, has it alone.

## Averages and shares

A divisor may be a record, a variable, a negative number or an expression in parentheses. The batch
in examples/day.jobs keeps up some totals, as by `add 30 to paid` and `add 1 to payments`. Then
examples/average.jobs works out their averages:

    batch average

    job payments
      let each = paid / payments
      set report.paid = "Average payment: {each}"

    job refunds
      set average.refund = refunded / refunds

If a divisor comes to zero, its job gives up at that line and changes nothing. The others go on, so
a day without refunds ends like this:

    $ tmp/main run tmp/db examples/day.jobs
    batch day finished: 3 jobs done, 0 gave up, 6 pieces committed
    $ tmp/main run tmp/db examples/average.jobs
    batch average finished: 1 job done, 1 gave up, 2 pieces committed
      job refunds gave up at line 8
    $ tmp/main show tmp/db report.paid
    Average payment: 20

- Quotients are whole, so multiply first for a share, as in `100 * paid.ann / paid`.
- A step that divides by a record or a variable may give up, so it and all the steps before it are
  in the job's first piece. Put it early in a long job. Dividing by `100` or `-2` holds back no cut.
- A zero in digits straight after the `/` is refused by `plan` and `run`.

## Stopping and resuming

After a kill or a power cut, use `resume` or repeat the same `run`. You can try that with
`--stop-after`, which stops after that many pieces. `status` shows how far each job has got.

    $ tmp/main run tmp/db examples/fees.jobs --stop-after 3
    batch fees is unfinished: 0 jobs done, 0 gave up, 3 left, 3 pieces committed
    chop: stopped early, so resume this batch later
    $ tmp/main status tmp/db
    batch opening finished: 1 job done, 0 gave up, 5 pieces committed
    batch 2027-01-07 finished: 3 jobs done, 1 gave up, 8 pieces committed
      job reminder gave up at line 21
    batch day finished: 3 jobs done, 0 gave up, 6 pieces committed
    batch average finished: 1 job done, 1 gave up, 2 pieces committed
      job refunds gave up at line 8
    batch fees is unfinished: 0 jobs done, 0 gave up, 3 left, 3 pieces committed
      job letters has committed 1 of 2 pieces
      job pay-ann has committed 1 of 3 pieces
      job pay-bob has committed 1 of 3 pieces
    $ tmp/main resume tmp/db
    batch fees finished: 3 jobs done, 0 gave up, 8 pieces committed

- A store remembers each batch by its name, so repeating `run` never does anything twice. The file
  has to be the same, byte for byte, and any other file with that batch's name is refused.
- A store takes no other batch until this one has finished, since a cut is only safe among the jobs
  that it was worked out for.
- `show` is refused in the middle of a batch. With `--partial`, it prints the records as the
  committed pieces have left them.
- Pieces are synced to disk in groups of 1,000, or of `--sync-every`. A kill loses at most the
  latest group, whole, and those pieces run again.

## Exit codes

| Code | Meaning |
|-|-|
| 0 | The command succeeded, even if some jobs gave up. |
| 1 | The batch or the request was refused. |
| 2 | The command line is wrong, or the batch's file can't be read. |
| 3 | The store or the output failed, or the store is in use or has lost work. |
| 4 | `--stop-after` left the batch unfinished. |
| 141 | A closed pipe, as after `head`, ended the command like a kill. |

## If finished work is missing

A store keeps a log of its changes in the files `log.0` and `log.1`, and lists its finished batches
in a third, `receipts`. If the log has lost one of those batches, as through an incomplete copy or a
bad sector, `run`, `resume`, `status` and `show` all exit with 3, run nothing and say what's gone:

    chop: finished work is missing: the store's log has lost monday, tuesday. Restore the whole ...

They refuse a store whose `receipts` are damaged too. There are two ways to go on:
- Restore the whole folder from a good copy. One file may not be enough, since `run` and `resume`
  tidy a damaged log as they open it.
- Accept the earlier state, by removing the file `receipts`. `status` then shows what's left, and
  the lost batches can be run again. That doesn't help a log that's itself refused as damaged.

These losses can't be noticed:
- The whole store was replaced by an older copy, or `receipts` was removed or replaced by an older
  copy along with the log. So copy all of a store's files, while nothing is running.
- The log has only lost work of a batch that hadn't finished. That looks like a power cut, and
  `resume` or the same `run` does the work again.
- The store has no `receipts` yet, because only earlier versions have written to it. Its next `run`
  or `resume` adds them.

## Speed and size

The records and the running batch are held in memory, and pieces take turns on one core. A batch
of 100,000 jobs and 500,000 steps runs in about 3 s and 500 MB, and one ten times as large in about
30 s and 5 GB. Planning it takes about as long, unless the cycles are long: explaining 100,000
random transfers takes 30 s or more and prints 140 MB, where `plan --job NAME` explains just one.
100,000 payments whose cycles go through shared totals and one long job are planned in a second.
100,000 jobs that add to one total, beside as many that read it, run in about a second.

The disk that a store needs grows in step with the batch, the records and the variables that are
still to be read. It's up to about five times their size. When the log has grown by twice as much,
it's replaced by a *checkpoint*, which is one copy of all that. A 10 MB report of 300,000 appends
needs 150 MB, or up to 230 MB just after a kill, and takes about 8 s. One of 100,000 takes about a
second: each sync saves the whole of every value that has changed, so a larger `--sync-every` is
quicker.

A variable's value is forgotten after the last step that reads it. So a variable for each line of a
report costs about as much as one for all of them.

Comparing two very long texts is slow, even if they differ in their first byte. 100,000 jobs that
begin with `give up if report == previous` take about 25 s if both reports are 5 MB.

## What's proved, and what's only tested

What's proved holds for every input. What's tested has been tried on examples and generated batches.
The two main promises are only tested as a whole, though parts of each are proved below:

- The final records equal a one-at-a-time run of the whole jobs.
- Each piece takes effect exactly once, even after a kill.

All of the proofs are about the store's state in memory, and not about its files. They don't say
that the program never panics or runs out of memory, or that a run ends. They take the claims of
Stet's own libraries as given, such as those for graphs and for large numbers. To check it all, run
`stet prove --thorough` and `stet test --thorough --scripts`.

### Cutting jobs

Proved:
- A job's pieces are its steps, each once and in order.
- No piece but the first has a step that may give up, and a job only gives up in its first piece.
- `run` never makes a cut that leaves a cycle with both a conflict and a link between two pieces of
  one job. No step's record, no conflict and no cycle is overlooked.
- So in whatever order whole pieces take effect, their conflicts never put jobs in a ring, such as
  A before B and B before A.
- A job is cut everywhere, except before a step that counts as one that may give up, or within a
  cycle that was found.

Only tested:
- With no such ring, the records equal a one-at-a-time run, as the usual theory says.
- The reasons for rejecting a cut are real, and `run` makes all of the other cuts. They agree with a
  plain search of the conflicts, and each line of a plan is true of its batch.

Checked on every call:
- Each conflict in an explanation is between two jobs on one record, which one writes or which they
  use in different ways.

### Running steps

Proved:
- Once `run` has admitted a batch, no step meets a missing name or a value of the wrong kind, in
  any order of the jobs, or after resuming.
- Dividing two numbers gives the exact quotient, rounded toward zero, unless the divisor is zero.
- `add`, `raise` and `lower` give the exact sum, the larger and the smaller of two numbers, or the
  value itself for a new record. Two of one kind give the same in either order, or if they're
  combined first.
- Joining two texts gives the bytes of one and then the other.
- No variable is forgotten while a later step still reads it.

Only tested:
- A batch's file is read rightly, and the output is right.
- Good batches are admitted. One is refused just when a model finds a step that could get stuck.
- A step does that arithmetic and joining on the right values.
- A job gives up just when its `give up if` holds or a divisor is zero.
- Each `add`, `raise` and `lower` reaches its record exactly once.
- Every variable that won't be read again is forgotten.

### Sharing records

Proved:
- A lock only lets two jobs hold it at once if both read, both add, both raise or both lower.
- Jobs get a lock in the order that they asked, and keep it until they release it. The first in line
  never waits for a lock that it could share.

Only tested:
- The engine uses the locks rightly, so each piece takes effect whole and every job gets its turn.
  Generated batches run in random interleavings with restarts, and never deadlock. They add to,
  raise and lower records, and have divisors that come to zero.
- Those of up to 4 jobs are compared with every order of the whole jobs.
- Those of up to 24 also have texts, new records and several variables. They're compared with a
  model that runs the whole jobs in the order that their conflicts imply.

Checked on every call:
- Every step's use of a record is under its lock.

### Committing and resuming

Proved:
- The store accepts a job's next piece and no other, so no piece commits twice or out of order.
- A commit sets just the records that it's handed, and giving up sets none.
- A batch only finishes when each job has given up or committed all of its pieces. None begins
  while another is unfinished, or under the name of one that has finished.
- `run` only treats a file as a batch that the store has already if both the batch's name and the
  file's SHA-256 match.
- A run takes no further step while `--sync-every` pieces are waiting to be saved, and leaves none
  waiting when it ends normally.
- `show` prints no record while a batch is unfinished, unless it's given `--partial`.

Only tested:
- The state is saved whole and reads back as it was, and a commit is only printed once it's on disk.
- Each piece takes effect once, and what was reported stays. That's tried with simulated kills,
  power cuts, disk failures and simultaneous runs, including during a checkpoint, and with real
  kills in a batch of 100,000 jobs.
- Each `add`, `raise` and `lower` counts once, and a batch with a zero divisor finishes, through
  simulated kills, power cuts and disk failures. The first is also tried with real kills in a batch
  of 200,000 jobs.
- The store's size stays in step with the batch and its values, however the batch rewrites them.
- The unfinished batches in three stores from earlier versions can be resumed.

### Noticing lost work

Proved:
- A state passes the check against the receipts just when it has every batch that they list.

Only tested:
- The receipts are written in time, and each command makes that check.
- A store that has a file missing, a byte wrong or the end of its log lost has all of its finished
  batches, or is refused. No kill, power cut, disk failure or busy run is taken for such a loss.

## The code

The modules are in src/, and `runner` ties them together.

- **Reading.** `batch_syntax` and `expression_syntax` read `jobs`, and `admission` checks them.
- **Cutting.** `conflicts`, `cycles` and `chopping` cut them. `evidence` and `plan` explain that.
- **Running.** `scheduler` gives the pieces their turns under `locks`, and commits them to the
  `ledger`. `effects` and `contributions` say what a step does, `last_uses` finds where a variable
  can be forgotten, and `passages` lets texts share memory.
- **Saving.** `store` keeps the ledger in a log of `entries`, and `checkpoints` decides when to
  replace that log. `replay` reads it back, and checks it against the `receipts`.
- **Proving.** `conflict_graph` and `typing` define the claims' terms, and src/proofs has the rest
  of them and the lemmas.

Each .tests file is named for its subject, and `readme` runs the examples on this page. The tests
share the helpers in `machine`, `accounts`, `store_files` and `in_memory`, and the generated batches
and their models in `sketches`, `stories` and `serial_orders`. The scripts in test/ run the built
program, mostly on large batches.
