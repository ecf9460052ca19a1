# Reviews

## 2027-01-07, at 6dd6dd3
One bug, in the speed of `plan`. No wrong record, panic or deadlock was found.

### Bug: `plan` takes minutes on a night with two shared totals
Input: 100,000 payments, half at one branch and half at another, and a job that writes the letters.

    n = 100000
    print('batch night')
    for i in range(n):
        print(f'job pay{i}')
        print(f'set fees.{2*i//n} = fees.{2*i//n} + 1')
        print(f'set balance.{i} = balance.{i} - 1')
    print('job letters')
    for i in range(n):
        print(f'set letter.{i} = "You hold {{balance.{i}}}."')

Save what that Python prints as night.jobs, and run `tmp/main plan night.jobs | wc`.

Right answer: the plan, in seconds. README.md says that planning takes about as long as running
"unless the cycles are long". These have about three conflicts each, and `run` does the batch in
0.9 s. Nor is it the printing, since a 1 GB plan of another batch takes 1.4 s.

What it did: took 345 s, to print 51 MB. The time grows as the square: 2.3 s for 10,000 payments,
9.3 s for 20,000 and 43 s for 40,000. `plan --job` takes 0.2 s.

### For the owner to decide
NOTES.md or README.md already gives the first four. Each was tried, and could hurt an operator.
- **A log that's cut short loses finished batches with no warning.** After three batches, log.0 was
  cut back to the end of the first, as by an incomplete copy. `status` and `show` gave the old state
  with exit code 0. The next batch ran on it without a word, and left `fees` at 10 in place of 30.
  If the cut is inside an entry, `run` mentions it, but `status` and `show` still don't.
- **One runaway job holds up its store for good.** `set x = 3` and 40 lines of `set x = x * x` are
  admitted. Once that run is killed, every other batch is refused, and nothing abandons this one.
- **A growing report can fill the disk.** A 10 MB report of 300,000 appends had 1.6 GB of log.
- **So can a plan.** A ring of 3,000 transfers prints 1 GB.
- **Comparing two long texts is slow, even if their first bytes differ.** 100,000 jobs that begin
  with `give up if report == previous`, on reports of 5 MB, take 25 s.
- **A lone carriage return doesn't end a comment.** In a file with mixed line ends,
  `set a = 1 # note<CR>give up if a == 1` loses its second step with no warning.

### Tried, and found right
- 34,000 generated batches of up to 5 jobs, with every kind of step, zero divisors and names such as
  `to` and `job`, each planned, and run with stops. The records and the give-ups always matched some
  order of the whole jobs, in a model written for this review.
- 6,000 quotients built from known answers, with all signs and up to 15,000 digits.
- Odd text: `#`, `}` and control characters in a text, CRLF, bad UTF-8, `1.5`, `1,000`, `/ 00`, an
  empty batch, two batches in one file, and a batch from a pipe.
- Size: 100,000 jobs in several shapes, a step that reads 100,000 records, divisions nested 100,000
  deep, a dividend of 2,000,000 digits, and a store of 5 GB, which needs 15 GB of memory to open.
- Real kills, four runs racing to create a store, and a second run and readers beside a busy one.
- Each of a store's files removed, emptied or cut short, before and after a checkpoint. Each byte of
  a small log changed. Files moved, replaced or overwritten during a run. All were refused or gave
  the right records, but for the lost end above.
- A store through a link, one inside another, and a folder with someone else's log.0 or log.1.

## 2027-01-07, second review, at 437740a
One new bug, in the time, disk and memory that `run` needs. No wrong record, panic or deadlock was
found. The code hasn't changed since the review above, so its bug in `plan` is still open.

### Bug: a 1.3 MB report takes 73 s and 26 GB of disk if each line has a variable of its own
Input: one job that adds a line to a report for each customer, by way of a variable that's numbered
for that customer, as a script might write it.

    n = 40000
    print('batch night\njob report\nset report = ""')
    for i in range(n):
        print(f'let draft.{i} = "{{report}}customer {i} holds 100 pounds\\n"')
        print(f'set report = draft.{i}')

Save what that Python prints as night.jobs, and run `tmp/main run tmp/db night.jobs`. Mind the
disk: n = 10000 is enough to see it.

Right answer: the report, in about a second. README.md gives that, and 170 MB of disk, for 100,000
appends. Each variable is read once, by the next line. With `draft` in place of every `draft.{i}`,
the same report takes 0.4 s and 113 MB of log.

What it did: the report is right, but the time and the log grow as the square.

| Lines  | Time  | Log    | Memory | Memory to resume near the end |
|--------|-------|--------|--------|-------------------------------|
| 10,000 | 4.8 s | 1.6 GB | 0.6 GB | 1.9 GB                        |
| 20,000 | 20 s  | 6.4 GB | 1.2 GB | 7.0 GB                        |
| 40,000 | 73 s  | 26 GB  | 2.4 GB | not tried                     |

The last column is after `--stop-after`, and `status` needs as much. With one variable it's 0.02 GB.
So a run that fits in memory may not fit when it's resumed, and its store would then take no other
batch. README.md's remedy for a growing log doesn't help: with `--sync-every 1000000`, the 20,000
lines take 19 s and 13 GB of memory.

### For the owner to decide
- **One bad sector can lose several finished batches with no warning.** This is NOTES.md's damage
  that no sound entry follows, and it needs no cut. Overwriting the last 512-byte sector of a log
  made `status` give an earlier state with exit code 0. A one-step batch takes under 200 bytes.

### Tried, and found right
- 2,500 generated batches of 25 to 150 jobs, against a model written for this review. Each cut agreed
  with a plain search, and each rejected cut was explained, by 100,000 real cycles in all. After runs
  with stops, the records and the give-ups matched a one-at-a-time order.
- 4,000 generated batches through builds from before each of the last two tickets (ee11c2b and
  b7a0928). Plans, traces and records were the same, even when one version resumed the other's batch.
- 2,000 nights on one store, beside three readers, through many checkpoints. No `show` was stale or
  half done, and the log stayed small. 3% of the reads were told that the store was in use.
- About 1,000 real kills in batches that write 40 MB each, beside two readers. One log entry, and one
  checkpoint, of over 4 GiB.
- SIGINT, SIGTERM and SIGHUP. A run suspended for two minutes, and a pipe in or out stalled as long.
  Closed standard streams, output to a full device, and limits on a file's size.
- Each earlier sector of a log overwritten, which was refused. A store's two files swapped, or taken
  from different nights, which was refused or gave the whole state of one of those nights.
- 22 more large shapes, mostly of 100,000 jobs or variables, in `plan` and `run`. None took over 5 s.
- Odd paths and names: a batch through a link, a store called `run`, `.` or `-d`, a path that isn't
  UTF-8, a job called `--help`, and `show` piped back into `run` on the same store.
