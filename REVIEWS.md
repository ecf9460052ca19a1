# Reviews

## 2027-01-07, at 6dd6dd3
One bug, in the speed of `plan`. No wrong record, panic or deadlock was found.

### Bug: `plan` takes minutes on a night with two shared totals
Input: 100,000 payments, half at one branch and half at another, and a job that writes the letters.

    n = 100000
    print('batch night')
    for i in range(n):
        print(f'job pay{i}')
        print(f'set fees.{2*i//n} = fees.{2*i//n} + 1')
        print(f'set balance.{i} = balance.{i} - 1')
    print('job letters')
    for i in range(n):
        print(f'set letter.{i} = "You hold {{balance.{i}}}."')

Save what that Python prints as night.jobs, and run `tmp/main plan night.jobs | wc`.

Right answer: the plan, in seconds. README.md says that planning takes about as long as running
"unless the cycles are long". These have about three conflicts each, and `run` does the batch in
0.9 s. Nor is it the printing, since a 1 GB plan of another batch takes 1.4 s.

What it did: took 345 s, to print 51 MB. The time grows as the square: 2.3 s for 10,000 payments,
9.3 s for 20,000 and 43 s for 40,000. `plan --job` takes 0.2 s.

### For the owner to decide
NOTES.md or README.md already gives the first four. Each was tried, and could hurt an operator.
- **A log that's cut short loses finished batches with no warning.** After three batches, log.0 was
  cut back to the end of the first, as by an incomplete copy. `status` and `show` gave the old state
  with exit code 0. The next batch ran on it without a word, and left `fees` at 10 in place of 30.
  If the cut is inside an entry, `run` mentions it, but `status` and `show` still don't.
- **One runaway job holds up its store for good.** `set x = 3` and 40 lines of `set x = x * x` are
  admitted. Once that run is killed, every other batch is refused, and nothing abandons this one.
- **A growing report can fill the disk.** A 10 MB report of 300,000 appends had 1.6 GB of log.
- **So can a plan.** A ring of 3,000 transfers prints 1 GB.
- **Comparing two long texts is slow, even if their first bytes differ.** 100,000 jobs that begin
  with `give up if report == previous`, on reports of 5 MB, take 25 s.
- **A lone carriage return doesn't end a comment.** In a file with mixed line ends,
  `set a = 1 # note<CR>give up if a == 1` loses its second step with no warning.

### Tried, and found right
- 34,000 generated batches of up to 5 jobs, with every kind of step, zero divisors and names such as
  `to` and `job`, each planned, and run with stops. The records and the give-ups always matched some
  order of the whole jobs, in a model written for this review.
- 6,000 quotients built from known answers, with all signs and up to 15,000 digits.
- Odd text: `#`, `}` and control characters in a text, CRLF, bad UTF-8, `1.5`, `1,000`, `/ 00`, an
  empty batch, two batches in one file, and a batch from a pipe.
- Size: 100,000 jobs in several shapes, a step that reads 100,000 records, divisions nested 100,000
  deep, a dividend of 2,000,000 digits, and a store of 5 GB, which needs 15 GB of memory to open.
- Real kills, four runs racing to create a store, and a second run and readers beside a busy one.
- Each of a store's files removed, emptied or cut short, before and after a checkpoint. Each byte of
  a small log changed. Files moved, replaced or overwritten during a run. All were refused or gave
  the right records, but for the lost end above.
- A store through a link, one inside another, and a folder with someone else's log.0 or log.1.
