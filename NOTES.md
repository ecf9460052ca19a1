# Notes

## Open questions
None.

## Rules that must always hold
Two uses of a record conflict unless both read it, both add to it, both raise it or both lower it. A
step or a piece that uses a record in two ways counts as writing it.

1. When a batch ends, the records are what running its whole jobs one at a time, in some order,
   would have left.
2. A job gives up at a `give up if` that holds or a divisor that comes to zero, and then changes
   nothing. Every step that may do so, and every step before it, is in the job's first piece. So
   giving up never crashes the engine, undoes another job's work or leaves a batch unable to finish.
3. Once a job's first piece has committed, each of its pieces takes effect exactly once and in
   order, and so does each `add`, `raise` and `lower` in them. That holds however pieces overlap,
   and however often the engine is killed or the command is repeated.
4. Running pieces never conflict, and only a conflict makes a piece wait. Pieces get a record in the
   order that they asked, and never wait for each other forever.
5. A cut is only rejected for a true reason, which the operator is told: a later step that may
   give up, or a cycle of same-job links and conflicts between jobs.
6. What the engine has reported as committed survives a kill or a power cut.
7. Every quotient is the exact one, rounded toward zero.
8. A store never passes off a state from before a finished batch as current, within the limits that
   README.md gives. No kill, power cut or reading beside a busy run is taken for such a loss.

## Other rules
### Jobs and plans
- A divisor that names a record or a variable counts as one that may be zero, even after `let n = 2`
  or `give up if n == 0`, or as `(n * n + 1)`. One that's only numbers, such as `(24 * 60)`, only
  counts if it comes to zero. So `x / (0)`, `x / -0` and `x / (1 - 1)` are admitted, and give up
  when they run. The steps after them still have to be ones that `run` would admit.
- If one step contributes to a new record, by `add`, `raise` or `lower`, and another makes it a
  text, the refusal is at the later of the two, and names the contribution's line in either case.
- `plan` doesn't look at a store, so it doesn't notice a missing record or a wrong kind.
- An explanation gives its whole cycle, however long, so a ring of 3,000 transfers has a plan of
  1 GB. That cycle is a short one, but not always the shortest, and `plan --job` may show another.

### Runs
- The order of the jobs in a file promises nothing about which goes first. A resumed batch may
  end up in a different one-at-a-time order than an uninterrupted one.
- A piece that could share a record waits behind one that asked earlier and can't.
- A job that gave up isn't tried again. To retry it, put it in a new batch.
- A value has no largest size, and a batch that has begun can't be abandoned. So a job whose value
  outgrows memory, as by squaring a number 40 times, can't finish, and its store takes no other
  batch.
- A trace may show the earlier steps of a piece that a kill then loses. But no piece is said to have
  committed or given up before its sync.
- A second `run` or `resume` on a store that's in use fails at once. `status` and `show` can read
  it meanwhile, though rarely they too say that it's in use.

### Stores
- `run` creates a missing store even if it then refuses the batch for a missing record or a wrong
  kind. It only says that the store is new if the batch begins.
- Records are never removed, and neither are the summaries of finished batches.
- If a run is killed just as its batch finishes, and the log then loses only the entry that says so,
  the batch is shown as unfinished with no jobs left. None of its work is lost or done again.
- If the receipts can't be written, `run` and `resume` exit with 3 and don't report the batch.
- If a checkpoint fails, as on a full disk, the batch goes on and the log keeps growing.
- Damage in the log is refused, unless no sound entry follows it. Then the end is dropped, and the
  store is refused if that held a finished batch. Damage in a checkpoint is always refused.
- `status` and `show` sync the log before they print, so they fail on a disk that can't sync. They
  also need both of its files, while `run` and `resume` replace the spare one if it's missing.

### Earlier versions
- If an earlier version began a batch with a step hidden in a comment, `run` refuses its file, and
  `resume` finishes it as it was read then.
- An earlier version refuses a store, and leaves it unchanged, if the log holds something that came
  after it: an `add`, a `raise` or a `lower`, a divisor that may be zero, or a checkpoint from the
  middle of a batch. Versions from before `receipts` neither check nor update them.
