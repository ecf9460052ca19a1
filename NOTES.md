# Notes

## Open questions
- **Which jobs count as "other jobs"?** A cut is only safe among the jobs that it was worked out
  for. So jobs come in a named batch, and a store takes no new batch until the last has finished.
  Should a job be able to join a batch that's under way? That would mean cutting less.
- **May pieces reorder a job's steps?** We assume not. When two steps are rejoined, so are all the
  steps between them.
- **May a person read the records in the middle of a batch?** A reader is not one of the jobs, and
  could tell that a job is half done. So reading is refused then, unless they ask for it.
- **Should a value have a largest size?** We assume not. So a job whose value outgrows memory, as
  by squaring a number 40 times, can't finish after its first piece has committed. A batch that has
  begun can't be abandoned, so its store takes no other. A limit would have to refuse such a batch
  before it begins, and would refuse some that fit. Or an operator could be allowed to abandon a
  batch, which breaks rule 3.
- **Must a log that has lost its end be noticed?** We assume not, since that looks like a power cut
  during a write. A copy of a store that was cut short opens as the store was earlier, perhaps
  several batches ago, and `status` and `show` give no warning. Noticing would take a second synced
  file that says how long the log is.
- **May the log grow large during a batch?** It does if a long value changes in many groups of
  pieces, as the square of that value's length (README.md, Size). Checkpoints in the middle of a
  batch would bound it, but each would have to save all of the batch's steps again.
- **Does every rejected cut need its whole cycle?** We assume so. A ring of 3,000 transfers then has
  a plan of 1 GB. Shortening long cycles would leave the operator unable to check them.

## Rules that must always hold
1. When a batch ends, the records are what running its whole jobs one at a time, in some order,
   would have left.
2. Every step that may give up, and every step before it, is in its job's first piece. A job that
   gives up changes nothing.
3. Once a job's first piece has committed, each remaining piece takes effect exactly once and in
   order, however often the engine is killed or the command is repeated.
4. No piece reads or writes a record that another running piece writes, and pieces never wait for
   each other forever.
5. A cut is only rejected for a true reason, which the operator is told: a later step that may
   give up, or a cycle of same-job links and conflicts.
6. What the engine has reported as committed survives a kill or a power cut.

## Other rules
- The order of the jobs in a file promises nothing about which goes first. A resumed batch may
  end up in a different one-at-a-time order than an uninterrupted one.
- A job that gave up isn't tried again. To retry it, put it in a new batch.
- A batch counts as the same only if its file is, byte for byte. Any other file with that batch's
  name is refused, and `resume` needs no file.
- Pieces commit one by one, and are synced to disk in groups of 1,000, or of `--sync-every`. A
  kill loses at most the latest group, whole, and those pieces run again. No piece is said to have
  committed or given up before its sync. A trace may show the earlier steps of one that's then lost.
- A second `run` or `resume` on a store that's in use fails at once. `status` and `show` can read
  it meanwhile, though rarely they too say that it's in use.
- `plan` doesn't look at a store, so it doesn't notice a missing record or a wrong kind.
- `run` creates a missing store even if it then refuses the batch for a missing record or a wrong
  kind. It only says that the store is new if the batch begins.
- Records are never removed, and neither are the summaries of finished batches.
- Damage in the log is refused, unless no sound entry follows it. Then the end is dropped, and
  repeating the runs does that work again. Damage in a checkpoint is always refused.
- `status` and `show` sync the log before they print, so they fail on a disk that can't sync. They
  also need both of its files, while `run` and `resume` replace the spare one if it's missing.
