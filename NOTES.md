# Notes

## Open questions
- **Which jobs count as "other jobs"?** A cut is only safe among the jobs that it was worked out
  for. So jobs come in a named batch, and a store takes no new batch until the last has finished.
  Should a job be able to join a batch that's under way? That would mean cutting less.
- **May pieces reorder a job's steps?** We assume not. When two steps are rejoined, so are all the
  steps between them.
- **May a person read the records in the middle of a batch?** A reader is not one of the jobs, and
  could tell that a job is half done. So reading is refused then, unless they ask for it.

## Rules that must always hold
1. When a batch ends, the records are what running its whole jobs one at a time, in some order,
   would have left.
2. Every step that may give up, and every step before it, is in its job's first piece. A job that
   gives up changes nothing.
3. Once a job's first piece has committed, each remaining piece takes effect exactly once and in
   order, however often the engine is killed or the command is repeated.
4. No piece reads or writes a record that another running piece writes, and pieces never wait for
   each other forever.
5. A cut is only rejected for a true reason, which the operator is told: a later step that may
   give up, or a cycle of same-job links and conflicts.
6. What the engine has reported as committed survives a kill or a power cut.

## Other rules
- The order of the jobs in a file promises nothing about which goes first. A resumed batch may
  end up in a different one-at-a-time order than an uninterrupted one.
- A job that gave up isn't tried again. To retry it, put it in a new batch.
- A batch counts as the same only if its file is, byte for byte. Any other file with that batch's
  name is refused, and `resume` needs no file.
- Pieces commit one by one, and are synced to disk in groups of 1,000, or of `--sync-every`. A
  kill loses at most the latest group, whole, and those pieces run again. Nothing is printed about
  a piece before its sync.
- A second `run` or `resume` on a store that's in use fails at once. `status` and `show` can read
  it meanwhile, though rarely they too say that it's in use.
- `plan` doesn't look at a store, so it doesn't notice a missing record or a wrong kind.
- Records are never removed, and a batch that has begun can't be abandoned, since its committed
  pieces can't be undone. Values have no size limit, so a job whose value outgrows memory holds up
  its store.
- Damage in the log is refused, except in its last entry. That looks like a power cut during a
  write, so the entry is dropped, and its work is done again.
