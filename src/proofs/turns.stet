// Proves that a turn leaves every job what its next step counts on. A job's commit can only replace
// a record with a value of the same kind, so it takes nothing from the others.
part of scheduler

proof fn next_step_is_typed(progress: Progress, steps_done: Int, typing: Typing) {
  spec piece = progress.job.pieces[progress.pieces_done]

  require progress.pieces_done < progress.job.pieces.size, 0 <= steps_done < piece.size
  require typing.admits(progress.job.steps(), progress.job.steps().size)

  spec scope = scope_of(progress, steps_done, typing)
  claim is_typed(piece[steps_done].action, scope, typing.settled)
  claim identical(
    scope_of(progress, steps_done + 1, typing),
    scope_after(piece[steps_done].action, scope),
  )

  piece_is_in_place(progress.job, progress.pieces_done, steps_done)
}

// The attempts differ at most in the locks that they have.
spec fn has_same_work(was: Map<Size, Attempt>, now: Map<Size, Attempt>) -> Bool {
  every job, attempt in now {
    was.get(job) is some(earlier)
      and earlier.steps_done == attempt.steps_done
      and identical(earlier.changes, attempt.changes)
  }
}

spec fn keeps_kinds(was: Map<Text, Value>, now: Map<Text, Value>) -> Bool {
  every record, value in was { now.get(record)?.kind() == value.kind() }
}

proof fn still_provides(was: Map<Text, Value>, now: Map<Text, Value>) {
  require keeps_kinds(was, now)
  claim every scope: Kinds, changes: Changes, variables: Map<Text, Value> {
    if provides(scope, changes, variables, was) { provides(scope, changes, variables, now) }
  }
}

// `rest` is the scheduler without the attempt that has ended.
proof fn ending_keeps_types(
  rest: Scheduler,
  was: Ledger,
  now: Ledger,
  end: PieceEnd,
  attempt: Attempt,
  typing: Typing,
) {
  require rest.is_typed(was, typing), not rest.attempts.has(end.job), was.is_due(end)

  spec progress = was.open_jobs()[end.job]

  require attempt.fits(progress, was.records, typing)
  require now.open_jobs().size == was.open_jobs().size
  require has_advanced(progress, now.open_jobs()[end.job], end.ending)
  require every other, earlier in was.open_jobs() {
    other == end.job or identical(now.open_jobs()[other], earlier)
  }

  require match end.ending {
    :gave_up(_) => identical(now.records, was.records)
    :committed(changes) => identical(changes, attempt.changes)
      and attempt.steps_done == progress.job.pieces[end.piece].size
      and is_overlay(now.records, changes.records, was.records)
  }

  claim rest.is_typed(now, typing)

  still_provides(was.records, now.records)
  piece_is_in_place(progress.job, end.piece, 0)
  prove typing.allows(now.records)
  next = now.open_jobs()[end.job]
  prove provides(scope_of(next, 0, typing), Changes {}, next.variables, now.records)
  prove can_go_on(now, typing)
}
