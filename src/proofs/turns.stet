// Proves that a turn leaves every job what its next step counts on. A job's commit can only replace
// a record with a value of the same kind, so it takes nothing from the others.
part of scheduler

// Where a job is among its steps, once it's this many steps into its next piece.
spec fn position_of(progress: Progress, steps_done: Int) -> Int {
  progress.job.start_of(progress.pieces_done) + steps_done
}

// The names that it can count on there.
spec fn scope_of(progress: Progress, steps_done: Int, typing: Typing) -> Kinds {
  scope_at(progress.job.steps(), position_of(progress, steps_done), typing.stored)
}

// Each of those has a value of its kind, unless it's a variable that the job won't read again.
spec fn is_supplied(
  progress: Progress,
  steps_done: Int,
  changes: Changes,
  records: Map<Text, Value>,
  typing: Typing,
) -> Bool {
  every name, kind in scope_of(progress, steps_done, typing).of {
    (name is :variable(variable)
        and not is_needed(progress.job.steps(), position_of(progress, steps_done), variable))
      or look_up(name, changes, progress.variables, records)?.kind() == kind
  }
}

spec fn is_typed_job(progress: Progress, typing: Typing) -> Bool {
  typing.admits(progress.job.steps(), progress.job.steps().size)
    and are_last_uses_of(progress.last_uses, progress.job)
}

// Every job's steps are typed, and the ledger has all that its next piece counts on.
pub spec fn can_go_on(ledger: Ledger, typing: Typing) -> Bool {
  typing.allows(ledger.records) and every progress in ledger.open_jobs() {
    is_typed_job(progress, typing) and is_supplied(progress, 0, Changes {}, ledger.records, typing)
  }
}

// So do the pieces that are under way. It doesn't matter which jobs are ready, or in what order.
pub spec fn Scheduler.is_typed(self, ledger: Ledger, typing: Typing) -> Bool {
  can_go_on(ledger, typing) and every job, attempt in @attempts {
    ledger.open_jobs().get(job) is some(progress) and attempt.fits(progress, ledger.records, typing)
  }
}

spec fn Attempt.fits(self, progress: Progress, records: Map<Text, Value>, typing: Typing) -> Bool {
  typing.allows(@changes.records)
    and is_supplied(progress, @steps_done, @changes, records, typing)
    and shares_only_numbers(@needs, typing)
    and @replaces_forgotten(progress)
}

// The commit will forget each variable that these steps were the last to use. If one is read later,
// it was set again.
spec fn Attempt.replaces_forgotten(self, progress: Progress) -> Bool {
  every variable: Text {
    if progress.last_uses.has(progress.pieces_done, @steps_done, variable)
        and is_needed(progress.job.steps(), position_of(progress, @steps_done), variable) {
      @changes.variables.has(variable)
    }
  }
}

// The step is typed where the attempt has got to, and has all that it reads.
spec fn can_run(
  step: Step,
  attempt: Attempt,
  progress: Progress,
  records: Map<Text, Value>,
  typing: Typing,
) -> Bool {
  scope = scope_of(progress, attempt.steps_done, typing)
  is_typed(step.action, scope, typing.settled)
    and provides(scope, step, attempt.changes, progress.variables, records)
}

// The attempt has run all the steps of the job's next piece.
spec fn Attempt.is_complete(self, job: Size, ledger: Ledger, typing: Typing) -> Bool {
  ledger.open_jobs().get(job) is some(progress)
    and progress.job.pieces.get(progress.pieces_done)?.size == @steps_done
    and @fits(progress, ledger.records, typing)
}

spec fn contributes_to_numbers(steps: [Step], typing: Typing) -> Bool {
  every step in steps {
    if step.action is :contribute(record, _, _) { typing.settled.get(record) == Kind.number }
  }
}

proof fn totals_are_numbers(job: ChoppedJob, piece: Int, typing: Typing) {
  require 0 <= piece < job.pieces.size, typing.admits(job.steps(), job.steps().size)
  claim contributes_to_numbers(job.pieces[piece], typing)
}

proof fn step_keeps_types(
  progress: Progress,
  was: Attempt,
  ran: Changes,
  now: Attempt,
  records: Map<Text, Value>,
  typing: Typing,
) {
  spec piece = progress.job.pieces[progress.pieces_done]
  spec scope = scope_of(progress, was.steps_done, typing)

  require progress.pieces_done < progress.job.pieces.size, was.steps_done < piece.size
  require is_typed(piece[was.steps_done].action, scope, typing.settled)
  require was.fits(progress, records, typing), now.steps_done == was.steps_done + 1
  require identical(now.needs, was.needs)
  require has_run(piece[was.steps_done], scope, was.changes, ran)
  require are_last_uses_of(progress.last_uses, progress.job),
    identical(now.changes.records, ran.records)
  require every variable: Text {
    progress.last_uses.at_step(progress.pieces_done, was.steps_done).has(variable)
      or now.changes.variables.get(variable) == ran.variables.get(variable)
  }

  claim now.fits(progress, records, typing)

  piece_is_in_place(progress.job, progress.pieces_done, was.steps_done)
  step = piece[was.steps_done]
  prove identical(scope_of(progress, now.steps_done, typing), scope_after(step.action, scope))
  prove every variable: Text {
    if is_needed(progress.job.steps(), position_of(progress, now.steps_done), variable) {
      step.assigns(variable)
        or is_needed(progress.job.steps(), position_of(progress, was.steps_done), variable)
    }
  }
}

// The attempts differ at most in the locks that they have.
spec fn has_same_work(was: Map<Size, Attempt>, now: Map<Size, Attempt>) -> Bool {
  every job, attempt in now {
    was.get(job) is some(earlier)
      and earlier.steps_done == attempt.steps_done
      and identical(earlier.changes, attempt.changes)
      and identical(earlier.needs, attempt.needs)
  }
}

spec fn keeps_kinds(was: Map<Text, Value>, now: Map<Text, Value>) -> Bool {
  every record, value in was { now.get(record)?.kind() == value.kind() }
}

proof fn stays_supplied(was: Map<Text, Value>, now: Map<Text, Value>, typing: Typing) {
  require keeps_kinds(was, now)
  claim every progress: Progress, steps_done: Int, changes: Changes {
    if is_supplied(progress, steps_done, changes, was, typing) {
      is_supplied(progress, steps_done, changes, now, typing)
    }
  }
}

// `rest` is the scheduler without the attempt that has ended.
proof fn ending_keeps_types(
  rest: Scheduler,
  was: Ledger,
  now: Ledger,
  end: PieceEnd,
  attempt: Attempt,
  typing: Typing,
) {
  require rest.is_typed(was, typing), not rest.attempts.has(end.job), was.is_due(end)

  spec progress = was.open_jobs()[end.job]

  require end.ending is :gave_up(_) or attempt.fits(progress, was.records, typing)
  require now.open_jobs().size == was.open_jobs().size
  require has_advanced(progress, now.open_jobs()[end.job], end.ending)
  require every other, earlier in was.open_jobs() {
    other == end.job or identical(now.open_jobs()[other], earlier)
  }

  require match end.ending {
    :gave_up(_) => identical(now.records, was.records)
    :committed(changes) => identical(changes.variables, attempt.changes.variables)
      and has_same_kinds(attempt.changes.records, changes.records)
      and attempt.steps_done == progress.job.pieces[end.piece].size
      and is_overlay(now.records, changes.records, was.records)
  }

  claim rest.is_typed(now, typing)

  stays_supplied(was.records, now.records, typing)
  piece_is_in_place(progress.job, end.piece, 0)
  prove typing.allows(now.records)
  next = now.open_jobs()[end.job]
  prove is_supplied(next, 0, Changes {}, now.records, typing)
  prove can_go_on(now, typing)
}
