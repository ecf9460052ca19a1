// Proves that a turn leaves every job what its next step counts on. A job's commit can only replace
// a record with a value of the same kind, so it takes nothing from the others.
part of scheduler

// Each name in the scope that the step reads has a value of its kind.
spec fn provides(
  scope: Kinds,
  step: Step,
  changes: Changes,
  variables: Map<Text, Value>,
  records: Map<Text, Value>,
) -> Bool {
  every name, kind in scope.of {
    if step.loads(name) { look_up(name, changes, variables, records)?.kind() == kind }
  }
}

// The step has given the name that it sets a value of its kind, and has left the others alone.
spec fn has_run(step: Step, scope: Kinds, was: Changes, now: Changes) -> Bool {
  match step.action {
    :set_record(record, value) | :contribute(record, _, value) => identical(
      now.variables, was.variables,
    ) and is_set(record, value.kind_in(scope), was.records, now.records)
    :set_variable(variable, value) => identical(now.records, was.records)
      and is_set(variable, value.kind_in(scope), was.variables, now.variables)
    :give_up_if(_, _, _) => identical(now, was)
  }
}

spec fn is_set(name: Text, kind: Kind?, was: Map<Text, Value>, now: Map<Text, Value>) -> Bool {
  now.get(name)?.kind() == kind
    and every other: Text { other == name or now.get(other) == was.get(other) }
}

spec fn shares_only_numbers(needs: Map<Text, Mode>, typing: Typing) -> Bool {
  every record, mode in needs {
    if mode is :contribute(_) { typing.settled.get(record) == Kind.number }
  }
}

spec fn contributes_to_numbers(steps: [Step], typing: Typing) -> Bool {
  every step in steps {
    if step.action is :contribute(record, _, _) { typing.settled.get(record) == Kind.number }
  }
}

proof fn totals_are_numbers(job: ChoppedJob, piece: Int, typing: Typing) {
  require 0 <= piece < job.pieces.size, typing.admits(job.steps(), job.steps().size)
  claim contributes_to_numbers(job.pieces[piece], typing)
}

proof fn next_step_is_typed(
  progress: Progress,
  attempt: Attempt,
  records: Map<Text, Value>,
  typing: Typing,
) {
  spec piece = progress.job.pieces[progress.pieces_done]

  require progress.pieces_done < progress.job.pieces.size, attempt.steps_done < piece.size
  require typing.admits(progress.job.steps(), progress.job.steps().size)
  require attempt.fits(progress, records, typing)

  spec scope = scope_of(progress, attempt.steps_done, typing)
  claim is_typed(piece[attempt.steps_done].action, scope, typing.settled)
  claim provides(scope, piece[attempt.steps_done], attempt.changes, progress.variables, records)

  piece_is_in_place(progress.job, progress.pieces_done, attempt.steps_done)
}

proof fn step_keeps_types(
  progress: Progress,
  was: Attempt,
  ran: Changes,
  now: Attempt,
  records: Map<Text, Value>,
  typing: Typing,
) {
  spec piece = progress.job.pieces[progress.pieces_done]
  spec scope = scope_of(progress, was.steps_done, typing)

  require progress.pieces_done < progress.job.pieces.size, was.steps_done < piece.size
  require is_typed(piece[was.steps_done].action, scope, typing.settled)
  require was.fits(progress, records, typing), now.steps_done == was.steps_done + 1
  require identical(now.needs, was.needs)
  require has_run(piece[was.steps_done], scope, was.changes, ran)
  require are_last_uses_of(progress.last_uses, progress.job),
    identical(now.changes.records, ran.records)
  require every variable: Text {
    progress.last_uses.at_step(progress.pieces_done, was.steps_done).has(variable)
      or now.changes.variables.get(variable) == ran.variables.get(variable)
  }

  claim now.fits(progress, records, typing)

  piece_is_in_place(progress.job, progress.pieces_done, was.steps_done)
  step = piece[was.steps_done]
  prove identical(scope_of(progress, now.steps_done, typing), scope_after(step.action, scope))
  prove every variable: Text {
    if is_needed(progress.job.steps(), position_of(progress, now.steps_done), variable) {
      step.assigns(variable)
        or is_needed(progress.job.steps(), position_of(progress, was.steps_done), variable)
    }
  }
}

spec fn has_same_kinds(was: Map<Text, Value>, now: Map<Text, Value>) -> Bool {
  every record: Text { now.get(record)?.kind() == was.get(record)?.kind() }
}

// The attempts differ at most in the locks that they have.
spec fn has_same_work(was: Map<Size, Attempt>, now: Map<Size, Attempt>) -> Bool {
  every job, attempt in now {
    was.get(job) is some(earlier)
      and earlier.steps_done == attempt.steps_done
      and identical(earlier.changes, attempt.changes)
      and identical(earlier.needs, attempt.needs)
  }
}

spec fn keeps_kinds(was: Map<Text, Value>, now: Map<Text, Value>) -> Bool {
  every record, value in was { now.get(record)?.kind() == value.kind() }
}

proof fn stays_supplied(was: Map<Text, Value>, now: Map<Text, Value>, typing: Typing) {
  require keeps_kinds(was, now)
  claim every progress: Progress, steps_done: Int, changes: Changes {
    if is_supplied(progress, steps_done, changes, was, typing) {
      is_supplied(progress, steps_done, changes, now, typing)
    }
  }
}

// `rest` is the scheduler without the attempt that has ended.
proof fn ending_keeps_types(
  rest: Scheduler,
  was: Ledger,
  now: Ledger,
  end: PieceEnd,
  attempt: Attempt,
  typing: Typing,
) {
  require rest.is_typed(was, typing), not rest.attempts.has(end.job), was.is_due(end)

  spec progress = was.open_jobs()[end.job]

  require end.ending is :gave_up(_) or attempt.fits(progress, was.records, typing)
  require now.open_jobs().size == was.open_jobs().size
  require has_advanced(progress, now.open_jobs()[end.job], end.ending)
  require every other, earlier in was.open_jobs() {
    other == end.job or identical(now.open_jobs()[other], earlier)
  }

  require match end.ending {
    :gave_up(_) => identical(now.records, was.records)
    :committed(changes) => identical(changes.variables, attempt.changes.variables)
      and has_same_kinds(attempt.changes.records, changes.records)
      and attempt.steps_done == progress.job.pieces[end.piece].size
      and is_overlay(now.records, changes.records, was.records)
  }

  claim rest.is_typed(now, typing)

  stays_supplied(was.records, now.records, typing)
  piece_is_in_place(progress.job, end.piece, 0)
  prove typing.allows(now.records)
  next = now.open_jobs()[end.job]
  prove is_supplied(next, 0, Changes {}, now.records, typing)
  prove can_go_on(now, typing)
}
