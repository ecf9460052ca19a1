// Runs the pieces of a batch interleaved, one step at a time.
//
// A piece asks for all of its locks in one turn, and keeps them until it ends. So any two pieces
// are in the same order in every lock's queue, and no deadlock can force one to start again.
// Nothing here is saved: after a kill, a new Scheduler starts each job at its first piece that
// hadn't ended.
part proofs/turns

import ./chopping { ChoppedJob, piece_is_in_place }
import ./expressions { Expression, Kinds, Name, Stuck }
import ./jobs { Mode, Step, footprint }
import ./last_uses { are_last_uses_of, forget, is_needed }
import ./ledger { Changes, Ending, Ledger, PieceEnd, Progress, has_advanced, is_overlay }
import ./locks { Lock }
import ./typing { Typing, is_typed, scope_after, scope_at }
import ./values { Kind, Value }

// A piece that has asked for its locks. Others may commit to a record that it only contributes to,
// so for such a record `changes` has just its own part, until `settle` combines the two.
type Attempt {
  needs: Map<Text, Mode>,
  locks_missing: Int,
  steps_done: Size = 0,
  changes: Changes = Changes {},
}

// `ready` has the jobs that can take a turn, and any order of them is safe.
pub type Scheduler {
  locks: Map<Text, Lock> = Map(),
  attempts: Map<Size, Attempt> = Map(),
  ready: Deque<Size> = Deque(),
}

pub data Turn { job: Size, piece: Size, event: Event }

pub type Event = asked_for_locks(waits_for: List<Text>) | ran(line: Int, end: PieceEnd?)

// Where a job is among its steps, once it's this many steps into its next piece.
spec fn position_of(progress: Progress, steps_done: Int) -> Int {
  progress.job.start_of(progress.pieces_done) + steps_done
}

// The names that it can count on there.
spec fn scope_of(progress: Progress, steps_done: Int, typing: Typing) -> Kinds {
  scope_at(progress.job.steps(), position_of(progress, steps_done), typing.stored)
}

// Each of those has a value of its kind, unless it's a variable that the job won't read again.
spec fn is_supplied(
  progress: Progress,
  steps_done: Int,
  changes: Changes,
  records: Map<Text, Value>,
  typing: Typing,
) -> Bool {
  every name, kind in scope_of(progress, steps_done, typing).of {
    (name is :variable(variable)
        and not is_needed(progress.job.steps(), position_of(progress, steps_done), variable))
      or look_up(name, changes, progress.variables, records)?.kind() == kind
  }
}

// Every job's steps are typed, and the ledger has all that its next piece counts on.
pub spec fn can_go_on(ledger: Ledger, typing: Typing) -> Bool {
  typing.allows(ledger.records) and every progress in ledger.open_jobs() {
    typing.admits(progress.job.steps(), progress.job.steps().size)
      and are_last_uses_of(progress.last_uses, progress.job)
      and is_supplied(progress, 0, Changes {}, ledger.records, typing)
  }
}

// So do the pieces that are under way. It doesn't matter which jobs are ready, or in what order.
pub spec fn Scheduler.is_typed(self, ledger: Ledger, typing: Typing) -> Bool {
  can_go_on(ledger, typing) and every job, attempt in @attempts {
    ledger.open_jobs().get(job) is some(progress) and attempt.fits(progress, ledger.records, typing)
  }
}

spec fn Attempt.fits(self, progress: Progress, records: Map<Text, Value>, typing: Typing) -> Bool {
  typing.allows(@changes.records)
    and is_supplied(progress, @steps_done, @changes, records, typing)
    and shares_only_numbers(@needs, typing)
    and @replaces_forgotten(progress)
}

// The commit will forget each variable that these steps were the last to use. If one is read later,
// it was set again.
spec fn Attempt.replaces_forgotten(self, progress: Progress) -> Bool {
  every variable: Text {
    if progress.last_uses.has(progress.pieces_done, @steps_done, variable)
        and is_needed(progress.job.steps(), position_of(progress, @steps_done), variable) {
      @changes.variables.has(variable)
    }
  }
}

pub fn Scheduler.new(ledger: Ledger) -> Scheduler {
  claim every typing: Typing {
    if can_go_on(ledger, typing) { result.is_typed(ledger, typing) }
  }

  var scheduler = Scheduler {}
  for job, progress in ledger.open_jobs() {
    if not progress.is_over() { scheduler.ready.push_back(job) }
  }

  scheduler
}

pub fn Scheduler.is_done(self) -> Bool { @ready.is_empty() and @attempts.is_empty() }

// If a piece ends in this turn, the ledger has its effects when this returns.
pub fn Scheduler.take_turn(edit self, edit ledger: Ledger) -> Turn {
  // No step of an admitted batch gets stuck, whichever job's turn it is, now or after a kill.
  claim every typing: Typing {
    if (old self).is_typed(old ledger, typing) { succeeds and @is_typed(ledger, typing) }
  }

  claim if succeeds and result.event is not :ran(_, some(_)) { identical(ledger, old ledger) }

  job = @ready.pop_front() else panic("the piece that asked first never waits")
  piece = ledger.open_jobs()[job].pieces_done
  event = if @attempts.has(job) {
    @run_next_step(job, piece, edit ledger)
  } else {
    steps = ledger.open_jobs()[job].job.pieces[piece]
    prove every typing: Typing {
      if (old self).is_typed(ledger, typing) { contributes_to_numbers(steps, typing) }
    } by {
      totals_are_numbers(ledger.open_jobs()[job].job, piece, typing)
    }

    @ask_for_locks(job, steps)
  }

  Turn { job, piece, event }
}

fn Scheduler.ask_for_locks(edit self, job: Size, steps: [Step]) -> Event {
  claim @attempts.get(job) is some(attempt)
    and attempt.steps_done == 0
    and identical(attempt.changes, Changes {})
  claim every typing: Typing {
    if contributes_to_numbers(steps, typing) { shares_only_numbers(@attempts[job].needs, typing) }
  }

  claim every other, attempt in @attempts {
    other == job or identical((old @attempts).get(other), some(attempt))
  }

  needs = footprint(steps)
  var waits_for = List<Text>()
  for record, mode in needs {
    if not @locks.get_or_insert(record, Lock()).request(job, mode) { waits_for.push(record) }
  }

  if waits_for.is_empty() { @ready.push_back(job) }
  @attempts[job] = Attempt { needs, locks_missing: waits_for.size }
  :asked_for_locks(waits_for)
}

fn Scheduler.run_next_step(edit self, job: Size, piece: Size, edit ledger: Ledger) -> Event {
  proved require ledger.open_jobs().get(job)?.pieces_done == piece
  claim if succeeds and result is not :ran(_, some(_)) { identical(ledger, old ledger) }
  claim every typing: Typing {
    if (old self).is_typed(old ledger, typing) { succeeds and @is_typed(ledger, typing) }
  }

  // No job gives up once it has committed a piece, which the ledger would refuse.
  claim before Ledger.end_piece(_, ended) { ended.ending is :committed(_) or ended.piece == 0 }

  edit attempt = @attempts[job]
  progress = ledger.open_jobs()[job]
  steps = progress.job.pieces[piece]
  step = steps[attempt.steps_done]
  line = step.line
  view = View { job, progress, records: ledger.records, locks: @locks }
  spec before = attempt
  prove every typing: Typing {
    if (old self).is_typed(old ledger, typing) {
      is_typed(step.action, scope_of(progress, attempt.steps_done, typing), typing.settled)
        and provides(
          scope_of(progress, attempt.steps_done, typing),
          step,
          attempt.changes,
          progress.variables,
          ledger.records,
        )
    }
  } by {
    next_step_is_typed(progress, attempt, ledger.records, typing)
  }

  gives_up = view.run(step, edit attempt.changes)
  spec ran = attempt.changes
  forget(edit attempt.changes.variables, progress.last_uses.at_step(piece, attempt.steps_done))
  attempt.steps_done += 1
  prove every typing: Typing {
    if (old self).is_typed(old ledger, typing) and not gives_up {
      attempt.fits(progress, ledger.records, typing)
    }
  } by {
    step_keeps_types(progress, before, ran, attempt, ledger.records, typing)
  }

  if not gives_up and attempt.steps_done < steps.size {
    @ready.push_back(job)
    return :ran(line, none)
  }

  spec finished = attempt
  Attempt { needs, changes, .. } = @attempts.swap_remove(job) else panic("it has just run")
  ending: Ending = if gives_up {
    :gave_up(line)
  } else {
    :committed(settle(changes, needs, ledger.records))
  }

  end = PieceEnd { job, piece, ending }
  ledger.end_piece(end) catch _ { panic("a job only attempts its next piece") }
  prove every typing: Typing {
    if (old self).is_typed(old ledger, typing) { @is_typed(ledger, typing) }
  } by {
    ending_keeps_types(self, old ledger, ledger, end, finished, typing)
  }

  for record, _ in needs {
    invariant every typing: Typing {
      if (old self).is_typed(old ledger, typing) { @is_typed(ledger, typing) }
    }

    @release(job, record)
  }

  if not ledger.open_jobs()[job].is_over() { @ready.push_back(job) }
  :ran(line, end)
}

// Applies a piece's parts to the records as they are at its commit. So the ledger and the log only
// get whole values, and replaying one can't count a contribution again.
fn settle(take changes: Changes, needs: Map<Text, Mode>, records: Map<Text, Value>) -> Changes {
  // Each part is applied once, to what others have left, and all else is committed as it is.
  claim if succeeds { is_settled(result, old changes, needs, records) }
  claim if succeeds { has_same_kinds((old changes).records, result.records) }
  claim every typing: Typing {
    if typing.allows(records)
        and typing.allows((old changes).records)
        and shares_only_numbers(needs, typing) {
      succeeds
    }
  }

  for record, mode in needs {
    invariant every name: Text {
      changes.records.get(name)
        == if _rest.has(name) {
          (old changes).records.get(name)
        } else {
          settled_value(name, old changes, needs, records)
        }
    }

    if mode is :contribute(contribution) and changes.records.get(record) is some(part) {
      changes.records[record] = contribution.apply(records.get(record), part) else fail Stuck {}
    }
  }

  changes
}

spec fn is_settled(
  now: Changes,
  was: Changes,
  needs: Map<Text, Mode>,
  records: Map<Text, Value>,
) -> Bool {
  identical(now.variables, was.variables) and every record: Text {
    now.records.get(record) == settled_value(record, was, needs, records)
  }
}

spec fn settled_value(
  record: Text,
  changes: Changes,
  needs: Map<Text, Mode>,
  records: Map<Text, Value>,
) -> Value? {
  value = try changes.records.get(record)
  some(:contribute(contribution)) = needs.get(record) else return value
  contribution.apply(records.get(record), value)
}

fn Scheduler.release(edit self, job: Size, record: Str) {
  claim has_same_work(old @attempts, @attempts)

  for granted in @locks[record].release(job) {
    edit attempt = @attempts[granted]
    attempt.locks_missing -= 1
    if attempt.locks_missing == 0 { @ready.push_back(granted) }
  }

  if @locks[record].is_free() { _ = @locks.swap_remove(record) }
}

// What one job can see.
type View {
  job: Size,
  progress: read Progress,
  records: read Map<Text, Value>,
  locks: read Map<Text, Lock>,
}

// Returns true if the job gives up, as it does when a divisor comes to zero.
fn View.run(self, step: Step, edit changes: Changes) -> Bool {
  claim if succeeds and result { step.may_give_up() and identical(changes, old changes) }
  claim every typing: Typing, scope: Kinds {
    if is_typed(step.action, scope, typing.settled)
        and typing.allows(@records)
        and typing.allows((old changes).records)
        and provides(scope, step, old changes, @progress.variables, @records) {
      succeeds and (result or has_run(step, scope, old changes, changes))
    }
  }

  match step.action {
    :give_up_if(left, comparison, right) => {
      left_value = @evaluate(left, changes) else return true
      right_value = @evaluate(right, changes) else return true
      order = left_value.compare(right_value) else fail Stuck {}
      return comparison.holds(order)
    }
    :set_variable(variable, value) => {
      changes.variables[variable] = @evaluate(value, changes) else return true
    }
    :set_record(record, value) => {
      @check_lock(record, :write)
      changes.records[record] = @evaluate(value, changes) else return true
    }
    :contribute(record, contribution, value) => {
      @check_lock(record, :contribute(contribution))
      amount = @evaluate(value, changes) else return true
      is_alone = @locks[record].allows(@job, :write)
      so_far = changes.records.get(record) else if is_alone { @records.get(record) } else { none }
      changes.records[record] = contribution.apply(so_far, amount) else fail Stuck {}
    }
  }

  false
}

fn View.evaluate(self, expression: Expression, changes: Changes) -> Value? {
  claim if succeeds and result is none { expression.may_divide_by_zero() }
  claim every scope: Kinds {
    if (every name, kind in scope.of {
      not expression.loads(name)
        or look_up(name, changes, @progress.variables, @records)?.kind() == kind
    }) and expression.kind_in(scope) is some(kind) {
      succeeds and (result is none or result?.kind() == kind)
    }
  }

  for term in expression.terms {
    if term is :load(:record(record)) { @check_lock(record, :read) }
  }

  expression.evaluate(name => look_up(name, changes, @progress.variables, @records))
}

// A piece sees its own changes first.
fn look_up(
  name: Name,
  changes: Changes,
  variables: Map<Text, Value>,
  records: Map<Text, Value>,
) -> Value? {
  match name {
    :variable(variable) => changes.variables.get(variable) else variables.get(variable)
    :record(record) => changes.records.get(record) else records.get(record)
  }
}

fn View.check_lock(self, record: Str, mode: Mode) {
  if not @locks[record].allows(@job, mode) { panic("a step only runs under its piece's locks") }
}
