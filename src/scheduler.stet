// Runs the pieces of a batch interleaved, one step at a time.
//
// A piece asks for all of its locks in one turn, and keeps them until it ends. So any two pieces
// are in the same order in every lock's queue, and no deadlock can force one to start again.
// Nothing here is saved: after a kill, a new Scheduler starts each job at its first piece that
// hadn't ended.
part proofs/turns

import ./chopping { ChoppedJob, piece_is_in_place }
import ./effects { View, has_run, has_same_kinds, look_up, provides, settle, shares_only_numbers }
import ./expressions { Kinds }
import ./jobs { Mode, Step, footprint }
import ./last_uses { are_last_uses_of, forget, is_needed }
import ./ledger { Changes, Ending, Ledger, PieceEnd, Progress, has_advanced, is_overlay }
import ./locks { Lock }
import ./typing { Typing, is_typed, scope_after, scope_at }
import ./values { Kind, Value }

// A piece that has asked for its locks. Others may commit to a record that it only contributes to,
// so for such a record `changes` has just its own part, until `settle` combines the two.
type Attempt {
  needs: Map<Text, Mode>,
  locks_missing: Int,
  steps_done: Size = 0,
  changes: Changes = Changes {},
}

// `ready` has the jobs that can take a turn, and any order of them is safe.
pub type Scheduler {
  locks: Map<Text, Lock> = Map(),
  attempts: Map<Size, Attempt> = Map(),
  ready: Deque<Size> = Deque(),
}

pub data Turn { job: Size, piece: Size, event: Event }

pub type Event = asked_for_locks(waits_for: List<Text>) | ran(line: Int, end: PieceEnd?)

pub fn Scheduler.new(ledger: Ledger) -> Scheduler {
  claim every typing: Typing {
    if can_go_on(ledger, typing) { result.is_typed(ledger, typing) }
  }

  var scheduler = Scheduler {}
  for job, progress in ledger.open_jobs() {
    if not progress.is_over() { scheduler.ready.push_back(job) }
  }

  scheduler
}

pub fn Scheduler.is_done(self) -> Bool { @ready.is_empty() and @attempts.is_empty() }

// If a piece ends in this turn, the ledger has its effects when this returns.
pub fn Scheduler.take_turn(edit self, edit ledger: Ledger) -> Turn {
  // No step of an admitted batch gets stuck, whichever job's turn it is, now or after a kill.
  claim every typing: Typing {
    if (old self).is_typed(old ledger, typing) { succeeds and @is_typed(ledger, typing) }
  }

  claim if succeeds and result.event is not :ran(_, some(_)) { identical(ledger, old ledger) }

  job = @ready.pop_front() else panic("the piece that asked first never waits")
  piece = ledger.open_jobs()[job].pieces_done
  event = if @attempts.has(job) {
    @run_next_step(job, piece, edit ledger)
  } else {
    steps = ledger.open_jobs()[job].job.pieces[piece]
    prove every typing: Typing {
      if (old self).is_typed(ledger, typing) { contributes_to_numbers(steps, typing) }
    } by {
      totals_are_numbers(ledger.open_jobs()[job].job, piece, typing)
    }

    @ask_for_locks(job, steps)
  }

  Turn { job, piece, event }
}

fn Scheduler.ask_for_locks(edit self, job: Size, steps: [Step]) -> Event {
  claim @attempts.get(job) is some(attempt)
    and attempt.steps_done == 0
    and identical(attempt.changes, Changes {})
  claim every typing: Typing {
    if contributes_to_numbers(steps, typing) { shares_only_numbers(@attempts[job].needs, typing) }
  }

  claim every other, attempt in @attempts {
    other == job or identical((old @attempts).get(other), some(attempt))
  }

  needs = footprint(steps)
  var waits_for = List<Text>()
  for record, mode in needs {
    if not @locks.get_or_insert(record, Lock()).request(job, mode) { waits_for.push(record) }
  }

  if waits_for.is_empty() { @ready.push_back(job) }
  @attempts[job] = Attempt { needs, locks_missing: waits_for.size }
  :asked_for_locks(waits_for)
}

fn Scheduler.run_next_step(edit self, job: Size, piece: Size, edit ledger: Ledger) -> Event {
  proved require ledger.open_jobs().get(job)?.pieces_done == piece
  claim if succeeds and result is not :ran(_, some(_)) { identical(ledger, old ledger) }
  claim every typing: Typing {
    if (old self).is_typed(old ledger, typing) { succeeds and @is_typed(ledger, typing) }
  }

  // No job gives up once it has committed a piece, which the ledger would refuse.
  claim before Ledger.end_piece(_, ended) { ended.ending is :committed(_) or ended.piece == 0 }

  edit attempt = @attempts[job]
  progress = ledger.open_jobs()[job]
  steps = progress.job.pieces[piece]
  line = steps[attempt.steps_done].line
  gives_up = attempt.run_step(View { job, progress, records: ledger.records, locks: @locks })
  if not gives_up and attempt.steps_done < steps.size {
    @ready.push_back(job)
    return :ran(line, none)
  }

  finished = @attempts.swap_remove(job) else panic("it has just run")
  gave_up_at = if gives_up { line } else { none }
  :ran(line, @end_piece(job, finished, gave_up_at, edit ledger))
}

// Runs the piece's next step, and forgets the variables that it was the last to use. Returns true
// if the job gives up.
fn Attempt.run_step(edit self, view: View) -> Bool {
  claim if succeeds and result { view.progress.pieces_done == 0 }
  claim every typing: Typing {
    if is_typed_job(view.progress, typing)
        and typing.allows(view.records)
        and (old self).fits(view.progress, view.records, typing) {
      succeeds and (result or @fits(view.progress, view.records, typing))
    }
  }

  progress = view.progress
  step = progress.job.pieces[progress.pieces_done][@steps_done]
  prove every typing: Typing {
    if is_typed_job(progress, typing) and @fits(progress, view.records, typing) {
      can_run(step, self, progress, view.records, typing)
    }
  }

  gives_up = view.run(step, edit @changes)
  spec ran = @changes
  forget(edit @changes.variables, progress.last_uses.at_step(progress.pieces_done, @steps_done))
  @steps_done += 1
  prove every typing: Typing {
    if is_typed_job(progress, typing)
        and typing.allows(view.records)
        and (old self).fits(progress, view.records, typing)
        and not gives_up {
      @fits(progress, view.records, typing)
    }
  } by {
    step_keeps_types(progress, old self, ran, self, view.records, typing)
  }

  gives_up
}

// Commits the job's piece, or records that it gave up, and lets the waiting jobs go on. The attempt
// is no longer among the scheduler's.
fn Scheduler.end_piece(
  edit self,
  job: Size,
  take attempt: Attempt,
  gave_up_at: Int?,
  edit ledger: Ledger,
) -> PieceEnd {
  proved require not @attempts.has(job)
  claim every typing: Typing {
    if (old self).is_typed(old ledger, typing)
        and (gave_up_at is not none or (old attempt).is_complete(job, old ledger, typing)) {
      succeeds and @is_typed(ledger, typing)
    }
  }

  spec finished = attempt
  Attempt { needs, changes, .. } = take attempt
  ending: Ending = match gave_up_at {
    some(line) => :gave_up(line)
    none => :committed(settle(changes, needs, ledger.records))
  }

  end = PieceEnd { job, piece: ledger.open_jobs()[job].pieces_done, ending }
  ledger.end_piece(end) catch _ { panic("a job only attempts its next piece") }
  prove every typing: Typing {
    if (old self).is_typed(old ledger, typing)
        and (gave_up_at is not none or finished.is_complete(job, old ledger, typing)) {
      @is_typed(ledger, typing)
    }
  } by {
    ending_keeps_types(self, old ledger, ledger, end, finished, typing)
  }

  @release_all(job, needs)
  if not ledger.open_jobs()[job].is_over() { @ready.push_back(job) }
  end
}

fn Scheduler.release_all(edit self, job: Size, needs: Map<Text, Mode>) {
  claim has_same_work(old @attempts, @attempts)

  for record, _ in needs { @release(job, record) }
}

fn Scheduler.release(edit self, job: Size, record: Str) {
  claim has_same_work(old @attempts, @attempts)

  for granted in @locks[record].release(job) {
    edit attempt = @attempts[granted]
    attempt.locks_missing -= 1
    if attempt.locks_missing == 0 { @ready.push_back(granted) }
  }

  if @locks[record].is_free() { _ = @locks.swap_remove(record) }
}
