// Runs the pieces of a batch interleaved, one step at a time.
//
// A piece asks for all of its locks in one turn, and keeps them until it ends. So any two pieces
// are in the same order in every lock's queue, and no deadlock can force one to start again.
// Nothing here is saved: after a kill, a new Scheduler starts each job at its first piece that
// hadn't ended.
import ./expressions { Expression, Name, Stuck }
import ./jobs { Mode, Step, footprint }
import ./ledger { Changes, Ending, Ledger, PieceEnd, Progress }
import ./locks { Lock }
import ./values { Value }

// A piece that has asked for its locks.
type Attempt {
  needs: Map<Text, Mode>,
  locks_missing: Int,
  steps_done: Size = 0,
  changes: Changes = Changes {},
}

// `ready` has the jobs that can take a turn. Any order of them is safe.
pub type Scheduler {
  locks: Map<Text, Lock> = Map(),
  attempts: Map<Size, Attempt> = Map(),
  ready: Deque<Size> = Deque(),
}

pub data Turn { job: Size, piece: Size, event: Event }

pub type Event = asked_for_locks(waits_for: List<Text>) | ran(line: Int, end: PieceEnd?)

pub fn Scheduler.new(ledger: Ledger) -> Scheduler {
  var scheduler = Scheduler {}
  for job, progress in ledger.open_jobs() {
    if not progress.is_over() { scheduler.ready.push_back(job) }
  }

  scheduler
}

pub fn Scheduler.is_done(self) -> Bool { @ready.is_empty() and @attempts.is_empty() }

// If a piece ends in this turn, the ledger has its effects when this returns.
pub fn Scheduler.take_turn(edit self, edit ledger: Ledger) -> Turn {
  job = @ready.pop_front() else panic("the piece that asked first never waits")
  piece = ledger.open_jobs()[job].pieces_done
  event = if @attempts.has(job) {
    @run_next_step(job, piece, edit ledger)
  } else {
    @ask_for_locks(job, ledger.open_jobs()[job].job.pieces[piece])
  }

  Turn { job, piece, event }
}

fn Scheduler.ask_for_locks(edit self, job: Size, steps: [Step]) -> Event {
  needs = footprint(steps)
  var waits_for = List<Text>()
  for record, mode in needs {
    if not @locks.get_or_insert(record, Lock()).request(job, mode) { waits_for.push(record) }
  }

  if waits_for.is_empty() { @ready.push_back(job) }
  @attempts[job] = Attempt { needs, locks_missing: waits_for.size }
  :asked_for_locks(waits_for)
}

fn Scheduler.run_next_step(edit self, job: Size, piece: Size, edit ledger: Ledger) -> Event {
  edit attempt = @attempts[job]
  progress = ledger.open_jobs()[job]
  steps = progress.job.pieces[piece]
  step = steps[attempt.steps_done]
  line = step.line
  view = View { job, progress, records: ledger.records, locks: @locks }
  gives_up = view.run(step, edit attempt.changes)
  attempt.steps_done += 1
  if not gives_up and attempt.steps_done < steps.size {
    @ready.push_back(job)
    return :ran(line, none)
  }

  Attempt { needs, changes, .. } = @attempts.swap_remove(job) else panic("it has just run")
  ending: Ending = if gives_up { :gave_up(line) } else { :committed(changes) }
  end = PieceEnd { job, piece, ending }
  ledger.end_piece(end) catch _ { panic("a job only attempts its next piece") }
  for record, _ in needs { @release(job, record) }
  if not ledger.open_jobs()[job].is_over() { @ready.push_back(job) }
  :ran(line, end)
}

fn Scheduler.release(edit self, job: Size, record: Str) {
  for granted in @locks[record].release(job) {
    edit attempt = @attempts[granted]
    attempt.locks_missing -= 1
    if attempt.locks_missing == 0 { @ready.push_back(granted) }
  }

  if @locks[record].is_free() { _ = @locks.swap_remove(record) }
}

// What one job can see.
type View {
  job: Size,
  progress: read Progress,
  records: read Map<Text, Value>,
  locks: read Map<Text, Lock>,
}

// Returns true if the job gives up.
fn View.run(self, step: Step, edit changes: Changes) -> Bool {
  claim if succeeds and result { step.may_give_up() and identical(changes, old changes) }

  match step.action {
    :give_up_if(left, comparison, right) => {
      order = @evaluate(left, changes).compare(@evaluate(right, changes)) else fail Stuck {}
      return comparison.holds(order)
    }
    :set_variable(variable, value) => changes.variables[variable] = @evaluate(value, changes)
    :set_record(record, value) => {
      @check_lock(record, :write)
      changes.records[record] = @evaluate(value, changes)
    }
  }

  false
}

fn View.evaluate(self, expression: Expression, changes: Changes) -> Value {
  for term in expression.terms {
    if term is :load(:record(record)) { @check_lock(record, :read) }
  }

  expression.evaluate(name => look_up(name, changes, @progress.variables, @records))
}

// A piece sees its own changes first.
fn look_up(
  name: Name,
  changes: Changes,
  variables: Map<Text, Value>,
  records: Map<Text, Value>,
) -> Value? {
  match name {
    :variable(variable) => changes.variables.get(variable) else variables.get(variable)
    :record(record) => changes.records.get(record) else records.get(record)
  }
}

fn View.check_lock(self, record: Str, mode: Mode) {
  if not @locks[record].allows(@job, mode) { panic("a step only runs under its piece's locks") }
}
