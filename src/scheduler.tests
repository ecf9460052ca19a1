import random { Rng }
import ./admission { admit }
import ./batch_syntax { parse_batch }
import ./chopping { ChoppedJob, Verdict, chop, chop_all, judge_cuts }
import ./conflicts { Conflicts }
import ./cycles { cycle_groups }
import ./in_memory { begin_jobs, begin_story, ledger_after, run, take_all_turns }
import ./reports { describe_record }
import ./serial_orders { serial_order }
import ./sketches { Outcome, Sketch }
import ./stories { Story }

// How many steps of its piece the job has run, and what they've set, if it has begun one.
pub fn work_under_way(scheduler: Scheduler, job: Size) -> (Size, Changes)? {
  attempt = try scheduler.attempts.get(job)
  (attempt.steps_done, attempt.changes)
}

// Gives each turn to any job that's ready, and now and then forgets all but the ledger, as a kill
// would. Returns the job of each piece, in the order that they ended.
fn interleave_at_random(edit ledger: Ledger, edit rng: Rng) -> List<Int> {
  var scheduler = Scheduler(ledger), ended = List<Int>()
  while not scheduler.is_done() {
    if rng.below(40) == 0 { scheduler = Scheduler(ledger) }

    // Half of the time the same job goes on, so that one can get far ahead of another.
    last = scheduler.ready.size - 1
    chosen = scheduler.ready.remove(if rng.chance(0.5) { last } else { rng.between(0, last) })
    scheduler.ready.push_front(chosen)
    turn = scheduler.take_turn(edit ledger)
    if turn.event is :ran(_, some(_)) { ended.push(turn.job) }
    expect scheduler.running_pieces_agree()
  }

  expect scheduler.locks.is_empty()
  ended
}

fn run_at_random(sketch: Sketch, jobs: [ChoppedJob], edit rng: Rng) -> Outcome {
  var ledger = ledger_after(sketch.opening_source())
  begin_jobs(edit ledger, "sketch", jobs)
  _ = interleave_at_random(edit ledger, edit rng)
  gave_up = ledger.open_jobs().map(progress => progress.gave_up_at is not none)
  ledger.finish()
  records = List.filled_by(
    sketch.record_count,
    r => ledger.records["r{r}"].plain_text().to_int() else panic("a sketch's values are small"),
  )
  Outcome { records, gave_up }
}

// Running pieces only share a record if they all use it in one way, other than writing.
fn Scheduler.running_pieces_agree(self) -> Bool {
  running = @attempts.values().filter(attempt => attempt.locks_missing == 0)
  running.all(attempt => attempt.needs.all((record, mode) => if mode is :write {
    running.count(other => other.needs.has(record)) == 1
  } else {
    running.all(other => not other.needs.has(record) or other.needs[record] == mode)
  }))
}

test "any interleaving, with any kills, equals a one-at-a-time run of the whole jobs" (seed: u32) {
  sketch = Sketch.from_seed(seed, max_jobs: 4, max_steps: 4)
  jobs = chop_all(parse_batch(sketch.source()).jobs)
  var rng = random.stream(seed, 1)
  for _ in 0..20 {
    expect sketch.explains(run_at_random(sketch, jobs, edit rng))
  }
}

test "that test would notice a cut on a cycle" {
  sketch = Sketch { record_count: 3, jobs: [[:put(0), :put(1)], [:look(0), :look(1), :put(2)]] }
  jobs = parse_batch(sketch.source()).jobs
    .map(job => chop(job, List.filled_by(job.steps.size, step => step)))
  var rng = random.new(1), wrong = 0
  for _ in 0..50 {
    if not sketch.explains(run_at_random(sketch, jobs, edit rng)) { wrong += 1 }
  }

  expect wrong > 0
}

// Returns false if the batch isn't admitted.
fn expect_serial_runs(story: Story, edit rng: Rng) -> Bool {
  begun = begin_story(story)
  admit(parse_batch(story.source()).jobs, begun.records) catch _ { return false }
  jobs = begun.open_jobs().map(progress => progress.job)
  for _ in 0..4 {
    var ledger = copy begun
    expected = story.one_at_a_time(serial_order(jobs, interleave_at_random(edit ledger, edit rng)))
    ledger.finish()
    names = ledger.records.keys().sorted()
    expect names.map(name => describe_record(name, ledger.records[name])).join("")
      == expected.records
    expect ledger.finished["story"].give_ups.map(give_up => give_up.job) == expected.gave_up
  }

  true
}

test "so does a larger batch, with texts, new records and several variables" (seed: u32) {
  var rng = random.stream(seed, 1)
  expect expect_serial_runs(Story.from_seed(seed, max_jobs: each(4, 24), max_steps: 10), edit rng)
}

test "a batch is admitted exactly when no step can get stuck, and then none does" (seed: u32) {
  story = Story.from_seed(seed, max_jobs: 4, max_steps: 6, slips: each(0.03, 0.15))
  var rng = random.stream(seed, 1)
  expect expect_serial_runs(story, edit rng) == not story.can_get_stuck()
}

test "generated batches have both cuts and cycles, and slips get some of them refused" {
  var verdicts = List<Verdict>(), refused = 0
  for seed in u32(0)..100 {
    jobs = parse_batch(Story.from_seed(seed, max_jobs: 24, max_steps: 10).source()).jobs
    for job, groups in cycle_groups(Conflicts(jobs)) {
      verdicts.append(judge_cuts(jobs[job].steps, groups))
    }

    if Story.from_seed(seed, max_jobs: 4, max_steps: 6, slips: 0.15).can_get_stuck() {
      refused += 1
    }
  }

  expect verdicts.count(verdict => verdict is :cut) > verdicts.size / 5
  expect verdicts.count(verdict => verdict is :on_a_cycle(_, _)) > verdicts.size / 5
  expect 20 < refused < 80
}

test "generated batches have steps that divide by zero, and others that only might" {
  var zeros = 0, others = 0
  for seed in u32(0)..50 {
    story = Story.from_seed(seed, max_jobs: 24, max_steps: 10)
    steps = parse_batch(story.source()).jobs.flat_map(job => job.steps)
    lines = steps
      .filter(step => step.may_give_up() and step.action is not :give_up_if(_, _, _))
      .map(step => step.line)
    var ledger = begin_story(story)
    for turn in take_all_turns(edit ledger) {
      if turn.event is :ran(line, end) and lines.has(line) {
        if end?.ending is some(:gave_up(_)) { zeros += 1 } else { others += 1 }
      }
    }
  }

  expect zeros > 20 and others > 20
}

test "generated batches have pieces that contribute to one record at the same time" {
  var overlapping = 0
  for seed in u32(0)..50 {
    story = Story.from_seed(seed, max_jobs: 24, max_steps: 10)
    var ledger = begin_story(story)
    var scheduler = Scheduler(ledger)
    while not scheduler.is_done() and not scheduler.shares_a_total() {
      _ = scheduler.take_turn(edit ledger)
    }

    if not scheduler.is_done() { overlapping += 1 }
  }

  expect overlapping > 10
}

fn Scheduler.shares_a_total(self) -> Bool {
  totals = @attempts.values()
    .filter(attempt => attempt.locks_missing == 0)
    .flat_map(
      attempt => attempt.needs.keys().filter(record => attempt.needs[record] is :contribute(_))
    )
  Set.of(totals).size < totals.size
}

test "a short job waits for one piece of a long job, and not for all of it" {
  var ledger = Ledger()
  turns =
    run(edit ledger, "batch b\njob long\nset a = 1\nset b = 1\nset c = 1\njob short\nset a = 2")
  expect turns[1] == Turn { job: 1, piece: 0, event: :asked_for_locks(["a"]) }
  expect turns.filter_map(turn => if turn.event is :ran(line, _) { line } else { none })
    == [3, 7, 4, 5]
}
