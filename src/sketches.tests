// Small batches for generated tests, and a slow model of them that's written from SPEC.md. The
// model calls none of the program's code.
import random

// A step, as the model sees it. Records are numbers, and each job has one variable.
pub type Move =
  | look(record: Int)  // Mixes the record into the variable.
  | put(record: Int)   // Overwrites the record without reading it.
  | mix(from: Int, to: Int)
  | quit_if_even(record: Int)
  | divide(from: Int, to: Int)  // The divisor is zero if `from` holds a multiple of 3.
  | give(way: Way, record: Int)  // Adds, raises or lowers by an amount that the variable decides.
  | pour(way: Way, from: Int, to: Int)  // The same, by a record, which may be the one that changes.

pub type Way = add | raise | lower

pub data Sketch { record_count: Int, jobs: List<List<Move>> }

// Generated lists are mostly so tangled that nothing can be cut, or so small that anything can. So
// a seed picks the number of records too, which gives everything in between.
pub fn Sketch.from_seed(seed: u32, max_jobs: Int, max_steps: Int) -> Sketch {
  var rng = random.new(seed), jobs = List<List<Move>>()
  job_count = rng.between(2, max_jobs)
  record_count = rng.between(2, job_count * max_steps)

  // Some batches have no contributions, and others little else, mostly of one kind for each record.
  giving = [0.0, 0.3, 0.7][rng.below(3)]
  for _ in 0..job_count {
    jobs.push(List.filled_by(rng.between(1, max_steps), _ => {
      record = rng.below(record_count)
      way = Way.all[if rng.chance(0.2) { rng.below(3) } else { record % 3 }]
      match rng.below(10) {
        0..=1 if rng.chance(giving) => Move.pour(way, rng.below(record_count), record)
        _ if rng.chance(giving) => Move.give(way, record)
        0..=3 => Move.look(record)
        4..=6 => Move.put(record)
        7..=8 => Move.mix(rng.below(record_count), record)
        _ if rng.chance(0.5) => Move.divide(rng.below(record_count), record)
        else => Move.quit_if_even(record)
      }
    }))
  }

  Sketch { record_count, jobs }
}

pub fn Sketch.source(self) -> Text {
  var source = "batch sketch\n"
  for number, moves in @jobs {
    source.add("job j{number}\n")
    for index, move in moves {
      has_variable = moves[..index].any(earlier => earlier is :look(_))
      variable = if has_variable { "v" } else { "{100 + number}" }
      source.add(match move {
        :look(r) => "let v = {variable} * 3 + r{r}\n"
        :put(r) => "set r{r} = {variable} + {index}\n"
        :mix(from, to) => "set r{to} = r{to} * 5 + r{from} + {variable}\n"
        :quit_if_even(r) => "give up if r{r} / 2 * 2 == r{r}\n"
        :divide(from, to) => "set r{to} = {variable} / (r{from} / 3 * 3 - r{from})\n"
        :give(way, r) => way.written(r, "{variable} - {100 + index}")
        :pour(way, from, to) => way.written(to, "r{from} * 2 - 1")
      })
    }
  }

  source
}

fn Way.written(self, record: Int, value: Str) -> Text {
  if self is :add { "add {value} to r{record}\n" } else { "{@name} r{record} to {value}\n" }
}

fn Way.after(self, was: Int, value: Int) -> Int {
  match self {
    :add => was + value
    :raise => max(was, value)
    :lower => min(was, value)
  }
}

// The word for how the move uses the record, if it does.
pub fn Move.verb(self, record: Int) -> Text? {
  match self {
    :put(r) | :mix(_, r) | :divide(_, r) if r == record => "writes"
    :pour(_, from, to) if from == record and to == record => "writes"
    :give(way, r) | :pour(way, _, r) if r == record => "{way.name}s"
    :look(r) | :quit_if_even(r) | :mix(r, _) | :divide(r, _) | :pour(_, r, _) if r == record =>
      "reads"
    else => none
  }
}

pub fn Move.may_quit(self) -> Bool { self is :quit_if_even(_) | :divide(_, _) }

pub fn Move.clashes_with(self, other: Move, record: Int) -> Bool {
  (some(mine), some(theirs)) = (@verb(record), other.verb(record)) else return false
  mine != theirs or mine == "writes"
}

// Some consecutive moves of one job.
pub data Part { job: Int, moves: List<Move> }

pub fn Sketch.single_moves(self) -> List<Part> {
  var parts = List<Part>()
  for job, moves in @jobs {
    for move in moves { parts.push(Part { job, moves: [move] }) }
  }

  parts
}

fn Sketch.conflict(self, a: Part, b: Part) -> Bool {
  a.job != b.job and any r in 0..@record_count {
    any x in a.moves {
      any y in b.moves { x.clashes_with(y, r) }
    }
  }
}

// Whether a path leads from one part to another of the same job, without that job's own links. One
// of those links then closes a cycle that has both kinds of edge.
pub fn Sketch.are_on_a_cycle(self, parts: [Part], from: Int, to: Int) -> Bool {
  var reached: List<Int> = [from], next = 0
  while next < reached.size {
    part = parts[reached[next]]
    for index, other in parts {
      is_linked = other.job == part.job and part.job != parts[from].job
      if is_linked or @conflict(part, other) { reached.push_unique(index) }
    }

    next += 1
  }

  reached.has(to)
}

// A batch that gives record i the value i.
pub fn Sketch.opening_source(self) -> Text {
  "batch opening\njob open\n" + List.filled_by(@record_count, r => "set r{r} = {r}\n").join("")
}

// The records' values at the end, and whether each job gave up.
pub data Outcome { records: List<Int>, gave_up: List<Bool> }

// Whether running the whole jobs one at a time, in some order, has this outcome.
pub fn Sketch.explains(self, outcome: Outcome) -> Bool {
  jobs = List.filled_by(@jobs.size, job => job)
  @can_reach(outcome, List.filled_by(@record_count, r => r), jobs)
}

fn Sketch.can_reach(self, outcome: Outcome, records: [Int], jobs_left: [Int]) -> Bool {
  if jobs_left.is_empty() { return records == outcome.records }
  jobs_left.any(job => {
    after = @run_whole(job, records)
    (after is none) == outcome.gave_up[job]
      and @can_reach(outcome, after else records, jobs_left.filter(other => other != job))
  })
}

// Returns none if the job gives up.
fn Sketch.run_whole(self, job: Int, before: [Int]) -> List<Int>? {
  var records = copy before, variable = 100 + job
  for index, move in @jobs[job] {
    match move {
      :look(r) => variable = variable * 3 + records[r]
      :put(r) => records[r] = variable + index
      :mix(from, to) => records[to] = records[to] * 5 + records[from] + variable
      :quit_if_even(r) => if records[r] % 2 == 0 { return none }
      :divide(from, to) => records[to] = try variable.checked_div(-(records[from] % 3))
      :give(way, r) => records[r] = way.after(records[r], variable - 100 - index)
      :pour(way, from, to) => records[to] = way.after(records[to], records[from] * 2 - 1)
    }
  }

  records
}
