// Which steps of a batch conflict. Two do if they're in different jobs, and use the same record in
// ways that don't commute. The pairs aren't listed, since one busy record would make billions.
import ./conflict_graph { Place, in_conflict, is_place }
import ./jobs { Job, Mode, Step, footprint }

// One step's use of one record.
pub data Access { job: Size, step: Size, record: Size, mode: Mode }

// `users` and `rivals` are positions in the list of accesses, in order.
type Record { name: Text, users: List<Size> = [], sharings: List<Sharing> = [] }

// A way other than writing that the record is used, and its users that use it in any other way.
type Sharing { mode: Mode, rivals: List<Size> }

// Steps are numbered across the whole batch, and accesses are in the order of their steps. Each
// list of first positions has one more item, for its end.
pub type Conflicts {
  pub readonly accesses: List<Access> = [],
  records: List<Record> = [],
  first_steps: List<Size> = [0],
  first_accesses: List<Size> = [0],
}
  claim @first_steps.size > 0 and @first_accesses.size > 0

  // Each access is between the first and the last of its record's users, and of the rivals of each
  // mode that it doesn't commute with.
  claim every at, access in @accesses {
    access.record < @records.size
      and spans(@records[access.record].users, at, @accesses.size)
      and every sharing in @records[access.record].sharings {
        access.mode.commutes_with(sharing.mode) or spans(sharing.rivals, at, @accesses.size)
      }
  }
  claim every record in @records {
    (every user in record.users { user < @accesses.size }) and every sharing in record.sharings {
      every rival in sharing.rivals { rival < @accesses.size }
    }
  }

  claim every later in 0..@accesses.size {
    every earlier in 0..later { @accesses[earlier].job <= @accesses[later].job }
  }

spec fn spans(positions: [Size], at: Int, size: Int) -> Bool {
  positions.size > 0 and positions[0] <= at <= positions[positions.size - 1] < size
}

pub spec fn are_rivals(a: Access, b: Access) -> Bool {
  a.job != b.job and a.record == b.record and not a.mode.commutes_with(b.mode)
}

pub spec fn Conflicts.step_at(self, place: Place) -> Int {
  (@first_steps.get(place.job) else 0) + place.step
}

// Each of the batch's steps has a number.
pub spec fn Conflicts.numbers_steps(self, jobs: [Job]) -> Bool {
  @first_steps.size == jobs.size + 1
    and @first_steps[0] == 0
    and @first_steps[jobs.size] == @first_accesses.size - 1
    and every number, job in jobs {
      @first_steps[number + 1] == @first_steps[number] + job.steps.size
        and @first_steps[number + 1] < @first_accesses.size
    }
}

pub spec fn Conflicts.has_rivals(self, a: Place, b: Place) -> Bool {
  any first in @accesses {
    any second in @accesses {
      first.step == @step_at(a) and second.step == @step_at(b) and are_rivals(first, second)
    }
  }
}

// Each conflict among the batch's steps is between two of the accesses.
pub spec fn Conflicts.covers(self, jobs: [Job]) -> Bool {
  @numbers_steps(jobs) and every a: Place, b: Place {
    if in_conflict(jobs, a, b) { @has_rivals(a, b) }
  }
}

// There's an access for each record that the step uses. `numbers` has each record's number.
spec fn is_listed(
  accesses: [Access],
  numbers: Map<Text, Size>,
  job: Int,
  number: Int,
  step: Step,
) -> Bool {
  every name: Text {
    if step.use_of(name) is some(mode) { has_access(accesses, numbers, job, number, name, mode) }
  }
}

spec fn has_access(
  accesses: [Access],
  numbers: Map<Text, Size>,
  job: Int,
  step: Int,
  name: Text,
  mode: Mode,
) -> Bool {
  any access in accesses {
    access.job == job
      and access.step == step
      and numbers.get(name) == access.record
      and access.mode == mode
  }
}

spec fn keeps_numbers(was: Map<Text, Size>, now: Map<Text, Size>) -> Bool {
  every name: Text {
    if was.has(name) { now.get(name) == was.get(name) }
  }
}

proof fn stays_listed(
  was: [Access],
  now: [Access],
  old_numbers: Map<Text, Size>,
  numbers: Map<Text, Size>,
) {
  require was.is_prefix_of(now), keeps_numbers(old_numbers, numbers)
  claim every job: Int, number: Int, step: Step {
    if is_listed(was, old_numbers, job, number, step) { is_listed(now, numbers, job, number, step) }
  }
}

pub fn Conflicts.new(jobs: [Job]) -> Conflicts {
  claim result.covers(jobs)

  var conflicts = Conflicts {}, numbers = Map<Text, Size>()
  for job_number, job in jobs {
    invariant conflicts.numbers_steps(jobs[..job_number])
    invariant every access in conflicts.accesses { access.job <= job_number }
    invariant every done in 0..job_number {
      every index, step in jobs[done].steps {
        is_listed(conflicts.accesses, numbers, done, conflicts.first_steps[done] + index, step)
      }
    }

    spec was = conflicts.accesses
    spec old_numbers = numbers
    conflicts.add_job(job_number, job, edit numbers)
    proof stays_listed(was, conflicts.accesses, old_numbers, numbers)
  }

  conflicts
}

fn Conflicts.add_job(edit self, number: Size, job: Job, edit numbers: Map<Text, Size>) {
  spec first = old @first_accesses.size - 1
  proved require every access in @accesses { access.job <= number }
  claim every access in @accesses { access.job <= number }
  claim (old @accesses).is_prefix_of(@accesses) and keeps_numbers(old numbers, numbers)
  claim @first_accesses.size == first + job.steps.size + 1
  claim @first_steps == old @first_steps + [Size(@first_accesses.size - 1)]
  claim every index, step in job.steps {
    is_listed(@accesses, numbers, number, first + index, step)
  }

  for index in 0..job.steps.size {
    invariant @first_accesses.size == first + index + 1 and @first_steps == old @first_steps
    invariant every done in 0..index {
      is_listed(@accesses, numbers, number, first + done, job.steps[done])
    }

    @add_step(number, footprint(job.steps[index..index + 1]), edit numbers)
  }

  @first_steps.push(@step_count())
}

fn Conflicts.add_step(edit self, job: Size, modes: Map<Text, Mode>, edit numbers: Map<Text, Size>) {
  spec step = old @first_accesses.size - 1
  proved require every access in @accesses { access.job <= job }
  claim every access in @accesses { access.job <= job }
  claim (old @accesses).is_prefix_of(@accesses) and keeps_numbers(old numbers, numbers)
  claim @first_accesses.size == step + 2 and @first_steps == old @first_steps
  claim every name, mode in modes { has_access(@accesses, numbers, job, step, name, mode) }

  for name, mode in modes {
    record = numbers.get_or_insert(name, @records.size)
    if record == @records.size { @records.push(Record { name }) }
    @add(Access { job, step: @step_count(), record, mode })
  }

  @first_accesses.push(@accesses.size)
}

fn Conflicts.add(edit self, access: Access) {
  proved require every earlier in @accesses { earlier.job <= access.job }
  claim @accesses == old @accesses + [access]

  edit record = @records[access.record]
  if access.mode is not :write and not record.sharings.any(each => each.mode == access.mode) {
    record.sharings.push(Sharing { mode: access.mode, rivals: record.users })
  }

  add_rival(edit record.sharings, @accesses.size, access.mode)
  record.users.push(@accesses.size)
  @accesses.push(access)
}

fn add_rival(edit sharings: [Sharing], position: Size, mode: Mode) {
  claim every at, was in old sharings {
    sharings[at].mode == was.mode
      and sharings[at].rivals
        == if mode.commutes_with(was.mode) { was.rivals[..] } else { was.rivals + [position] }
  }

  for edit sharing in sharings {
    if not mode.commutes_with(sharing.mode) { sharing.rivals.push(position) }
  }
}

pub fn Conflicts.job_count(self) -> Size { @first_steps.size - 1 }
pub fn Conflicts.step_count(self) -> Size { @first_accesses.size - 1 }
pub fn Conflicts.record_count(self) -> Size { @records.size }
pub fn Conflicts.first_step(self, job: Size) -> Size { @first_steps[job] }
pub fn Conflicts.first_access(self, step: Size) -> Size { @first_accesses[step] }
pub fn Conflicts.record_name(self, record: Size) -> Str { @records[record].name }

// The positions of the accesses that conflict with this one, unless they're in the same job.
pub fn Conflicts.rivals(self, access: Access) -> [Size] {
  record = @records[access.record]
  sharing = record.sharings.first_where(each => each.mode == access.mode) else return record.users
  sharing.rivals
}

pub fn Conflicts.has_conflict(self, access: Access) -> Bool {
  claim if any other in @accesses { are_rivals(access, other) } { result }

  // The rivals are in the order of their jobs, so if any is in another job, one of the ends is.
  rivals = @rivals(access)
  [rivals.first_items(1), rivals.last_items(1)].any(
    end => end.any(rival => @accesses[rival].job != access.job)
  )
}
