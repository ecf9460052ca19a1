// Which steps of a batch conflict. Two do if they're in different jobs, use the same record, and at
// least one of them writes it. The pairs aren't listed, since one busy record would make billions.
import ./jobs { Job, Mode, footprint }

// One step's use of one record.
pub data Access { job: Size, step: Size, record: Size, mode: Mode }

// `users` and `writers` are positions in the list of accesses, in order.
type Record { name: Text, users: List<Size> = [], writers: List<Size> = [] }

// Steps are numbered across the whole batch, and accesses are in the order of their steps. Each
// list of first positions has one more item, for its end.
pub type Conflicts {
  pub readonly accesses: List<Access> = [],
  records: List<Record> = [],
  first_steps: List<Size> = [0],
  first_accesses: List<Size> = [0],
}

pub fn Conflicts.new(jobs: [Job]) -> Conflicts {
  var conflicts = Conflicts {}, numbers = Map<Text, Size>()
  for job_number, job in jobs {
    for index in 0..job.steps.size {
      for name, mode in footprint(job.steps[index..index + 1]) {
        record = numbers.get_or_insert(name, conflicts.records.size)
        if record == conflicts.records.size { conflicts.records.push(Record { name }) }
        conflicts.add(Access { job: job_number, step: conflicts.step_count(), record, mode })
      }

      conflicts.first_accesses.push(conflicts.accesses.size)
    }

    conflicts.first_steps.push(conflicts.step_count())
  }

  conflicts
}

fn Conflicts.add(edit self, access: Access) {
  edit record = @records[access.record]
  record.users.push(@accesses.size)
  if access.mode is :write { record.writers.push(@accesses.size) }
  @accesses.push(access)
}

pub fn Conflicts.job_count(self) -> Size { @first_steps.size - 1 }
pub fn Conflicts.step_count(self) -> Size { @first_accesses.size - 1 }
pub fn Conflicts.record_count(self) -> Size { @records.size }
pub fn Conflicts.first_step(self, job: Size) -> Size { @first_steps[job] }
pub fn Conflicts.first_access(self, step: Size) -> Size { @first_accesses[step] }
pub fn Conflicts.record_name(self, record: Size) -> Str { @records[record].name }

// The positions of the accesses that conflict with this one, unless they're in the same job.
pub fn Conflicts.rivals(self, access: Access) -> [Size] {
  match access.mode {
    :read => @records[access.record].writers
    :write => @records[access.record].users
  }
}

pub fn Conflicts.has_conflict(self, access: Access) -> Bool {
  // The rivals are in the order of their jobs, so if any is in another job, one of the ends is.
  rivals = @rivals(access)
  [rivals.first_items(1), rivals.last_items(1)].any(
    end => end.any(rival => @accesses[rival].job != access.job)
  )
}
