// Describes how a batch is cut, and why it isn't cut elsewhere.
import ./chopping { Verdict, chop, judge_cuts }
import ./conflicts { Access, Conflicts }
import ./cycles { cycle_groups }
import ./evidence { Finder }
import ./jobs { Job, Step }

// Passes the description to `add` a job at a time, since it can be far longer than the batch.
pub fn describe_plan<E>(jobs: [Job], only_job: Text?, add: fn(Str) fails E) {
  conflicts = Conflicts(jobs)
  var finder = Finder(conflicts)
  for job, groups in cycle_groups(conflicts) {
    if only_job is some(name) and name != jobs[job].name { continue }
    add(Subject { jobs, conflicts, job }.describe(groups, edit finder))
  }
}

// One job, and the batch around it.
type Subject { jobs: [Job], conflicts: read Conflicts, job: Size }

// Consecutive cuts, between these two steps, that were rejected for the same reason.
type Rejection { first: Size, last: Size, verdict: Verdict }

fn Subject.describe(self, groups: [Int], edit finder: Finder) -> Text {
  job = @jobs[@job]
  pieces = chop(job, groups).pieces
  rejections = rejections_in(judge_cuts(job.steps, groups))
  var text = "job {job.name}: {pieces.size.with_noun("piece", "pieces")}\n", end = 0, next = 0
  for index, piece in pieces {
    text.add("  piece {index + 1}: {line_range(piece)}\n")
    end += piece.size
    while rejections.get(next) is some(rejection) and rejection.last < end {
      text.add(@explain(rejection, edit finder))
      next += 1
    }
  }

  text
}

fn rejections_in(verdicts: [Verdict]) -> List<Rejection> {
  var rejections = List<Rejection>(), first = 0
  for run in verdicts.chunks_by(verdict => verdict) {
    if run[0] is not :cut {
      rejections.push(Rejection { first, last: first + run.size, verdict: run[0] })
    }

    first += run.size
  }

  rejections
}

fn line_range(steps: [Step]) -> Text {
  (first, last) = (steps[0].line, steps[steps.size - 1].line)
  if first == last { "line {first}" } else { "lines {first}-{last}" }
}

fn Subject.explain(self, rejection: Rejection, edit finder: Finder) -> Text {
  steps = @jobs[@job].steps
  reason = match rejection.verdict {
    :may_give_up(step) => "line {steps[step].line} may give up\n"
    :on_a_cycle(first, last) =>
      "it would close this cycle\n" + @describe_cycle(first, last, edit finder)
    :cut => panic("a cut that's made isn't a rejection")
  }

  "    no cut between lines {steps[rejection.first].line} and {steps[rejection.last].line}: {reason}"
}

fn Subject.describe_cycle(self, first: Size, last: Size, edit finder: Finder) -> Text {
  offset = @conflicts.first_step(@job)
  chain = finder.chain_between(@job, offset + first, offset + last)
  var text = ""
  for index, conflict in chain {
    record = @conflicts.record_name(conflict.from.record)
    text.add("      conflict on {record}: {@use(conflict.from)}, {@use(conflict.to)}\n")

    next = chain[(index + 1) % chain.size].from
    if next.step != conflict.to.step {
      name = @jobs[next.job].name
      text.add("      same job: {name} lines {@line_of(conflict.to)} and {@line_of(next)}\n")
    }
  }

  text
}

fn Subject.use(self, access: Access) -> Text {
  "{@jobs[access.job].name} line {@line_of(access)} {access.mode.verb()}"
}

fn Subject.line_of(self, access: Access) -> Int {
  @jobs[access.job].steps[access.step - @conflicts.first_step(access.job)].line
}
