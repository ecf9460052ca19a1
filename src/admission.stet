// Checks that no step of a batch can fail, in whatever order its jobs run. Otherwise a job could
// be stuck after its first piece had committed, unable either to finish or to give up.
part proofs/scopes

import ./expressions { Expression, KindError, Kinds, Name }
import ./jobs { Action, Job, Step }
import ./typing { Typing, is_typed, scope_after, scope_at }
import ./values { Kind, Value }

pub data Inadmissible { line: Int, problem: Problem }

pub type Problem =
  | bad_expression(KindError)
  | mixed_comparison
  | changed_kind(record: Text, kind: Kind)
  | text_contributed
  | total_made_text(record: Text, contribution_line: Int)

pub fn Problem.message(self) -> Text {
  match self {
    :bad_expression(:unknown(:record(name) | :variable(name))) =>
      "{name} isn't in the store, and this job hasn't set it yet"
    :bad_expression(:arithmetic_on_text) => "a text can't be used in arithmetic"
    :mixed_comparison => "a number can't be compared with a text"
    :changed_kind(record, kind) => "{record} has to stay a {kind.name}"
    :text_contributed => "`add`, `raise` and `lower` need a number, and this value is a text"
    :total_made_text(record, line) => "{record} has to stay a number, since line {line} needs one"
  }
}

// A job can only count on the stored records and on its own earlier steps, since any other job may
// run after it or give up. `batch` is only there to explain a refusal.
type Scope { batch: [Job], stored: read Map<Text, Value>, own: Map<Name, Kind> = Map() }

pub fn admit(jobs: [Job], stored: Map<Text, Value>) {
  claim if succeeds {
    any typing: Typing {
      typing.starts_from(stored) and every job in jobs { typing.admits(job.steps, job.steps.size) }
    }
  }

  var new_kinds = Map<Text, Kind>()
  for done, job in jobs {
    spec was = typing_of(stored, new_kinds)
    admit_steps(job.steps, jobs, stored, edit new_kinds)
    prove every earlier in 0..done {
      typing_of(stored, new_kinds).admits(jobs[earlier].steps, jobs[earlier].steps.size)
    } by {
      stays_admitted(
        was,
        typing_of(stored, new_kinds),
        jobs[earlier].steps,
        jobs[earlier].steps.size,
      )
    }
  }

  // This is the typing that the claim says there is.
  prove typing_of(stored, new_kinds).starts_from(stored)
}

fn admit_steps(
  steps: [Step],
  batch: [Job],
  stored: Map<Text, Value>,
  edit new_kinds: Map<Text, Kind>,
) {
  claim if succeeds { typing_of(stored, new_kinds).admits(steps, steps.size) }
  claim if succeeds {
    extends(typing_of(stored, old new_kinds), typing_of(stored, new_kinds))
  }

  var scope = Scope { batch, stored }
  for done, step in steps {
    invariant identical(scope.stored, stored)
      and scope.matches(scope_at(steps, done, record_kinds(stored)))
    invariant extends(typing_of(stored, old new_kinds), typing_of(stored, new_kinds))

    spec was = typing_of(stored, new_kinds)
    scope.check(step.action, edit new_kinds) catch e {
      problem: Problem = match e {
        KindError(error) => :bad_expression(error)
        Problem(problem) => problem
      }

      fail Inadmissible { line: step.line, problem }
    }

    proof stays_admitted(was, typing_of(stored, new_kinds), steps, done)
  }
}

// `new_kinds` has the records that the batch creates, on whose kinds its jobs have to agree.
fn Scope.check(edit self, action: Action, edit new_kinds: Map<Text, Kind>) {
  claim identical(@stored, old @stored)
  claim if succeeds {
    extends(typing_of(@stored, old new_kinds), typing_of(@stored, new_kinds))
  }

  claim every kinds: Kinds {
    if succeeds and (old self).matches(kinds) {
      is_typed(action, kinds, typing_of(@stored, new_kinds).settled)
        and @matches(scope_after(action, kinds))
    }
  }

  match action {
    :set_variable(variable, value) => @own[:variable(variable)] = @kind_of(value)
    :give_up_if(left, _, right) => {
      if @kind_of(left) != @kind_of(right) { fail Problem.mixed_comparison }
    }
    :set_record(record, value) | :contribute(record, _, value) => {
      kind = @kind_of(value)
      if action is :contribute(_, _, _) and kind is :text { fail Problem.text_contributed }
      settled = @stored.get(record)?.kind() else new_kinds.get_or_insert(record, kind)
      if kind != settled { fail @wrong_kind(record, settled) }
      @own[:record(record)] = kind
    }
  }
}

// When a new record is both contributed to and made a text, either step may be the mistake, so the
// refusal names both. The contribution may be a step that hasn't been checked yet.
fn Scope.wrong_kind(self, record: Text, settled: Kind) -> Problem {
  if settled is :number
      and not @stored.has(record)
      and first_contribution(@batch, record) is some(line) {
    :total_made_text(record, line)
  } else {
    :changed_kind(record, settled)
  }
}

// The line of the first step that adds to the record, raises it or lowers it.
fn first_contribution(batch: [Job], record: Text) -> Int? {
  for job in batch {
    for step in job.steps {
      if step.action is :contribute(total, _, _) and total == record { return step.line }
    }
  }

  none
}

fn Scope.kind_of(self, expression: Expression) -> Kind {
  claim every kinds: Kinds {
    if succeeds and @matches(kinds) { expression.kind_in(kinds) == result }
  }

  expression.kind(name => {
    if @own.get(name) is some(kind) { return kind }
    if name is :record(record) { @stored.get(record)?.kind() } else { none }
  })
}
