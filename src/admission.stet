// Checks that no step of a batch can fail, in whatever order its jobs run. Otherwise a job could
// be stuck after its first piece had committed, unable either to finish or to give up.
import ./expressions { Expression, KindError, Name }
import ./jobs { Action, Job }
import ./values { Kind, Value }

pub data Inadmissible { line: Int, problem: Problem }

pub type Problem =
  | bad_expression(KindError)
  | mixed_comparison
  | changed_kind(record: Text, kind: Kind)

pub fn Problem.message(self) -> Text {
  match self {
    :bad_expression(:unknown(:record(name) | :variable(name))) =>
      "{name} isn't in the store, and this job hasn't set it yet"
    :bad_expression(:arithmetic_on_text) => "a text can't be used in arithmetic"
    :mixed_comparison => "a number can't be compared with a text"
    :changed_kind(record, kind) => "{record} has to stay a {kind.name}"
  }
}

// A job can only count on the stored records and on its own earlier steps, since any other job may
// run after it or give up.
type Scope { stored: read Map<Text, Value>, own: Map<Name, Kind> = Map() }

pub fn admit(jobs: [Job], stored: Map<Text, Value>) {
  var new_kinds = Map<Text, Kind>()
  for job in jobs {
    var scope = Scope { stored }
    for step in job.steps {
      scope.check(step.action, edit new_kinds) catch e {
        problem: Problem = match e {
          KindError(error) => :bad_expression(error)
          Problem(problem) => problem
        }

        fail Inadmissible { line: step.line, problem }
      }
    }
  }
}

// `new_kinds` has the records that the batch creates, on whose kinds its jobs have to agree.
fn Scope.check(edit self, action: Action, edit new_kinds: Map<Text, Kind>) {
  match action {
    :set_variable(variable, value) => @own[:variable(variable)] = @kind_of(value)
    :give_up_if(left, _, right) => {
      if @kind_of(left) != @kind_of(right) { fail Problem.mixed_comparison }
    }
    :set_record(record, value) => {
      kind = @kind_of(value)
      settled = @stored.get(record)?.kind() else new_kinds.get_or_insert(record, kind)
      if kind != settled { fail Problem.changed_kind(record, settled) }
      @own[:record(record)] = kind
    }
  }
}

fn Scope.kind_of(self, expression: Expression) -> Kind {
  expression.kind(name => {
    if @own.get(name) is some(kind) { return kind }
    if name is :record(record) { @stored.get(record)?.kind() } else { none }
  })
}
