// What admission establishes about a batch, and what a run of it relies on. None of this runs.
import ./expressions { Kinds, Name }
import ./jobs { Action, Step }
import ./values { Kind, Value }

// `stored` has the records from before the batch, which every job can count on. `settled` has the
// one kind that each record may ever have, including those that the batch creates.
pub spec data Typing { stored: Kinds, settled: SpecMap<Text, Kind> }

// The names that a job can count on after its first `count` steps.
pub spec fn scope_at(steps: [Step], count: Int, stored: Kinds) -> Kinds {
  if count <= 0 or count > steps.size { return stored }
  scope_after(steps[count - 1].action, scope_at(steps, count - 1, stored))
}

pub spec fn scope_after(action: Action, scope: Kinds) -> Kinds {
  match action {
    :set_record(record, value) => with_kind(scope, :record(record), value.kind_in(scope))
    :set_variable(variable, value) => with_kind(scope, :variable(variable), value.kind_in(scope))
    :give_up_if(_, _, _) => scope
    :contribute(record, _, _) => with_kind(scope, :record(record), Kind.number)
  }
}

spec fn with_kind(scope: Kinds, name: Name, kind: Kind?) -> Kinds {
  if kind is some(known) { Kinds { of: scope.of.with_entry(name, known) } } else { scope }
}

pub spec fn is_typed(action: Action, scope: Kinds, settled: SpecMap<Text, Kind>) -> Bool {
  match action {
    :set_record(record, value) => value.kind_in(scope) is some(kind) and settled.get(record) == kind
    :set_variable(_, value) => value.kind_in(scope) is not none
    :give_up_if(left, _, right) =>
      left.kind_in(scope) is some(kind) and right.kind_in(scope) == kind
    :contribute(record, _, value) =>
      value.kind_in(scope) == Kind.number and settled.get(record) == Kind.number
  }
}

// Whether the first `count` steps of a job are typed.
pub spec fn Typing.admits(self, steps: [Step], count: Int) -> Bool {
  every at, step in steps {
    if at < count {
      is_typed(step.action, scope_at(steps, at, @stored), @settled)
    }
  }
}

// Each of these records has its settled kind.
pub spec fn Typing.allows(self, records: Map<Text, Value>) -> Bool {
  every record, value in records { @settled.get(record) == value.kind() }
}

pub spec fn Typing.starts_from(self, records: Map<Text, Value>) -> Bool {
  @allows(records) and every name, kind in @stored.of {
    name is :record(record) and records.get(record)?.kind() == kind
  }
}
