// The terms in which a step and a commit are claimed to keep each name's kind.
part of effects

// Each name in the scope that the step reads has a value of its kind.
pub spec fn provides(
  scope: Kinds,
  step: Step,
  changes: Changes,
  variables: Map<Text, Value>,
  records: Map<Text, Value>,
) -> Bool {
  every name, kind in scope.of {
    if step.loads(name) { look_up(name, changes, variables, records)?.kind() == kind }
  }
}

// The step has given the name that it sets a value of its kind, and has left the others alone.
pub spec fn has_run(step: Step, scope: Kinds, was: Changes, now: Changes) -> Bool {
  match step.action {
    :set_record(record, value) | :contribute(record, _, value) => identical(
      now.variables, was.variables,
    ) and is_set(record, value.kind_in(scope), was.records, now.records)
    :set_variable(variable, value) => identical(now.records, was.records)
      and is_set(variable, value.kind_in(scope), was.variables, now.variables)
    :give_up_if(_, _, _) => identical(now, was)
  }
}

spec fn is_set(name: Text, kind: Kind?, was: Map<Text, Value>, now: Map<Text, Value>) -> Bool {
  now.get(name)?.kind() == kind
    and every other: Text { other == name or now.get(other) == was.get(other) }
}

pub spec fn shares_only_numbers(needs: Map<Text, Mode>, typing: Typing) -> Bool {
  every record, mode in needs {
    if mode is :contribute(_) { typing.settled.get(record) == Kind.number }
  }
}

pub spec fn has_same_kinds(was: Map<Text, Value>, now: Map<Text, Value>) -> Bool {
  every record: Text { now.get(record)?.kind() == was.get(record)?.kind() }
}
