// What a step does to its piece's changes, and what those come to when the piece commits.
part proofs/step_kinds

import ./expressions { Expression, Kinds, Name, Stuck }
import ./jobs { Mode, Step }
import ./ledger { Changes, Progress }
import ./locks { Lock }
import ./typing { Typing, is_typed }
import ./values { Kind, Value }

// What one job can see.
pub data View {
  job: Size,
  progress: read Progress,
  records: read Map<Text, Value>,
  locks: read Map<Text, Lock>,
}

// Returns true if the job gives up, as it does when a divisor comes to zero.
pub fn View.run(self, step: Step, edit changes: Changes) -> Bool {
  claim if succeeds and result { step.may_give_up() and identical(changes, old changes) }
  claim every typing: Typing, scope: Kinds {
    if is_typed(step.action, scope, typing.settled)
        and typing.allows(@records)
        and typing.allows((old changes).records)
        and provides(scope, step, old changes, @progress.variables, @records) {
      succeeds and (result or has_run(step, scope, old changes, changes))
    }
  }

  match step.action {
    :give_up_if(left, comparison, right) => {
      left_value = @evaluate(left, changes) else return true
      right_value = @evaluate(right, changes) else return true
      order = left_value.compare(right_value) else fail Stuck {}
      return comparison.holds(order)
    }
    :set_variable(variable, value) => {
      changes.variables[variable] = @evaluate(value, changes) else return true
    }
    :set_record(record, value) => {
      @check_lock(record, :write)
      changes.records[record] = @evaluate(value, changes) else return true
    }
    :contribute(record, contribution, value) => {
      @check_lock(record, :contribute(contribution))
      amount = @evaluate(value, changes) else return true
      so_far = changes.records.get(record) else @starting_value(record)
      changes.records[record] = contribution.apply(so_far, amount) else fail Stuck {}
    }
  }

  false
}

// What a piece's first contribution to a record is applied to.
//
// A piece that uses the record in two ways has its write lock, and may read it, so it needs the
// whole value. It's safe to start from the stored one, since no other piece can change that before
// this one ends, and `settle` then commits the result as it is.
//
// With any other lock, even if nobody shares it yet, others may commit to the record meanwhile. So
// the piece starts from nothing and keeps only its own part, which `settle` applies at the commit.
fn View.starting_value(self, record: Str) -> Value? {
  if @locks[record].allows(@job, :write) { @records.get(record) } else { none }
}

fn View.evaluate(self, expression: Expression, changes: Changes) -> Value? {
  claim if succeeds and result is none { expression.may_divide_by_zero() }
  claim every scope: Kinds {
    if (every name, kind in scope.of {
      not expression.loads(name)
        or look_up(name, changes, @progress.variables, @records)?.kind() == kind
    }) and expression.kind_in(scope) is some(kind) {
      succeeds and (result is none or result?.kind() == kind)
    }
  }

  for term in expression.terms {
    if term is :load(:record(record)) { @check_lock(record, :read) }
  }

  expression.evaluate(name => look_up(name, changes, @progress.variables, @records))
}

// A piece sees its own changes first.
pub fn look_up(
  name: Name,
  changes: Changes,
  variables: Map<Text, Value>,
  records: Map<Text, Value>,
) -> Value? {
  match name {
    :variable(variable) => changes.variables.get(variable) else variables.get(variable)
    :record(record) => changes.records.get(record) else records.get(record)
  }
}

fn View.check_lock(self, record: Str, mode: Mode) {
  if not @locks[record].allows(@job, mode) { panic("a step only runs under its piece's locks") }
}

// Applies a piece's parts to the records as they are at its commit. So the ledger and the log only
// get whole values, and replaying one can't count a contribution again.
pub fn settle(take changes: Changes, needs: Map<Text, Mode>, records: Map<Text, Value>) -> Changes {
  // Each part is applied once, to what others have left, and all else is committed as it is.
  claim if succeeds { is_settled(result, old changes, needs, records) }
  claim if succeeds { has_same_kinds((old changes).records, result.records) }
  claim every typing: Typing {
    if typing.allows(records)
        and typing.allows((old changes).records)
        and shares_only_numbers(needs, typing) {
      succeeds
    }
  }

  for record, mode in needs {
    invariant every name: Text {
      changes.records.get(name)
        == if _rest.has(name) {
          (old changes).records.get(name)
        } else {
          settled_value(name, old changes, needs, records)
        }
    }

    if mode is :contribute(contribution) and changes.records.get(record) is some(part) {
      changes.records[record] = contribution.apply(records.get(record), part) else fail Stuck {}
    }
  }

  changes
}

pub spec fn is_settled(
  now: Changes,
  was: Changes,
  needs: Map<Text, Mode>,
  records: Map<Text, Value>,
) -> Bool {
  identical(now.variables, was.variables) and every record: Text {
    now.records.get(record) == settled_value(record, was, needs, records)
  }
}

spec fn settled_value(
  record: Text,
  changes: Changes,
  needs: Map<Text, Mode>,
  records: Map<Text, Value>,
) -> Value? {
  value = try changes.records.get(record)
  some(:contribute(contribution)) = needs.get(record) else return value
  contribution.apply(records.get(record), value)
}
